// A sender that keeps several batches in flight, and its receiver, on a link that loses a packet.

import flashqueue { Batch, Chip, EarlierOwed, Geometry, OverLimit, Queue, Report }
import flashqueue/flash { Flash }

const packet_reports = 100
const packet_bytes = 32
const most_in_flight = 3

data Ack { first: Int, last: Int }

// It only has the last id of each batch in flight, so after a power cut a new one will do.
type Sender { in_flight: List<Int> = [] }

// Returns the next batch to send, if there's one and there's room for it.
fn Sender.next_batch(edit self, edit queue: Queue) -> Batch? {
  if @in_flight.size >= most_in_flight { return none }
  after = @in_flight.last()
  batch = queue.read_batch(packet_reports, packet_bytes, after) catch OverLimit { size, .. } {
    queue.read_batch(1, size, after)  // It goes alone, or it would hold up the rest for good.
  }

  @in_flight.push(try batch.reports.last()?.id)
  batch
}

fn Sender.hear(edit self, edit queue: Queue, ack: Ack) {
  _ = queue.acknowledge(ack.first, ack.last) catch EarlierOwed { .. } { return @start_again() }
  @in_flight.retain(id => id > ack.last)
}

// Call this on a timer too, whenever no report has been delivered for a while.
fn Sender.start_again(edit self) { @in_flight.clear() }

// This report isn't new, and isn't a repeat. The parlour's chip was erased or put back.
data IdsReused { id: Int }

// A real one has to save what it keeps before it answers.
type Receiver { kept: List<Report> = [] }

fn Receiver.last_id(self) -> Int { @kept.last()?.id else -1 }

fn Receiver.has_kept(self, report: Report) -> Bool {
  @kept.get(@kept.partition_point(kept => kept.id < report.id)) == report
}

fn Receiver.receive(edit self, batch: Batch) -> Ack? fails IdsReused {
  // It never acknowledges a report unless it has kept that id with those bytes.
  claim if succeeds and result is some(ack) {
    ack.first == batch.reports.first()?.id
      and ack.last == batch.reports.last()?.id
      and every report in batch.reports { @kept.has(report) }
  }

  claim if fails { @kept == old @kept }

  var last = @last_id(), fresh = List<Report>()
  for report in batch.reports {
    if report.id > last {
      fresh.push(report)
      last = report.id
    } else if not @has_kept(report) {
      fail IdsReused { id: report.id }
    }
  }

  // An earlier batch is missing, so this one mustn't be kept or acknowledged.
  if batch.follows is some(id) and id > @last_id() { return none }
  @kept.append(fresh)

  // A repeat is acknowledged too, since the first answer may have been lost.
  Ack { first: try batch.reports.first()?.id, last: try batch.reports.last()?.id }
}

fn main() {
  with Flash = Chip.new(Geometry { sector_size: 4096, sector_count: 16 }) {
    var queue = Queue.open(), sender = Sender {}, receiver = Receiver {}, packets = 0
    for cow in 1..=7 { _ = queue.append("cow {cow}: 12.4 l") }

    while queue.owed > 0 {
      var link = List<Batch>()
      while sender.next_batch(edit queue) is some(batch) {
        packets += 1
        if packets != 2 { link.push(batch) }  // The second packet is lost.
      }

      acks = link.filter_map(batch => receiver.receive(batch))
      for ack in acks { sender.hear(edit queue, ack) }
      if acks.is_empty() { sender.start_again() }
    }

    for report in receiver.kept { Console.print(report.bytes.utf8_lossy()) }
    Console.print("in {packets} packets")
  }
}
