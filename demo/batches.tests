import flashqueue { PowerCut, Refusal }
import random
import system { FakeLog, FakeStdout }
import ../test/helpers { ids_of, small }

test "every report arrives once, although a packet is lost" {
  var stdout = FakeStdout.new()
  code = with Console = edit stdout, Log = FakeLog.new() { main() }
  expect code == 0
  reports = List.filled_by(7, n => "cow {n + 1}: 12.4 l\n").join("")
  expect stdout.out.utf8_lossy() == reports + "in 7 packets\n"
}

// All that outlasts a power cut, apart from the chip.
type Farm {
  rng: random.Rng,
  receiver: Receiver = Receiver {},
  accepted: List<Report> = [],
  // The power failed as these were appended, so they may arrive or not.
  unsure: List<List<u8>> = [],
  // The link may hand over any of these, at any time, and more than once.
  batches: List<Batch> = [],
  acks: List<Ack> = [],
}

// Picks a packet, which is usually a recent one. It may be lost, and may be left to come again.
fn pick<T: Copy>(edit rng: random.Rng, edit packets: List<T>) -> T? {
  if packets.is_empty() { return none }
  at = packets.size
    - 1
    - rng.below(if rng.chance(0.8) { min(packets.size, 3) } else { packets.size })
  packet = if rng.chance(0.3) { copy packets[at] } else { packets.remove(at) }
  if rng.chance(0.2) { none } else { packet }
}

fn Farm.append(edit self, edit queue: Queue) {
  bytes = @rng.bytes(@rng.between(0, @rng.between(0, queue.max_report_size())))
  id = queue.append(bytes) catch problem {
    if problem is Refusal.full { return }
    @unsure.push(bytes)
    fail problem
  }

  @accepted.push(Report { id, bytes })
}

fn Farm.step(edit self, edit sender: Sender, edit queue: Queue) {
  match @rng.below(13) {
    0..=2 => @append(edit queue)
    3..=5 => if sender.next_batch(edit queue) is some(batch) { @batches.push(batch) }
    6..=8 => {
      batch = pick(edit @rng, edit @batches) else return
      if @receiver.receive(batch) is some(ack) { @acks.push(ack) }
    }
    9..=11 => if pick(edit @rng, edit @acks) is some(ack) { sender.hear(edit queue, ack) }
    else => sender.start_again()
  }
}

// Sends what fits. The link loses nothing, but hands over all that it has in the opposite order.
fn Farm.round_trip(edit self, edit sender: Sender, edit queue: Queue) {
  while sender.next_batch(edit queue) is some(batch) { @batches.push(batch) }
  while @batches.pop() is some(batch) {
    if @receiver.receive(batch) is some(ack) { @acks.push(ack) }
  }

  if @acks.is_empty() { sender.start_again() }
  while @acks.pop() is some(ack) { sender.hear(edit queue, ack) }
}

test "every accepted report is kept once and in order, whatever the link and the power do" (
  seed: u32,
) {
  var farm = Farm { rng: random.new(seed) }
  shape = Geometry { sector_size: farm.rng.between(32, 128), sector_count: farm.rng.between(2, 5) }
  with Flash = Chip.new(shape) {
    for spell in 0..30 {
      Flash.power_on_for(farm.rng.below(150), :scattered(spell))
      var queue = Queue.open() catch PowerCut {} { continue }
      var sender = Sender {}
      for _ in 0..200 {
        farm.step(edit sender, edit queue) catch PowerCut {} { break }
      }
    }

    // The power stays on, and after one more bad spell, the link comes back.
    Flash.power_on()
    var queue = Queue.open(), sender = Sender {}
    for _ in 0..100 { farm.step(edit sender, edit queue) }
    for _ in 0..2 * queue.owed + 2 { farm.round_trip(edit sender, edit queue) }
    expect queue.owed == 0 and Flash.erase_counts.sum() > 0
  }

  kept = farm.receiver.kept
  expect kept.filter(report => farm.accepted.has(report)) == farm.accepted
  expect kept.all(report => farm.accepted.has(report) or farm.unsure.has(report.bytes))
  expect every i in 1..kept.size { kept[i - 1].id < kept[i].id }
}

fn report_of(id: Int, text: Str) -> Report { Report { id, bytes: copy text.bytes } }

// The parlour's end of a link that loses nothing.
type Parlour { chip: Chip, queue: Queue, sender: Sender = Sender {} }

fn Parlour.new(take chip: Chip = Chip.new(small)) -> Parlour {
  queue = with Flash = edit chip { Queue.open() }
  Parlour { chip, queue }
}

fn Parlour.append(edit self, bytes: [u8]) -> Int {
  with Flash = edit @chip { @queue.append(bytes) }
}

fn Parlour.next_batch(edit self) -> Batch? {
  with Flash = edit @chip { @sender.next_batch(edit @queue) }
}

fn Parlour.send(edit self) -> Batch { @next_batch() else panic("nothing to send") }

fn Parlour.hear(edit self, ack: Ack) {
  with Flash = edit @chip { @sender.hear(edit @queue, ack) }
}

fn Parlour.deliver(edit self, edit receiver: Receiver) {
  if receiver.receive(@send()) is some(ack) { @hear(ack) }
}

fn Parlour.owed_reports(edit self) -> List<Report> {
  with Flash = edit @chip { @queue.read_batch(100, 1000).reports }
}

fn Parlour.owed(edit self) -> List<Int> { ids_of(@owed_reports()) }

test "the sender sends a large report alone, and keeps three batches in flight" {
  var parlour = Parlour(Chip.new(Geometry { sector_size: 64, sector_count: 4 }))
  ids = [38, 20, 10, 20, 10, 20].map(size => parlour.append(List.filled(size, u8(size))))
  expect ids == [21, 85, 110, 149, 174, 213]
  expect ids_of(parlour.send().reports) == [21]
  expect ids_of(parlour.send().reports) == [85, 110]
  expect ids_of(parlour.send().reports) == [149, 174]
  expect parlour.next_batch() is none

  parlour.hear(Ack { first: 21, last: 21 })
  expect ids_of(parlour.send().reports) == [213]
}

test "a report that reuses a kept id stays owed" {
  var parlour = Parlour(), receiver = Receiver {}
  expect parlour.append("Daisy") == 21
  saved = copy parlour.chip
  expect parlour.append("Bella") == 31
  parlour.deliver(edit receiver)

  parlour = Parlour(saved)
  expect parlour.append("Molly") == 31
  expect parlour.deliver(edit receiver) fails IdsReused { id: 31 }
  expect receiver.kept == [report_of(21, "Daisy"), report_of(31, "Bella")]
  expect parlour.owed() == [21, 31]

  parlour.sender.start_again()
  receiver = Receiver {}
  parlour.deliver(edit receiver)
  expect receiver.kept == [report_of(21, "Daisy"), report_of(31, "Molly")]
  expect parlour.owed() == []
}

test "a report whose id the receiver has passed stays owed" {
  var parlour = Parlour(), receiver = Receiver {}
  expect parlour.append("Daisy") == 21
  parlour.deliver(edit receiver)
  saved = copy parlour.chip
  expect parlour.append([u8(7); 38]) == 85
  parlour.deliver(edit receiver)

  parlour = Parlour(saved)
  expect parlour.append("Molly") == 31
  expect parlour.deliver(edit receiver) fails IdsReused { id: 31 }
  expect ids_of(receiver.kept) == [21, 85]
  expect parlour.owed() == [31]
}

test "true repeats from an older image are acknowledged, and kept once" {
  var parlour = Parlour(), receiver = Receiver {}
  expect parlour.append("Daisy") == 21
  saved = copy parlour.chip
  parlour.deliver(edit receiver)

  parlour = Parlour(saved)
  expect parlour.append("Bella") == 31
  batch = parlour.send()
  for _ in 0..2 {
    ack = receiver.receive(batch) else panic("no acknowledgment")
    expect ack == Ack { first: 21, last: 31 }
    parlour.hear(ack)
  }

  expect receiver.kept == [report_of(21, "Daisy"), report_of(31, "Bella")]
  expect parlour.owed() == []
}

test "a batch with a reused id is refused whole, and one that's early is only ignored" {
  kept = [report_of(21, "Daisy"), report_of(31, "Bella")]
  var receiver = Receiver { kept: copy kept }
  expect receiver.receive(Batch { reports: [report_of(51, "Clover")], follows: 41 }) is none

  (reports, reused): (List<Report>, Int) = each(
    ([report_of(31, "Molly"), report_of(41, "Clover")], 31),
    ([report_of(21, "Molly"), report_of(31, "Bella")], 21),
    ([report_of(26, "Bella")], 26),
    // No queue gives these two.
    ([report_of(41, "Molly"), report_of(41, "Clover")], 41),
    ([report_of(51, "Molly"), report_of(41, "Clover")], 41),
  )

  expect receiver.receive(Batch { reports, follows: none }) fails IdsReused { id } and id == reused
  expect receiver.kept == kept
}

test "a new report with a kept one's id and bytes passes for a repeat" {
  var parlour = Parlour(), receiver = Receiver {}
  saved = copy parlour.chip
  for _ in 0..2 {
    parlour = Parlour(saved)
    expect parlour.append("Daisy") == 21
    parlour.deliver(edit receiver)
    expect receiver.kept == [report_of(21, "Daisy")] and parlour.owed() == []
  }
}

fn Parlour.erase_chip(edit self) {
  with Flash = edit @chip {
    for sector in 0..small.sector_count { Flash.erase(sector) }
  }
}

test "README's steps go on safely after the whole chip is erased" {
  var parlour = Parlour(), receiver = Receiver {}
  expect parlour.append("Daisy") == 21
  parlour.deliver(edit receiver)

  parlour.erase_chip()
  parlour = Parlour(parlour.chip)
  receiver = Receiver {}
  expect parlour.append("Bella") == 21
  parlour.deliver(edit receiver)
  expect receiver.kept == [report_of(21, "Bella")] and parlour.owed() == []
}

// This is why the first of those steps is to empty the link.
test "an acknowledgment from before the chip was erased marks a report that was never sent" {
  var parlour = Parlour(), receiver = Receiver {}
  expect parlour.append("Daisy") == 21
  late = receiver.receive(parlour.send()) else panic("no acknowledgment")
  parlour.hear(late)

  parlour.erase_chip()
  parlour = Parlour(parlour.chip)
  expect parlour.append("Bella") == 21
  parlour.hear(late)
  expect parlour.owed() == []
}

test "no report stops being owed before it's kept, whichever image the parlour starts from" (
  seed: u32,
) {
  var rng = random.new(seed), parlour = Parlour(), receiver = Receiver {}
  var saved: List<Chip> = [parlour.chip]
  for _ in 0..200 {
    match rng.below(20) {
      0 => saved.push(parlour.chip)
      1 => parlour = Parlour(saved[rng.below(saved.size)])
      2..=9 => {
        // Reports are much alike, so that a reused id often has the same bytes.
        _ = parlour.append(List.filled(5 * rng.below(3), u8(rng.below(2)))) catch Refusal.full {}
      }
      else => {
        owed = parlour.owed_reports()
        batch = parlour.next_batch() else {
          parlour.sender.start_again()
          continue
        }

        was = copy receiver
        is_reused =
          batch.reports.any(report => report.id <= was.last_id() and not was.kept.has(report))
        answer = receiver.receive(batch) catch IdsReused { .. } {
          expect is_reused and receiver.kept == was.kept
          receiver = Receiver {}
          parlour.sender = Sender {}
          continue
        }

        expect not is_reused
        ack = answer else continue
        expect batch.reports.all(report => receiver.kept.has(report))
        if rng.chance(0.7) { parlour.hear(ack) }
        expect owed.all(report => receiver.kept.has(report) or parlour.owed().has(report.id))
      }
    }
  }
}
