# flashqueue
This package is a persistent queue on simulated flash. It holds a milking parlour's unsent reports through power cuts and lost connections. Wherever the power is cut, every accepted report survives, intact and in order, until it's marked delivered. Until then the report is *owed*, and it may be offered more than once.

## Queue reports, and send them after a power cut
Add the package to a program with `stet add DIR farm/flashqueue`, where DIR is this folder. Put this in the program's src/main.stet, and run it with `stet run`. It's also here as demo/quick_start.stet.

```stet
import farm/flashqueue { Chip, Geometry, PowerCut, Queue }
import farm/flashqueue/flash { Flash }

fn main() {
  var chip = Chip.new(Geometry { sector_size: 4096, sector_count: 16 })
  var queue = with Flash = edit chip { Queue.open() }
  with Flash = edit chip {
    for cow in ["Daisy", "Clover", "Bella", "Molly", "Poppy"] { _ = queue.append(cow) }
  }

  // One more operation finishes, and the next is torn after three bytes.
  chip.power_on_for(1, :first_bytes(3))
  with Flash = edit chip {
    _ = queue.append("Bramble") catch PowerCut {} { Console.print("the power failed") }
  }

  chip.power_on()
  with Flash = edit chip {
    queue = Queue.open()
    while queue.owed > 0 {
      reports = queue.read_batch(2, queue.max_report_size()).reports
      cows = reports.map(report => report.bytes.utf8_lossy()).join(" and ")
      Console.print("sending {cows}")

      // Do this only once the receiver has acknowledged the batch.
      _ = queue.acknowledge(reports[0].id, reports[reports.size - 1].id)
    }
  }
}
```
The half-written report is never sent, so it prints this:

```text
the power failed
sending Daisy and Clover
sending Bella and Molly
sending Poppy
```

**After a `PowerCut` or a report of damage, open the queue again.** A report that was being appended when the power failed is then either there whole or not there, so appending it again may queue it twice, under two ids. If the cut was in `acknowledge` or `erase_ahead`, the same call then finishes the job.

## The calls
| Call | What it does |
|-|-|
| `Queue.open()` | Scans the chip to find where things stood, or fails with `:damaged_at` or `:other_geometry`. |
| `queue.append(bytes)` | Accepts a report and returns its id, or fails with `:full`, `:too_large` or `:worn_out`. |
| `queue.oldest()` | Returns the oldest owed report with its id, or none. |
| `queue.mark_delivered(id)` | Marks the oldest report delivered. An earlier id, which is called *old*, does nothing, and a later one fails. |
| `queue.read_batch(most_reports, most_bytes, after: id)` | Returns the longest run of owed reports that keeps both limits. `after` is optional. |
| `queue.acknowledge(first, last)` | Marks the owed reports from one id to the other as delivered, and returns how many that was. |
| `queue.erase_ahead()` | Erases the next sector now if it needs that, and returns whether it erased. |
| `queue.owed`, `queue.max_report_size()` | Give the number of owed reports, and the size of the largest that fits. |
| `chip.power_on_for(n, tear)`, `chip.power_on()` | Stage an outage after n operations, and restore the power. The `Tear` says which bits the next operation reaches. |
| `chip.image`, `Chip.from_image(shape, bytes)` | Give the chip's bytes, to keep between runs, and a chip that holds them. |
| `chip.erase_counts` | Says how often each sector has been erased. |

The queue reaches the chip through the `Flash` port in flash.stet, which a driver of your own can provide.

An erase is by far the slowest thing that a real chip does. So call `erase_ahead` whenever the parlour is idle, and again after marking reports delivered, and the next append won't have to erase. It only prepares the next sector, and leaves that alone if it holds an owed report. It's fine to call it often, since its erase takes the place of the append's.

## Batches on a link that loses packets
`read_batch` starts just after an owed id, and the batch then `follows` that id. With an old id or none, it starts at the oldest report and follows nothing. The byte limit counts only the reports' own bytes, and if the first report alone is over it, the call fails with `OverLimit`, which has that report's id and size.

`acknowledge` marks nothing for a repeat, and only what's still owed for an overlap. It fails with `Reversed` if the first id is larger than the last, and with `EarlierOwed` if a report before the first is still owed, which you answer by sending again. Both calls fail with `UnknownId` for an id that's neither owed nor old.

This sender and receiver are demo/batches.stet. It prints seven reports, once each and in order, although the second packet is lost.

```stet
import farm/flashqueue { Batch, Chip, EarlierOwed, Geometry, OverLimit, Queue, Report }
import farm/flashqueue/flash { Flash }

const packet_reports = 100
const packet_bytes = 32
const most_in_flight = 3

data Ack { first: Int, last: Int }

// It only has the last id of each batch in flight, so after a power cut a new one will do.
type Sender { in_flight: List<Int> = [] }

// Returns the next batch to send, if there's one and there's room for it.
fn Sender.next_batch(edit self, edit queue: Queue) -> Batch? {
  if @in_flight.size >= most_in_flight { return none }
  after = @in_flight.last()
  batch = queue.read_batch(packet_reports, packet_bytes, after) catch OverLimit { size, .. } {
    queue.read_batch(1, size, after)  // It goes alone, or it would hold up the rest for good.
  }

  @in_flight.push(try batch.reports.last()?.id)
  batch
}

fn Sender.hear(edit self, edit queue: Queue, ack: Ack) {
  _ = queue.acknowledge(ack.first, ack.last) catch EarlierOwed { .. } { return @start_again() }
  @in_flight.retain(id => id > ack.last)
}

// Call this on a timer too, whenever no report has been delivered for a while.
fn Sender.start_again(edit self) { @in_flight.clear() }

// This report isn't new, and isn't a repeat. The parlour's chip was erased or put back.
data IdsReused { id: Int }

// A real one has to save what it keeps before it answers.
type Receiver { kept: List<Report> = [] }

fn Receiver.last_id(self) -> Int { @kept.last()?.id else -1 }

fn Receiver.has_kept(self, report: Report) -> Bool {
  @kept.get(@kept.partition_point(kept => kept.id < report.id)) == report
}

fn Receiver.receive(edit self, batch: Batch) -> Ack? fails IdsReused {
  // It never acknowledges a report unless it has kept that id with those bytes.
  claim if succeeds and result is some(ack) {
    ack.first == batch.reports.first()?.id
      and ack.last == batch.reports.last()?.id
      and every report in batch.reports { @kept.has(report) }
  }

  claim if fails { @kept == old @kept }

  var last = @last_id(), fresh = List<Report>()
  for report in batch.reports {
    if report.id > last {
      fresh.push(report)
      last = report.id
    } else if not @has_kept(report) {
      fail IdsReused { id: report.id }
    }
  }

  // An earlier batch is missing, so this one mustn't be kept or acknowledged.
  if batch.follows is some(id) and id > @last_id() { return none }
  @kept.append(fresh)

  // A repeat is acknowledged too, since the first answer may have been lost.
  Ack { first: try batch.reports.first()?.id, last: try batch.reports.last()?.id }
}

fn main() {
  with Flash = Chip.new(Geometry { sector_size: 4096, sector_count: 16 }) {
    var queue = Queue.open(), sender = Sender {}, receiver = Receiver {}, packets = 0
    for cow in 1..=7 { _ = queue.append("cow {cow}: 12.4 l") }

    while queue.owed > 0 {
      var link = List<Batch>()
      while sender.next_batch(edit queue) is some(batch) {
        packets += 1
        if packets != 2 { link.push(batch) }  // The second packet is lost.
      }

      acks = link.filter_map(batch => receiver.receive(batch))
      for ack in acks { sender.hear(edit queue, ack) }
      if acks.is_empty() { sender.start_again() }
    }

    for report in receiver.kept { Console.print(report.bytes.utf8_lossy()) }
    Console.print("in {packets} packets")
  }
}
```

After a power cut, make a new `Sender`. Acknowledgments that were on their way are still good, so long as the chip is as the cut left it.

The receiver fails with `IdsReused` if a batch has a report that isn't a repeat, and whose id is no larger than the last one kept. It keeps and acknowledges none of that batch, so the reports stay owed until you start over.

## Starting over
Ids only grow, also across restarts, unless you erase the whole chip or start from an older image. The queue then gives out ids that have been used before. An acknowledgment has only ids, so **a late one from before can mark a new report delivered that was never sent,** and that report is lost. To go on safely, take all of these steps before anything more is appended or sent:

1. Stop the sender and the receiver, and leave no batch or acknowledgment from before on the link, in either direction.
2. Open the queue again, once the chip has been erased or the image loaded. One that stayed open would offer bytes that aren't reports, and lose those that it accepts.
3. Make a new `Sender`.
4. Make a new `Receiver`. It may be given reports that the old one kept, since an older image still owes what it owed when it was saved.

The steps don't bring back reports that were owed on the erased chip, or were appended after the image was saved. A receiver takes a new report for a repeat if it has kept the same id with the same bytes, so put something in each report that sets it apart, such as the time.

## Limits
- **Sizes are limited.** A chip has 2 to 16,384 sectors, of 32 to 65,536 bytes each. A report is stored in a record that's five bytes longer, and the largest report is a sector less 26 bytes. The sectors are reused in a ring, and new reports are refused as `:worn_out` after 2^32 trips around it.
- **Keep one open queue for each chip.** Nothing checks that, and two queues would write over each other's reports.
- **Erase a chip of zeros before its first use,** by `Flash.erase` of each sector. Opening fails with `:damaged_at` on any old data that a torn erase could turn into a sector's header. Other old data opens as an empty queue, and is overwritten.
- **A damaged queue can't be repaired.** Damage that the scan finds stops the chip from opening, and no call salvages the rest. Never erase a sector yourself, even one that holds only zeros, since that can lose owed reports without a word and reuse their ids. If you do it anyway, start over as you would from an older image.
- **The chip mustn't lose bits by itself,** since there's no checksum. A cut may change any of the bits that its program or erase would have, and no others, and each bit has to read the same from then on. Any other change can alter or lose a report unnoticed. In the newest sector's header, it can lose that whole sector's reports, and their ids may be used again.
- **Open a chip with its own geometry.** Another of the same total size fails with `:other_geometry`, with two exceptions. The chip may open if a report's bytes imitate a header of the other geometry, where that geometry starts a sector. And a chip only *holds a queue* if a sector has been started and it opens with its own geometry, so one that's damaged may look empty to another, if neither its first sector nor its last has a header.

## What's proved
These hold for `Queue.open`, `append`, `oldest`, `mark_delivered` and `erase_ahead`, on any simulated chip that opens, wherever the power is cut and whichever bits the cut tears:
- **An accepted report stays on the chip, intact and in order, until it's marked delivered,** and then never comes back. A cut `append` adds its report whole or not at all, and a cut `mark_delivered` removes its own report or none.
- `oldest` offers the first report that the chip owes, with the bytes and the id that it was accepted with, and never a half-written one.
- Each report's id is larger than that of every report before it, across restarts too.
- `append` erases no sector that holds an owed report. When it adds to a sector, it programs only its own record's bytes.
- `erase_ahead` changes no report, and leaves the next free place where it was. Unless it's cut, it erases just if an append could use the next sector and would have to erase it. An append that comes straight after it has returned never erases, even with a restart between them.
- Unless a call is cut, the queue agrees with the chip on how many reports are owed, which is the oldest, and where the next one goes.
- A chip that holds a queue opens with no other geometry of the same size, unless its bytes imitate a header.
- An erased chip opens, and no cut makes a call report damage. Once a chip has opened, only a cut can stop you from opening it again, reading its oldest report, marking that one delivered or erasing ahead.

These hold for one batch call, if the queue agrees with an undamaged chip and the driver reads that chip correctly:
- **A batch is the longest run of owed reports that keeps both limits,** in order and with their own ids and bytes. It starts and follows as described above, and it's empty only if nothing is owed from there on.
- An acknowledgment that isn't cut or refused moves the open queue past just the reports up to its last id, and returns how many.
- Unless it's cut, each call fails just when the section on batches says, and never reports damage.

These hold with any driver. Here the oldest report is the one that the open queue remembers as oldest:
- **An acknowledgment only ever marks the oldest report, and only if that one is in its batch,** wherever it's cut.
- Every read, program and erase that a driver is given lies on the chip.
- A report is refused only if it's too large, if it needs the oldest report's sector, or after the ring's last trip.
- A record's size is written before its report, and it's marked valid only after the whole report is written.
- Opening and reading write nothing. Nor does a refused report, a refused acknowledgment, or a `mark_delivered` with a later id than the oldest report's, which fails.
- `append` erases at most one sector, and marking reports erases none. `erase_ahead` erases only the next sector, at most once, and never if the oldest report or a later one is in it. All that it programs is the bit that gives that sector up. It returns true only if it erased, and false only if it wrote nothing.
- A call fails with `PowerCut` exactly when one of its reads, programs or erases does. Once a cut has interrupted a call that can write, or a batch call has reported damage, that queue refuses to append, erase, offer or mark anything.
- The scan and an acknowledgment end, as long as the driver's calls do.

The receiver above only acknowledges a batch once it has kept each of its reports, with that id and those bytes, and a batch that it fails on leaves it unchanged. The simulated chip's program only clears bits that it was asked to, and its erase only sets bits of one sector, even when the power fails. One that finishes does all of its work.

### Where the proofs stop
- The first list is about `Chip`, with one open queue and nothing else writing to it. Nothing checks that a driver of your own behaves as flash.stet says.
- **The first list isn't proved for a program that calls `acknowledge`,** as both examples do. That call writes only by `mark_delivered`, but what it leaves on the chip, and that the next report still goes in the right place, are only tested.
- The proof of an acknowledgment's count assumes that the call never reads back a status that it has marked, which is only tested.
- The claims are about calls that return or fail, so they don't rule out a panic. `stet add` tells of three calls of `panic`, which the chip makes for an operation past its end, and of three guards, which are on counters that go up by one. No other index, conversion or arithmetic goes out of range. The loop that it says may not end is the acknowledgment's.

## What's only tested
- The queue never panics, with the power cut at every operation, and the chip fails only when an outage has been staged.
- Batches mixed with single calls agree with a plain list through cuts, and a cut acknowledgment leaves only its earliest reports marked.
- The sender and receiver keep every accepted report once and in order, through lost, repeated and reordered packets and power cuts.
- The steps for starting over work, and the receiver fails with `IdsReused` just when it should. If the link is empty when the parlour starts from an older image, no report stops being owed before it's kept.
- Each kind of damage gives the right error and address, and the wrong geometry gives `:other_geometry`. The queue's own headers and records imitate no other geometry's header.
- A saved image opens again, and so does a chip of random bytes.
- A sector is erased only to be reused, once for each trip, and a cut doesn't repeat an erase that had finished. Without cuts, erasing ahead costs at most one more erase in all, and changes no id or refusal.
- Finding an id reads only its own sector, large limits on a batch cost no more reads, and opening a queue with its own geometry reads nothing for the others.
- The queue copes with half a million reports, with three million in batches, and with a chip of 1 GiB.

## Working on the package
Start with flashqueue.stet, which lists the calls, and layout.stet, which explains the bytes on the chip. proofs/README.md is a map of the proofs, AGENTS.md says where the tests are, and NOTES.md has the finer rules. Run `stet prove --thorough` and `stet test --thorough --scripts` to check a change.

demo/basic.stet takes reports one at a time. demo/parlour.stet passes 300,000 made-up reports through a 64 KiB chip, with some 200 power cuts. It takes about 40 ms, and erases once for every 88 reports:

    stet build demo/parlour.stet -o tmp/parlour && tmp/parlour
