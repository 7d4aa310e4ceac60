# flashqueue
A persistent queue on simulated flash, which holds a milking parlour's unsent reports through power cuts and lost connections. Wherever the power is cut, every accepted report survives, intact and in order, until it's marked delivered. One may be offered twice.

Add it to a program with `stet add DIR farm/flashqueue`, where DIR is this folder.

```stet
import farm/flashqueue { Chip, Geometry, PowerCut, Queue }
import farm/flashqueue/flash { Flash }

fn main() {
  var chip = Chip.new(Geometry { sector_size: 4096, sector_count: 16 })
  var queue = with Flash = edit chip { Queue.open() }
  with Flash = edit chip {
    _ = queue.append("Daisy 12.4 l")
    _ = queue.append("Clover 9.8 l")
  }

  // One more operation finishes, and the next is torn after three bytes.
  chip.power_on_for(1, :first_bytes(3))
  with Flash = edit chip {
    _ = queue.append("Bramble 11.0 l") catch PowerCut {} { Console.print("the power failed") }
  }

  chip.power_on()
  with Flash = edit chip {
    queue = Queue.open()
    while queue.oldest() is some(report) {
      Console.print("sending {report.bytes.utf8_lossy()}")
      queue.mark_delivered(report.id)  // Do this only once it has been acknowledged.
    }
  }
}
```
That's demo/basic.stet. It prints that the power failed, and sends Daisy's and Clover's reports.

| Call | What it does |
|-|-|
| `Queue.open()` | Scans the chip to find where things stood, or fails with `:damaged_at` or `:other_geometry`. |
| `queue.append(bytes)` | Accepts a report and returns its id, or fails with `:full`, `:too_large` or `:worn_out`. |
| `queue.oldest()` | Returns the oldest report that's owed, with its id, or none. |
| `queue.mark_delivered(id)` | Marks that report delivered. An earlier id does nothing, and a later one fails. |
| `queue.read_batch(most_reports, most_bytes, after: id)` | Returns the longest run of owed reports that keeps both limits, and the id that it follows. `after` is optional. |
| `queue.acknowledge(first, last)` | Marks the owed reports from one id to the other as delivered, and returns how many that was. |
| `queue.erase_ahead()` | Erases the next sector now, so that an append won't have to, and returns whether it erased. |
| `queue.owed`, `queue.max_report_size()` | How many reports wait, and the largest that fits: a sector less 26 bytes. |
| `chip.power_on_for(n, tear)` | Stages an outage after n operations. The `Tear` says which bits the next one reaches. |
| `chip.power_on()` | Restores the power. |
| `chip.image`, `Chip.from_image(shape, bytes)` | The chip's bytes, to keep between runs, and a chip that holds them. |
| `chip.erase_counts` | How often each sector has been erased. |

- **After a `PowerCut`, open the queue again.** A report that was being appended is then either there whole or not there, so appending it again may queue it twice, under two ids.
- **Ids only grow,** and last across restarts. They start again if you erase the whole chip. After that, or a start from an older image, take the steps under [Starting over](#starting-over).
- **Starting from an older image reuses ids,** since the queue gives out again those that came after the image was saved. So a report is only a repeat if the receiver has kept that id with those bytes. A new report with the same id and the same bytes still passes for a repeat, so put something in each that sets it apart, such as the time.
- **Erase a chip of zeros before its first use,** by `Flash.erase` of each sector. `Queue.open` fails with `:damaged_at` on any old data that a torn erase could turn into a sector's header.
- **Never erase a sector yourself to repair a queue.** Erasing any sector of a chip that has a queue, even one that holds only zeros, can lose owed reports without a word, and reuse their ids. If you do it anyway, start over as you would from an older image.
- **Keep one open queue for each chip.** Nothing checks that, and two queues would write over each other's reports. The queue reaches the chip through the `Flash` port in flash.stet, which a driver of your own can provide.
- **A queue only opens with its own geometry.** Any other of the same total size fails with `:other_geometry`, also while sector 0 is erased or torn. The one limit is a report whose bytes imitate a header of the other geometry, where that geometry starts a sector. The image may then open with that geometry too.
- **Damage that the scan finds stops the chip from opening,** and no call salvages the rest. Other data that's safe to erase opens as an empty queue, and is overwritten.
- **The chip mustn't lose bits by itself,** since there's no checksum. A cut may change any of the bits that its program or erase would have, and no others, and each bit has to read the same from then on.
- A chip has 2 to 16,384 sectors, of 32 to 65,536 bytes each.

## Erasing ahead
An erase is by far the slowest thing that a real chip does. With 4,096-byte sectors and 42-byte reports, one append in 86 has to make one before its report is safe. **Call `queue.erase_ahead()` whenever the parlour is idle,** such as between cows, and an append that comes straight after it won't erase. Call it again after marking reports delivered, since that can free a sector that it had to leave alone.

- **It erases only the next sector:** the one after the newest in the ring, or sector 0 if none has been started. So in a long run of appends with no call between them, a second new sector is erased by its append, as usual.
- **It's fine to call it often.** Its erase takes the place of the append's, also after a restart, so without power cuts the chip has had at most one erase more than if you'd never called it. A call with nothing to do reads at most that one sector.
- **It returns false and leaves the chip unchanged** if the sector needs no erase, if it still holds an owed report, or if the ring has had its last lap. In the last two cases, an append that needs the sector is refused.
- **It doesn't start the sector.** Reports go on filling the newest one, with the ids that they'd have had anyway.
- **After a `PowerCut`, open the queue again,** as after one in `append`. The same call then finishes the job.

## Batches
An id is *owed* if it's an owed report's, and *old* if `mark_delivered` lets it by as a repeat. Both calls fail with `UnknownId` for any other, and write nothing.

- **`read_batch`** starts just after an owed id, and the batch then `follows` that id. With an old id or none, it starts at the oldest report and follows nothing. The byte limit counts only the reports' own bytes. If the first report alone is over it, the call fails with `OverLimit`, which has that report's id and size. So an empty batch means that nothing is owed from there on.
- **`acknowledge`** marks 0 reports for a repeat, and only what's still owed for an overlap. It fails with `Reversed` if the first id is larger than the last. If the ids are good but a report before the first is still owed, it fails with `EarlierOwed`: answer that by sending again. A cut leaves some of the earliest reports marked, and after `Queue.open` the same call marks the rest.
- If either call meets damage, it fails with `:damaged_at`, and the queue has to be opened again.

```stet
import farm/flashqueue { Batch, Chip, EarlierOwed, Geometry, OverLimit, Queue, Report }
import farm/flashqueue/flash { Flash }

const packet_reports = 100
const packet_bytes = 32
const most_in_flight = 3

data Ack { first: Int, last: Int }

// It only has the last id of each batch in flight, so after a power cut a new one will do.
type Sender { in_flight: List<Int> = [] }

// Returns the next batch to send, if there's one and there's room for it.
fn Sender.next_batch(edit self, edit queue: Queue) -> Batch? {
  if @in_flight.size >= most_in_flight { return none }
  after = @in_flight.last()
  batch = queue.read_batch(packet_reports, packet_bytes, after) catch OverLimit { size, .. } {
    queue.read_batch(1, size, after)  // It goes alone, or it would hold up the rest for good.
  }

  @in_flight.push(try batch.reports.last()?.id)
  batch
}

fn Sender.hear(edit self, edit queue: Queue, ack: Ack) {
  _ = queue.acknowledge(ack.first, ack.last) catch EarlierOwed { .. } { return @start_again() }
  @in_flight.retain(id => id > ack.last)
}

// Call this on a timer too, whenever no report has been delivered for a while.
fn Sender.start_again(edit self) { @in_flight.clear() }

// This report isn't new, and isn't a repeat. The parlour's chip was erased or put back.
data IdsReused { id: Int }

// A real one has to save what it keeps before it answers.
type Receiver { kept: List<Report> = [] }

fn Receiver.last_id(self) -> Int { @kept.last()?.id else -1 }

fn Receiver.has_kept(self, report: Report) -> Bool {
  @kept.get(@kept.partition_point(kept => kept.id < report.id)) == report
}

fn Receiver.receive(edit self, batch: Batch) -> Ack? fails IdsReused {
  // It never acknowledges a report unless it has kept that id with those bytes.
  claim if succeeds and result is some(ack) {
    ack.first == batch.reports.first()?.id
      and ack.last == batch.reports.last()?.id
      and every report in batch.reports { @kept.has(report) }
  }

  claim if fails { @kept == old @kept }

  var last = @last_id(), fresh = List<Report>()
  for report in batch.reports {
    if report.id > last {
      fresh.push(report)
      last = report.id
    } else if not @has_kept(report) {
      fail IdsReused { id: report.id }
    }
  }

  // An earlier batch is missing, so this one mustn't be kept or acknowledged.
  if batch.follows is some(id) and id > @last_id() { return none }
  @kept.append(fresh)

  // A repeat is acknowledged too, since the first answer may have been lost.
  Ack { first: try batch.reports.first()?.id, last: try batch.reports.last()?.id }
}

fn main() {
  with Flash = Chip.new(Geometry { sector_size: 4096, sector_count: 16 }) {
    var queue = Queue.open(), sender = Sender {}, receiver = Receiver {}, packets = 0
    for cow in 1..=7 { _ = queue.append("cow {cow}: 12.4 l") }

    while queue.owed > 0 {
      var link = List<Batch>()
      while sender.next_batch(edit queue) is some(batch) {
        packets += 1
        if packets != 2 { link.push(batch) }  // The second packet is lost.
      }

      acks = link.filter_map(batch => receiver.receive(batch))
      for ack in acks { sender.hear(edit queue, ack) }
      if acks.is_empty() { sender.start_again() }
    }

    for report in receiver.kept { Console.print(report.bytes.utf8_lossy()) }
    Console.print("in {packets} packets")
  }
}
```
That's demo/batches.stet. It prints the seven reports, once each and in order, although the second packet is lost. After a `PowerCut`, open the queue again and make a new `Sender`. Acknowledgments that were on their way are still good, so long as the chip is as the cut left it.

If a batch has a report that isn't a repeat, and whose id is no larger than the last one kept, `receive` fails with `IdsReused`. It keeps none of that batch and acknowledges nothing, so the reports stay owed until you start over as below. A batch that only came early gives none.

## Starting over
Erasing the whole chip, or starting from an older image, gives out ids that have been used before. An acknowledgment has only ids, so **a late one from before can mark a new report delivered that was never sent,** and that report is lost. The queue can't tell the two apart. To go on safely, take all of these steps before anything more is appended or sent:

1. Stop the sender and the receiver, and **leave nothing from before on the link, in either direction:** no batch, and no acknowledgment.
2. **Open the queue again,** once the chip has been erased or the image loaded. One that stayed open would offer bytes that aren't reports, and lose those that it accepts.
3. **Make a new `Sender`.**
4. **Make a new `Receiver`.** It may be given reports that the old one kept, since an older image still owes what it owed when it was saved.

The steps don't bring back reports that were owed on the erased chip, or were appended after the image was saved.

## How it works
A record takes five bytes more than its report. Its size is written first, then the report, and then a status bit is cleared to mark it valid. Another is cleared when it's delivered. Sizes and sector headers are stored beside their complements, so a torn one is always noticed. layout.stet has the details.

A sector is erased only when the ring comes around to it, and either a new report needs its space or `erase_ahead` is called. Before that, a bit in the newest sector's header marks it released, so that a half-finished erase can't bring delivered reports back. Nothing records that the erase was made: the queue reads the sector to see whether it needs one.

A header names its geometry, and every geometry starts a sector at address 0. While that sector is erased or torn, the queue's last sector has a header. So a scan that finds no header of its own also reads the place where each other geometry's last sector starts.

demo/parlour.stet passes 300,000 made-up reports through a 64 KiB chip, with some 200 power cuts, a failing uplink and lost acknowledgments. It takes about 40 ms, and erases once for every 88 reports:

    stet build demo/parlour.stet -o tmp/parlour && tmp/parlour

## What's proved
These hold for `Queue.open`, `append`, `oldest`, `mark_delivered` and `erase_ahead`, on any simulated chip that opens, wherever the power is cut and whichever bits the cut tears:
- **An accepted report stays on the chip, intact and in order, until it's marked delivered,** and then never comes back. One whose `append` was cut is there whole or not at all. A cut `mark_delivered` removes its own report or none.
- `oldest` offers the first report that the chip owes, with the bytes and the id that it was accepted with. It never offers a record that isn't marked valid.
- Each report's id is larger than that of every report before it, across restarts too.
- `append` changes no owed report, and erases no sector that holds one. When it adds to a sector, it programs only its own record's bytes.
- `erase_ahead` loses, changes and brings back no report, and leaves the next free place where it was. Unless it's cut, it erases the next sector if an append could use that sector and would have to erase it first, and otherwise leaves the chip unchanged.
- **An append that comes straight after `erase_ahead` has returned never erases,** even with a restart between them.
- Unless a call is cut, the queue agrees with the chip on how many reports are owed, which is the oldest, and where the next one goes.
- **A chip that holds a queue never opens with another geometry of the same size,** unless its bytes imitate a header of that geometry where one of that geometry's sectors starts.
- An erased chip opens, and no cut makes a call report damage. Once a chip has opened, only a cut can stop you from opening it again, reading its oldest report, marking that one delivered or erasing ahead.

proved.stet claims these of each call, in terms that contents.stet defines. runs.stet joins them up: in any run of appends, deliveries, erases ahead, cuts and restarts that begins with an empty queue, the queue's answers agree with a plain list. The lemmas are in proofs/.

These hold for one batch call, if the queue agrees with an undamaged chip and the driver reads that chip correctly:
- **A batch is the longest run of owed reports that keeps both limits,** from the oldest or from just after the id, in order and with their own ids and bytes. It follows that id only if it's owed, and it's empty only if nothing is owed from there on.
- An acknowledgment that isn't cut or refused moves the open queue past just the reports up to its last id, and returns how many.
- Each call fails just when the Batches section says, or on a cut. Neither reports damage where there's none.

These hold with any driver. Here the oldest report is the one that the open queue remembers as oldest:
- **An acknowledgment only ever marks the oldest report, and only if that one is in its batch,** wherever it's cut. It erases nothing, and a refused one writes nothing.
- **Every address that a driver is given is that of a byte on the chip.** No read or program runs past the chip's end, and no erase is of a sector that isn't there.
- A report is refused only if it's too large for a sector, if it needs the oldest report's sector, or after 2^32 laps. A refusal writes nothing.
- A record's size is written before its report, and it's marked valid only after the whole report is written. `append` erases at most one sector, and `mark_delivered` none.
- `erase_ahead` erases only the next sector, at most once, and never if the oldest report or a later one is in it. All that it programs is the bit that releases that sector. It returns true only if it erased, and false only if it wrote nothing.
- Opening the queue and reading a report or a batch write nothing. The scan and an acknowledgment end whatever is on the chip, as long as the driver's calls do.
- A call fails with `PowerCut` exactly when one of its reads, programs or erases does.
- `mark_delivered` with an id that's later than the oldest report's fails, and writes nothing.
- Once a cut has interrupted `append`, `erase_ahead`, `mark_delivered` or `acknowledge`, or a batch call has reported damage, that queue refuses to append, erase, offer or mark anything.
- No index, conversion or arithmetic in the package goes out of range, apart from the counters named below.

**The receiver above only acknowledges a batch once it has kept each of its reports,** with that id and those bytes. A batch that it fails on leaves it unchanged.

The chip's program only clears bits that it was asked to, and its erase only sets bits of one sector, even when the power fails. One that finishes does all of its work.

### Where the proofs stop
- The first list is about `Chip`, with one open queue and nothing else writing to it. A driver of your own has to behave as flash.stet says, and nothing checks that.
- **The first list isn't proved for a program that calls `acknowledge`.** That call writes only by `mark_delivered`, but what it leaves on the chip, and that the next report still goes in the right place, are only tested.
- The proof of an acknowledgment's count assumes that the call never reads back a status that it has marked. That's only tested (test/batches.tests).
- The claims are about calls that return or fail, so they don't rule out a panic.
- A chip that opens is safe from then on, but may have lost something before. There's no checksum, so a bit that changed by itself can alter or lose a report unnoticed. In the newest sector's header, one can lose a whole sector's reports without a word, and their ids may be used again.
- A chip *holds a queue* if a sector has been started, and it opens with its own geometry. One that its own geometry refuses as damaged may look empty to another, if neither its first sector nor its last has a header.

## What's only tested
- That the chip fails only when an outage has been staged (chip.tests), and that the queue never panics (runs.tests, and test/outages.tests, which cuts the power at every operation).
- That the sender and receiver above keep every accepted report once and in order, through lost, repeated and reordered packets and power cuts (demo/batches.tests).
- That the receiver fails with `IdsReused` just when the Batches section says, and that no report stops being owed before it's kept, whichever image the parlour starts from, if the link is empty when it does (demo/batches.tests).
- That the steps for starting over work (demo/batches.tests).
- That batches mixed with single calls agree with a plain list through cuts, and that a cut acknowledgment leaves only its earliest reports marked on the chip, with none skipped (test/outages.tests, test/batches.tests).
- That finding an id reads only its own sector, that large limits cost no more reads, and which address a batch call gives for damage (test/batches.tests).
- That a chip of random bytes opens.
- That the wrong geometry's error is `:other_geometry`, that the queue's own headers and records imitate no other geometry's header, and that opening a queue with the right one reads nothing for the others (test/geometry.tests).
- Which error and address each kind of damage gives: a missing or stale header in an older sector, a stray 0 in a header or in free space, a bad or wiped size or status, or another geometry (test/damage.tests, test/geometry.tests).
- That a sector is erased only to be reused, once for each lap (test/capacity.tests), and that a cut doesn't repeat an erase that had finished.
- That erasing ahead costs at most one more erase in all, and that every id and refusal is the one that a chip without the calls gives (test/capacity.tests).
- That a saved image opens again.
- That it copes with half a million reports, with a chip of 1 GiB, with erasing ahead all around that chip, and with three million reports in batches (test/full_size.stet).

## What's checked at run time
`stet add` tells of three calls of `panic`, three guards and a loop that may not end. The chip panics if a read, a program or an erase goes past its end. The guards are on counters that go up by one: a sector's erases, and the owed reports in `Queue.open` and in `append`. The loop is in `acknowledge`, whose claim proves that it ends.
