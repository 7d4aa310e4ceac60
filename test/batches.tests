// Reads and acknowledges batches, on chips whose ids are known.

import flashqueue {
  Batch, Chip, EarlierOwed, Geometry, MustReopen, OverLimit, PowerCut, Queue, Reversed, Tear,
  UnknownId,
}
import flashqueue/flash { Flash }
import ./helpers { five_reports, ids_of, small }

const no_limit = Int.max_value()

fn ids(batch: Batch) -> List<Int> { ids_of(batch.reports) }

test "a batch is the longest run that keeps both limits" with Flash = Chip.new(small) {
  var queue = five_reports()
  image = copy Flash.image
  (most_reports, most_bytes, expected): (Int, Int, List<Int>) = each(
    (10, 40, [21, 36, 85, 110]),
    (10, 39, [21, 36]),
    (3, 40, [21, 36, 85]),
    (1, 10, [21]),
    (no_limit, no_limit, [21, 36, 85, 110, 149]),
  )

  batch = queue.read_batch(most_reports, most_bytes)
  expect ids(batch) == expected and batch.follows is none
  for i, report in batch.reports {
    size = [10, 10, 20, 0, 10][i]
    expect report.bytes == List.filled(size, u8(size))
  }

  expect Flash.image == image and queue.owed == 5
}

test "a batch starts after an owed id, and follows it" with Flash = Chip.new(small) {
  var queue = five_reports()
  batch = queue.read_batch(10, 100, after: 36)
  expect ids(batch) == [85, 110, 149] and batch.follows == 36
  expect ids(queue.read_batch(10, 0, after: 85)) == [110]
  expect queue.read_batch(10, 100, after: 149) == Batch { reports: [], follows: 149 }

  expect queue.append("Daisy") == 164
  expect ids(queue.read_batch(10, 100, after: 149)) == [164]
}

test "a batch after an old id starts at the oldest report, and follows nothing"
    with Flash = Chip.new(small) {
  var queue = five_reports()
  for id in [21, 36] { queue.mark_delivered(id) }
  batch = queue.read_batch(10, 100, after: each(0, 21, 36, 37, 84))
  expect ids(batch) == [85, 110, 149] and batch.follows is none
}

test "an id that's neither owed nor old is refused" with Flash = Chip.new(small) {
  var queue = five_reports()
  after = each(37, 150, -1, 64, 164, 192 + 21, no_limit, Int.min_value())
  expect queue.read_batch(10, 100, after) fails UnknownId { id } and id == after
  expect queue.read_batch(10, 100).reports.size == 5
}

test "a queue that owes nothing gives an empty batch" with Flash = Chip.new(small) {
  var queue = Queue.open()
  nothing = Batch { reports: [], follows: none }
  expect queue.read_batch(1, 0) == nothing
  expect queue.read_batch(1, 0, after: 0) fails UnknownId { id: 0 }
  expect queue.acknowledge(0, 0) fails UnknownId { id: 0 }

  queue.mark_delivered(queue.append("Daisy"))
  expect queue.read_batch(1, 0, after: each(21, 30)) == nothing
  expect queue.read_batch(1, 0, after: 31) fails UnknownId { id: 31 }
}

test "a first report that's over the byte limit is named" with Flash = Chip.new(small) {
  var queue = five_reports()
  expect queue.read_batch(10, 19, after: 36) fails OverLimit { id: 85, size: 20 }
  expect queue.read_batch(10, 0) fails OverLimit { id: 21, size: 10 }
  expect ids(queue.read_batch(10, 20, after: 36)) == [85, 110]
}

test "a report whose bytes look like a record has no id inside it" with Flash = Chip.new(small) {
  var queue = Queue.open()
  expect queue.append([0x00, 0x00, 0xff, 0xff, 0xfe]) == 21 and queue.append("x") == 31
  image = copy Flash.image
  expect queue.read_batch(10, 100, after: 26) fails UnknownId { id: 26 }
  expect queue.acknowledge(21, 26) fails UnknownId { id: 26 }
  expect Flash.image == image
}

test "a batch passes over a half-written record" with Flash = Chip.new(small) {
  var queue = Queue.open()
  expect queue.append([u8(1); 10]) == 21
  Flash.power_on_for(1, :first_bytes(3))
  expect queue.append([u8(2); 10]) fails PowerCut {}
  Flash.power_on()
  expect queue.read_batch(10, 13) fails MustReopen {}
  expect queue.acknowledge(21, 21) fails MustReopen {}

  queue = Queue.open()
  expect queue.append([u8(3); 3]) == 51
  expect ids(queue.read_batch(10, 13)) == [21, 51]
  expect queue.read_batch(10, 13, after: 36) fails UnknownId { id: 36 }
  expect queue.acknowledge(21, 36) fails UnknownId { id: 36 }
  expect queue.acknowledge(21, 51) == 2
}

test "a cut in reading a batch leaves the queue open, as one in `oldest` does"
    with Flash = Chip.new(small) {
  var queue = five_reports()
  Flash.power_on_for(each(0..8), :nothing)
  expect queue.read_batch(10, 100, after: 36) fails PowerCut {}
  Flash.power_on()
  expect ids(queue.read_batch(10, 100, after: 36)) == [85, 110, 149]
}

// Changes the chip behind the queue's back. On lap 0, an id is an address.
fn overwrite(address: Size, bytes: [u8]) {
  start = address / 64 * 64
  var sector = [u8(0); 64]
  Flash.read(start, edit sector)
  sector[address - start..][..bytes.size].copy_from(bytes)
  Flash.erase(address / 64)
  Flash.program(start, sector)
}

test "damage that a batch meets stops the queue" with Flash = Chip.new(small) {
  var queue = five_reports()
  wiped = List.filled(5, u8(0xff))
  (address, bytes, after, reported): (Int, List<u8>, Int?, Int) = each(
    (89, [0], none, 85),      // A bad status on the way.
    (89, [0], 110, 85),       // The same, on the way to the id.
    (85, wiped, 36, 85),      // A wiped header in an older sector.
    (85, wiped, 110, 85),     // The same, on the way to the id.
    (149, wiped, 85, 149),    // One in the newest sector.
    (40, [0xfc], none, 164),  // A report that has vanished.
  )

  overwrite(address, bytes)
  image = copy Flash.image
  expect queue.read_batch(10, 100, after) fails :damaged_at(at) and at == reported
  expect queue.append("Daisy") fails MustReopen {}
  expect Flash.image == image
}

test "a report that appears behind the queue's back is damage to a batch"
    with Flash = Chip.new(small) {
  _ = five_reports()
  overwrite(153, [0xff])
  var queue = Queue.open()
  overwrite(153, [0xfe])
  expect queue.read_batch(10, 100) fails :damaged_at(115)
}

test "a refused acknowledgment says why, and writes nothing" with Flash = Chip.new(small) {
  var queue = five_reports()
  image = copy Flash.image
  expect queue.acknowledge(85, 149) fails EarlierOwed { oldest: 21 }
  expect queue.acknowledge(21, 37) fails UnknownId { id: 37 }
  expect queue.acknowledge(36, 21) fails Reversed { first: 36, last: 21 }

  // Earlier reports are owed here too, but sending again wouldn't help.
  expect queue.acknowledge(37, 85) fails UnknownId { id: 37 }
  expect queue.acknowledge(85, 150) fails UnknownId { id: 150 }
  expect queue.acknowledge(149, 85) fails Reversed { first: 149, last: 85 }

  expect queue.acknowledge(-1, 21) fails UnknownId { id: -1 }
  expect queue.acknowledge(21, no_limit) fails UnknownId { id: no_limit }
  expect Flash.image == image and queue.acknowledge(21, 149) == 5
}

test "a repeat marks nothing, and an overlap marks what's still owed" with Flash = Chip.new(small) {
  var queue = five_reports()
  expect queue.acknowledge(21, 36) == 2
  image = copy Flash.image
  expect queue.acknowledge(21, 36) == 0 and Flash.image == image
  expect queue.acknowledge(21, 110) == 2

  batch = queue.read_batch(10, 100, after: 36)
  expect ids(batch) == [149] and batch.follows is none
  expect queue.owed == 1 and queue.oldest()?.id == 149
}

test "space comes back once a sector is acknowledged, and not once it's read"
    with Flash = Chip.new(small) {
  var queue = five_reports()
  expect queue.read_batch(10, 100).reports.size == 5
  expect queue.append([u8(7); 38]) fails :full

  expect queue.acknowledge(21, 36) == 2 and Flash.erase_counts == [0, 0, 0]
  expect queue.append([u8(7); 38]) == 213 and Flash.erase_counts == [1, 0, 0]
  batch = queue.read_batch(10, 100, after: 21)
  expect ids(batch) == [85, 110, 149, 213] and batch.follows is none
}

test "a cut leaves the earliest reports marked, and the same acknowledgment marks the rest" {
  tear = each(Tear.nothing, :everything)
  var counts = Set<Int>()
  for operations in 0..100 {
    with Flash = Chip.new(small) {
      var queue = five_reports()
      Flash.power_on_for(operations, tear)
      _ = queue.acknowledge(21, 110) catch PowerCut {} {
        Flash.power_on()
        expect queue.oldest() fails MustReopen {}

        queue = Queue.open()
        marked = 5 - queue.owed
        counts.add(marked)
        expect ids(queue.read_batch(10, 100)) == [21, 36, 85, 110, 149][marked..]
        expect queue.acknowledge(21, 110) == 4 - marked
        expect ids(queue.read_batch(10, 100)) == [149]
        continue
      }

      expect counts == Set.of([0, 1, 2, 3, 4])
      return
    }
  }

  panic("the acknowledgment never finished")
}

test "damage that an acknowledgment meets stops the queue" with Flash = Chip.new(small) {
  var queue = five_reports()
  overwrite(89, [0])

  // It's met in finding the last id, or else once the reports before it have been marked.
  (last, marked) = each((110, 0), (149, 2))
  expect queue.acknowledge(21, last) fails :damaged_at(85)
  expect queue.append("Daisy") fails MustReopen {}
  expect Queue.open() fails :damaged_at(85)

  overwrite(89, [0xfe])
  queue = Queue.open()
  expect ids(queue.read_batch(10, 100)) == [21, 36, 85, 110, 149][marked..]
}

test "a full 64 KiB chip empties in 58 batches" {
  with Flash = Chip.new(Geometry { sector_size: 4096, sector_count: 16 }) {
    var queue = Queue.open(), sizes = List<Int>()
    for n in 0..1376 { _ = queue.append(List.filled(42, u8.wrap(n))) }
    expect queue.append([u8(0); 42]) fails :full

    while queue.owed > 0 {
      batch = queue.read_batch(100, 1024)
      for i, report in batch.reports {
        expect report.bytes == List.filled(42, u8.wrap(sizes.sum() + i))
      }

      sizes.push(queue.acknowledge(batch.reports[0].id, ids(batch)[batch.reports.size - 1]))
    }

    expect sizes == List.filled(57, 24) + [8]
  }
}

// The sectors that have been read since this many reads were made.
fn sectors_read(since: Size) -> Set<Int> {
  Set.of(Flash.read.calls[since..].map(call => call.args.address / 64))
}

test "finding an id reads no sector but its own"
    with Flash = Chip.new(Geometry { sector_size: 64, sector_count: 8 }) {
  var queue = Queue.open()
  all = List.filled_by(32, _ => queue.append("Daisy"))
  since = Flash.read.calls.size

  // Reports 20 to 23 are in sector 5. The last two lookups find nothing.
  expect ids(queue.read_batch(1, no_limit, after: all[21])) == [all[22]]
  expect queue.acknowledge(all[21], all[23]) fails EarlierOwed { .. }
  expect queue.acknowledge(all[0], all[23] + 1) fails UnknownId { .. }
  expect queue.read_batch(1, 0, after: all[23] + 10) fails UnknownId { .. }
  expect sectors_read(since) == Set.of([5])
}

test "limits far beyond what's owed cost no more reads" with Flash = Chip.new(small) {
  var queue = five_reports()
  reads = [(6, 50), (no_limit, no_limit)].map(((most_reports, most_bytes)) => {
    since = Flash.read.calls.size
    expect queue.read_batch(most_reports, most_bytes).reports.size == 5
    Flash.read.calls.size - since
  })

  expect reads[0] == reads[1]
}

// A chip that checks that each read gives what it held at first.
type Watched { chip: Chip, at_first: List<u8> }

Watched is Flash {
  fn geometry(self) -> Geometry { @chip.shape }

  fn read(edit self, address: Size, edit into: [u8]) {
    with Flash = edit @chip { Flash.read(address, edit into) }
    expect into == @at_first[address..address + into.size]
  }

  fn program(edit self, address: Size, bytes: [u8]) {
    with Flash = edit @chip { Flash.program(address, bytes) }
  }

  fn erase(edit self, _sector: Size) { panic("an acknowledgment erased a sector") }
}

// The claim about what `acknowledge` marks has this as its condition.
test "an acknowledgment never reads back a status that it has marked" {
  var chip = Chip.new(small)
  var queue = with Flash = edit chip { five_reports() }
  with Flash = edit chip {
    _ = queue.acknowledge(21, 36)
    expect queue.append("Daisy") == 164 and queue.append([u8(7); 38]) == 213
  }

  count = each(1..=5)
  with Flash = Watched { chip, at_first: chip.image } {
    expect queue.acknowledge(each(21, 85), [85, 110, 149, 164, 213][count - 1]) == count
  }
}
