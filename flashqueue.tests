import ./test/helpers { bytes_of, chip_of, drain, five_reports, owed_in, small }

fn numbered(n: Int) -> List<u8> { copy "report {n.zero_pad(9)}".bytes }

test "reports come out in order, and stay until they're delivered" with Flash = Chip.new(small) {
  var queue = Queue.open()
  expect queue.oldest() is none

  first = queue.append("Daisy")
  second = queue.append("Clover")
  expect first < second and queue.owed == 2
  for _ in 0..2 {
    expect queue.oldest() == Report { id: first, bytes: copy "Daisy".bytes }
  }

  queue.mark_delivered(first)
  expect queue.oldest() == Report { id: second, bytes: copy "Clover".bytes }
  queue.mark_delivered(second)
  expect queue.oldest() is none and queue.owed == 0
}

test "a scan finds where things stood" with Flash = Chip.new(small) {
  var queue = Queue.open()
  ids = List.filled_by(3, n => queue.append(numbered(n)))
  queue.mark_delivered(ids[0])

  queue = Queue.open()
  expect queue.owed == 2 and queue.oldest()?.id == ids[1]
  _ = queue.append(numbered(3))
  expect bytes_of(drain(edit queue)) == [numbered(1), numbered(2), numbered(3)]
  expect Queue.open().owed == 0
}

test "a report may be empty, fill a sector or look like erased flash" with Flash = Chip.new(small) {
  var queue = Queue.open()
  expect queue.max_report_size() == 38
  reports = [List<u8>(), List.filled(38, u8(0xff)), List.filled(38, u8(0))]
  for report in reports { _ = queue.append(report) }

  queue = Queue.open()
  expect queue.append([u8(0); 39]) fails :too_large
  expect bytes_of(drain(edit queue)) == reports
}

test "a full queue refuses a report, and writes nothing" with Flash = Chip.new(small) {
  var queue = Queue.open()
  for n in 0..6 { _ = queue.append(numbered(n)) }

  image = copy Flash.image
  expect queue.append(numbered(6)) fails :full
  expect Flash.image == image
  expect bytes_of(drain(edit queue)) == List.filled_by(6, numbered)
}

test "only the oldest report can be marked delivered" with Flash = Chip.new(small) {
  var queue = Queue.open()
  expect queue.mark_delivered(0) fails NotOldest { id: 0 }

  first = queue.append("Daisy")
  second = queue.append("Clover")
  for id in [second, first + 1, -1, Int.max_value()] {
    expect queue.mark_delivered(id) fails NotOldest { .. }
  }

  expect queue.owed == 2 and queue.oldest()?.id == first
}

test "a repeated acknowledgment doesn't deliver the next report" with Flash = Chip.new(small) {
  var queue = Queue.open()
  first = queue.append("Daisy")
  second = queue.append("Clover")
  for _ in 0..2 { queue.mark_delivered(first) }
  expect queue.owed == 1 and queue.oldest()?.id == second

  for _ in 0..2 { queue.mark_delivered(second) }
  expect queue.owed == 0
  expect queue.mark_delivered(second + 100) fails NotOldest { .. }
}

test "a sector is reused once all of it is delivered" with Flash = Chip.new(small) {
  var queue = Queue.open()
  ids = List.filled_by(6, n => queue.append(numbered(n)))
  queue.mark_delivered(ids[0])
  expect queue.append(numbered(6)) fails :full

  queue.mark_delivered(ids[1])
  expect Flash.erase_counts == [0, 0, 0]
  expect queue.append(numbered(6)) > ids[5]
  expect Flash.erase_counts == [1, 0, 0]

  queue = Queue.open()
  expect bytes_of(drain(edit queue)) == List.filled_by(5, n => numbered(n + 2))
}

test "sectors wear evenly, and a restart costs no erase" with Flash = Chip.new(small) {
  for n in 0..60 {
    var queue = Queue.open()
    _ = queue.append(numbered(n))
    expect bytes_of(drain(edit queue)) == [numbered(n)]
  }

  expect Flash.erase_counts == [9, 9, 9]
}

test "a chip that holds other data is erased a sector at a time" {
  var chip = chip_of(small, List.filled_by(192, i => u8(i)))
  with Flash = edit chip {
    var queue = Queue.open()
    for n in 0..3 { _ = queue.append(numbered(n)) }
    queue = Queue.open()
    expect bytes_of(drain(edit queue)) == List.filled_by(3, numbered)
  }

  expect chip.erase_counts == [1, 1, 0]
}

test "one stray bit at the end of a sector is erased before the sector is used" {
  shape = Geometry { sector_size: 600, sector_count: 2 }
  with Flash = Chip.new(shape) {
    Flash.program(each(0, 20, 21, 276, 277, 599), [0xfe])
    var queue = Queue.open()
    report = List.filled(queue.max_report_size(), u8(0xff))
    _ = queue.append(report)
    expect Flash.erase_counts == [1, 0] and bytes_of(drain(edit queue)) == [report]
  }
}

test "the last lap ends in a refusal, and not in ids that start again"
    with Flash = Chip.new(small) {
  for sector in 0..3 {
    Flash.program(sector * 64, layout.sector_header(small, u32.max_value()))
  }

  var queue = Queue.open()
  for n in 0..2 { _ = queue.append(numbered(n)) }
  expect queue.append(numbered(2)) fails :worn_out
  expect bytes_of(drain(edit queue)) == [numbered(0), numbered(1)]
}

test "no sector is erased ahead for a lap that will never come" with Flash = Chip.new(small) {
  for sector in 0..3 {
    lap = if sector < 2 { u32.max_value() } else { u32.max_value() - 1 }
    Flash.program(sector * 64, layout.sector_header(small, lap))
  }

  var queue = Queue.open()
  expect queue.erase_ahead()
  for n in 0..3 { _ = queue.append(numbered(n)) }

  image = copy Flash.image
  expect not queue.erase_ahead()
  expect Flash.image == image and Flash.erase_counts == [0, 0, 1]
}

// Returns the image of a queue that has reports at addresses 21, 42 and 85.
fn sample_image() -> List<u8> {
  var chip = Chip.new(small)
  with Flash = edit chip {
    var queue = Queue.open()
    for n in 0..3 { _ = queue.append(numbered(n)) }
  }

  chip.image
}

fn open_image(shape: Geometry, image: [u8]) -> Queue {
  with Flash = chip_of(shape, image) { Queue.open() }
}

test "a saved image opens, but only with its own geometry" {
  expect bytes_of(owed_in(small, sample_image())) == List.filled_by(3, numbered)
  other = Geometry { sector_size: 96, sector_count: 2 }
  expect open_image(other, sample_image()) fails :other_geometry
}

test "a scan reports what no power cut could have done" {
  (at, bytes, reported): (Int, List<u8>, Int) = each(
    (0, [0], 0),                    // The header of a sector that's in use.
    (42, [0], 42),                  // The size of a valid record.
    (46, [0], 42),                  // Its status.
    (42, [18, 0, 0xed, 0xff], 42),  // A size that runs past the sector's end.
    (42, [0xff, 0xff, 0, 0], 42),   // The largest size that a header can hold.
    (127, [0], 106),                // The space that the next record would go in.
  )

  var image = sample_image()
  image[at..at + bytes.size].copy_from(bytes)
  expect open_image(small, image) fails :damaged_at(address) and address == reported
}

test "no flipped bit makes the queue panic, or spoils a report that's added afterward" {
  for bit in 0..8 * small.size() {
    var image = sample_image()
    image[bit / 8] ^= u8(1 << (bit % 8))
    with Flash = chip_of(small, image) {
      var queue = Queue.open() catch Unreadable.damaged_at(_) { continue }
      _ = queue.append(numbered(9))
      expect bytes_of(drain(edit queue)).last() == numbered(9)
    }
  }
}

// Returns a chip of four sectors, each with one owed report. They're on laps 2, 2, 1 and 1.
fn wrapped_chip() -> Chip {
  var wrapped = Chip.new(Geometry { sector_size: 48, sector_count: 4 })
  with Flash = edit wrapped {
    var queue = Queue.open()
    for n in 0..10 {
      id = queue.append(numbered(n))
      if n < 6 { queue.mark_delivered(id) }
    }
  }

  wrapped
}

test "a scan reports a missing header in any sector before the newest" {
  wrapped = wrapped_chip()
  expect bytes_of(owed_in(wrapped.shape, wrapped.image)) == List.filled_by(4, n => numbered(n + 6))

  start = 48 * each(2, 3, 0)
  var image = copy wrapped.image
  image[start..start + 48].fill(0xff)
  expect open_image(wrapped.shape, image) fails :damaged_at(address) and address == start
}

test "a scan reports a sector that's left from an earlier lap" {
  wrapped = wrapped_chip()
  (start, lap): (Int, u32) = each((96, 0), (144, 0), (0, 0), (0, 1))
  var image = copy wrapped.image
  image[start..start + 21].copy_from(layout.sector_header(wrapped.shape, lap))
  expect open_image(wrapped.shape, image) fails :damaged_at(address) and address == start
}

test "damage after a delivered report stops the queue, and nothing that's owed is erased"
    with Flash = Chip.new(small) {
  var queue = Queue.open()
  ids = List.filled_by(6, n => queue.append(numbered(n)))

  // The next record is in the same sector, or starts another. On lap 0, an id is an address.
  damaged = each(1, 2)
  for id in ids[..damaged - 1] { queue.mark_delivered(id) }
  Flash.program(ids[damaged] + layout.record_status_at, [0])
  expect queue.mark_delivered(ids[damaged - 1]) fails :damaged_at(at) and at == ids[damaged]

  image = copy Flash.image
  expect queue.append(numbered(6)) fails MustReopen {}
  expect queue.oldest() fails MustReopen {}
  expect Queue.open() fails :damaged_at(address) and address == ids[damaged]
  expect Flash.image == image
}

test "a report that appears behind an open queue's back is damage" with Flash = Chip.new(small) {
  Flash.program(0, layout.sector_header(small, 0))
  var queue = Queue.open()
  first = queue.append("Daisy")
  Flash.program(31, layout.record_header(0))
  queue = Queue.open()

  Flash.program(31 + layout.record_status_at, [layout.valid_status])
  expect queue.mark_delivered(first) fails :damaged_at(31)
  expect queue.oldest() fails MustReopen {}
}

test "a report that vanishes behind an open queue's back is damage" with Flash = Chip.new(small) {
  var queue = Queue.open()
  first = queue.append("Daisy")
  second = queue.append("Clover")

  Flash.program(second + layout.record_status_at, [layout.delivered_status])
  expect queue.mark_delivered(first) fails :damaged_at(31)
  expect queue.append("Bramble") fails MustReopen {}
}

test "a torn erase of old data costs no accepted report, and brings back no old one" {
  shape = Geometry { sector_size: 64, sector_count: each(2, 3) }
  var old_sector = List<u8>()
  old_sector.extend(layout.sector_header(shape, 1))
  old_sector[layout.sector_status_at] = layout.next_released_status
  old_sector.extend([3, 0, 0xfc, 0xff, layout.valid_status, 'o', 'l', 'd'])
  old_sector.grow_to(64, 0xff)

  // A torn erase could undo a wipe that only cleared bits, so that chip is refused.
  var image = List.filled(shape.size(), u8(0xff))
  image[64..128].copy_from(old_sector)
  image[64..64 + each(1, 64)].fill(0)
  expect open_image(shape, image) fails :damaged_at(64)

  // It can't take away a 1 that no header has.
  image[64] = 0x80
  var used = chip_of(shape, image)
  var queue = with Flash = edit used { Queue.open() }
  with Flash = edit used { _ = queue.append(numbered(0)) }
  used.power_on_for(1, :bits(old_sector))
  with Flash = edit used { expect queue.append([u8(1); 38]) fails PowerCut {} }
  expect bytes_of(owed_in(shape, used.image)) == [numbered(0)]
}

test "a sector of zeros is refused until it's erased, and the other sectors keep their reports"
    with Flash = Chip.new(small) {
  reports = List.filled_by(each(0, 3), numbered)
  var queue = Queue.open()
  for report in reports { _ = queue.append(report) }

  Flash.program(128, [u8(0); 64])
  expect Queue.open() fails :damaged_at(128)

  Flash.erase(2)
  queue = Queue.open()
  expect bytes_of(drain(edit queue)) == reports
}

// This is why README.md doesn't offer it as a repair.
test "erasing the newest sector loses its reports without a word, and reuses their ids"
    with Flash = Chip.new(small) {
  _ = five_reports(0x5a)
  Flash.program(128, [u8(0); 64])
  expect Queue.open() fails :damaged_at(128)

  Flash.erase(2)
  var queue = Queue.open()
  expect queue.owed == 4 and queue.append([u8(7); 10]) == 149
}

// A 0 in the stamp would hide the newest sector, and one in the status would hide its release.
test "a scan reports a stray 0 in the newest sector's header" {
  wrapped = wrapped_chip()
  for bit in 0..8 * sector_header_size {
    var image = copy wrapped.image
    image[48 + bit / 8] &= ~u8(1 << (bit % 8))
    is_release = bit == 8 * layout.sector_status_at
    if image == wrapped.image or is_release { continue }
    expect open_image(wrapped.shape, image) fails :damaged_at(48)
  }
}

test "a scan reports a record whose header is wiped, in any sector" {
  at = each(21, 42, 85)
  var image = sample_image()
  image[at..at + record_header_size].fill(0xff)
  expect open_image(small, image) fails :damaged_at(address) and address == at
}

test "a delivery reports a stray 0 after the last record of an older sector"
    with Flash = Chip.new(small) {
  var queue = Queue.open()
  first = queue.append("Daisy")
  _ = queue.append([u8(1); 38])

  Flash.program(63, [0xfe])
  expect queue.mark_delivered(first) fails :damaged_at(31)
  expect Queue.open() fails :damaged_at(31)
}
