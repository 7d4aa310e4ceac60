// Damages a queue as no power cut could, and checks what a scan or a delivery reports. The damage
// that a batch call meets is in batches.tests.

import ../flashqueue { Chip, Geometry, MustReopen, Queue, Unreadable }
import ../flash { Flash }
import ../layout { record_header_size, sector_header_size }
import ./helpers {
  bytes_of, chip_of, drain, five_reports, numbered, open_image, owed_in, sample_image, small,
}

test "a scan reports what no power cut could have done" {
  (at, bytes, reported): (Int, List<u8>, Int) = each(
    (0, [0], 0),                    // The header of a sector that's in use.
    (42, [0], 42),                  // The size of a valid record.
    (46, [0], 42),                  // Its status.
    (42, [18, 0, 0xed, 0xff], 42),  // A size that runs past the sector's end.
    (42, [0xff, 0xff, 0, 0], 42),   // The largest size that a header can hold.
    (127, [0], 106),                // The space that the next record would go in.
  )

  var image = sample_image()
  image[at..at + bytes.size].copy_from(bytes)
  expect open_image(small, image) fails :damaged_at(address) and address == reported
}

test "a scan reports a record whose header is wiped, in any sector" {
  at = each(21, 42, 85)
  var image = sample_image()
  image[at..at + record_header_size].fill(0xff)
  expect open_image(small, image) fails :damaged_at(address) and address == at
}

test "no flipped bit makes the queue panic, or spoils a report that's added afterward" {
  for bit in 0..8 * small.size() {
    var image = sample_image()
    image[bit / 8] ^= u8(1 << (bit % 8))
    with Flash = chip_of(small, image) {
      var queue = Queue.open() catch Unreadable.damaged_at(_) { continue }
      _ = queue.append(numbered(9))
      expect bytes_of(drain(edit queue)).last() == numbered(9)
    }
  }
}

// Returns a chip of four sectors, each with one owed report. They're on laps 2, 2, 1 and 1.
fn wrapped_chip() -> Chip {
  var wrapped = Chip.new(Geometry { sector_size: 48, sector_count: 4 })
  with Flash = edit wrapped {
    var queue = Queue.open()
    for n in 0..10 {
      id = queue.append(numbered(n))
      if n < 6 { queue.mark_delivered(id) }
    }
  }

  wrapped
}

test "a scan reports a missing header in any sector before the newest" {
  wrapped = wrapped_chip()
  expect bytes_of(owed_in(wrapped.shape, wrapped.image)) == List.filled_by(4, n => numbered(n + 6))

  start = 48 * each(2, 3, 0)
  var image = copy wrapped.image
  image[start..start + 48].fill(0xff)
  expect open_image(wrapped.shape, image) fails :damaged_at(address) and address == start
}

test "a scan reports a sector that's left from an earlier lap" {
  wrapped = wrapped_chip()
  (start, lap): (Int, u32) = each((96, 0), (144, 0), (0, 0), (0, 1))
  var image = copy wrapped.image
  image[start..start + 21].copy_from(layout.sector_header(wrapped.shape, lap))
  expect open_image(wrapped.shape, image) fails :damaged_at(address) and address == start
}

// A 0 in the stamp would hide the newest sector, and one in the status would hide its release.
test "a scan reports a stray 0 in the newest sector's header" {
  wrapped = wrapped_chip()
  for bit in 0..8 * sector_header_size {
    var image = copy wrapped.image
    image[48 + bit / 8] &= ~u8(1 << (bit % 8))
    is_release = bit == 8 * layout.sector_status_at
    if image == wrapped.image or is_release { continue }
    expect open_image(wrapped.shape, image) fails :damaged_at(48)
  }
}

test "damage after a delivered report stops the queue, and nothing that's owed is erased"
    with Flash = Chip.new(small) {
  var queue = Queue.open()
  ids = List.filled_by(6, n => queue.append(numbered(n)))

  // The next record is in the same sector, or starts another. On lap 0, an id is an address.
  damaged = each(1, 2)
  for id in ids[..damaged - 1] { queue.mark_delivered(id) }
  Flash.program(ids[damaged] + layout.record_status_at, [0])
  expect queue.mark_delivered(ids[damaged - 1]) fails :damaged_at(at) and at == ids[damaged]

  image = copy Flash.image
  expect queue.append(numbered(6)) fails MustReopen {}
  expect queue.oldest() fails MustReopen {}
  expect Queue.open() fails :damaged_at(address) and address == ids[damaged]
  expect Flash.image == image
}

test "a delivery reports a stray 0 after the last record of an older sector"
    with Flash = Chip.new(small) {
  var queue = Queue.open()
  first = queue.append("Daisy")
  _ = queue.append([u8(1); 38])

  Flash.program(63, [0xfe])
  expect queue.mark_delivered(first) fails :damaged_at(31)
  expect Queue.open() fails :damaged_at(31)
}

test "a report that appears behind an open queue's back is damage" with Flash = Chip.new(small) {
  Flash.program(0, layout.sector_header(small, 0))
  var queue = Queue.open()
  first = queue.append("Daisy")
  Flash.program(31, layout.record_header(0))
  queue = Queue.open()

  Flash.program(31 + layout.record_status_at, [layout.valid_status])
  expect queue.mark_delivered(first) fails :damaged_at(31)
  expect queue.oldest() fails MustReopen {}
}

test "a report that vanishes behind an open queue's back is damage" with Flash = Chip.new(small) {
  var queue = Queue.open()
  first = queue.append("Daisy")
  second = queue.append("Clover")

  Flash.program(second + layout.record_status_at, [layout.delivered_status])
  expect queue.mark_delivered(first) fails :damaged_at(31)
  expect queue.append("Bramble") fails MustReopen {}
}

test "zeros in a sector that was never started are damage, and change no other sector's reports"
    with Flash = Chip.new(small) {
  reports = List.filled_by(each(0, 3), numbered)
  var queue = Queue.open()
  for report in reports { _ = queue.append(report) }

  Flash.program(128, [u8(0); 64])
  expect Queue.open() fails :damaged_at(128)

  // This is no repair, since a caller can't tell this chip from the one in the next test.
  Flash.erase(2)
  queue = Queue.open()
  expect bytes_of(drain(edit queue)) == reports
}

// This is why README.md warns against erasing a sector to repair a queue.
test "erasing the newest sector loses its reports without a word, and reuses their ids"
    with Flash = Chip.new(small) {
  _ = five_reports(0x5a)
  Flash.program(128, [u8(0); 64])
  expect Queue.open() fails :damaged_at(128)

  Flash.erase(2)
  var queue = Queue.open()
  expect queue.owed == 4 and queue.append([u8(7); 10]) == 149
}
