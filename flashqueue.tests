import ./test/helpers { bytes_of, drain, numbered, open_image, owed_in, sample_image, small }

test "reports come out in order, and stay until they're delivered" with Flash = Chip.new(small) {
  var queue = Queue.open()
  expect queue.oldest() is none

  first = queue.append("Daisy")
  second = queue.append("Clover")
  expect first < second and queue.owed == 2
  for _ in 0..2 {
    expect queue.oldest() == Report { id: first, bytes: copy "Daisy".bytes }
  }

  queue.mark_delivered(first)
  expect queue.oldest() == Report { id: second, bytes: copy "Clover".bytes }
  queue.mark_delivered(second)
  expect queue.oldest() is none and queue.owed == 0
}

test "a scan finds where things stood" with Flash = Chip.new(small) {
  var queue = Queue.open()
  ids = List.filled_by(3, n => queue.append(numbered(n)))
  queue.mark_delivered(ids[0])

  queue = Queue.open()
  expect queue.owed == 2 and queue.oldest()?.id == ids[1]
  _ = queue.append(numbered(3))
  expect bytes_of(drain(edit queue)) == [numbered(1), numbered(2), numbered(3)]
  expect Queue.open().owed == 0
}

test "a report may be empty, fill a sector or look like erased flash" with Flash = Chip.new(small) {
  var queue = Queue.open()
  expect queue.max_report_size() == 38
  reports = [List<u8>(), List.filled(38, u8(0xff)), List.filled(38, u8(0))]
  for report in reports { _ = queue.append(report) }

  queue = Queue.open()
  expect queue.append([u8(0); 39]) fails :too_large
  expect bytes_of(drain(edit queue)) == reports
}

test "a full queue refuses a report, and writes nothing" with Flash = Chip.new(small) {
  var queue = Queue.open()
  for n in 0..6 { _ = queue.append(numbered(n)) }

  image = copy Flash.image
  expect queue.append(numbered(6)) fails :full
  expect Flash.image == image
  expect bytes_of(drain(edit queue)) == List.filled_by(6, numbered)
}

test "only the oldest report can be marked delivered" with Flash = Chip.new(small) {
  var queue = Queue.open()
  expect queue.mark_delivered(0) fails NotOldest { id: 0 }

  first = queue.append("Daisy")
  second = queue.append("Clover")
  for id in [second, first + 1, -1, Int.max_value()] {
    expect queue.mark_delivered(id) fails NotOldest { .. }
  }

  expect queue.owed == 2 and queue.oldest()?.id == first
}

test "a repeated acknowledgment doesn't deliver the next report" with Flash = Chip.new(small) {
  var queue = Queue.open()
  first = queue.append("Daisy")
  second = queue.append("Clover")
  for _ in 0..2 { queue.mark_delivered(first) }
  expect queue.owed == 1 and queue.oldest()?.id == second

  for _ in 0..2 { queue.mark_delivered(second) }
  expect queue.owed == 0
  expect queue.mark_delivered(second + 100) fails NotOldest { .. }
}

test "a sector is reused once all of it is delivered" with Flash = Chip.new(small) {
  var queue = Queue.open()
  ids = List.filled_by(6, n => queue.append(numbered(n)))
  queue.mark_delivered(ids[0])
  expect queue.append(numbered(6)) fails :full

  queue.mark_delivered(ids[1])
  expect Flash.erase_counts == [0, 0, 0]
  expect queue.append(numbered(6)) > ids[5]
  expect Flash.erase_counts == [1, 0, 0]

  queue = Queue.open()
  expect bytes_of(drain(edit queue)) == List.filled_by(5, n => numbered(n + 2))
}

test "sectors wear evenly, and a restart costs no erase" with Flash = Chip.new(small) {
  for n in 0..60 {
    var queue = Queue.open()
    _ = queue.append(numbered(n))
    expect bytes_of(drain(edit queue)) == [numbered(n)]
  }

  expect Flash.erase_counts == [9, 9, 9]
}

test "the last lap ends in a refusal, and not in ids that start again"
    with Flash = Chip.new(small) {
  for sector in 0..3 {
    Flash.program(sector * 64, layout.sector_header(small, u32.max_value()))
  }

  var queue = Queue.open()
  for n in 0..2 { _ = queue.append(numbered(n)) }
  expect queue.append(numbered(2)) fails :worn_out
  expect bytes_of(drain(edit queue)) == [numbered(0), numbered(1)]
}

test "no sector is erased ahead for a lap that will never come" with Flash = Chip.new(small) {
  for sector in 0..3 {
    lap = if sector < 2 { u32.max_value() } else { u32.max_value() - 1 }
    Flash.program(sector * 64, layout.sector_header(small, lap))
  }

  var queue = Queue.open()
  expect queue.erase_ahead()
  for n in 0..3 { _ = queue.append(numbered(n)) }

  image = copy Flash.image
  expect not queue.erase_ahead()
  expect Flash.image == image and Flash.erase_counts == [0, 0, 1]
}

test "a saved image opens, but only with its own geometry" {
  expect bytes_of(owed_in(small, sample_image())) == List.filled_by(3, numbered)
  other = Geometry { sector_size: 96, sector_count: 2 }
  expect open_image(other, sample_image()) fails :other_geometry
}
