// Makes the single calls on a sound chip, with the power on.

import flashqueue { Chip, NotOldest, Queue, Report }
import flashqueue/flash { Flash }
import ./helpers { bytes_of, drain, five_reports, numbered, small }

test "reports come out in order, and stay until they're delivered" with Flash = Chip.new(small) {
  var queue = Queue.open()
  expect queue.oldest() is none

  first = queue.append("Daisy")
  second = queue.append("Clover")
  expect first < second and queue.owed == 2
  for _ in 0..2 {
    expect queue.oldest() == Report { id: first, bytes: copy "Daisy".bytes }
  }

  queue.mark_delivered(first)
  expect queue.oldest() == Report { id: second, bytes: copy "Clover".bytes }
  queue.mark_delivered(second)
  expect queue.oldest() is none and queue.owed == 0
}

test "a scan finds where things stood" with Flash = Chip.new(small) {
  var queue = Queue.open()
  ids = List.filled_by(3, n => queue.append(numbered(n)))
  queue.mark_delivered(ids[0])

  queue = Queue.open()
  expect queue.owed == 2 and queue.oldest()?.id == ids[1]
  _ = queue.append(numbered(3))
  expect bytes_of(drain(edit queue)) == [numbered(1), numbered(2), numbered(3)]
  expect Queue.open().owed == 0
}

test "a report may be empty, fill a sector or look like erased flash" with Flash = Chip.new(small) {
  var queue = Queue.open()
  expect queue.max_report_size() == 38
  reports = [List<u8>(), List.filled(38, u8(0xff)), List.filled(38, u8(0))]
  for report in reports { _ = queue.append(report) }

  queue = Queue.open()
  expect queue.append([u8(0); 39]) fails :too_large
  expect bytes_of(drain(edit queue)) == reports
}

test "only the oldest report can be marked delivered" with Flash = Chip.new(small) {
  var queue = Queue.open()
  expect queue.mark_delivered(0) fails NotOldest { id: 0 }

  first = queue.append("Daisy")
  second = queue.append("Clover")
  for id in [second, first + 1, -1, Int.max_value()] {
    expect queue.mark_delivered(id) fails NotOldest { .. }
  }

  expect queue.owed == 2 and queue.oldest()?.id == first
}

test "a refused delivery names the id that came too soon" with Flash = Chip.new(small) {
  var queue = five_reports()
  expect queue.mark_delivered(85) fails NotOldest { id: 85 }
}

test "a repeated acknowledgment doesn't deliver the next report" with Flash = Chip.new(small) {
  var queue = Queue.open()
  first = queue.append("Daisy")
  second = queue.append("Clover")
  for _ in 0..2 { queue.mark_delivered(first) }
  expect queue.owed == 1 and queue.oldest()?.id == second

  for _ in 0..2 { queue.mark_delivered(second) }
  expect queue.owed == 0
  expect queue.mark_delivered(second + 100) fails NotOldest { .. }
}
