// The calls that read and acknowledge a batch, and then their helpers.

part of flashqueue

// Returns the longest run of owed reports that keeps both limits. It starts just after the report
// whose id is `after`, or at the oldest if that id is old or left out. So it's only empty if
// nothing is owed from there on.
pub fn Queue.read_batch(
  edit self,
  most_reports: ReportLimit,
  most_bytes: ByteLimit,
  after: Int? = none,
) -> Batch fails UnknownId | OverLimit | PowerCut | Unreadable | MustReopen uses Flash {
  claim never uses Flash.program
  claim never uses Flash.erase
  claim (fails PowerCut(_)) == chip_lost_power()
  claim if fails Unreadable(_) { @is_interrupted } else { identical(self, old self) }
  claim if old @is_interrupted { fails MustReopen(_) }

  // A batch is the longest run of what's owed after the id, with each report's own id and bytes.
  claim every image: List<u8> {
    if (old self).has_read(image) and not fails PowerCut(_) {
      rest = unread(@shape, contents.all_owed(@shape, image), after)
      is_owed = after is some(id) and contents.is_owed_id(@shape, image, id)
      if after is some(id) and not contents.is_known_id(@shape, image, id) {
        fails UnknownId(_)
      } else if rest.size > 0 and rest[0].bytes.size > most_bytes {
        fails OverLimit(over) and over.id == rest[0].id(@shape) and over.size == rest[0].bytes.size
      } else {
        succeeds
          and is_prefix_of(@shape, result.reports, rest)
          and is_longest(result.reports, rest, most_reports, most_bytes)
          and result.follows == if is_owed { after } else { none }
      }
    }
  }

  if @is_interrupted { fail MustReopen {} }
  @gather(most_reports, most_bytes, after) catch Unreadable(damage) {
    // A report that was accepted from here on would be on a chip that won't open.
    @is_interrupted = true
    fail damage
  }
}

// Marks every owed report from `first` to `last` as delivered, and returns how many that was. After
// a PowerCut, some of the earliest may have been marked, and the same call marks the rest.
pub fn Queue.acknowledge(edit self, first: Int, last: Int) -> Size
    fails Reversed | UnknownId | EarlierOwed | PowerCut | Unreadable | MustReopen uses Flash {
  // It only writes by marking the oldest report, and only if that one is in the batch.
  claim never uses Flash.erase
  claim never uses Flash.program except [Queue.mark_delivered]
  claim before Queue.mark_delivered(queue, id) { queue.is_oldest(id) and first <= id <= last }

  // It marks the whole batch, and counts what it marks.
  claim if succeeds {
    result == Queue.mark_delivered.calls.size
      and @owed == old @owed - result
      and not @is_interrupted
      and if @tail is some(tail) { tail.place.id(@shape) > last }
  }

  // Each refusal has its reason. Otherwise it marks the reports up to the last id, and moves on to
  // the next. It never reads a status that it has marked, so the image is that from before the
  // call.
  claim every image: List<u8> {
    if (old self).has_read(image) and not fails PowerCut(_) {
      all = contents.all_owed(@shape, image)
      if first > last {
        fails Reversed(_)
      } else if not (contents.is_known_id(@shape, image, first)
          and contents.is_known_id(@shape, image, last)) {
        fails UnknownId(_)
      } else if all.size > 0 and all[0].id(@shape) < first {
        fails EarlierOwed(_)
      } else {
        succeeds and @has_marked(all, result, last)
      }
    }
  }

  claim if fails Reversed(_) | UnknownId(_) | EarlierOwed(_) {
    wrote_nothing() and identical(self, old self)
  }

  claim (fails PowerCut(_)) == chip_lost_power()
  claim if fails PowerCut(_) | Unreadable(_) { @is_interrupted }
  claim terminates
  claim if old @is_interrupted { fails MustReopen(_) and wrote_nothing() and @is_interrupted }

  if @is_interrupted { fail MustReopen {} }
  @check_acknowledgment(first, last) catch problem {
    if problem is PowerCut(_) | Unreadable(_) { @is_interrupted = true }
    fail problem
  }

  owed_before = @owed
  while @tail is some(tail) and tail.place.id(@shape) <= last {
    decreases @owed
    invariant @shape == old @shape and not @is_interrupted
    invariant if @tail is some(oldest) { first <= oldest.place.id(@shape) }
    invariant @owed + Queue.mark_delivered.calls.size == owed_before
    invariant @head == old @head
    invariant every image: List<u8> {
      if (old self).has_read(image) {
        @has_marked(contents.all_owed(@shape, image), owed_before - @owed, last)
      }
    }

    prove every image: List<u8> {
      if (old self).has_read(image) { contents.is_located(@shape, image, owed_before - @owed) }
    } by {
      contents.locate_all(@shape, image)
    }

    @mark_delivered(tail.place.id(@shape)) catch NotOldest { .. } { never }
  }

  owed_before - @owed
}

// Sending again wouldn't mend a bad id, so EarlierOwed comes last.
fn Queue.check_acknowledgment(self, first: Int, last: Int) {
  claim (fails PowerCut(_)) == chip_lost_power()
  claim if succeeds and @tail is some(tail) { first <= tail.place.id(@shape) }
  claim every image: List<u8> {
    if @has_read(image) and not fails PowerCut(_) {
      if first > last {
        fails Reversed(_)
      } else if not (contents.is_known_id(@shape, image, first)
          and contents.is_known_id(@shape, image, last)) {
        fails UnknownId(_)
      } else if @tail is some(tail) and tail.place.id(@shape) < first {
        fails EarlierOwed(_)
      } else {
        succeeds
      }
    }
  }

  if first > last { fail Reversed { first, last } }
  start = @find(first)
  _ = @find(last)
  if start is some(record) and @tail is some(tail) and record != tail {
    fail EarlierOwed { oldest: tail.place.id(@shape) }
  }
}

fn Queue.gather(self, most_reports: ReportLimit, most_bytes: ByteLimit, after: Int?) -> Batch {
  claim (fails PowerCut(_)) == chip_lost_power()

  start = if after is some(id) { @find(id) } else { none }
  var previous = start, reports = List<Report>(), room = most_bytes
  while reports.size < most_reports {
    invariant room == most_bytes - reports.sum(report => report.bytes.size)
    invariant every image: List<u8> {
      if @has_read(image) { has_gathered(@shape, image, after, reports, previous) }
    }

    next = if previous is some(record) { @owed_after(record) } else { @tail }

    // A batch that starts at the oldest report can check the count, as `mark_delivered` does.
    if start is none and previous is some(record) and (next is none) != (reports.size == @owed) {
      fail Unreadable.damaged_at(record.end().address(@shape))
    }

    record = next else break
    if record.size > room {
      if reports.is_empty() {
        fail OverLimit { id: record.place.id(@shape), size: record.size }
      }

      break
    }

    reports.push(@report_in(record))
    room -= record.size
    previous = record
  }

  Batch { reports, follows: if start is none { none } else { after } }
}

// Returns the record of an id that's owed, or none for one that's old.
fn Queue.find(self, id: Int) -> Record? {
  claim (fails PowerCut(_)) == chip_lost_power()
  claim if succeeds { (result is none) == @is_old(id) }
  claim if succeeds and result is some(record) { @holds(record) and record.place.id(@shape) == id }
  claim every image: List<u8> {
    if @has_read(image) and not fails PowerCut(_) {
      all = contents.all_owed(@shape, image)
      if contents.position(@shape, all, id) is some(index) {
        succeeds and result is some(record) and record.is_for(all[index])
      } else if contents.is_old_id(@shape, image, id) {
        succeeds and result is none
      } else {
        fails UnknownId(_)
      }
    }
  } by {
    contents.finding(@shape, image, id)
  }

  if @is_old(id) { return none }
  head = @head else fail UnknownId { id }
  tail = @tail else fail UnknownId { id }
  if id == tail.place.id(@shape) { return tail }

  turn = id / @shape.sector_size
  if id < 0 or turn < tail.place.turn or turn > head.turn { fail UnknownId { id } }
  start = if turn == tail.place.turn { tail.end() } else { ring.first_place(turn) }
  ring.find_owed(@shape, start, id % @shape.sector_size) else fail UnknownId { id }
}

// Returns the next record that's owed after this one.
fn Queue.owed_after(self, record: Record) -> Record? {
  require @holds(record)

  claim (fails PowerCut(_)) == chip_lost_power()
  claim if succeeds and result is some(next) { @holds(next) }
  claim every image: List<u8> {
    if @has_read(image) and not fails PowerCut(_) {
      all = contents.all_owed(@shape, image)
      every index in 0..all.size {
        if record.is_for(all[index]) { succeeds and points_at_first(result, all[index + 1..]) }
      }
    }
  } by {
    contents.locate_all(@shape, image)
  }

  head = @head else never
  var cursor = record.end()
  next = ring.next_owed(@shape, edit cursor, head.turn)

  // If a header in the newest sector was wiped, the reports after it would be passed over.
  if next is none and cursor != head { fail Unreadable.damaged_at(cursor.address(@shape)) }
  next
}

// Whether a record is inside a sector, and no later than the newest.
fn Queue.holds(self, record: Record) -> Bool {
  @head is some(head)
    and record.place.turn <= head.turn
    and record.end().offset <= @shape.sector_size
}
