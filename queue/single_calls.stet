// The calls that open the queue, take one report at a time and erase ahead, and then their helpers.

part of flashqueue

// Scans the chip to find where things stood. A chip with no queue on it gives an empty one, unless
// it holds data that a torn erase could turn into a sector's header, such as zeros.
pub fn Queue.open() -> Queue fails PowerCut | Unreadable uses Flash {
  // The scan only reads, so a power cut during it can do no harm.
  claim never uses Flash.program
  claim never uses Flash.erase
  claim terminates
  claim (fails PowerCut(_)) == chip_lost_power()
  claim before Flash.read(address, into) {
    last Flash.geometry returned shape and is_on_chip(shape, address, into.size)
  }

  Queue.scan(Flash.geometry())
}

// A record never crosses from one sector into the next.
pub fn Queue.max_report_size(self) -> Size {
  @shape.sector_size - sector_header_size - record_header_size
}

// Adds a report, and returns its id. The report has been accepted once this returns. After a
// PowerCut, it's either in the queue whole or not there at all.
pub fn Queue.append(edit self, report: [u8]) -> Int fails Refusal | PowerCut | MustReopen
    uses Flash {
  claim before Flash.erase(sector) { not (old self).is_using(sector) }
  claim Flash.erase.calls.size <= 1
  claim if fails Refusal(_) { wrote_nothing() and identical(self, old self) }
  claim if old @tail is none { never fails Refusal.full }
  claim if succeeds { ring.write_record(report: report) returned _ }
  claim (fails PowerCut(_)) == chip_lost_power()
  claim if fails PowerCut(_) { @is_interrupted }
  claim if old @is_interrupted { fails MustReopen(_) and wrote_nothing() and @is_interrupted }

  // Each refusal has its reason.
  claim if fails Refusal.too_large { report.size > @shape.sector_size - 26 }
  claim if fails Refusal.worn_out { @turn_for(report.size) >= (1 << 32) * @shape.sector_count }
  claim if fails Refusal.full {
    @tail is some(tail) and @turn_for(report.size) >= tail.place.turn + @shape.sector_count
  }

  // If there's a place for the report, only a cut can stop it, and the queue moves on past it.
  claim if not old @is_interrupted and (old self).place_for(report.size) returns place {
    fails PowerCut(_)
      or (succeeds
        and result == place.id(@shape)
        and not @is_interrupted
        and @owed == old @owed + 1
        and @head is some(head)
        and head.turn == place.turn
        and head.offset == place.offset + record_header_size + report.size
        and @tail is some(tail)
        and if old @tail is some(was) {
          tail == was
        } else {
          tail.place == place and tail.size == report.size
        })
  }

  if @is_interrupted { fail MustReopen {} }
  place = @place_for(report.size)

  @is_interrupted = true
  if place.turn != @head?.turn { sectors.start_turn(@shape, place.turn) }
  ring.write_record(place.address(@shape), report)
  @is_interrupted = false

  record = Record { place, size: u16(report.size) }
  @head = record.end()
  @tail = @tail else record
  @owed += 1
  place.id(@shape)
}

// Returns the oldest report that's owed, and goes on returning it until it's marked delivered.
pub fn Queue.oldest(self) -> Report? fails PowerCut | MustReopen uses Flash {
  claim never uses Flash.program
  claim never uses Flash.erase
  claim (fails PowerCut(_)) == chip_lost_power()
  claim if @is_interrupted { fails MustReopen(_) }
  claim before Flash.read(address, into) { is_on_chip(@shape, address, into.size) }

  if @is_interrupted { fail MustReopen {} }
  @report_in(try @tail)
}

// Marks the oldest report as delivered. An earlier id does nothing, since an acknowledgment may
// arrive twice. After a PowerCut, the report may be offered again.
pub fn Queue.mark_delivered(edit self, id: Int) fails NotOldest | PowerCut | Unreadable | MustReopen
    uses Flash {
  // All that it can write is the status of the oldest report, and only when given that one's id.
  claim never uses Flash.erase
  claim before Flash.program(address, bytes) {
    old @tail is some(tail)
      and id == tail.place.id(old @shape)
      and address == tail.place.address(old @shape) + layout.record_status_at
      and bytes == [layout.delivered_status]
  }

  claim if not (old self).is_oldest(id) { identical(self, old self) }
  claim if (old self).is_oldest(id) and not old @is_interrupted {
    succeeds or fails PowerCut(_) or fails Unreadable(_)
  }

  // A repeated acknowledgment is let by, and one that comes too soon is never taken as done.
  claim if not old @is_interrupted and old @head is some(head) {
    first_undelivered = (old @tail?.place else head).id(old @shape)
    if 0 <= id < first_undelivered {
      succeeds
    } else {
      (old self).is_oldest(id) or fails NotOldest(_)
    }
  }

  // It moves on to the next report that the chip owes, and reports no damage where there's none.
  claim if (old self).is_oldest(id) and old @tail is some(tail) and old @head is some(head) {
    every image: List<u8> {
      if reads_show(old @shape, image) {
        rest = tail.end().owed_until(old @shape, image, head.turn)
        if succeeds {
          @owed == old @owed - 1 and not @is_interrupted and @starts_like(rest)
        } else {
          not (fails Unreadable(_)
            and old @owed == 1 + rest.size
            and tail.end().is_in_step(old @shape, image)
            and contents.has_sound_records(old @shape, image, tail.place.turn, head.turn))
        }
      }
    }
  }

  claim (fails PowerCut(_)) == chip_lost_power()
  claim if fails PowerCut(_) { @is_interrupted }
  claim if old @is_interrupted { fails MustReopen(_) and wrote_nothing() and @is_interrupted }

  if @is_interrupted { fail MustReopen {} }
  head = @head else fail NotOldest { id }
  if @is_old(id) { return }
  tail = @tail else fail NotOldest { id }
  if id != tail.place.id(@shape) { fail NotOldest { id } }

  @is_interrupted = true
  ring.write_delivered(tail.place.address(@shape))
  var cursor = tail.end()
  next = ring.next_owed(@shape, edit cursor, head.turn)

  // The count and the chip can only disagree if something else has changed the chip.
  if (next is none) != (@owed == 1) { fail Unreadable.damaged_at(tail.end().address(@shape)) }
  @tail = next
  @owed -= 1
  @is_interrupted = false
}

// Erases the next sector now, so that an append won't have to, and returns whether it erased. It
// writes nothing if that sector needs no erase, still holds an owed report, or will never be used
// again. After a PowerCut, open the queue again, and the same call finishes the job.
pub fn Queue.erase_ahead(edit self) -> Bool fails PowerCut | MustReopen uses Flash {
  // All that it can do is release the next sector and erase it, and only if nothing there is owed.
  claim before Flash.erase(sector) { not (old self).is_using(sector) }
  claim before Flash.erase(sector) {
    sector == if old @head is some(head) { (head.turn + 1) % old @shape.sector_count } else { 0 }
  }

  claim Flash.erase.calls.size <= 1
  claim before Flash.program(address, bytes) {
    old @head is some(head)
      and address == contents.start_of(old @shape, head.turn) + layout.sector_status_at
      and bytes == [layout.next_released_status]
  }

  // It says whether it erased, and the next report goes where it would have gone anyway.
  claim if succeeds {
    if result { Flash.erase returned _ } else { wrote_nothing() }
  }

  claim if succeeds { identical(self, old self) }

  claim (fails PowerCut(_)) == chip_lost_power()
  claim if fails PowerCut(_) { @is_interrupted }
  claim (fails MustReopen(_)) == old @is_interrupted
  claim if old @is_interrupted { wrote_nothing() and @is_interrupted }

  if @is_interrupted { fail MustReopen {} }
  turn = @next_turn()
  if @refusal_of(turn) is not none { return false }

  @is_interrupted = true
  has_erased = sectors.erase_for(@shape, turn)
  @is_interrupted = false
  has_erased
}

internal fn Queue.scan(shape: Geometry) -> Queue {
  // It finds where things stood, and opens a sound chip and no other.
  claim every image: List<u8> {
    if reads_show(shape, image) {
      if succeeds {
        result.matches(shape, image) and contents.is_sound(shape, image)
      } else {
        fails PowerCut(_) or not contents.is_sound(shape, image)
      }
    }
  }

  span = scan.find_span(shape) else {
    scan.check_geometry(shape)
    return Queue { shape }
  }

  scan.check_headers(shape, span)
  prove every image: List<u8> {
    if reads_show(shape, image) { contents.has_headers(shape, image, span.first, span.last) }
  } by {
    contents.newest_has_its_header(shape, image)
  }

  var cursor = ring.first_place(span.first), tail: Record? = none, owed: Size = 0
  while ring.next_owed(shape, edit cursor, span.last) is some(record) {
    decreases (span.last - cursor.turn, shape.sector_size - cursor.offset)
    invariant span.first <= cursor.turn
    invariant every image: List<u8> {
      if reads_show(shape, image) {
        all = contents.all_owed(shape, image)
        owed <= all.size
          and cursor.owed_until(shape, image, span.last) == all[owed..]
          and cursor.is_in_step(shape, image)
          and contents.has_sound_records(shape, image, span.first, cursor.turn - 1)
          and if tail is some(first) { owed > 0 and first.is_for(all[0]) } else { owed == 0 }
      }
    }

    tail = tail else record
    owed += 1
  }

  // A stray 0 here would spoil a report that's written over it.
  if not ring.is_blank_from(shape, cursor) { fail Unreadable.damaged_at(cursor.address(shape)) }
  Queue { shape, head: cursor, tail, owed }
}

// Returns where a report of this size would go.
internal fn Queue.place_for(self, report_size: Size) -> Place fails Refusal {
  claim if succeeds {
    result.offset + record_header_size + report_size <= @shape.sector_size
      and result.turn / @shape.sector_count <= u32.max_value()
  }

  claim if succeeds {
    result.turn == @turn_for(report_size)
      and if @fits(report_size) { result == @head } else { result.offset == sector_header_size }
  }

  claim if succeeds and @tail is some(tail) { result.turn < tail.place.turn + @shape.sector_count }

  if report_size > @max_report_size() { fail :too_large }

  head = @head else return ring.first_place(@next_turn())
  fits = head.offset + record_header_size + report_size <= @shape.sector_size
  turn: Int = if fits { head.turn } else { @next_turn() }
  if @refusal_of(turn) is some(refusal) { fail refusal }
  if fits { head } else { ring.first_place(turn) }
}

// Returns why this turn can't have its sector, or none if it can.
internal fn Queue.refusal_of(self, turn: Int) -> Refusal? {
  if @tail is some(tail) and turn >= tail.place.turn + @shape.sector_count { return :full }
  if turn / @shape.sector_count > u32.max_value() { return :worn_out }
  none
}

// The turn of the next sector to be started.
internal fn Queue.next_turn(self) -> Int {
  if @head is some(head) { head.turn + 1 } else { 0 }
}

// Reads a record's report from the chip.
fn Queue.report_in(self, record: Record) -> Report {
  claim (fails PowerCut(_)) == chip_lost_power()
  claim if succeeds {
    result.id == record.place.id(@shape) and result.bytes.size == record.size
  }

  claim every image: List<u8> {
    if succeeds and @has_read(image) {
      every report in contents.all_owed(@shape, image) {
        if record.is_for(report) { result.bytes == report.bytes }
      }
    }
  } by {
    contents.locate_all(@shape, image)
  }

  Report { id: record.place.id(@shape), bytes: ring.read_report(@shape, record) }
}

// Whether an id comes before every report that's owed or still to be appended.
fn Queue.is_old(self, id: Int) -> Bool {
  @head is some(head) and 0 <= id < (@tail?.place else head).id(@shape)
}
