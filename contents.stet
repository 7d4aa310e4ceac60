// What a chip's bytes mean, in the words that claims use. Nothing here is ever built or run.

import ./flash { Geometry, erased_byte }
import ./layout { RecordState, SectorState, record_header_size, sector_header_size }

// The address of a turn's sector. It's opaque because its product slows the proofs about `append`.
pub spec fn start_of(shape: Geometry, turn: Int) -> Int {
  opaque

  turn % shape.sector_count * shape.sector_size
}

// The bytes of the sector that a turn uses.
pub spec fn sector_of(shape: Geometry, image: [u8], turn: Int) -> [u8] {
  opaque

  claim result.size == shape.sector_size

  start = start_of(shape, turn)
  end = start + shape.sector_size
  if 0 <= start and end <= image.size {
    image[start..end]
  } else {
    repeated_byte(0, shape.sector_size)
  }
}

pub proof fn sector_is_on_chip(shape: Geometry, image: [u8], turn: Int) {
  about sector_of(shape, image, turn)

  require turn >= 0, image.size == shape.size()

  spec start = start_of(shape, turn)

  claim 0 <= start
    and start + shape.sector_size <= image.size
    and sector_of(shape, image, turn) == image[start..start + shape.sector_size]
}

pub proof fn turns_share_a_sector(shape: Geometry, image: [u8], turn: Int) {
  require turn >= 0

  claim sector_of(shape, image, turn) == sector_of(shape, image, turn % shape.sector_count)
}

pub spec fn is_blank(sector: [u8], from: Int) -> Bool {
  every at in max(from, 0)..sector.size { sector[at] == erased_byte }
}

pub spec fn state_at(sector: [u8], at: Int) -> RecordState {
  opaque

  claim result is :blank or 0 <= at <= sector.size - record_header_size

  if at < 0 or at > sector.size - record_header_size { return :blank }
  layout.record_state([sector[at], sector[at + 1], sector[at + 2], sector[at + 3], sector[at + 4]])
}

// Where the record at this offset ends. If there's no record, that's the offset itself.
pub spec fn record_end(sector: [u8], at: Int) -> Int {
  claim result == at or (0 <= at and at + record_header_size <= result <= sector.size)

  end = match state_at(sector, at) {
    :blank | :damaged => at
    :torn_size => at + record_header_size
    :half_written(size) | :owed(size) | :delivered(size) => at + record_header_size + size
  }

  if end <= sector.size { end } else { at }
}

// Where the records that start at this offset run out.
pub spec fn free_from(sector: [u8], at: Int) -> Int {
  decreases max(sector.size - at, 0)
  claim at <= result <= max(at, sector.size)

  end = record_end(sector, at)
  if end == at { at } else { free_from(sector, end) }
}

// A record that's marked valid and isn't marked delivered.
pub spec data Owed { turn: Int, offset: Int, bytes: List<u8> }

pub spec fn Owed.end(self) -> Int { @offset + record_header_size + @bytes.size }

pub spec fn Owed.id(self, shape: Geometry) -> Int { @turn * shape.sector_size + @offset }

// The reports that one sector owes, from an offset on.
pub spec fn owed_in(sector: [u8], turn: Int, at: Int) -> [Owed] {
  decreases max(sector.size - at, 0)

  end = record_end(sector, at)
  if end == at { return [] }
  if state_at(sector, at) is not :owed(_) { return owed_in(sector, turn, end) }
  [Owed { turn, offset: at, bytes: sector[at + record_header_size..end] }]
    + owed_in(sector, turn, end)
}

// The reports that are owed from a place on, to the end of the last turn.
pub spec fn owed_from(shape: Geometry, image: [u8], turn: Int, at: Int, last: Int) -> [Owed] {
  decreases max(last + 1 - turn, 0)

  if turn > last { return [] }
  owed_in(sector_of(shape, image, turn), turn, at)
    + owed_from(shape, image, turn + 1, sector_header_size, last)
}

// Where a sector's next record would go.
pub spec fn free_at(sector: [u8]) -> Int { free_from(sector, sector_header_size) }

// Each of these turns has a row of records, some of which may be torn, and then erased bytes.
pub spec fn has_sound_records(shape: Geometry, image: [u8], first: Int, last: Int) -> Bool {
  every turn in first..last + 1 {
    is_blank(sector_of(shape, image, turn), free_at(sector_of(shape, image, turn)))
  }
}

pub spec fn header_of(sector: [u8]) -> [u8; sector_header_size] {
  opaque

  claim sector.size < sector_header_size or result == sector[..sector_header_size]

  var header = [u8(0); sector_header_size]
  if sector.size >= sector_header_size { header.copy_from(sector[..sector_header_size]) }
  header
}

pub spec fn header_state(shape: Geometry, sector: [u8]) -> SectorState {
  opaque

  layout.sector_state(shape, header_of(sector))
}

pub spec fn is_header_for(bytes: [u8], shape: Geometry, turn: Int) -> Bool {
  opaque

  lap = turn / shape.sector_count
  0 <= lap <= u32.max_value() and bytes == layout.sector_header(shape, u32(lap))
}

// Whether a sector has nothing in it but some or all of this turn's header.
pub spec fn is_ready_for(sector: [u8], shape: Geometry, turn: Int) -> Bool {
  opaque

  lap = turn / shape.sector_count
  0 <= lap <= u32.max_value()
    and layout.is_torn_from(header_of(sector), layout.sector_header(shape, u32(lap)))
    and is_blank(sector, sector_header_size)
}

// The lap that a sector's header names, or -1.
pub spec fn lap_of(shape: Geometry, sector: [u8]) -> Int {
  if header_state(shape, sector) is :in_use(lap) | :next_released(lap) { Int(lap) } else { -1 }
}

// The turn that a sector's header names. It's negative if there's none.
pub spec fn turn_in(shape: Geometry, image: [u8], index: Int) -> Int {
  lap_of(shape, sector_of(shape, image, index)) * shape.sector_count + index
}

// The latest turn that any of the first few sectors names, or -1.
pub spec fn newest_among(shape: Geometry, image: [u8], count: Int) -> Int {
  claim result >= -1
  claim every index in 0..count { turn_in(shape, image, index) <= result }
  claim result == -1 or any index in 0..count { turn_in(shape, image, index) == result }

  if count <= 0 { return -1 }
  max(newest_among(shape, image, count - 1), turn_in(shape, image, count - 1))
}

// The queue's newest turn, or -1 if no sector has been started.
pub spec fn newest(shape: Geometry, image: [u8]) -> Int {
  newest_among(shape, image, shape.sector_count)
}

pub proof fn newest_has_its_header(shape: Geometry, image: [u8]) {
  spec last = newest(shape, image)

  claim last == -1 or lap_of(shape, sector_of(shape, image, last)) == last / shape.sector_count

  if last >= 0 { turns_share_a_sector(shape, image, last) }
}

pub spec fn has_released(shape: Geometry, image: [u8], turn: Int) -> Bool {
  header_state(shape, sector_of(shape, image, turn)) is :next_released(_)
}

// The queue's first turn, if this is its last.
pub spec fn first_kept(shape: Geometry, image: [u8], last: Int) -> Int {
  max(last - shape.sector_count + if has_released(shape, image, last) { 2 } else { 1 }, 0)
}

// Every report that a chip owes, oldest first.
pub spec fn all_owed(shape: Geometry, image: [u8]) -> [Owed] {
  last = newest(shape, image)
  owed_from(shape, image, first_kept(shape, image, last), sector_header_size, last)
}

// The least id that the next report could get.
pub spec fn next_id(shape: Geometry, image: [u8]) -> Int {
  last = newest(shape, image)
  if last < 0 {
    0
  } else {
    last * shape.sector_size + free_at(sector_of(shape, image, last))
  }
}

// Whether the next sector can be started without an erase.
pub spec fn is_next_ready(shape: Geometry, image: [u8]) -> Bool {
  turn = newest(shape, image) + 1
  is_ready_for(sector_of(shape, image, turn), shape, turn)
}

// Each of these turns has its own header.
pub spec fn has_headers(shape: Geometry, image: [u8], first: Int, last: Int) -> Bool {
  every turn in first..last + 1 {
    lap_of(shape, sector_of(shape, image, turn)) == turn / shape.sector_count
  }
}

// The header is whole, or is so spoiled that no torn erase could make it whole.
pub spec fn has_safe_header(shape: Geometry, sector: [u8]) -> Bool {
  opaque

  claim result == (header_state(shape, sector) is not :other_geometry | :damaged)

  status = header_of(sector)[layout.sector_status_at]
  layout.is_spoiled(header_of(sector))
    or (lap_of(shape, sector) >= 0
      and (status == erased_byte or status == layout.next_released_status))
}

// Each of the first few sectors has a safe header.
pub spec fn has_safe_headers(shape: Geometry, image: [u8], count: Int) -> Bool {
  every index in 0..count { has_safe_header(shape, sector_of(shape, image, index)) }
}

// Whether another geometry of the same size has a header of its own in its last sector.
pub spec fn is_other_queue(shape: Geometry, image: [u8], other: Geometry) -> Bool {
  other != shape
    and other.size() == shape.size()
    and lap_of(other, sector_of(other, image, other.sector_count - 1)) >= 0
}

pub spec fn has_no_other_queue(shape: Geometry, image: [u8]) -> Bool {
  opaque

  every other: Geometry { not is_other_queue(shape, image, other) }
}

// What a chip needs in order to open. It's true of an erased one, and neither the queue nor a power
// cut makes it false.
pub spec fn is_sound(shape: Geometry, image: [u8]) -> Bool {
  last = newest(shape, image)
  first = first_kept(shape, image, last)
  image.size == shape.size()
    and has_headers(shape, image, first, last)
    and has_sound_records(shape, image, first, last)
    and has_safe_headers(shape, image, shape.sector_count)
    and (last >= 0 or has_no_other_queue(shape, image))
}

// A queue has a header in its first sector or its last, and any other geometry finds that one.
pub proof fn queue_shows(own: Geometry, shape: Geometry, image: [u8]) {
  spec last = newest(own, image)

  require is_sound(own, image), last >= 0, own != shape, image.size == shape.size()

  claim not has_safe_header(shape, sector_of(shape, image, 0))
    or not has_no_other_queue(shape, image)

  // The newest sector's lap began in sector 0. If that one is gone, it's the next to be used.
  lap_start = last - last % own.sector_count
  if lap_start >= first_kept(own, image, last) {
    turns_share_a_sector(own, image, lap_start)
    prove lap_of(own, sector_of(own, image, 0)) >= 0
    layout.header_names_its_geometry(own, shape, header_of(sector_of(own, image, 0)))
  } else {
    // So the newest sector is the chip's last.
    prove is_other_queue(shape, image, own)
  }
}

// Whether a report is the one that a sector holds at its offset, in a record that's marked valid.
pub spec fn Owed.is_in(self, sector: [u8]) -> Bool {
  state_at(sector, @offset) is :owed(size)
    and size == @bytes.size
    and @end() <= sector.size
    and @bytes == sector[@offset + record_header_size..@end()]
}

// Where a sector's first owed report is, and that a scan may go on from its end.
pub proof fn first_in_sector(sector: [u8], turn: Int, at: Int) {
  spec owed = owed_in(sector, turn, at)

  require owed.size > 0
  decreases max(sector.size - at, 0)

  claim owed[0].turn == turn and owed[0].offset >= at and owed[0].is_in(sector)
  claim owed_in(sector, turn, owed[0].end()) == owed[1..]
  claim free_from(sector, owed[0].end()) == free_from(sector, at)

  if state_at(sector, at) is not :owed(_) { first_in_sector(sector, turn, record_end(sector, at)) }
}

// The first owed report of several sectors is the first of one, and those before it owe nothing.
pub proof fn first_in_turns(shape: Geometry, image: [u8], first: Int, last: Int) {
  spec owed = owed_from(shape, image, first, sector_header_size, last)

  require owed.size > 0
  decreases max(last + 1 - first, 0)

  claim first <= owed[0].turn <= last
  claim owed == owed_from(shape, image, owed[0].turn, sector_header_size, last)
  claim owed_in(sector_of(shape, image, owed[0].turn), owed[0].turn, sector_header_size).size > 0

  if owed_in(sector_of(shape, image, first), first, sector_header_size).size > 0 {
    first_in_sector(sector_of(shape, image, first), first, sector_header_size)
  } else {
    first_in_turns(shape, image, first + 1, last)
  }
}

// Where a chip's oldest report is, and that a scan from its end finds the others.
pub proof fn locate_oldest(shape: Geometry, image: [u8]) {
  spec owed = all_owed(shape, image)
  spec last = newest(shape, image)

  claim if owed.first() is some(oldest) {
    sector = sector_of(shape, image, oldest.turn)
    first_kept(shape, image, last) <= oldest.turn <= last
      and oldest.offset >= sector_header_size
      and oldest.is_in(sector)
      and owed_from(shape, image, oldest.turn, oldest.end(), last) == owed[1..]
      and free_from(sector, oldest.end()) == free_at(sector)
  }

  if owed.first() is some(oldest) {
    first_in_turns(shape, image, first_kept(shape, image, last), last)
    first_in_sector(sector_of(shape, image, oldest.turn), oldest.turn, sector_header_size)
  }
}

// Whether these reports have ids that grow, from `low` up to but not including `high`.
pub spec fn ids_grow(shape: Geometry, owed: [Owed], low: Int, high: Int) -> Bool {
  (every report in owed { low <= report.id(shape) < high })
    and every i in 1..owed.size { owed[i - 1].id(shape) < owed[i].id(shape) }
}

pub proof fn order_in_sector(sector: [u8], turn: Int, at: Int) {
  spec owed = owed_in(sector, turn, at)

  decreases max(sector.size - at, 0)

  claim every report in owed {
    report.turn == turn and at <= report.offset < free_from(sector, at)
  }

  claim every i in 1..owed.size { owed[i - 1].offset < owed[i].offset }

  if record_end(sector, at) != at { order_in_sector(sector, turn, record_end(sector, at)) }
}

proof fn order_in_turns(shape: Geometry, image: [u8], first: Int, last: Int) {
  spec owed = owed_from(shape, image, first, sector_header_size, last)
  spec high = last * shape.sector_size + free_at(sector_of(shape, image, last))

  decreases max(last + 1 - first, 0)

  claim every report in owed { first <= report.turn <= last }
  claim ids_grow(shape, owed, first * shape.sector_size, high)

  if first <= last {
    order_in_sector(sector_of(shape, image, first), first, sector_header_size)
    order_in_turns(shape, image, first + 1, last)
  }
}

// A chip's reports are in the order of their ids, which are all less than the next one.
pub proof fn order_on_chip(shape: Geometry, image: [u8]) {
  spec owed = all_owed(shape, image)
  spec last = newest(shape, image)

  claim ids_grow(shape, owed, 0, next_id(shape, image))
  claim every report in owed { owed[0].turn <= report.turn <= last }

  if owed.size > 0 {
    first_in_turns(shape, image, first_kept(shape, image, last), last)
    order_in_turns(shape, image, owed[0].turn, last)
  }
}

// Where the report with this id is in a list.
pub spec fn position(shape: Geometry, owed: [Owed], id: Int) -> Int? {
  owed.find_where(report => report.id(shape) == id)
}

pub spec fn is_owed_id(shape: Geometry, image: [u8], id: Int) -> Bool {
  position(shape, all_owed(shape, image), id) is not none
}

// Whether an id is before every report that's owed or still to come.
pub spec fn is_old_id(shape: Geometry, image: [u8], id: Int) -> Bool {
  oldest = all_owed(shape, image).first() else return 0 <= id < next_id(shape, image)
  0 <= id < oldest.id(shape)
}

pub spec fn is_known_id(shape: Geometry, image: [u8], id: Int) -> Bool {
  is_owed_id(shape, image, id) or is_old_id(shape, image, id)
}

// Where a report is among those that are owed from a place on, and that a scan may go on from its
// end.
proof fn locate_from(shape: Geometry, image: [u8], turn: Int, at: Int, last: Int, index: Int) {
  spec owed = owed_from(shape, image, turn, at, last)
  spec report = owed[index]
  spec sector = sector_of(shape, image, report.turn)
  spec start = if report.turn == turn { at } else { sector_header_size }

  require 0 <= index < owed.size
  decreases (max(last + 1 - turn, 0), index)

  claim turn <= report.turn <= last and report.offset >= start and report.is_in(sector)
  claim owed_from(shape, image, report.turn, report.end(), last) == owed[index + 1..]
  claim free_from(sector, report.end()) == free_from(sector, start)

  here = owed_in(sector_of(shape, image, turn), turn, at)
  if here.size == 0 {
    locate_from(shape, image, turn + 1, sector_header_size, last, index)
  } else {
    first_in_sector(sector_of(shape, image, turn), turn, at)
    prove owed_from(shape, image, turn, here[0].end(), last) == owed[1..]
    if index > 0 {
      locate_from(shape, image, turn, here[0].end(), last, index - 1)
    }
  }
}

// Whether one of a chip's reports is where it says, and a scan from its end finds the later ones.
pub spec fn is_located(shape: Geometry, image: [u8], index: Int) -> Bool {
  owed = all_owed(shape, image)
  last = newest(shape, image)
  report = owed.get(index) else return false
  sector = sector_of(shape, image, report.turn)
  first_kept(shape, image, last) <= report.turn <= last
    and report.offset >= sector_header_size
    and report.is_in(sector)
    and owed_from(shape, image, report.turn, report.end(), last) == owed[index + 1..]
    and free_from(sector, report.end()) == free_at(sector)
}

pub proof fn locate_all(shape: Geometry, image: [u8]) {
  spec last = newest(shape, image)

  claim every index in 0..all_owed(shape, image).size { is_located(shape, image, index) } by {
    locate_from(shape, image, first_kept(shape, image, last), sector_header_size, last, index)
  }
}

// The reports of one turn are those that a scan of its sector finds.
proof fn reports_of_turn(shape: Geometry, image: [u8], first: Int, at: Int, last: Int, turn: Int) {
  spec owed = owed_from(shape, image, first, at, last)
  spec start = if turn == first { at } else { sector_header_size }
  spec found = owed_in(sector_of(shape, image, turn), turn, start)

  decreases max(last + 1 - first, 0)

  claim every report in owed {
    if report.turn == turn { first <= turn <= last and found.has(report) }
  }

  claim if first <= turn <= last {
    every report in found { owed.has(report) }
  }

  if first <= last {
    order_in_sector(sector_of(shape, image, first), first, at)
    reports_of_turn(shape, image, first + 1, sector_header_size, last, turn)
  }
}

// An id names a turn and an offset.
proof fn id_splits(shape: Geometry, turn: Int, offset: Int) {
  require turn >= 0, 0 <= offset < shape.sector_size

  spec id = turn * shape.sector_size + offset

  claim id / shape.sector_size == turn and id % shape.sector_size == offset
}

// Whether a scan of an id's own sector, which starts after the oldest report, finds that id's
// report and no other.
pub spec fn can_find(shape: Geometry, image: [u8], id: Int) -> Bool {
  owed = all_owed(shape, image)
  oldest = owed.first() else return true
  (turn, offset) = (id / shape.sector_size, id % shape.sector_size)
  is_in_span = id >= 0 and oldest.turn <= turn <= newest(shape, image)
  start = if turn == oldest.turn { oldest.end() } else { sector_header_size }
  found = owed_in(sector_of(shape, image, turn), turn, start)
  is_located(shape, image, 0)
    and if position(shape, owed, id) is some(index) {
      report = owed[index]
      is_located(shape, image, index)
        and (index == 0
          or (id > oldest.id(shape)
            and is_in_span
            and report.turn == turn
            and report.offset == offset
            and found.has(report)))
    } else {
      if is_in_span {
        every report in found { report.offset != offset }
      }
    }
}

pub proof fn finding(shape: Geometry, image: [u8], id: Int) {
  claim can_find(shape, image, id)

  owed = all_owed(shape, image)
  if owed.size == 0 { return }

  last = newest(shape, image)
  turn = id / shape.sector_size
  start = if turn == owed[0].turn { owed[0].end() } else { sector_header_size }
  locate_all(shape, image)
  prove is_located(shape, image, 0)
  reports_of_turn(shape, image, owed[0].turn, owed[0].end(), last, turn)
  order_in_sector(sector_of(shape, image, turn), turn, start)
  if position(shape, owed, id) is some(index) {
    prove is_located(shape, image, index)
    id_splits(shape, owed[index].turn, owed[index].offset)
  }
}
