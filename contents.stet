// What a chip's bytes mean, in the words that claims use. Nothing here is ever built or run. The
// lemmas about these words are in its part.

part proofs/reads

import ./flash { Geometry, erased_byte }
import ./layout { RecordState, SectorState, record_header_size, sector_header_size }

// The address of a turn's sector. It's opaque because its product slows the proofs about `append`.
pub spec fn start_of(shape: Geometry, turn: Int) -> Int {
  opaque

  turn % shape.sector_count * shape.sector_size
}

// The bytes of the sector that a turn uses.
pub spec fn sector_of(shape: Geometry, image: [u8], turn: Int) -> [u8] {
  opaque

  claim result.size == shape.sector_size

  start = start_of(shape, turn)
  end = start + shape.sector_size
  if 0 <= start and end <= image.size {
    image[start..end]
  } else {
    repeated_byte(0, shape.sector_size)
  }
}

pub spec fn is_blank(sector: [u8], from: Int) -> Bool {
  every at in max(from, 0)..sector.size { sector[at] == erased_byte }
}

pub spec fn state_at(sector: [u8], at: Int) -> RecordState {
  opaque

  claim result is :blank or 0 <= at <= sector.size - record_header_size

  if at < 0 or at > sector.size - record_header_size { return :blank }
  layout.record_state([sector[at], sector[at + 1], sector[at + 2], sector[at + 3], sector[at + 4]])
}

// Where the record at this offset ends. If there's no record, that's the offset itself.
pub spec fn record_end(sector: [u8], at: Int) -> Int {
  claim result == at or (0 <= at and at + record_header_size <= result <= sector.size)

  end = match state_at(sector, at) {
    :blank | :damaged => at
    :torn_size => at + record_header_size
    :half_written(size) | :owed(size) | :delivered(size) => at + record_header_size + size
  }

  if end <= sector.size { end } else { at }
}

// Where the records that start at this offset run out.
pub spec fn free_from(sector: [u8], at: Int) -> Int {
  decreases max(sector.size - at, 0)
  claim at <= result <= max(at, sector.size)

  end = record_end(sector, at)
  if end == at { at } else { free_from(sector, end) }
}

// A record that's marked valid and isn't marked delivered.
pub spec data Owed { turn: Int, offset: Int, bytes: List<u8> }

pub spec fn Owed.end(self) -> Int { @offset + record_header_size + @bytes.size }

pub spec fn Owed.id(self, shape: Geometry) -> Int { @turn * shape.sector_size + @offset }

// The reports that one sector owes, from an offset on.
pub spec fn owed_in(sector: [u8], turn: Int, at: Int) -> [Owed] {
  decreases max(sector.size - at, 0)

  end = record_end(sector, at)
  if end == at { return [] }
  if state_at(sector, at) is not :owed(_) { return owed_in(sector, turn, end) }
  [Owed { turn, offset: at, bytes: sector[at + record_header_size..end] }]
    + owed_in(sector, turn, end)
}

// The reports that are owed from a place on, to the end of the last turn.
pub spec fn owed_from(shape: Geometry, image: [u8], turn: Int, at: Int, last: Int) -> [Owed] {
  decreases max(last + 1 - turn, 0)

  if turn > last { return [] }
  owed_in(sector_of(shape, image, turn), turn, at)
    + owed_from(shape, image, turn + 1, sector_header_size, last)
}

// Where a sector's next record would go.
pub spec fn free_at(sector: [u8]) -> Int { free_from(sector, sector_header_size) }

// Each of these turns has a row of records, some of which may be torn, and then erased bytes.
pub spec fn has_sound_records(shape: Geometry, image: [u8], first: Int, last: Int) -> Bool {
  every turn in first..last + 1 {
    is_blank(sector_of(shape, image, turn), free_at(sector_of(shape, image, turn)))
  }
}

pub spec fn header_of(sector: [u8]) -> [u8; sector_header_size] {
  opaque

  claim sector.size < sector_header_size or result == sector[..sector_header_size]

  var header = [u8(0); sector_header_size]
  if sector.size >= sector_header_size { header.copy_from(sector[..sector_header_size]) }
  header
}

pub spec fn header_state(shape: Geometry, sector: [u8]) -> SectorState {
  opaque

  layout.sector_state(shape, header_of(sector))
}

pub spec fn is_header_for(bytes: [u8], shape: Geometry, turn: Int) -> Bool {
  opaque

  lap = turn / shape.sector_count
  0 <= lap <= u32.max_value() and bytes == layout.sector_header(shape, u32(lap))
}

// Whether a sector has nothing in it but some or all of this turn's header.
pub spec fn is_ready_for(sector: [u8], shape: Geometry, turn: Int) -> Bool {
  opaque

  lap = turn / shape.sector_count
  0 <= lap <= u32.max_value()
    and layout.is_torn_from(header_of(sector), layout.sector_header(shape, u32(lap)))
    and is_blank(sector, sector_header_size)
}

// The lap that a sector's header names, or -1.
pub spec fn lap_of(shape: Geometry, sector: [u8]) -> Int {
  if header_state(shape, sector) is :in_use(lap) | :next_released(lap) { Int(lap) } else { -1 }
}

// The turn that a sector's header names. It's negative if there's none.
pub spec fn turn_in(shape: Geometry, image: [u8], index: Int) -> Int {
  lap_of(shape, sector_of(shape, image, index)) * shape.sector_count + index
}

// The latest turn that any of the first few sectors names, or -1.
pub spec fn newest_among(shape: Geometry, image: [u8], count: Int) -> Int {
  claim result >= -1
  claim every index in 0..count { turn_in(shape, image, index) <= result }
  claim result == -1 or any index in 0..count { turn_in(shape, image, index) == result }

  if count <= 0 { return -1 }
  max(newest_among(shape, image, count - 1), turn_in(shape, image, count - 1))
}

// The queue's newest turn, or -1 if no sector has been started.
pub spec fn newest(shape: Geometry, image: [u8]) -> Int {
  newest_among(shape, image, shape.sector_count)
}

pub spec fn has_released(shape: Geometry, image: [u8], turn: Int) -> Bool {
  header_state(shape, sector_of(shape, image, turn)) is :next_released(_)
}

// The queue's first turn, if this is its last.
pub spec fn first_kept(shape: Geometry, image: [u8], last: Int) -> Int {
  max(last - shape.sector_count + if has_released(shape, image, last) { 2 } else { 1 }, 0)
}

// Every report that a chip owes, oldest first.
pub spec fn all_owed(shape: Geometry, image: [u8]) -> [Owed] {
  last = newest(shape, image)
  owed_from(shape, image, first_kept(shape, image, last), sector_header_size, last)
}

// The least id that the next report could get.
pub spec fn next_id(shape: Geometry, image: [u8]) -> Int {
  last = newest(shape, image)
  if last < 0 {
    0
  } else {
    last * shape.sector_size + free_at(sector_of(shape, image, last))
  }
}

// Whether the next sector can be started without an erase.
pub spec fn is_next_ready(shape: Geometry, image: [u8]) -> Bool {
  turn = newest(shape, image) + 1
  is_ready_for(sector_of(shape, image, turn), shape, turn)
}

// Each of these turns has its own header.
pub spec fn has_headers(shape: Geometry, image: [u8], first: Int, last: Int) -> Bool {
  every turn in first..last + 1 {
    lap_of(shape, sector_of(shape, image, turn)) == turn / shape.sector_count
  }
}

// The header is whole, or is so spoiled that no torn erase could make it whole.
pub spec fn has_safe_header(shape: Geometry, sector: [u8]) -> Bool {
  opaque

  claim result == (header_state(shape, sector) is not :other_geometry | :damaged)

  status = header_of(sector)[layout.sector_status_at]
  layout.is_spoiled(header_of(sector))
    or (lap_of(shape, sector) >= 0
      and (status == erased_byte or status == layout.next_released_status))
}

// Each of the first few sectors has a safe header.
pub spec fn has_safe_headers(shape: Geometry, image: [u8], count: Int) -> Bool {
  every index in 0..count { has_safe_header(shape, sector_of(shape, image, index)) }
}

// Whether another geometry of the same size has a header of its own in its last sector.
pub spec fn is_other_queue(shape: Geometry, image: [u8], other: Geometry) -> Bool {
  other != shape
    and other.size() == shape.size()
    and lap_of(other, sector_of(other, image, other.sector_count - 1)) >= 0
}

pub spec fn has_no_other_queue(shape: Geometry, image: [u8]) -> Bool {
  opaque

  every other: Geometry { not is_other_queue(shape, image, other) }
}

// What a chip needs in order to open. It's true of an erased one, and neither the queue nor a power
// cut makes it false.
pub spec fn is_sound(shape: Geometry, image: [u8]) -> Bool {
  last = newest(shape, image)
  first = first_kept(shape, image, last)
  image.size == shape.size()
    and has_headers(shape, image, first, last)
    and has_sound_records(shape, image, first, last)
    and has_safe_headers(shape, image, shape.sector_count)
    and (last >= 0 or has_no_other_queue(shape, image))
}

// Whether these reports have ids that grow, from `low` up to but not including `high`.
pub spec fn ids_grow(shape: Geometry, owed: [Owed], low: Int, high: Int) -> Bool {
  (every report in owed { low <= report.id(shape) < high })
    and every i in 1..owed.size { owed[i - 1].id(shape) < owed[i].id(shape) }
}

// Where the report with this id is in a list.
pub spec fn position(shape: Geometry, owed: [Owed], id: Int) -> Int? {
  owed.find_where(report => report.id(shape) == id)
}

pub spec fn is_owed_id(shape: Geometry, image: [u8], id: Int) -> Bool {
  position(shape, all_owed(shape, image), id) is not none
}

// Whether an id is before every report that's owed or still to come.
pub spec fn is_old_id(shape: Geometry, image: [u8], id: Int) -> Bool {
  oldest = all_owed(shape, image).first() else return 0 <= id < next_id(shape, image)
  0 <= id < oldest.id(shape)
}

pub spec fn is_known_id(shape: Geometry, image: [u8], id: Int) -> Bool {
  is_owed_id(shape, image, id) or is_old_id(shape, image, id)
}
