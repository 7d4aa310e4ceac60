// What a chip's bytes mean, in the words that claims use. Nothing here is ever built or run.

import ./flash { Flash, Geometry, erased_byte }
import ./layout { RecordState, SectorState, record_header_size, sector_header_size }

// The image is the chip's size, and every read so far gave what it has there.
pub spec fn reads_show(shape: Geometry, image: [u8]) -> Bool {
  image.size == shape.size()
    and every Flash.read(address, found) returned _ {
      address + found.size <= image.size and found == image[address..address + found.size]
    }
}

pub spec fn start_of(shape: Geometry, turn: Int) -> Int {
  turn % shape.sector_count * shape.sector_size
}

// The bytes of the sector that a turn uses.
pub spec fn sector_of(shape: Geometry, image: [u8], turn: Int) -> [u8] {
  opaque

  claim result.size == shape.sector_size

  start = start_of(shape, turn)
  end = start + shape.sector_size
  if 0 <= start and end <= image.size {
    image[start..end]
  } else {
    repeated_byte(0, shape.sector_size)
  }
}

pub proof fn sector_is_on_chip(shape: Geometry, image: [u8], turn: Int) {
  about sector_of(shape, image, turn)

  require turn >= 0, image.size == shape.size()

  spec start = start_of(shape, turn)

  claim 0 <= start
    and start + shape.sector_size <= image.size
    and sector_of(shape, image, turn) == image[start..start + shape.sector_size]
}

pub spec fn is_blank(sector: [u8], from: Int) -> Bool {
  every at in max(from, 0)..sector.size { sector[at] == erased_byte }
}

pub spec fn state_at(sector: [u8], at: Int) -> RecordState {
  opaque

  claim result is :blank or 0 <= at <= sector.size - record_header_size

  if at < 0 or at > sector.size - record_header_size { return :blank }
  layout.record_state([sector[at], sector[at + 1], sector[at + 2], sector[at + 3], sector[at + 4]])
}

// Where the record at this offset ends. If there's no record, that's the offset itself.
pub spec fn record_end(sector: [u8], at: Int) -> Int {
  claim result == at or (0 <= at and at + record_header_size <= result <= sector.size)

  end = match state_at(sector, at) {
    :blank | :damaged => at
    :torn_size => at + record_header_size
    :half_written(size) | :owed(size) | :delivered(size) => at + record_header_size + size
  }

  if end <= sector.size { end } else { at }
}

// Where the records that start at this offset run out.
pub spec fn free_from(sector: [u8], at: Int) -> Int {
  decreases max(sector.size - at, 0)
  claim at <= result <= max(at, sector.size)

  end = record_end(sector, at)
  if end == at { at } else { free_from(sector, end) }
}

// A record that's marked valid and isn't marked delivered.
pub spec data Owed { turn: Int, offset: Int, bytes: List<u8> }

// The reports that one sector owes, from an offset on.
pub spec fn owed_in(sector: [u8], turn: Int, at: Int) -> [Owed] {
  decreases max(sector.size - at, 0)

  end = record_end(sector, at)
  if end == at { return [] }
  if state_at(sector, at) is not :owed(_) { return owed_in(sector, turn, end) }
  [Owed { turn, offset: at, bytes: sector[at + record_header_size..end] }]
    + owed_in(sector, turn, end)
}

// The reports that are owed from a place on, to the end of the last turn.
pub spec fn owed_from(shape: Geometry, image: [u8], turn: Int, at: Int, last: Int) -> [Owed] {
  decreases max(last + 1 - turn, 0)

  if turn > last { return [] }
  owed_in(sector_of(shape, image, turn), turn, at)
    + owed_from(shape, image, turn + 1, sector_header_size, last)
}

// Where a sector's next record would go.
pub spec fn free_at(sector: [u8]) -> Int { free_from(sector, sector_header_size) }

// Each of these turns has a row of records, some of which may be torn, and then erased bytes.
pub spec fn has_sound_records(shape: Geometry, image: [u8], first: Int, last: Int) -> Bool {
  every turn in first..last + 1 {
    is_blank(sector_of(shape, image, turn), free_at(sector_of(shape, image, turn)))
  }
}
