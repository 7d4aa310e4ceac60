// Names the places on the ring of sectors, and reads and writes the records at them. It keeps no
// state of its own. scan.stet reads the sectors' headers, and sectors.stet erases and starts
// sectors. Some helpers are only `pub` so that a proof can unfold them.

import ./contents {
  Owed, free_at, free_from, has_sound_records, is_blank, owed_from, sector_of, state_at,
}
import ./flash { Flash, Geometry, erased_byte }
import ./layout { record_header_size, record_status_at, sector_header_size }

// Sectors are used in order, and a turn counts those that were used before. So it names both a
// sector and a trip around the ring. There are at most 2^32 trips, around 2^14 sectors.
pub type Turn = Int where 0 <= it < 1 << 46

// A position in a sector, or just past its end.
pub type Offset = Int where 0 <= it <= 65_536

pub type Address = Int where 0 <= it <= 1 << 30

pub data Place { turn: Turn, offset: Offset }

pub data Record { place: Place, size: u16 } where place.offset + record_header_size + size <= 65_536

// The chip holds something that neither the queue nor a power cut could have left there.
pub type Unreadable = damaged_at(Size) | other_geometry

pub Unreadable is Shown {
  fn text(self) -> Text {
    match self {
      :damaged_at(address) => "the queue is damaged at address {address}"
      :other_geometry => "the queue was written with another sector size or sector count"
    }
  }
}

pub fn first_place(turn: Turn) -> Place { Place { turn, offset: sector_header_size } }

pub fn Place.address(self, shape: Geometry) -> Address {
  claim result == contents.start_of(shape, @turn) + @offset

  @turn % shape.sector_count * shape.sector_size + @offset
}

// Unlike an address, this only grows as the ring is reused.
pub fn Place.id(self, shape: Geometry) -> Int { @turn * shape.sector_size + @offset }

// The place just after this record.
pub fn Record.end(self) -> Place {
  Place { ..@place, offset: @place.offset + record_header_size + @size }
}

// Every read goes through here. A claim that names this function still sees its calls when a `with`
// provides the chip, as in proofs/calls.stet, and one that named Flash.read wouldn't.
pub fn read_bytes(address: Size, edit into: [u8]) { Flash.read(address, edit into) }

// The image is the chip's size, and every read so far gave what it has there.
pub spec fn reads_show(shape: Geometry, image: [u8]) -> Bool {
  image.size == shape.size() and every read_bytes(address, found) returned _ {
    address + found.size <= image.size and found == image[address..address + found.size]
  }
}

// Whether the image has this record, marked valid and not marked delivered.
pub spec fn Record.is_owed(self, shape: Geometry, image: [u8]) -> Bool {
  @end().offset <= shape.sector_size
    and state_at(sector_of(shape, image, @place.turn), @place.offset) == :owed(@size)
}

// Whether this record has that report's place and size.
pub spec fn Record.is_for(self, report: Owed) -> Bool {
  @place.turn == report.turn and @place.offset == report.offset and @size == report.bytes.size
}

pub spec fn Place.owed_until(self, shape: Geometry, image: [u8], last: Int) -> [Owed] {
  owed_from(shape, image, @turn, @offset, last)
}

pub spec fn Place.owed_in_sector(self, shape: Geometry, image: [u8]) -> [Owed] {
  claim result == @owed_until(shape, image, @turn)

  contents.owed_in(sector_of(shape, image, @turn), @turn, @offset)
}

// Whether a scan from here stops where one from the start of the sector does.
pub spec fn Place.is_in_step(self, shape: Geometry, image: [u8]) -> Bool {
  free_from(sector_of(shape, image, @turn), @offset) == free_at(sector_of(shape, image, @turn))
}

pub fn read_report(shape: Geometry, record: Record) -> List<u8> {
  claim if succeeds { result.size == record.size }
  claim every image: List<u8> {
    if succeeds and reads_show(shape, image) and record.end().offset <= shape.sector_size {
      start = record.place.offset + record_header_size
      result == sector_of(shape, image, record.place.turn)[start..start + record.size]
    }
  }

  // An empty report has no bytes to read, and its address may be just past the chip's end.
  var report = List.filled(record.size, u8(0))
  if record.size > 0 {
    read_bytes(record.place.address(shape) + record_header_size, edit report)
  }

  report
}

// These have to stay separate programs, in this order. The size lets a scan step over whatever a
// cut leaves of the report, and the status says that all of it is there. An empty report gets no
// program of its own, since its address may be just past the chip's end.
pub fn write_record(address: Address, report: [u8]) {
  require report.size <= u16.max_value()

  spec header = layout.record_header(u16(report.size))
  spec report_at = address + record_header_size
  spec status_at = address + record_status_at

  claim before Flash.program(at, bytes) {
    (at == address and bytes == header)
      or (at == report_at and bytes == report and Flash.program(address, header) returned _)
      or (at == status_at
        and Flash.program(address, header) returned _
        and (report.is_empty() or Flash.program(report_at, report) returned _))
  }

  claim if succeeds { Flash.program(status_at, [layout.valid_status]) returned _ }

  Flash.program(address, layout.record_header(u16(report.size)))
  if not report.is_empty() { Flash.program(address + record_header_size, report) }
  Flash.program(address + record_status_at, [layout.valid_status])
}

pub fn write_delivered(address: Address) {
  Flash.program(address + record_status_at, [layout.delivered_status])
}

// Moves the cursor past the next record that's owed, and returns that record. If there's none, the
// cursor is left after the last record of `last_turn`.
pub fn next_owed(shape: Geometry, edit cursor: Place, last_turn: Turn) -> Record? {
  require cursor.turn <= last_turn, cursor.offset <= shape.sector_size

  claim old cursor.turn <= cursor.turn <= last_turn, cursor.offset <= shape.sector_size
  claim if succeeds and result is some(record) {
    cursor == record.end()
      and (cursor.turn > old cursor.turn or record.place.offset >= old cursor.offset)
  }

  // It passes over no report that's owed, and returns no record that isn't.
  claim every image: List<u8> {
    if succeeds and reads_show(shape, image) {
      ahead = (old cursor).owed_until(shape, image, last_turn)
      if result is some(record) {
        record.is_owed(shape, image)
          and ahead.size > 0
          and record.is_for(ahead[0])
          and cursor.owed_until(shape, image, last_turn) == ahead[1..]
      } else {
        ahead.size == 0
          and cursor.turn == last_turn
          and free_from(sector_of(shape, image, last_turn), cursor.offset) == cursor.offset
      }
    }
  }

  // It finds no damage where there's none.
  claim every image: List<u8> {
    if reads_show(shape, image) and (old cursor).is_in_step(shape, image) {
      cursor.is_in_step(shape, image)
        and not (fails Unreadable(_)
          and has_sound_records(shape, image, old cursor.turn, last_turn))
    }
  }

  // It leaves no damaged sector behind.
  claim every image: List<u8> {
    if succeeds and reads_show(shape, image) and (old cursor).is_in_step(shape, image) {
      has_sound_records(shape, image, old cursor.turn, cursor.turn - 1)
    }
  }

  loop {
    decreases (last_turn - cursor.turn, shape.sector_size - cursor.offset)
    invariant every image: List<u8> {
      if reads_show(shape, image) {
        cursor.owed_until(shape, image, last_turn)
          == (old cursor).owed_until(shape, image, last_turn)
      }
    }

    invariant every image: List<u8> {
      if reads_show(shape, image) and (old cursor).is_in_step(shape, image) {
        cursor.is_in_step(shape, image)
          and has_sound_records(shape, image, old cursor.turn, cursor.turn - 1)
      }
    }

    place = cursor
    state = record_state_at(shape, place)
    size: u16 = match state {
      :blank => {
        if place.turn == last_turn { return none }

        // If a record's header was wiped, the reports after it would be passed over.
        if not is_blank_from(shape, place) { fail Unreadable.damaged_at(place.address(shape)) }
        cursor = first_place(place.turn + 1)
        continue
      }
      :torn_size => 0
      :half_written(size) | :owed(size) | :delivered(size) => size
      :damaged => fail Unreadable.damaged_at(place.address(shape))
    }

    if place.offset + record_header_size + size > shape.sector_size {
      fail Unreadable.damaged_at(place.address(shape))
    }

    record = Record { place, size }
    cursor = record.end()
    if state is :owed(_) { return record }
  }
}

// Returns the owed record at an offset of one sector, if there is one. A report's bytes can look
// like a record, so this has to walk there from `start`, where one is known to begin.
pub fn find_owed(shape: Geometry, start: Place, offset: Offset) -> Record? {
  require start.offset <= shape.sector_size

  claim if succeeds and result is some(record) {
    record.place.turn == start.turn
      and record.place.offset == offset
      and record.end().offset <= shape.sector_size
  }

  // It finds the report if there is one, and nothing else.
  claim every image: List<u8> {
    if succeeds and reads_show(shape, image) {
      ahead = start.owed_in_sector(shape, image)
      if result is some(record) {
        record.is_owed(shape, image) and any report in ahead { record.is_for(report) }
      } else {
        every report in ahead { report.offset != offset }
      }
    }
  }

  // It finds no damage where there's none.
  claim every image: List<u8> {
    if reads_show(shape, image) and start.is_in_step(shape, image) {
      not (fails Unreadable(_) and has_sound_records(shape, image, start.turn, start.turn))
    }
  }

  var cursor = start
  spec var passed = 0
  while cursor.offset <= offset {
    decreases shape.sector_size - cursor.offset
    invariant cursor.turn == start.turn and passed >= 0
    invariant every image: List<u8> {
      if reads_show(shape, image) {
        ahead = start.owed_in_sector(shape, image)
        passed <= ahead.size
          and cursor.owed_in_sector(shape, image) == ahead[passed..]
          and (every i in 0..passed { ahead[i].offset != offset })
          and if start.is_in_step(shape, image) { cursor.is_in_step(shape, image) }
      }
    }

    record = next_owed(shape, edit cursor, start.turn) else {
      if is_blank_from(shape, cursor) { return none }
      fail Unreadable.damaged_at(cursor.address(shape))
    }

    if record.place.offset == offset { return record }
    spec passed += 1
  }

  prove every image: List<u8> {
    every report in cursor.owed_in_sector(shape, image) { report.offset > offset }
  } by {
    contents.order_in_sector(sector_of(shape, image, cursor.turn), cursor.turn, cursor.offset)
  }

  none
}

pub fn record_state_at(shape: Geometry, place: Place) -> layout.RecordState {
  claim every image: List<u8> {
    if succeeds and reads_show(shape, image) {
      result == state_at(sector_of(shape, image, place.turn), place.offset)
    }
  }

  if place.offset > shape.sector_size - record_header_size { return :blank }

  var header = [u8(0); record_header_size]
  read_bytes(place.address(shape), edit header)
  layout.record_state(header)
}

// Whether the sector is erased from this place to its end.
pub fn is_blank_from(shape: Geometry, place: Place) -> Bool {
  claim every image: List<u8> {
    if succeeds and reads_show(shape, image) {
      result == is_blank(sector_of(shape, image, place.turn), place.offset)
    }
  }

  var buffer = [u8(0); 256]
  for offset in place.offset..shape.sector_size by buffer.size {
    invariant every image: List<u8> {
      if reads_show(shape, image) {
        every at in place.offset..min(offset, shape.sector_size) {
          sector_of(shape, image, place.turn)[at] == erased_byte
        }
      }
    }

    size = min(buffer.size, shape.sector_size - offset)
    read_bytes(Place { ..place, offset }.address(shape), edit buffer[..size])
    prove every image: List<u8> {
      if reads_show(shape, image) {
        every at in offset..offset + size {
          sector_of(shape, image, place.turn)[at] == buffer[at - offset]
        }
      }
    }

    if buffer[..size].any(byte => byte != erased_byte) { return false }
  }

  true
}
