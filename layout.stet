// How the queue's bytes are laid out. Numbers are little-endian.
//
//     sector:  magic (4) | stamp (8) | ~stamp (8) | status (1) | record | record | … | erased bytes
//     record:  size (2) | ~size (2) | status (1) | report (size)
//
// A torn program leaves some bits at 1 that should be 0, and so does a torn erase. Neither can turn
// a number and its complement into another such pair, since that would take a new 0 in one of them.
// So a torn header is always noticed, which a checksum would only make likely. Each later step
// clears a single status bit, which can't be half done.

part proofs/headers

must only panic explicitly

import ./flash { Geometry, erased_byte }

const magic: u32 = 0x3151_464d  // "MFQ1"

pub const sector_status_at = 20
pub const sector_header_size = 21
pub const record_status_at = 4
pub const record_header_size = 5

// A record's status, once its report is all there, and once that has been acknowledged.
pub const valid_status: u8 = 0b1111_1110
pub const delivered_status: u8 = 0b1111_1100

// A sector's status, once nothing is owed in the next one around the ring and it may be erased.
pub const next_released_status: u8 = 0b1111_1110

// What a sector's header says. The lap counts trips around the ring.
pub type SectorState =
  | unused
  | in_use(u32)
  | next_released(u32)
  | other_geometry
  // It has a 0 that no power cut could have left, and a torn erase could make a header of it.
  | damaged

// What's found where a record may start. The numbers are the size of its report.
pub type RecordState =
  | blank
  // The power failed as the size was written, so nothing was written after the header.
  | torn_size
  | half_written(u16)
  | owed(u16)
  | delivered(u16)
  // No power cut could have left this.
  | damaged

// The stamp has the geometry too, so that an image isn't misread as that of another chip.
fn stamp(shape: Geometry, lap: u32) -> u64 {
  u64(lap) | (u64(shape.sector_size - 1) << 32) | (u64(shape.sector_count) << 48)
}

pub fn sector_header(shape: Geometry, lap: u32) -> [u8; sector_header_size] {
  var header = [erased_byte; sector_header_size]
  header.store_le32(0, magic)
  header.store_le64(4, stamp(shape, lap))
  header.store_le64(12, ~stamp(shape, lap))
  header
}

pub fn sector_state(shape: Geometry, header: [u8; sector_header_size]) -> SectorState {
  found_magic = header.load_le32(0)
  (found, complement) = (header.load_le64(4), header.load_le64(12))
  has_extra_one = (found_magic & ~magic) != 0 or (found & complement) != 0
  if has_extra_one { return :unused }
  if found_magic != magic or complement != ~found { return :damaged }

  lap = u32.wrap(found)
  if found != stamp(shape, lap) { return :other_geometry }

  status = header[sector_status_at]
  if status == erased_byte { return :in_use(lap) }
  if status == next_released_status { :next_released(lap) } else { :damaged }
}

pub fn record_header(size: u16) -> [u8; record_header_size] {
  var header = [erased_byte; record_header_size]
  header.store_le16(0, size)
  header.store_le16(2, ~size)
  header
}

pub fn record_state(header: [u8; record_header_size]) -> RecordState {
  size = header.load_le16(0)
  status = header[record_status_at]
  if header.load_le16(2) != ~size {
    if status != erased_byte { return :damaged }
    return if header.load_le32(0) == 0xffff_ffff { :blank } else { :torn_size }
  }

  if status == erased_byte { return :half_written(size) }
  if status == valid_status { return :owed(size) }
  if status == delivered_status { :delivered(size) } else { :damaged }
}

// Whether `found` is `written` with any of its bits at 1, as a torn program or erase may leave it.
pub spec fn is_torn_from(found: [u8], written: [u8]) -> Bool {
  found.size == written.size
    and every i in 0..written.size { (found[i] & written[i]) == written[i] }
}

// Whether a sector's header has a 1 that no whole one could. Setting more bits can't undo that.
pub spec fn is_spoiled(header: [u8; sector_header_size]) -> Bool {
  (header.load_le32(0) & ~magic) != 0 or (header.load_le64(4) & header.load_le64(12)) != 0
}
