// Lemmas about the headers of records and sectors: a whole one reads back, and a torn one is always
// noticed. Their callers write `layout.` before each name.

part of layout

pub proof fn record_header_reads_back(size: u16) {
  claim record_state(record_header(size)) == :half_written(size)
}

pub proof fn sector_header_reads_back(shape: Geometry, lap: u32) {
  claim sector_state(shape, sector_header(shape, lap)) == :in_use(lap)
}

pub proof fn header_names_its_geometry(
  own: Geometry,
  other: Geometry,
  header: [u8; sector_header_size],
) {
  require own != other, sector_state(own, header) is :in_use(_) | :next_released(_)

  claim sector_state(other, header) is :other_geometry
}

// A torn record header is never taken for a report, for damage, or for a record of another size.
pub proof fn torn_record_header_is_harmless(size: u16, found: [u8; record_header_size]) {
  require is_torn_from(found, record_header(size))

  claim record_state(found) is :blank | :torn_size or found == record_header(size)
}

// A torn sector header is never taken for that of another lap or another chip.
pub proof fn torn_sector_header_is_harmless(
  shape: Geometry,
  lap: u32,
  found: [u8; sector_header_size],
) {
  require is_torn_from(found, sector_header(shape, lap))

  claim sector_state(shape, found) is :unused or found == sector_header(shape, lap)

  sector_header_reads_back(shape, lap)
  setting_bits_spoils_a_header(shape, sector_header(shape, lap), found)
}

// Setting bits in a sector's header spoils it, unless it leaves all but the status as it was. So a
// torn erase can't make a header name another lap, or mend one that's spoiled.
pub proof fn setting_bits_spoils_a_header(
  shape: Geometry,
  was: [u8; sector_header_size],
  now: [u8; sector_header_size],
) {
  require is_torn_from(now, was)

  claim if is_spoiled(was) { is_spoiled(now) }
  claim if is_spoiled(now) { sector_state(shape, now) is :unused }
  claim if not is_spoiled(now) and sector_state(shape, was) is :in_use(lap) | :next_released(lap) {
    sector_state(shape, now) is :in_use(same) | :next_released(same) and same == lap
  }
}
