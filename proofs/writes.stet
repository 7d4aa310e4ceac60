// Lemmas for proved.stet: what each of the queue's writes, whole or torn, does to a chip's
// contents.

import ../chip { is_erased }
import ../contents {
  Owed, has_safe_header, lap_of, turn_in, next_id, all_owed, first_kept, free_at, free_from,
  header_of, is_blank, is_sound, newest, owed_from, owed_in, record_end, sector_of, start_of,
  state_at,
}
import ../flash { Geometry, erased_byte }
import ../layout { record_header_size, record_status_at, sector_header_size }

// Whether two runs of bytes are the same size, and agree outside a range.
pub spec fn agree_outside(was: [u8], now: [u8], start: Int, end: Int) -> Bool {
  was.size == now.size and every at in 0..was.size { start <= at < end or now[at] == was[at] }
}

pub spec fn changes_only(shape: Geometry, was: [u8], now: [u8], turn: Int) -> Bool {
  start = start_of(shape, turn)
  turn >= 0
    and was.size == shape.size()
    and agree_outside(was, now, start, start + shape.sector_size)
}

// A change to one sector leaves alone the turns that are less than a lap from it.
proof fn turns_are_kept(shape: Geometry, was: [u8], now: [u8], turn: Int, first: Int, last: Int) {
  require changes_only(shape, was, now, turn), first >= 0
  require turn - shape.sector_count < first, last < turn + shape.sector_count
  require turn < first or last < turn
  decreases max(last + 1 - first, 0)

  claim every other in first..last + 1 {
    sector_of(shape, now, other) == sector_of(shape, was, other)
  }

  claim owed_from(shape, now, first, sector_header_size, last)
    == owed_from(shape, was, first, sector_header_size, last)

  if first <= last { turns_are_kept(shape, was, now, turn, first + 1, last) }
}

// The same, by each sector's index.
proof fn sectors_are_kept(shape: Geometry, was: [u8], now: [u8], turn: Int) {
  require changes_only(shape, was, now, turn)

  spec changed = turn % shape.sector_count

  claim sector_of(shape, was, changed) == sector_of(shape, was, turn)
  claim sector_of(shape, now, changed) == sector_of(shape, now, turn)
  claim every index in 0..shape.sector_count {
    if index != changed { sector_of(shape, now, index) == sector_of(shape, was, index) }
  }
}

proof fn owed_splits(shape: Geometry, image: [u8], first: Int, middle: Int, last: Int) {
  require first <= middle <= last + 1
  decreases middle - first

  claim owed_from(shape, image, first, sector_header_size, last)
    == owed_from(shape, image, first, sector_header_size, middle - 1)
      + owed_from(shape, image, middle, sector_header_size, last)

  if first < middle { owed_splits(shape, image, first + 1, middle, last) }
}

// A change to the records of one of the queue's sectors changes only what that sector owes.
proof fn records_change(shape: Geometry, was: [u8], now: [u8], turn: Int) {
  spec last = newest(shape, was)
  spec first = first_kept(shape, was, last)
  spec sector = sector_of(shape, now, turn)
  spec earlier = owed_from(shape, was, first, sector_header_size, turn - 1)
  spec later = owed_from(shape, was, turn + 1, sector_header_size, last)

  require is_sound(shape, was), changes_only(shape, was, now, turn), first <= turn <= last
  require header_of(sector) == header_of(sector_of(shape, was, turn))
  require is_blank(sector, free_at(sector))

  claim newest(shape, now) == last and is_sound(shape, now)
  claim turn == last or sector_of(shape, now, last) == sector_of(shape, was, last)
  claim owed_from(shape, now, turn + 1, sector_header_size, last) == later
  claim all_owed(shape, was)
    == earlier + owed_in(sector_of(shape, was, turn), turn, sector_header_size) + later
  claim all_owed(shape, now) == earlier + owed_in(sector, turn, sector_header_size) + later

  prove contents.header_state(shape, sector)
    == contents.header_state(shape, sector_of(shape, was, turn))
  prove has_safe_header(shape, sector) == has_safe_header(shape, sector_of(shape, was, turn))
  sectors_are_kept(shape, was, now, turn)
  prove every index in 0..shape.sector_count {
    turn_in(shape, now, index) == turn_in(shape, was, index)
  }

  prove newest(shape, now) == last
  turns_are_kept(shape, was, now, turn, first, turn - 1)
  turns_are_kept(shape, was, now, turn, turn + 1, last)
  prove first_kept(shape, now, last) == first
  owed_splits(shape, was, first, turn, last)
  owed_splits(shape, now, first, turn, last)
}

// A scan never looks back.
proof fn later_records_are_kept(was: [u8], now: [u8], turn: Int, at: Int) {
  require agree_outside(was, now, 0, at)
  decreases max(was.size - at, 0)

  claim owed_in(now, turn, at) == owed_in(was, turn, at)
    and free_from(now, at) == free_from(was, at)

  if record_end(was, at) != at { later_records_are_kept(was, now, turn, record_end(was, at)) }
}

proof fn delivery_in_sector(was: [u8], now: [u8], turn: Int, at: Int) {
  spec owed = owed_in(was, turn, at)
  spec status_at = owed[0].offset + record_status_at

  require owed.size > 0, agree_outside(was, now, status_at, status_at + 1)
  require now.get(status_at) == layout.delivered_status
  decreases max(was.size - at, 0)

  claim owed_in(now, turn, at) == owed[1..] and free_from(now, at) == free_from(was, at)

  end = record_end(was, at)
  if state_at(was, at) is :owed(_) {
    later_records_are_kept(was, now, turn, end)
  } else {
    contents.first_in_sector(was, turn, end)
    prove state_at(now, at) == state_at(was, at)
    delivery_in_sector(was, now, turn, end)
  }
}

pub spec fn status_address(shape: Geometry, report: Owed) -> Int {
  start_of(shape, report.turn) + report.offset + record_status_at
}

// The image once its oldest report has been marked delivered.
pub spec fn after_delivery(shape: Geometry, image: [u8]) -> [u8] {
  opaque

  claim result.size == image.size

  oldest = all_owed(shape, image).first() else return image
  at = status_address(shape, oldest)
  if 0 <= at < image.size { image.with_item_at(at, layout.delivered_status) } else { image }
}

// Marking the oldest report removes it and no other, and a scan may go on from its end.
pub proof fn delivery(shape: Geometry, was: [u8]) {
  spec owed = all_owed(shape, was)
  spec now = after_delivery(shape, was)
  spec last = newest(shape, was)
  spec turn = owed[0].turn

  require is_sound(shape, was), owed.size > 0

  claim was.get(status_address(shape, owed[0])) == layout.valid_status
    and now == was.with_item_at(status_address(shape, owed[0]), layout.delivered_status)
  claim is_sound(shape, now) and newest(shape, now) == last
  claim all_owed(shape, now) == owed[1..]
  claim free_at(sector_of(shape, now, last)) == free_at(sector_of(shape, was, last))
  claim owed_from(shape, now, turn, owed[0].end(), last) == owed[1..]
  claim free_from(sector_of(shape, now, turn), owed[0].end())
    == free_at(sector_of(shape, now, turn))
  claim contents.has_sound_records(shape, now, turn, last)

  first = first_kept(shape, was, last)
  (sector_was, sector_now) = (sector_of(shape, was, turn), sector_of(shape, now, turn))
  status_at = owed[0].offset + record_status_at
  contents.locate_all(shape, was)
  prove contents.is_located(shape, was, 0)
  contents.first_in_turns(shape, was, first, last)
  prove sector_was[status_at] == layout.valid_status
  prove was.get(status_address(shape, owed[0])) == layout.valid_status
  delivery_in_sector(sector_was, sector_now, turn, sector_header_size)
  later_records_are_kept(sector_was, sector_now, turn, owed[0].end())
  records_change(shape, was, now, turn)
}

// Whether the sector has this report in a valid record, and then only erased bytes.
pub spec fn has_record(sector: [u8], at: Int, report: [u8]) -> Bool {
  end = at + record_header_size + report.size
  0 <= at
    and end <= sector.size
    and report.size <= u16.max_value()
    and sector[at..at + record_status_at]
      == layout.record_header(u16(report.size))[..record_status_at]
    and sector[at + record_status_at] == layout.valid_status
    and sector[at + record_header_size..end] == report
    and is_blank(sector, end)
}

// Whether it has what a cut may leave of that record before it's marked valid.
pub spec fn has_torn_record(sector: [u8], at: Int, report: [u8]) -> Bool {
  end = at + record_header_size + report.size
  if at < 0 or end > sector.size or report.size > u16.max_value() { return false }

  header = layout.record_header(u16(report.size))
  found = sector[at..at + record_header_size]
  (layout.is_torn_from(found, header) and is_blank(sector, at + record_header_size))
    or (found == header and is_blank(sector, end))
}

// What a sector owes from an offset on, if a write of this report was begun there.
pub spec fn added_by(sector: [u8], turn: Int, at: Int, report: [u8]) -> [Owed] {
  if has_record(sector, at, report) { [Owed { turn, offset: at, bytes: report }] } else { [] }
}

proof fn last_record(sector: [u8], turn: Int, at: Int, report: [u8]) {
  require has_record(sector, at, report) or has_torn_record(sector, at, report)

  claim owed_in(sector, turn, at) == added_by(sector, turn, at, report)
  claim is_blank(sector, free_from(sector, at))
  claim if has_record(sector, at, report) {
    free_from(sector, at) == at + record_header_size + report.size
  }

  size = u16(report.size)
  found = [sector[at], sector[at + 1], sector[at + 2], sector[at + 3], sector[at + 4]]
  if not has_record(sector, at, report) { layout.torn_record_header_is_harmless(size, found) }
}

// A write after a sector's records leaves them as they were.
proof fn earlier_records_are_kept(was: [u8], now: [u8], turn: Int, at: Int) {
  spec free = free_from(was, at)

  require agree_outside(was, now, free, was.size)
  decreases max(was.size - at, 0)

  claim owed_in(now, turn, at) == owed_in(was, turn, at) + owed_in(now, turn, free)
  claim free_from(now, at) == free_from(now, free)

  if record_end(was, at) != at {
    earlier_records_are_kept(was, now, turn, record_end(was, at))
  }
}

// Whether an append left the chip sound, and added just these reports, under ids that are new.
pub spec fn is_appended(shape: Geometry, was: [u8], now: [u8], added: [Owed]) -> Bool {
  is_sound(shape, now)
    and all_owed(shape, now) == all_owed(shape, was) + added
    and next_id(shape, was) <= next_id(shape, now)
    and every report in added {
      next_id(shape, was) <= report.id(shape) < next_id(shape, now)
    }
}

// A record, whole or torn, goes after the others in the newest sector.
pub proof fn record_in_newest(shape: Geometry, was: [u8], now: [u8], report: [u8]) {
  spec turn = newest(shape, was)
  spec start = start_of(shape, turn)
  spec at = free_at(sector_of(shape, was, turn))
  spec sector = sector_of(shape, now, turn)

  require is_sound(shape, was), turn >= 0
  require agree_outside(was, now, start + at, start + shape.sector_size)
  require has_record(sector, at, report) or has_torn_record(sector, at, report)

  claim is_appended(shape, was, now, added_by(sector, turn, at, report))
  claim newest(shape, now) == turn
  claim if has_record(sector, at, report) {
    free_at(sector) == at + record_header_size + report.size
  }

  last_record(sector, turn, at, report)
  earlier_records_are_kept(sector_of(shape, was, turn), sector, turn, sector_header_size)
  records_change(shape, was, now, turn)
}

pub spec fn release_address(shape: Geometry, turn: Int) -> Int {
  start_of(shape, turn) + layout.sector_status_at
}

// The image once the sector for the next turn has been released. On the first lap, none needs to
// be.
pub spec fn after_release(shape: Geometry, image: [u8]) -> [u8] {
  opaque

  claim result.size == image.size

  last = newest(shape, image)
  at = release_address(shape, last)
  if last + 1 < shape.sector_count or at < 0 or at >= image.size { return image }
  image.with_item_at(at, layout.next_released_status)
}

// Whether `now` is `was` with the sector for this turn released.
pub spec fn is_released(shape: Geometry, was: [u8], now: [u8], turn: Int) -> Bool {
  if turn < shape.sector_count { return now == was }

  at = release_address(shape, turn - 1)
  (was.get(at) == erased_byte or was.get(at) == layout.next_released_status)
    and now == was.with_item_at(at, layout.next_released_status)
}

// Whether a scan leaves out the sector that the next turn will use.
pub spec fn has_spare(shape: Geometry, image: [u8]) -> Bool {
  last = newest(shape, image)
  first_kept(shape, image, last) == max(last + 2 - shape.sector_count, 0)
}

// Whether a chip is still sound, and has the same reports and the same next free place.
pub spec fn is_same_queue(shape: Geometry, was: [u8], now: [u8]) -> Bool {
  is_sound(shape, now)
    and all_owed(shape, now) == all_owed(shape, was)
    and newest(shape, now) == newest(shape, was)
    and next_id(shape, now) == next_id(shape, was)
}

// Releasing a sector that owes nothing loses nothing.
pub proof fn release(shape: Geometry, was: [u8]) {
  spec now = after_release(shape, was)
  spec last = newest(shape, was)
  spec owed = all_owed(shape, was)

  require is_sound(shape, was), owed.size == 0 or owed[0].turn > last + 1 - shape.sector_count

  claim is_released(shape, was, now, last + 1)
  claim is_same_queue(shape, was, now) and has_spare(shape, now)
  claim sector_of(shape, now, last + 1) == sector_of(shape, was, last + 1)

  if last + 1 < shape.sector_count { return }

  first = first_kept(shape, was, last)
  kept = last + 2 - shape.sector_count
  (sector_was, sector_now) = (sector_of(shape, was, last), sector_of(shape, now, last))
  contents.turns_share_a_sector(shape, was, last)
  released_header(shape, sector_was, sector_now)
  sectors_are_kept(shape, was, now, last)
  prove every index in 0..shape.sector_count {
    turn_in(shape, now, index) == turn_in(shape, was, index)
  }

  prove newest(shape, now) == last
  prove first_kept(shape, now, last) == kept
  later_records_are_kept(sector_was, sector_now, last, sector_header_size)
  turns_are_kept(shape, was, now, last, kept, last - 1)
  turns_are_kept(shape, was, now, last, last + 1, last + 1)
  prove is_blank(sector_now, free_at(sector_now))
  prove is_sound(shape, now)
  if owed.size > 0 {
    contents.first_in_turns(shape, was, first, last)
    owed_splits(shape, was, kept, owed[0].turn, last)
  }

  owed_splits(shape, was, kept, last, last)
  owed_splits(shape, now, kept, last, last)
}

proof fn released_header(shape: Geometry, was: [u8], now: [u8]) {
  require was.size == shape.sector_size, has_safe_header(shape, was), lap_of(shape, was) >= 0
  require now == was.with_item_at(layout.sector_status_at, layout.next_released_status)

  spec status = was[layout.sector_status_at]

  claim status == erased_byte or status == layout.next_released_status
  claim lap_of(shape, now) == lap_of(shape, was) and has_safe_header(shape, now)
  claim contents.header_state(shape, now) is :next_released(_)
}

// Whether a sector is as a torn erase, or a torn write of this lap's header, may leave it.
pub spec fn is_half_started(shape: Geometry, was: [u8], now: [u8], lap: u32) -> Bool {
  layout.is_torn_from(header_of(now), header_of(was))
    or (layout.is_torn_from(header_of(now), layout.sector_header(shape, lap))
      and header_of(now) != layout.sector_header(shape, lap))
}

proof fn half_started_header(shape: Geometry, was: [u8], now: [u8], lap: u32) {
  require has_safe_header(shape, was), is_half_started(shape, was, now, lap)

  claim has_safe_header(shape, now)
  claim lap_of(shape, now) <= lap_of(shape, was)

  if layout.is_torn_from(header_of(now), header_of(was)) {
    layout.setting_bits_spoils_a_header(shape, header_of(was), header_of(now))
  } else {
    layout.torn_sector_header_is_harmless(shape, lap, header_of(now))
  }
}

// Starting a queue in sector 0 can't make the chip look like another geometry's, since any last
// sector starts in the chip's second half.
proof fn no_other_queue_appears(shape: Geometry, was: [u8], now: [u8]) {
  require changes_only(shape, was, now, 0), contents.has_no_other_queue(shape, was)

  claim contents.has_no_other_queue(shape, now)

  prove every other: Geometry { not contents.is_other_queue(shape, now, other) }
}

// Until its new header is whole, nothing that's done to the spare sector shows.
pub proof fn half_started_turn(shape: Geometry, was: [u8], now: [u8], lap: u32) {
  spec last = newest(shape, was)
  spec turn = last + 1

  require is_sound(shape, was), has_spare(shape, was), changes_only(shape, was, now, turn)
  require is_half_started(shape, sector_of(shape, was, turn), sector_of(shape, now, turn), lap)

  claim is_same_queue(shape, was, now)

  first = first_kept(shape, was, last)
  sectors_are_kept(shape, was, now, turn)
  half_started_header(shape, sector_of(shape, was, turn), sector_of(shape, now, turn), lap)
  turns_are_kept(shape, was, now, turn, first, last)
  prove every index in 0..shape.sector_count {
    turn_in(shape, now, index) <= turn_in(shape, was, index)
  }

  is_newest(shape, now, last)
  prove first_kept(shape, now, last) == first
  if last < 0 { no_other_queue_appears(shape, was, now) }
}

// Erasing the spare sector doesn't show, even if it's torn. If it's whole, the sector is ready.
pub proof fn erased_spare(shape: Geometry, was: [u8], now: [u8], turn: Int, is_whole: Bool) {
  require is_sound(shape, was), has_spare(shape, was)
  require turn == newest(shape, was) + 1, turn / shape.sector_count <= u32.max_value()
  require is_erased(shape, was, now, turn % shape.sector_count, is_whole)

  claim is_same_queue(shape, was, now)
  claim if is_whole { contents.is_next_ready(shape, now) }

  erased_sector(shape, was, now, turn, is_whole)
  half_started_turn(shape, was, now, u32(turn / shape.sector_count))
}

proof fn erased_sector(shape: Geometry, was: [u8], now: [u8], turn: Int, is_whole: Bool) {
  spec sector = sector_of(shape, now, turn)

  require turn >= 0, turn / shape.sector_count <= u32.max_value(), was.size == shape.size()
  require is_erased(shape, was, now, turn % shape.sector_count, is_whole)

  claim changes_only(shape, was, now, turn)
  claim layout.is_torn_from(header_of(sector), header_of(sector_of(shape, was, turn)))
  claim if is_whole { contents.is_ready_for(sector, shape, turn) }
}

// A turn is the newest if it has its header, and no sector names a later one.
proof fn is_newest(shape: Geometry, image: [u8], turn: Int) {
  require turn == -1
    or (turn >= 0 and lap_of(shape, sector_of(shape, image, turn)) == turn / shape.sector_count)
  require every index in 0..shape.sector_count { turn_in(shape, image, index) <= turn }

  claim newest(shape, image) == turn

  if turn >= 0 { contents.turns_share_a_sector(shape, image, turn) }
}

// A record, whole or torn, is the first in a sector that has just been started.
pub proof fn record_in_new_turn(shape: Geometry, was: [u8], now: [u8], lap: u32, report: [u8]) {
  spec last = newest(shape, was)
  spec turn = last + 1
  spec sector = sector_of(shape, now, turn)
  spec at = sector_header_size

  require is_sound(shape, was), has_spare(shape, was), changes_only(shape, was, now, turn)
  require lap == turn / shape.sector_count, header_of(sector) == layout.sector_header(shape, lap)
  require has_record(sector, at, report) or has_torn_record(sector, at, report)

  claim is_appended(shape, was, now, added_by(sector, turn, at, report))
  claim newest(shape, now) == turn
  claim if has_record(sector, at, report) {
    free_at(sector) == at + record_header_size + report.size
  }

  first = first_kept(shape, was, last)
  layout.sector_header_reads_back(shape, lap)
  prove contents.header_state(shape, sector) == :in_use(lap)
  prove has_safe_header(shape, sector)
  sectors_are_kept(shape, was, now, turn)
  prove turn_in(shape, now, turn % shape.sector_count) == turn
  prove every index in 0..shape.sector_count {
    index == turn % shape.sector_count or turn_in(shape, now, index) == turn_in(shape, was, index)
  }

  is_newest(shape, now, turn)
  prove first_kept(shape, now, turn) == first
  turns_are_kept(shape, was, now, turn, first, last)
  last_record(sector, turn, at, report)
  prove is_sound(shape, now)
  owed_splits(shape, now, first, turn, turn)
  prove next_id(shape, was) <= turn * shape.sector_size
}

// Whether an append added this report and ended just after it, or else was cut and added nothing.
pub spec fn is_outcome(
  shape: Geometry,
  was: [u8],
  now: [u8],
  report: Owed,
  is_accepted: Bool,
) -> Bool {
  (is_appended(shape, was, now, [report])
      and newest(shape, now) == report.turn
      and free_at(sector_of(shape, now, report.turn)) == report.end())
    or (not is_accepted and is_appended(shape, was, now, []))
}

pub proof fn erased_chip(shape: Geometry, image: [u8]) {
  require image.size == shape.size(), every byte in image { byte == erased_byte }

  claim is_sound(shape, image) and newest(shape, image) == -1

  prove every index in 0..shape.sector_count {
    has_safe_header(shape, sector_of(shape, image, index)) and turn_in(shape, image, index) < 0
  }

  prove every other: Geometry { not contents.is_other_queue(shape, image, other) }
}
