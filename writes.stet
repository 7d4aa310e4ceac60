// Lemmas for proved.stet: what each of the queue's writes, whole or torn, does to a chip's
// contents.

import ./contents {
  all_owed, first_kept, free_at, free_from, header_of, is_blank, is_sound, newest, owed_from,
  owed_in, record_end, sector_of, start_of, state_at,
}
import ./flash { Geometry }
import ./layout { record_status_at, sector_header_size }

// Whether two runs of bytes are the same size, and agree outside a range.
pub spec fn agree_outside(was: [u8], now: [u8], start: Int, end: Int) -> Bool {
  was.size == now.size and every at in 0..was.size { start <= at < end or now[at] == was[at] }
}

spec fn changes_only(shape: Geometry, was: [u8], now: [u8], turn: Int) -> Bool {
  start = start_of(shape, turn)
  turn >= 0
    and was.size == shape.size()
    and agree_outside(was, now, start, start + shape.sector_size)
}

proof fn other_sector_is_kept(shape: Geometry, was: [u8], now: [u8], turn: Int, other: Int) {
  require changes_only(shape, was, now, turn)
  require other >= 0, other % shape.sector_count != turn % shape.sector_count

  claim sector_of(shape, now, other) == sector_of(shape, was, other)

  prove start_of(shape, other) + shape.sector_size <= start_of(shape, turn)
    or start_of(shape, turn) + shape.sector_size <= start_of(shape, other)
}

proof fn near_turns_differ(count: Int, earlier: Int, later: Int) {
  require 0 <= earlier < later < earlier + count

  claim earlier % count != later % count
}

// A change to one sector leaves alone the turns that are less than a lap from it.
proof fn turns_are_kept(shape: Geometry, was: [u8], now: [u8], turn: Int, first: Int, last: Int) {
  require changes_only(shape, was, now, turn), first >= 0
  require turn - shape.sector_count < first, last < turn + shape.sector_count
  require turn < first or last < turn
  decreases max(last + 1 - first, 0)

  claim every other in first..last + 1 {
    sector_of(shape, now, other) == sector_of(shape, was, other)
  }

  claim owed_from(shape, now, first, sector_header_size, last)
    == owed_from(shape, was, first, sector_header_size, last)

  if first <= last {
    near_turns_differ(shape.sector_count, min(first, turn), max(first, turn))
    other_sector_is_kept(shape, was, now, turn, first)
    turns_are_kept(shape, was, now, turn, first + 1, last)
  }
}

// The same, by each sector's index.
proof fn sectors_are_kept(shape: Geometry, was: [u8], now: [u8], turn: Int) {
  require changes_only(shape, was, now, turn)

  spec changed = turn % shape.sector_count

  claim sector_of(shape, was, changed) == sector_of(shape, was, turn)
  claim sector_of(shape, now, changed) == sector_of(shape, now, turn)
  claim every index in 0..shape.sector_count {
    if index != changed { sector_of(shape, now, index) == sector_of(shape, was, index) }
  } by {
    other_sector_is_kept(shape, was, now, turn, index)
  }

  contents.turns_share_a_sector(shape, was, turn)
  contents.turns_share_a_sector(shape, now, turn)
}

proof fn owed_splits(shape: Geometry, image: [u8], first: Int, middle: Int, last: Int) {
  require first <= middle <= last + 1
  decreases middle - first

  claim owed_from(shape, image, first, sector_header_size, last)
    == owed_from(shape, image, first, sector_header_size, middle - 1)
      + owed_from(shape, image, middle, sector_header_size, last)

  if first < middle { owed_splits(shape, image, first + 1, middle, last) }
}

// A change to the records of one of the queue's sectors changes only what that sector owes.
proof fn records_change(shape: Geometry, was: [u8], now: [u8], turn: Int) {
  spec last = newest(shape, was)
  spec first = first_kept(shape, was, last)
  spec sector = sector_of(shape, now, turn)
  spec earlier = owed_from(shape, was, first, sector_header_size, turn - 1)
  spec later = owed_from(shape, was, turn + 1, sector_header_size, last)

  require is_sound(shape, was), changes_only(shape, was, now, turn), first <= turn <= last
  require header_of(sector) == header_of(sector_of(shape, was, turn))
  require is_blank(sector, free_at(sector))

  claim newest(shape, now) == last and is_sound(shape, now)
  claim turn == last or sector_of(shape, now, last) == sector_of(shape, was, last)
  claim owed_from(shape, now, turn + 1, sector_header_size, last) == later
  claim all_owed(shape, was)
    == earlier + owed_in(sector_of(shape, was, turn), turn, sector_header_size) + later
  claim all_owed(shape, now) == earlier + owed_in(sector, turn, sector_header_size) + later

  prove contents.header_state(shape, sector)
    == contents.header_state(shape, sector_of(shape, was, turn))
  prove contents.has_safe_header(shape, sector)
    == contents.has_safe_header(shape, sector_of(shape, was, turn))
  sectors_are_kept(shape, was, now, turn)
  prove every index in 0..shape.sector_count {
    contents.turn_in(shape, now, index) == contents.turn_in(shape, was, index)
  }

  prove newest(shape, now) == last
  turns_are_kept(shape, was, now, turn, first, turn - 1)
  turns_are_kept(shape, was, now, turn, turn + 1, last)
  prove first_kept(shape, now, last) == first
  owed_splits(shape, was, first, turn, last)
  owed_splits(shape, now, first, turn, last)
}

// A scan never looks back.
proof fn later_records_are_kept(was: [u8], now: [u8], turn: Int, at: Int) {
  require agree_outside(was, now, 0, at)
  decreases max(was.size - at, 0)

  claim owed_in(now, turn, at) == owed_in(was, turn, at)
    and free_from(now, at) == free_from(was, at)

  prove state_at(now, at) == state_at(was, at)

  if record_end(was, at) != at { later_records_are_kept(was, now, turn, record_end(was, at)) }
}

proof fn delivery_in_sector(was: [u8], now: [u8], turn: Int, at: Int) {
  spec owed = owed_in(was, turn, at)
  spec status_at = owed[0].offset + record_status_at

  require owed.size > 0, agree_outside(was, now, status_at, status_at + 1)
  require now.get(status_at) == layout.delivered_status
  decreases max(was.size - at, 0)

  claim owed_in(now, turn, at) == owed[1..] and free_from(now, at) == free_from(was, at)

  end = record_end(was, at)
  if state_at(was, at) is :owed(size) {
    prove state_at(now, at) == :delivered(size)
    later_records_are_kept(was, now, turn, end)
  } else {
    contents.first_in_sector(was, turn, end)
    prove state_at(now, at) == state_at(was, at)
    delivery_in_sector(was, now, turn, end)
  }
}

pub spec fn status_address(shape: Geometry, report: contents.Owed) -> Int {
  start_of(shape, report.turn) + report.offset + record_status_at
}

// The image once its oldest report has been marked delivered.
pub spec fn after_delivery(shape: Geometry, image: [u8]) -> [u8] {
  opaque

  claim result.size == image.size

  oldest = all_owed(shape, image).first() else return image
  at = status_address(shape, oldest)
  if 0 <= at < image.size { image.with_item_at(at, layout.delivered_status) } else { image }
}

// Marking the oldest report removes it and no other, and a scan may go on from its end.
pub proof fn delivery(shape: Geometry, was: [u8]) {
  spec owed = all_owed(shape, was)
  spec now = after_delivery(shape, was)
  spec last = newest(shape, was)
  spec turn = owed[0].turn

  require is_sound(shape, was), owed.size > 0

  claim was.get(status_address(shape, owed[0])) == layout.valid_status
    and now == was.with_item_at(status_address(shape, owed[0]), layout.delivered_status)
  claim is_sound(shape, now) and newest(shape, now) == last
  claim all_owed(shape, now) == owed[1..]
  claim free_at(sector_of(shape, now, last)) == free_at(sector_of(shape, was, last))
  claim owed_from(shape, now, turn, owed[0].end(), last) == owed[1..]
  claim free_from(sector_of(shape, now, turn), owed[0].end())
    == free_at(sector_of(shape, now, turn))
  claim contents.has_sound_records(shape, now, turn, last)

  first = first_kept(shape, was, last)
  (sector_was, sector_now) = (sector_of(shape, was, turn), sector_of(shape, now, turn))
  status_at = owed[0].offset + record_status_at
  contents.locate_oldest(shape, was)
  contents.first_in_turns(shape, was, first, last)
  prove sector_was[status_at] == layout.valid_status
  prove was.get(status_address(shape, owed[0])) == layout.valid_status
  prove now == was.with_item_at(status_address(shape, owed[0]), layout.delivered_status)
  prove sector_now == sector_was.with_item_at(status_at, layout.delivered_status)
  prove owed_in(sector_was, turn, sector_header_size)[0] == owed[0]
  delivery_in_sector(sector_was, sector_now, turn, sector_header_size)
  later_records_are_kept(sector_was, sector_now, turn, owed[0].end())
  records_change(shape, was, now, turn)
  prove owed_from(shape, was, first, sector_header_size, turn - 1).size == 0
}
