// Lemmas about a chip that isn't changing: what its headers show, what order its reports are in,
// and where a scan finds each of them. Their callers write `contents.` before each name.

part of contents

pub proof fn sector_is_on_chip(shape: Geometry, image: [u8], turn: Int) {
  about sector_of(shape, image, turn)

  require turn >= 0, image.size == shape.size()

  spec start = start_of(shape, turn)

  claim 0 <= start
    and start + shape.sector_size <= image.size
    and sector_of(shape, image, turn) == image[start..start + shape.sector_size]
}

pub proof fn turns_share_a_sector(shape: Geometry, image: [u8], turn: Int) {
  require turn >= 0

  claim sector_of(shape, image, turn) == sector_of(shape, image, turn % shape.sector_count)
}

pub proof fn newest_has_its_header(shape: Geometry, image: [u8]) {
  spec last = newest(shape, image)

  claim last == -1 or lap_of(shape, sector_of(shape, image, last)) == last / shape.sector_count

  if last >= 0 { turns_share_a_sector(shape, image, last) }
}

// A queue has a header in its first sector or its last, and any other geometry finds that one.
pub proof fn queue_shows(own: Geometry, shape: Geometry, image: [u8]) {
  spec last = newest(own, image)

  require is_sound(own, image), last >= 0, own != shape, image.size == shape.size()

  claim not has_safe_header(shape, sector_of(shape, image, 0))
    or not has_no_other_queue(shape, image)

  // The newest sector's lap began in sector 0. If that one is gone, it's the next to be used.
  lap_start = last - last % own.sector_count
  if lap_start >= first_kept(own, image, last) {
    turns_share_a_sector(own, image, lap_start)
    prove lap_of(own, sector_of(own, image, 0)) >= 0
    layout.header_names_its_geometry(own, shape, header_of(sector_of(own, image, 0)))
  } else {
    // So the newest sector is the chip's last.
    prove is_other_queue(shape, image, own)
  }
}

// Whether a report is the one that a sector holds at its offset, in a record that's marked valid.
pub spec fn Owed.is_in(self, sector: [u8]) -> Bool {
  state_at(sector, @offset) is :owed(size)
    and size == @bytes.size
    and @end() <= sector.size
    and @bytes == sector[@offset + record_header_size..@end()]
}

// Where a sector's first owed report is, and that a scan may go on from its end.
pub proof fn first_in_sector(sector: [u8], turn: Int, at: Int) {
  spec owed = owed_in(sector, turn, at)

  require owed.size > 0
  decreases max(sector.size - at, 0)

  claim owed[0].turn == turn and owed[0].offset >= at and owed[0].is_in(sector)
  claim owed_in(sector, turn, owed[0].end()) == owed[1..]
  claim free_from(sector, owed[0].end()) == free_from(sector, at)

  if state_at(sector, at) is not :owed(_) { first_in_sector(sector, turn, record_end(sector, at)) }
}

// The first owed report of several sectors is the first of one, and those before it owe nothing.
pub proof fn first_in_turns(shape: Geometry, image: [u8], first: Int, last: Int) {
  spec owed = owed_from(shape, image, first, sector_header_size, last)

  require owed.size > 0
  decreases max(last + 1 - first, 0)

  claim first <= owed[0].turn <= last
  claim owed == owed_from(shape, image, owed[0].turn, sector_header_size, last)
  claim owed_in(sector_of(shape, image, owed[0].turn), owed[0].turn, sector_header_size).size > 0

  if owed_in(sector_of(shape, image, first), first, sector_header_size).size > 0 {
    first_in_sector(sector_of(shape, image, first), first, sector_header_size)
  } else {
    first_in_turns(shape, image, first + 1, last)
  }
}

pub proof fn order_in_sector(sector: [u8], turn: Int, at: Int) {
  spec owed = owed_in(sector, turn, at)

  decreases max(sector.size - at, 0)

  claim every report in owed {
    report.turn == turn and at <= report.offset < free_from(sector, at)
  }

  claim every i in 1..owed.size { owed[i - 1].offset < owed[i].offset }

  if record_end(sector, at) != at { order_in_sector(sector, turn, record_end(sector, at)) }
}

proof fn order_in_turns(shape: Geometry, image: [u8], first: Int, last: Int) {
  spec owed = owed_from(shape, image, first, sector_header_size, last)
  spec high = last * shape.sector_size + free_at(sector_of(shape, image, last))

  decreases max(last + 1 - first, 0)

  claim every report in owed { first <= report.turn <= last }
  claim ids_grow(shape, owed, first * shape.sector_size, high)

  if first <= last {
    order_in_sector(sector_of(shape, image, first), first, sector_header_size)
    order_in_turns(shape, image, first + 1, last)
  }
}

// A chip's reports are in the order of their ids, which are all less than the next one.
pub proof fn order_on_chip(shape: Geometry, image: [u8]) {
  spec owed = all_owed(shape, image)
  spec last = newest(shape, image)

  claim ids_grow(shape, owed, 0, next_id(shape, image))
  claim every report in owed { owed[0].turn <= report.turn <= last }

  if owed.size > 0 {
    first_in_turns(shape, image, first_kept(shape, image, last), last)
    order_in_turns(shape, image, owed[0].turn, last)
  }
}

// Where a report is among those that are owed from a place on, and that a scan may go on from its
// end.
proof fn locate_from(shape: Geometry, image: [u8], turn: Int, at: Int, last: Int, index: Int) {
  spec owed = owed_from(shape, image, turn, at, last)
  spec report = owed[index]
  spec sector = sector_of(shape, image, report.turn)
  spec start = if report.turn == turn { at } else { sector_header_size }

  require 0 <= index < owed.size
  decreases (max(last + 1 - turn, 0), index)

  claim turn <= report.turn <= last and report.offset >= start and report.is_in(sector)
  claim owed_from(shape, image, report.turn, report.end(), last) == owed[index + 1..]
  claim free_from(sector, report.end()) == free_from(sector, start)

  here = owed_in(sector_of(shape, image, turn), turn, at)
  if here.size == 0 {
    locate_from(shape, image, turn + 1, sector_header_size, last, index)
  } else {
    first_in_sector(sector_of(shape, image, turn), turn, at)
    prove owed_from(shape, image, turn, here[0].end(), last) == owed[1..]
    if index > 0 {
      locate_from(shape, image, turn, here[0].end(), last, index - 1)
    }
  }
}

// Whether one of a chip's reports is where it says, and a scan from its end finds the later ones.
pub spec fn is_located(shape: Geometry, image: [u8], index: Int) -> Bool {
  owed = all_owed(shape, image)
  last = newest(shape, image)
  report = owed.get(index) else return false
  sector = sector_of(shape, image, report.turn)
  first_kept(shape, image, last) <= report.turn <= last
    and report.offset >= sector_header_size
    and report.is_in(sector)
    and owed_from(shape, image, report.turn, report.end(), last) == owed[index + 1..]
    and free_from(sector, report.end()) == free_at(sector)
}

// Each of a chip's reports is located. For the oldest, that's `is_located` with an index of 0.
pub proof fn locate_all(shape: Geometry, image: [u8]) {
  spec last = newest(shape, image)

  claim every index in 0..all_owed(shape, image).size { is_located(shape, image, index) } by {
    locate_from(shape, image, first_kept(shape, image, last), sector_header_size, last, index)
  }
}

// The reports of one turn are those that a scan of its sector finds.
proof fn reports_of_turn(shape: Geometry, image: [u8], first: Int, at: Int, last: Int, turn: Int) {
  spec owed = owed_from(shape, image, first, at, last)
  spec start = if turn == first { at } else { sector_header_size }
  spec found = owed_in(sector_of(shape, image, turn), turn, start)

  decreases max(last + 1 - first, 0)

  claim every report in owed {
    if report.turn == turn { first <= turn <= last and found.has(report) }
  }

  claim if first <= turn <= last {
    every report in found { owed.has(report) }
  }

  if first <= last {
    order_in_sector(sector_of(shape, image, first), first, at)
    reports_of_turn(shape, image, first + 1, sector_header_size, last, turn)
  }
}

// An id names a turn and an offset.
proof fn id_splits(shape: Geometry, turn: Int, offset: Int) {
  require turn >= 0, 0 <= offset < shape.sector_size

  spec id = turn * shape.sector_size + offset

  claim id / shape.sector_size == turn and id % shape.sector_size == offset
}

// Whether a scan of an id's own sector, which starts after the oldest report, finds that id's
// report and no other.
pub spec fn can_find(shape: Geometry, image: [u8], id: Int) -> Bool {
  owed = all_owed(shape, image)
  oldest = owed.first() else return true
  (turn, offset) = (id / shape.sector_size, id % shape.sector_size)
  is_in_span = id >= 0 and oldest.turn <= turn <= newest(shape, image)
  start = if turn == oldest.turn { oldest.end() } else { sector_header_size }
  found = owed_in(sector_of(shape, image, turn), turn, start)
  is_located(shape, image, 0)
    and if position(shape, owed, id) is some(index) {
      report = owed[index]
      is_located(shape, image, index)
        and (index == 0
          or (id > oldest.id(shape)
            and is_in_span
            and report.turn == turn
            and report.offset == offset
            and found.has(report)))
    } else {
      if is_in_span {
        every report in found { report.offset != offset }
      }
    }
}

pub proof fn finding(shape: Geometry, image: [u8], id: Int) {
  claim can_find(shape, image, id)

  owed = all_owed(shape, image)
  if owed.size == 0 { return }

  last = newest(shape, image)
  turn = id / shape.sector_size
  start = if turn == owed[0].turn { owed[0].end() } else { sector_header_size }
  locate_all(shape, image)
  prove is_located(shape, image, 0)
  reports_of_turn(shape, image, owed[0].turn, owed[0].end(), last, turn)
  order_in_sector(sector_of(shape, image, turn), turn, start)
  if position(shape, owed, id) is some(index) {
    prove is_located(shape, image, index)
    id_splits(shape, owed[index].turn, owed[index].offset)
  }
}
