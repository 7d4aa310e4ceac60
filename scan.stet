// What the startup scan learns from the sectors' headers: which turns make up the queue, and
// whether the chip has another geometry's queue. `Queue.scan` then walks through their records.
// `sector_state_of` is only `pub` so that a proof can unfold it.

import ./contents { sector_of }
import ./flash { Geometry, PowerCut, SectorCount, SectorSize }
import ./layout { sector_header_size }
import ./ring { Place, Turn, Unreadable, read_bytes, reads_show }

// The turns whose sectors make up the queue, including both ends.
pub data Span { first: Turn, last: Turn } where first <= last

// Whether this is the span that ends at a turn, or is none and the turn is -1.
spec fn ends_at(span: Span?, shape: Geometry, image: [u8], last: Int) -> Bool {
  found = span else return last == -1
  found.last == last and found.first == contents.first_kept(shape, image, last)
}

// Finds the newest sector by its header, and the oldest by counting back around the ring. A sector
// that has been released is left out whatever it holds, because a torn erase can set a delivered
// record's status bit again. Returns none if no sector has been started.
pub fn find_span(shape: Geometry) -> Span? {
  claim every image: List<u8> {
    if reads_show(shape, image) {
      if succeeds {
        ends_at(result, shape, image, contents.newest(shape, image))
          and contents.has_safe_headers(shape, image, shape.sector_count)
      } else {
        fails PowerCut(_) or not contents.is_sound(shape, image)
      }
    }
  }

  var span: Span? = none
  for sector in 0..shape.sector_count {
    invariant every image: List<u8> {
      if reads_show(shape, image) {
        ends_at(span, shape, image, contents.newest_among(shape, image, sector))
          and contents.has_safe_headers(shape, image, sector)
      }
    }

    (lap, sectors_kept) = match sector_state_of(shape, sector) {
      :unused => continue
      :other_geometry => fail Unreadable.other_geometry
      :damaged => {
        // With the wrong geometry, this may only be the middle of a report.
        if span is none { check_geometry(shape) }
        fail Unreadable.damaged_at(sector * shape.sector_size)
      }
      :in_use(lap) => (lap, Int(shape.sector_count))
      :next_released(lap) => (lap, shape.sector_count - 1)
    }

    turn = Int(lap) * shape.sector_count + sector
    prove every image: List<u8> {
      sector_of(shape, image, turn) == sector_of(shape, image, sector)
    }

    if span is some(newest) and newest.last > turn { continue }
    span = Span { first: max(turn + 1 - sectors_kept, 0), last: turn }
  }

  span
}

// Fails if a sector is missing from the span, since its reports would be lost without a word.
pub fn check_headers(shape: Geometry, span: Span) {
  claim every image: List<u8> {
    if reads_show(shape, image) and not fails PowerCut(_) {
      succeeds == contents.has_headers(shape, image, span.first, span.last - 1)
    }
  }

  for turn in span.first..span.last {
    // Each turn so far has a header of its own lap.
    invariant every image: List<u8> {
      if reads_show(shape, image) { contents.has_headers(shape, image, span.first, turn - 1) }
    }

    prove every image: List<u8> {
      sector_of(shape, image, turn) == sector_of(shape, image, turn % shape.sector_count)
    }

    state = sector_state_of(shape, turn % shape.sector_count)
    if state is :in_use(lap) | :next_released(lap) and lap == turn / shape.sector_count { continue }
    fail Unreadable.damaged_at(Place { turn, offset: 0 }.address(shape))
  }
}

// Fails if the chip has a queue of another geometry, whose sector 0 is erased or torn. All of that
// queue's other sectors then have headers, so one read for each geometry will do. It's of the last
// sector, which starts in the chip's second half. No torn erase of our own sector 0 can reach that,
// and make a header of old data.
pub fn check_geometry(shape: Geometry) {
  claim every image: List<u8> {
    if reads_show(shape, image) and not fails PowerCut(_) {
      succeeds == contents.has_no_other_queue(shape, image)
    }
  }

  most_sectors = min(shape.size() / flash.min_sector_size, flash.max_sector_count)
  for count in 2..most_sectors + 1 {
    invariant every image: List<u8> {
      if reads_show(shape, image) {
        every other: Geometry {
          if other.sector_count < count { not contents.is_other_queue(shape, image, other) }
        }
      }
    }

    other = same_size_geometry(shape, count) else continue
    if sector_state_of(other, count - 1) is :in_use(_) | :next_released(_) {
      fail Unreadable.other_geometry
    }
  }
}

// Returns the geometry with this many sectors, if there's another of the same total size.
fn same_size_geometry(shape: Geometry, count: SectorCount) -> Geometry? {
  claim every other: Geometry {
    (result == other)
      == (other.sector_count == count and other != shape and other.size() == shape.size())
  }

  if count == shape.sector_count or shape.size() % count != 0 { return none }
  Geometry { sector_size: try SectorSize.of(shape.size() / count), sector_count: count }
}

pub fn sector_state_of(shape: Geometry, sector: Size) -> layout.SectorState {
  require sector < shape.sector_count

  claim every image: List<u8> {
    if succeeds and reads_show(shape, image) {
      result == contents.header_state(shape, sector_of(shape, image, sector))
    }
  }

  var header = [u8(0); sector_header_size]
  read_bytes(sector * shape.sector_size, edit header)
  layout.sector_state(shape, header)
}
