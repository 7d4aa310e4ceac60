// Makes a sector ready for its next turn: releases what it held, erases it if it needs that, and
// writes its header. The last two functions are only `pub` so that a proof can unfold them.

import ./contents { sector_of }
import ./flash { Flash, Geometry }
import ./layout { sector_header_size }
import ./ring { Place, Turn, first_place, is_blank_from, read_bytes, reads_show }

// Makes a sector ready for a turn's records, and gives up whatever it held. After a power cut this
// is run again, and doesn't repeat an erase that had finished.
pub fn start_turn(shape: Geometry, turn: Turn) {
  require turn / shape.sector_count <= u32.max_value()

  claim before Flash.erase(_) {
    turn < shape.sector_count or Flash.program(bytes: [layout.next_released_status]) returned _
  }

  // Safety only needs the release to come before the erase. This call writes in any case, so it
  // releases first, and proofs/stages.stet can follow each start from the same released image.
  release_for(shape, turn)
  header = layout.sector_header(shape, u32(turn / shape.sector_count))
  if not is_ready(shape, turn, header) { Flash.erase(turn % shape.sector_count) }
  Flash.program(Place { turn, offset: 0 }.address(shape), header)
}

// Makes the erase that `start_turn` would, without starting the turn. Returns whether there was one
// to make.
pub fn erase_for(shape: Geometry, turn: Turn) -> Bool {
  require turn / shape.sector_count <= u32.max_value()

  claim before Flash.erase(_) {
    turn < shape.sector_count or Flash.program(bytes: [layout.next_released_status]) returned _
  }

  claim every image: List<u8> {
    if succeeds and reads_show(shape, image) {
      result == not contents.is_ready_for(sector_of(shape, image, turn), shape, turn)
    }
  }

  // Unlike `start_turn`, this reads first, since it mustn't write if there's nothing to erase.
  header = layout.sector_header(shape, u32(turn / shape.sector_count))
  if is_ready(shape, turn, header) { return false }

  release_for(shape, turn)
  Flash.erase(turn % shape.sector_count)
  true
}

// Has every later scan leave out what this turn's sector holds from the lap before.
pub fn release_for(shape: Geometry, turn: Turn) {
  if turn >= shape.sector_count {
    status = Place { turn: turn - 1, offset: layout.sector_status_at }
    Flash.program(status.address(shape), [layout.next_released_status])
  }
}

// Whether programming this turn's header would leave exactly it in the sector, and nothing else.
// The header is passed in since `start_turn` goes on to program it, and building it twice is
// slower.
pub fn is_ready(shape: Geometry, turn: Turn, header: [u8; sector_header_size]) -> Bool {
  proved require contents.is_header_for(header, shape, turn)

  claim every image: List<u8> {
    if succeeds and reads_show(shape, image) {
      result == contents.is_ready_for(sector_of(shape, image, turn), shape, turn)
    }
  }

  var found = [u8(0); sector_header_size]
  read_bytes(Place { turn, offset: 0 }.address(shape), edit found)
  for i, byte in header {
    if (found[i] & byte) != byte { return false }
  }

  is_blank_from(shape, first_place(turn))
}
