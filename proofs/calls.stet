// Helpers for proved.stet. All that each does is make one real call of the queue on the simulated
// chip. Their claims take it a step at a time from the chip's bytes to the reports that it owes.
// Those for `append` are in appends.stet.

import ../chip { Chip, is_erased }
import ../contents
import ../flash { Flash, PowerCut }
import ../flashqueue { Queue }
import ../layout
import ../ring
import ../scan
import ../sectors
import ./writes

// This is always true, so the rule in `claim about_calls() and RULE` is all that follows the `and`.
// It makes that a claim about calls, and the prover only reliably uses a helper's claims about
// calls to prove another such claim. Keep it, even where a proof passes without it.
pub spec fn about_calls() -> Bool { Queue.append called or not Queue.append called }

// Whether the chip is sound, and the queue knows what it holds.
pub spec fn is_open(chip: Chip, queue: Queue) -> Bool {
  contents.is_sound(chip.shape, chip.image) and queue.matches(chip.shape, chip.image)
}

pub fn open(edit chip: Chip) -> Queue {
  // This meets the condition of the claims in scan.stet and ring.stet.
  claim every ring.read_bytes(address, found) returned _ {
    address + found.size <= old chip.image.size
      and found == (old chip.image)[address..address + found.size]
  }

  proof {
    unfold Queue.open
    unfold Queue.scan
    unfold scan.find_span
    unfold scan.check_geometry
    unfold scan.check_headers
    unfold scan.sector_state_of
    unfold ring.next_owed
    unfold ring.record_state_at
    unfold ring.is_blank_from
    unfold ring.read_bytes
  }

  with Flash = edit chip { Queue.open() }
}

// Whether `marked` is `was` with the queue's oldest record changed from valid to delivered.
pub spec fn is_marked(queue: Queue, was: [u8], marked: [u8]) -> Bool {
  tail = queue.tail else return false
  at = tail.place.address(queue.shape) + layout.record_status_at
  was.get(at) == layout.valid_status and marked == was.with_item_at(at, layout.delivered_status)
}

// What `mark_delivered` does to the chip's bytes.
pub fn mark_delivered(edit chip: Chip, edit queue: Queue, id: Int, marked: ProofOnly<List<u8>>) {
  spec is_oldest = (old queue).is_oldest(id)
  spec applies = not old queue.is_interrupted
    and if is_oldest { is_marked(old queue, old chip.image, marked) }

  // This is a step toward the next claim, which otherwise takes a long search.
  claim every ring.read_bytes(address, found) returned _ {
    address + found.size <= old chip.image.size
  }

  // It reads only after it has written. This meets the condition of the claims in ring.stet.
  claim every ring.read_bytes(address, found) returned _ {
    if applies {
      address + found.size <= marked.size and found == marked[address..address + found.size]
    }
  }

  claim if not is_oldest { chip.image == old chip.image }
  claim if applies and is_oldest and not fails PowerCut(_) { chip.image == marked }
  claim if applies { chip.image == marked or chip.image == old chip.image }

  proof {
    unfold Queue.mark_delivered
    unfold ring.next_owed
    unfold ring.record_state_at
    unfold ring.is_blank_from
    unfold ring.read_bytes
  }

  with Flash = edit chip { queue.mark_delivered(id) }
}

// Whether the queue is in working order, and its next turn can have a sector.
pub spec fn may_erase(chip: Chip, queue: Queue) -> Bool {
  queue.shape == chip.shape
    and not queue.is_interrupted
    and queue.refusal_of(queue.next_turn()) is none
}

pub fn erase_ahead(edit chip: Chip, edit queue: Queue) -> Bool {
  spec applies = is_open(old chip, old queue) and may_erase(old chip, old queue)
  spec shape = old chip.shape

  claim Queue.erase_ahead called
  claim if applies { writes.is_same_queue(shape, old chip.image, chip.image) }
  claim about_calls()
    and if applies and succeeds {
      result == not contents.is_next_ready(shape, old chip.image)
        and contents.is_next_ready(shape, chip.image)
    }

  released: ProofOnly<List<u8>> = proof_only(writes.after_release(chip.shape, chip.image))
  spec was = chip.image
  spec turn = queue.next_turn()
  proof if applies { writes.release(shape, was) }
  has_erased = erase_ahead_bytes(edit chip, edit queue, released) catch problem {
    proof if applies and chip.image != was and chip.image != released {
      writes.erased_spare(shape, released, chip.image, turn, false)
    }

    fail problem
  }

  proof if applies and has_erased { writes.erased_spare(shape, released, chip.image, turn, true) }
  has_erased
}

// What `erase_ahead` does to the chip's bytes.
fn erase_ahead_bytes(edit chip: Chip, edit queue: Queue, released: ProofOnly<List<u8>>) -> Bool {
  spec shape = old chip.shape
  spec was = old chip.image
  spec turn = (old queue).next_turn()
  spec sector = turn % shape.sector_count
  spec applies = may_erase(old chip, old queue) and writes.is_released(shape, was, released, turn)

  // It reads only before it writes. This meets the condition of the claims in sectors.stet.
  claim every ring.read_bytes(address, found) returned _ {
    address + found.size <= was.size and found == was[address..address + found.size]
  }

  claim Queue.erase_ahead called
  claim ring.reads_show(shape, was)
  claim about_calls()
    and if applies and succeeds {
      result == not contents.is_ready_for(contents.sector_of(shape, was, turn), shape, turn)
    }

  claim if applies and succeeds {
    if result { is_erased(shape, released, chip.image, sector, true) } else { chip.image == was }
  }

  claim if applies and fails {
    chip.image == was
      or chip.image == released
      or is_erased(shape, released, chip.image, sector, false)
  }

  proof {
    unfold Queue.erase_ahead
    unfold sectors.erase_for
    unfold sectors.release_for
    unfold sectors.is_ready
    unfold ring.is_blank_from
    unfold ring.read_bytes
  }

  with Flash = edit chip { queue.erase_ahead() }
}
