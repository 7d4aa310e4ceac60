// Helpers for proved.stet. All that each does is make one real call of the queue on the simulated
// chip. Their claims take it a step at a time from the chip's bytes to the reports that it owes.

import ../chip { Chip, is_erased }
import ../contents { Owed }
import ../flash { Flash, PowerCut, erased_byte }
import ../flashqueue { Queue, Refusal }
import ../layout
import ../ring { Place }
import ../scan
import ../sectors
import ./stages { Plan }
import ./writes

pub fn open(edit chip: Chip) -> Queue {
  // This meets the condition of the claims in scan.stet and ring.stet.
  claim every ring.read_bytes(address, found) returned _ {
    address + found.size <= old chip.image.size
      and found == (old chip.image)[address..address + found.size]
  }

  proof {
    unfold Queue.open
    unfold Queue.scan
    unfold scan.find_span
    unfold scan.check_geometry
    unfold scan.check_headers
    unfold scan.sector_state_of
    unfold ring.next_owed
    unfold ring.record_state_at
    unfold ring.is_blank_from
    unfold ring.read_bytes
  }

  with Flash = edit chip { Queue.open() }
}

// Whether `marked` is `was` with the queue's oldest record changed from valid to delivered.
pub spec fn is_marked(queue: Queue, was: [u8], marked: [u8]) -> Bool {
  tail = queue.tail else return false
  at = tail.place.address(queue.shape) + layout.record_status_at
  was.get(at) == layout.valid_status and marked == was.with_item_at(at, layout.delivered_status)
}

// What `mark_delivered` does to the chip's bytes.
pub fn mark_delivered(edit chip: Chip, edit queue: Queue, id: Int, marked: ProofOnly<List<u8>>) {
  spec is_oldest = (old queue).is_oldest(id)
  spec applies = not old queue.is_interrupted
    and if is_oldest { is_marked(old queue, old chip.image, marked) }

  // This is a step toward the next claim, which otherwise takes a long search.
  claim every ring.read_bytes(address, found) returned _ {
    address + found.size <= old chip.image.size
  }

  // It reads only after it has written. This meets the condition of the claims in ring.stet.
  claim every ring.read_bytes(address, found) returned _ {
    if applies {
      address + found.size <= marked.size and found == marked[address..address + found.size]
    }
  }

  claim if not is_oldest { chip.image == old chip.image }
  claim if applies and is_oldest and not fails PowerCut(_) { chip.image == marked }
  claim if applies { chip.image == marked or chip.image == old chip.image }

  proof {
    unfold Queue.mark_delivered
    unfold ring.next_owed
    unfold ring.record_state_at
    unfold ring.is_blank_from
    unfold ring.read_bytes
  }

  with Flash = edit chip { queue.mark_delivered(id) }
}

pub fn append_refused(edit chip: Chip, edit queue: Queue, report: [u8]) -> Int {
  claim if not old queue.is_interrupted and (old queue).place_for(report.size) fails _ {
    fails Refusal(_) and chip.image == old chip.image and identical(queue, old queue)
  }

  with Flash = edit chip { queue.append(report) }
}

spec fn is_outcome(was: Chip, now: Chip, place: Place, bytes: [u8], is_accepted: Bool) -> Bool {
  report = Owed { turn: place.turn, offset: place.offset, bytes }
  writes.is_outcome(was.shape, was.image, now.image, report, is_accepted)
}

// Whether the chip is sound, and the queue knows what it holds.
pub spec fn is_open(chip: Chip, queue: Queue) -> Bool {
  contents.is_sound(chip.shape, chip.image) and queue.matches(chip.shape, chip.image)
}

pub fn append_to_newest(edit chip: Chip, edit queue: Queue, report: [u8], place: Place) -> Int {
  spec applies =
    is_open(old chip, old queue) and (old queue).fits(report.size) and old queue.head == place

  claim if applies { is_outcome(old chip, chip, place, report, succeeds) }

  spec was = chip.image
  id = append_bytes(edit chip, edit queue, report) catch problem {
    proof if applies { writes.record_in_newest(chip.shape, was, chip.image, report) }
    fail problem
  }

  proof if applies { writes.record_in_newest(chip.shape, was, chip.image, report) }
  id
}

// What `append` does to the chip's bytes, if the report fits in the newest sector.
fn append_bytes(edit chip: Chip, edit queue: Queue, report: [u8]) -> Int {
  spec shape = old chip.shape
  spec head = old queue.head else ring.first_place(0)
  spec at = contents.start_of(shape, head.turn) + head.offset
  spec status_at = at + layout.record_status_at
  spec end = at + layout.record_header_size + report.size
  spec size_bytes = layout.record_header(u16.wrap(report.size))[..layout.record_status_at]
  spec applies = old queue.shape == shape
    and not old queue.is_interrupted
    and (old queue).fits(report.size)
    and contents.is_blank(contents.sector_of(shape, old chip.image, head.turn), head.offset)

  // It programs nothing over an earlier record, or in another sector.
  claim if applies { writes.agree_outside(old chip.image, chip.image, at, end) }

  // The record is torn in its size, torn in its report, or whole. These three are steps toward
  // that.
  claim if applies { layout.is_torn_from(chip.image[at..status_at], size_bytes) }
  claim if applies {
    chip.image[at..status_at] == size_bytes
      or writes.agree_outside(old chip.image, chip.image, at, status_at)
  }

  claim if applies {
    (chip.image[status_at] == layout.valid_status
        and chip.image[status_at + 1..end] == report
        and chip.image[at..status_at] == size_bytes)
      or (fails and chip.image[status_at] == erased_byte)
  }

  claim if applies {
    sector = contents.sector_of(shape, chip.image, head.turn)
    writes.has_record(sector, head.offset, report)
      or (fails and writes.has_torn_record(sector, head.offset, report))
  }

  with Flash = edit chip { queue.append(report) }
}

pub fn append_to_new_turn(edit chip: Chip, edit queue: Queue, report: [u8], place: Place) -> Int {
  spec applies = is_open(old chip, old queue)
    and not (old queue).fits(report.size)
    and (old queue).place_for(report.size) returns found
    and found == place

  claim Queue.append called and if applies { is_outcome(old chip, chip, place, report, succeeds) }

  spec was = chip.image
  plan: ProofOnly<Plan> = proof_only(
    Plan {
      shape: chip.shape,
      released: writes.after_release(chip.shape, chip.image),
      turn: place.turn,
      lap: u32.wrap(place.turn / chip.shape.sector_count),
      report,
      size: u16.wrap(report.size),
    }
  )

  proof if applies { writes.release(chip.shape, chip.image) }
  id = append_in_stages(edit chip, edit queue, report, plan) catch problem {
    proof if applies { stages.outcome(plan, was, chip.image) }
    fail problem
  }

  proof if applies { stages.outcome(plan, was, chip.image) }
  id
}

// Whether this append has to start a sector, and this is its plan.
spec fn is_plan_for(plan: Plan, chip: Chip, queue: Queue, report: [u8]) -> Bool {
  queue.shape == chip.shape
    and not queue.is_interrupted
    and not queue.fits(report.size)
    and plan.shape == chip.shape
    and plan.report == report
    and plan.turn == queue.turn_for(report.size)
    and plan.starts_from(chip.image)
    and plan.is_at(plan.released, :released)
}

spec fn went_by_plan(plan: Plan, was: [u8], now: [u8], is_accepted: Bool) -> Bool {
  if is_accepted { plan.is_at(now, :valid) } else { now == was or plan.is_cut(now) }
}

// Each claim here is a step toward the last. One search for that is near the prover's limit.
fn append_in_stages(
  edit chip: Chip,
  edit queue: Queue,
  report: [u8],
  plan: ProofOnly<Plan>,
) -> Int {
  spec applies = is_plan_for(plan, old chip, old queue, report)

  // It reads only between the release and the erase, so the claim of `is_ready` applies.
  claim every ring.read_bytes(address, found) returned _ {
    if applies {
      address + found.size <= plan.released.size
        and found == plan.released[address..address + found.size]
    }
  }

  claim if applies
      and ring.reads_show(plan.shape, plan.released)
      and sectors.is_ready returned true {
    sector = contents.sector_of(plan.shape, plan.released, plan.turn)
    contents.is_ready_for(sector, plan.shape, plan.turn)
  }

  // If it was right to skip any erase, its writes take the sector through the stages.
  claim if applies and (not sectors.is_ready returned true or plan.is_at(plan.released, :ready)) {
    went_by_plan(plan, old chip.image, chip.image, succeeds)
  }

  claim Queue.append called
    and if applies { went_by_plan(plan, old chip.image, chip.image, succeeds) }

  proof {
    if applies { stages.may_be_ready(plan) }
    unfold Queue.append
    unfold sectors.start_turn
    unfold sectors.release_for
    unfold ring.write_record
    unfold sectors.is_ready
    unfold ring.is_blank_from
    unfold ring.read_bytes
  }

  with Flash = edit chip { queue.append(report) }
}

// Whether the queue is in working order, and its next turn can have a sector.
pub spec fn may_erase(chip: Chip, queue: Queue) -> Bool {
  queue.shape == chip.shape
    and not queue.is_interrupted
    and queue.refusal_of(queue.next_turn()) is none
}

pub fn erase_ahead(edit chip: Chip, edit queue: Queue) -> Bool {
  spec applies = is_open(old chip, old queue) and may_erase(old chip, old queue)
  spec shape = old chip.shape

  claim if applies { writes.is_same_queue(shape, old chip.image, chip.image) }
  claim Queue.erase_ahead called
    and if applies and succeeds {
      result == not contents.is_next_ready(shape, old chip.image)
        and contents.is_next_ready(shape, chip.image)
    }

  released: ProofOnly<List<u8>> = proof_only(writes.after_release(chip.shape, chip.image))
  spec was = chip.image
  spec turn = queue.next_turn()
  proof if applies { writes.release(shape, was) }
  has_erased = erase_ahead_bytes(edit chip, edit queue, released) catch problem {
    proof if applies and chip.image != was and chip.image != released {
      writes.erased_spare(shape, released, chip.image, turn, false)
    }

    fail problem
  }

  proof if applies and has_erased { writes.erased_spare(shape, released, chip.image, turn, true) }
  has_erased
}

// What `erase_ahead` does to the chip's bytes.
fn erase_ahead_bytes(edit chip: Chip, edit queue: Queue, released: ProofOnly<List<u8>>) -> Bool {
  spec shape = old chip.shape
  spec was = old chip.image
  spec turn = (old queue).next_turn()
  spec sector = turn % shape.sector_count
  spec applies = may_erase(old chip, old queue) and writes.is_released(shape, was, released, turn)

  // It reads only before it writes. This meets the condition of the claims in sectors.stet.
  claim every ring.read_bytes(address, found) returned _ {
    address + found.size <= was.size and found == was[address..address + found.size]
  }

  claim Queue.erase_ahead called
    and ring.reads_show(shape, was)
    and if applies and succeeds {
      result == not contents.is_ready_for(contents.sector_of(shape, was, turn), shape, turn)
    }

  claim if applies and succeeds {
    if result { is_erased(shape, released, chip.image, sector, true) } else { chip.image == was }
  }

  claim if applies and fails {
    chip.image == was
      or chip.image == released
      or is_erased(shape, released, chip.image, sector, false)
  }

  proof {
    unfold Queue.erase_ahead
    unfold sectors.erase_for
    unfold sectors.release_for
    unfold sectors.is_ready
    unfold ring.is_blank_from
    unfold ring.read_bytes
  }

  with Flash = edit chip { queue.erase_ahead() }
}

// `append` only erases if `erase_ahead` would have.
pub fn append_for_wear(edit chip: Chip, edit queue: Queue, report: [u8]) -> Int {
  spec is_free = may_erase(old chip, old queue)
  spec is_due = is_free and not contents.is_next_ready(old chip.shape, old chip.image)

  claim Queue.append called
    and if is_open(old chip, old queue) and not is_due {
      chip.erase_counts == old chip.erase_counts
    }

  released: ProofOnly<List<u8>> = proof_only(writes.after_release(chip.shape, chip.image))
  proof if is_open(chip, queue) and is_free { writes.release(chip.shape, chip.image) }
  append_erases(edit chip, edit queue, report, released)
}

// What `append` does to the chip's counts of erases.
fn append_erases(
  edit chip: Chip,
  edit queue: Queue,
  report: [u8],
  released: ProofOnly<List<u8>>,
) -> Int {
  spec shape = old chip.shape
  spec turn = (old queue).next_turn()
  spec applies =
    may_erase(old chip, old queue) and writes.is_released(shape, old chip.image, released, turn)
  spec is_ready = contents.is_ready_for(contents.sector_of(shape, released, turn), shape, turn)

  // It reads only between the release and the erase, so the claim of `is_ready` applies.
  claim every ring.read_bytes(address, found) returned _ {
    if applies {
      address + found.size <= released.size and found == released[address..address + found.size]
    }
  }

  claim sectors.is_ready returned false or chip.erase_counts == old chip.erase_counts
  claim if applies and ring.reads_show(shape, released) and sectors.is_ready returned false {
    not is_ready
  }

  claim Queue.append called
    and if applies and is_ready { chip.erase_counts == old chip.erase_counts }
  claim if old queue.shape == shape and not may_erase(old chip, old queue) {
    chip.erase_counts == old chip.erase_counts
  }

  proof {
    unfold Queue.append
    unfold sectors.start_turn
    unfold sectors.release_for
    unfold ring.write_record
    unfold sectors.is_ready
    unfold ring.is_blank_from
    unfold ring.read_bytes
  }

  with Flash = edit chip { queue.append(report) }
}
