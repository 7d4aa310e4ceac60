// The queue's main rules, proved of the real calls on the simulated chip, wherever its power is
// cut.

import ./chip { Chip }
import ./contents { Owed }
import ./flash { Flash, PowerCut }
import ./flashqueue { Queue, Report }
import ./layout
import ./ring
import ./stages
import ./writes

spec fn owed(chip: Chip) -> [Owed] { contents.all_owed(chip.shape, chip.image) }

spec fn is_sound(chip: Chip) -> Bool { contents.is_sound(chip.shape, chip.image) }

spec fn next_id(chip: Chip) -> Int { contents.next_id(chip.shape, chip.image) }

pub fn open(edit chip: Chip) -> Queue {
  claim chip.image == old chip.image

  // This meets the condition of the claims in ring.stet.
  claim every ring.read_bytes(address, found) returned _ {
    address + found.size <= old chip.image.size
      and found == (old chip.image)[address..address + found.size]
  }

  // The queue learns what the chip holds, and only a power cut keeps it from opening a sound chip.
  claim if succeeds { result.matches(chip.shape, chip.image) }
  claim if is_sound(chip) { succeeds or fails PowerCut(_) }

  with Flash = edit chip { Queue.open() }
}

pub fn oldest(edit chip: Chip, queue: Queue) -> Report? {
  proved require queue.matches(chip.shape, chip.image)

  claim chip.image == old chip.image
  claim succeeds or fails PowerCut(_)

  // What's offered is the first report that the chip owes, with its own id and bytes.
  claim if succeeds {
    if owed(old chip).first() is some(first) {
      result is some(report) and report.id == first.id(chip.shape) and report.bytes == first.bytes
    } else {
      result is none
    }
  }

  proof contents.locate_oldest(chip.shape, chip.image)
  with Flash = edit chip { queue.oldest() }
}

pub fn mark_delivered(edit chip: Chip, edit queue: Queue, id: Int) {
  proved require is_sound(chip), queue.matches(chip.shape, chip.image)

  spec was = owed(old chip)
  spec is_oldest = was.size > 0 and id == was[0].id(old chip.shape)

  claim is_sound(chip) and next_id(chip) == next_id(old chip)

  // Only the oldest report's id changes the chip. That report goes, unless a cut comes first, and
  // all the others stay as they were.
  claim if is_oldest { succeeds or fails PowerCut(_) } else { chip.image == old chip.image }
  claim if is_oldest {
    owed(chip) == was[1..] or (fails PowerCut(_) and owed(chip) == was)
  }

  claim fails PowerCut(_) or queue.matches(chip.shape, chip.image)

  prove is_oldest == queue.is_oldest(id)
  proof if is_oldest {
    writes.delivery(chip.shape, chip.image)
    prove is_marked(queue, chip.image, writes.after_delivery(chip.shape, chip.image))
  }

  marked: ProofOnly<List<u8>> = proof_only(writes.after_delivery(chip.shape, chip.image))
  mark_bytes(edit chip, edit queue, id, marked)
}

// Whether `marked` is `was` with the queue's oldest record changed from valid to delivered.
spec fn is_marked(queue: Queue, was: [u8], marked: [u8]) -> Bool {
  tail = queue.tail else return false
  at = tail.place.address(queue.shape) + layout.record_status_at
  was.get(at) == layout.valid_status and marked == was.with_item_at(at, layout.delivered_status)
}

// What `mark_delivered` does to the chip's bytes.
fn mark_bytes(edit chip: Chip, edit queue: Queue, id: Int, marked: ProofOnly<List<u8>>) {
  proved require not queue.is_interrupted
  proved require if queue.is_oldest(id) { is_marked(queue, chip.image, marked) }

  // It reads only after it has written. This meets the condition of the claims in ring.stet.
  claim every ring.read_bytes(address, found) returned _ {
    address + found.size <= marked.size and found == marked[address..address + found.size]
  }

  claim if not (old queue).is_oldest(id) { chip.image == old chip.image }
  claim if (old queue).is_oldest(id) and not fails PowerCut(_) { chip.image == marked }
  claim chip.image == marked or chip.image == old chip.image

  with Flash = edit chip { queue.mark_delivered(id) }
}

// What `append` does to the chip's bytes, if the report fits in the newest sector.
fn append_to_newest(edit chip: Chip, edit queue: Queue, report: [u8]) -> Int {
  spec shape = old chip.shape
  spec head = old queue.head else ring.first_place(0)
  spec start = contents.start_of(shape, head.turn)

  proved require queue.shape == shape, not queue.is_interrupted, queue.fits(report.size)
  proved require contents.is_blank(contents.sector_of(shape, chip.image, head.turn), head.offset)

  claim writes.agree_outside(
    old chip.image,
    chip.image,
    start + head.offset,
    start + shape.sector_size,
  )
  claim writes.has_record(contents.sector_of(shape, chip.image, head.turn), head.offset, report)
    or (fails
      and writes.has_torn_record(
        contents.sector_of(shape, chip.image, head.turn),
        head.offset,
        report,
      ))

  with Flash = edit chip { queue.append(report) }
}

// What `append` does to the chip's bytes, if it has to start a sector.
fn append_to_new_turn(
  edit chip: Chip,
  edit queue: Queue,
  report: [u8],
  plan: ProofOnly<stages.Plan>,
) -> Int {
  proved require queue.shape == chip.shape, not queue.is_interrupted, not queue.fits(report.size)
  proved require plan.shape == chip.shape,
    plan.report == report,
    plan.turn == queue.turn_for(report.size)
  proved require plan.starts_from(chip.image)
  proved require plan.is_at(plan.released, :released)

  // It reads only between the release and the erase. This meets the condition of ring.stet's
  // claims.
  claim every ring.read_bytes(address, found) returned _ {
    address + found.size <= plan.released.size
      and found == plan.released[address..address + found.size]
  }

  claim before note_cut(now) { now.image == old chip.image or plan.is_cut(now.image) }
  claim before note_success(now) { plan.is_at(now.image, :valid) }
  claim if succeeds { plan.is_at(chip.image, :valid) }
  claim if fails { chip.image == old chip.image or plan.is_cut(chip.image) }

  proof {
    stages.may_be_ready(plan)
    unfold Queue.append
    unfold ring.start_turn
    unfold ring.can_program
    unfold ring.is_blank_from
    unfold ring.write_record
  }

  id = with Flash = edit chip { queue.append(report) } catch problem {
    note_cut(chip)
    fail problem
  }

  note_success(chip)
  id
}

// These give the rules above something to come before. The prover follows a rule through the real
// code one call at a time, which is a much shorter search than one for how the whole call ends.
fn note_cut(_chip: Chip) {}

fn note_success(_chip: Chip) {}
