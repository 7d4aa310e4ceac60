// Puts the rules in proved.stet together: in any run from an empty queue, through any power cuts,
// the queue agrees with a plain list. That claim is only about what a caller sees, so it doesn't
// depend on contents.stet having the right idea of the chip.

import ./chip { Chip, Tear }
import ./flash { Geometry, PowerCut }
import ./flashqueue { Queue, Refusal }
import ./proofs/calls { about_calls }
import ./proved

pub type Step = append(List<u8>) | deliver | erase_ahead

// The power comes on for some operations. The queue is opened, and takes steps until they run out
// or the power does.
pub data Spell { operations: Size, tear: Tear, steps: List<Step> }

// Returns whether every answer that the queue gave was right.
pub fn agrees_with_a_list(shape: Geometry, spells: [Spell]) -> Bool {
  claim about_calls() and succeeds and result

  var chip = proved.new_chip(shape)
  run_from_empty(edit chip, spells)
}

// The same for a chip with any bytes on it, if it opens as an empty queue.
pub fn used_chip_agrees_with_a_list(edit chip: Chip, spells: [Spell]) -> Bool {
  claim about_calls() and succeeds and result

  queue = proved.open(edit chip) catch _ { return true }
  queue.owed > 0 or run_from_empty(edit chip, spells)
}

fn run_from_empty(edit chip: Chip, spells: [Spell]) -> Bool {
  spec applies = proved.is_sound(old chip) and proved.owed(old chip).size == 0

  claim about_calls() and if applies { succeeds and result }

  var book = Book {}
  for spell in spells {
    invariant about_calls() and if applies { book.allows(chip) }

    chip.power_on_for(spell.operations, spell.tear)
    is_right = book.run(edit chip, spell.steps) catch PowerCut {} { continue }
    if not is_right { return false }
  }

  true
}

// A caller never learns the id of a report whose append was cut.
data Entry { id: Int?, bytes: List<u8> }

type Book {
  owed: List<Entry> = [],
  // What's owed instead, if a call that was cut took effect. Otherwise it's the same list.
  if_done: List<Entry> = [],
  last_accepted: Int = -1,
  last_delivered: Int = -1,
}

spec fn owes(chip: Chip, entries: [Entry]) -> Bool {
  owed = proved.owed(chip)
  owed.size == entries.size and every i, entry in entries {
    entry.bytes == owed[i].bytes and if entry.id is some(id) { id == owed[i].id(chip.shape) }
  }
}

spec fn Book.allows(self, chip: Chip) -> Bool {
  proved.is_sound(chip)
    and (owes(chip, @owed) or owes(chip, @if_done))
    and (@owed == @if_done or @owed.size != @if_done.size)
    and max(@last_accepted, @last_delivered) < proved.next_id(chip)
    and every report in proved.owed(chip) { @last_delivered < report.id(chip.shape) }
}

spec fn Book.is_sure(self, chip: Chip, queue: Queue) -> Bool {
  claim if result { @allows(chip) and queue.owed == @owed.size }

  @allows(chip) and @owed == @if_done and queue.matches(chip.shape, chip.image)
}

fn Book.run(edit self, edit chip: Chip, steps: [Step]) -> Bool {
  claim about_calls()
    and if (old self).allows(old chip) {
      @allows(chip) and (fails PowerCut(_) or (succeeds and result))
    }

  var queue = @open(edit chip)
  for step in steps {
    invariant about_calls() and if (old self).allows(old chip) { @is_sure(chip, queue) }

    is_right = match step {
      :append(bytes) => @append(edit chip, edit queue, bytes)
      :deliver => @deliver(edit chip, edit queue)
      :erase_ahead => @erase_ahead(edit chip, edit queue)
    }

    if not is_right or queue.owed != @owed.size { return false }
  }

  true
}

// The count of owed reports tells whether a call that was cut took effect.
fn Book.open(edit self, edit chip: Chip) -> Queue {
  claim about_calls()
    and if (old self).allows(old chip) {
      if succeeds { @is_sure(chip, result) } else { fails PowerCut(_) and @allows(chip) }
    }

  queue = proved.open(edit chip)
  if queue.owed == @if_done.size { @owed = @if_done } else { @if_done = @owed }
  queue
}

fn Book.append(edit self, edit chip: Chip, edit queue: Queue, bytes: [u8]) -> Bool {
  claim about_calls()
    and if (old self).is_sure(old chip, old queue) {
      if succeeds { result and @is_sure(chip, queue) } else { fails PowerCut(_) and @allows(chip) }
    }

  id = proved.append(edit chip, edit queue, bytes) catch problem {
    if problem is Refusal(_) { return true }
    @if_done.push(Entry { id: none, bytes })
    fail problem
  }

  if id <= @last_accepted { return false }
  @last_accepted = id
  @owed.push(Entry { id, bytes })
  @if_done = @owed
  true
}

fn Book.deliver(edit self, edit chip: Chip, edit queue: Queue) -> Bool {
  claim about_calls()
    and if (old self).is_sure(old chip, old queue) {
      if succeeds { result and @is_sure(chip, queue) } else { fails PowerCut(_) and @allows(chip) }
    }

  proof proved.ids_grow(chip)
  report = proved.oldest(edit chip, queue) else return @owed.is_empty()
  expected = @owed.first() else return false
  if report.bytes != expected.bytes or report.id <= @last_delivered { return false }
  if expected.id is some(id) and id != report.id { return false }

  @if_done.remove(0)
  proved.mark_delivered(edit chip, edit queue, report.id)
  @owed = @if_done
  @last_delivered = report.id
  true
}

// The list stays as it is, whether or not the call is cut.
fn Book.erase_ahead(self, edit chip: Chip, edit queue: Queue) -> Bool {
  claim about_calls()
    and if @is_sure(old chip, old queue) {
      if succeeds { result and @is_sure(chip, queue) } else { fails PowerCut(_) and @allows(chip) }
    }

  _ = proved.erase_ahead(edit chip, edit queue)
  true
}
