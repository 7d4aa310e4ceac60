// A milking parlour on a bad farm: the power fails, the uplink drops for long spells, and
// acknowledgments get lost. The office checks every report that it receives.

import flashqueue { Chip, Geometry, PowerCut, Queue, Refusal, Report }
import random
import flashqueue/flash { Flash }

pub data Tally {
  accepted: Int = 0,
  refused: Int = 0,
  // The power failed as these were appended, so they may arrive or not.
  unsure: Int = 0,
  received: Int = 0,
  repeats: Int = 0,
  power_cuts: Int = 0,
}

data Milking { number: Int, was_accepted: Bool }

// All that outlasts a power cut, apart from the chip.
type Farm {
  rng: random.Rng,
  milkings: Int = 0,
  is_uplink_up: Bool = true,
  // The office's side: what it should get next, and the last report that it got.
  expected: Deque<Milking> = Deque(),
  last: Report? = none,
  tally: Tally = Tally {},
}

fn report_text(number: Int) -> Text {
  "milking {number}: cow {number * 37 % 180 + 1}, stall {number % 12 + 1}, {8000 + number * 7919 % 9000} ml"
}

fn Farm.milk_a_cow(edit self, edit queue: Queue) {
  number = @milkings
  @milkings += 1
  _ = queue.append(report_text(number)) catch e {
    if e is Refusal.full {
      @tally.refused += 1
      return
    }

    @expected.push_back(Milking { number, was_accepted: false })
    @tally.unsure += 1
    fail e
  }

  @expected.push_back(Milking { number, was_accepted: true })
  @tally.accepted += 1
}

// Sends up to a few reports. One is only marked delivered once its acknowledgment has come back.
fn Farm.send(edit self, edit queue: Queue) {
  for _ in 0..4 {
    report = queue.oldest() else return
    id = report.id
    @receive(report)
    if @rng.chance(0.01) { return }  // The acknowledgment was lost.
    queue.mark_delivered(id)
  }
}

fn Farm.receive(edit self, take report: Report) {
  if report == @last {
    @tally.repeats += 1
    return
  }

  loop {
    next = @expected.pop_front() else panic("a report arrived that was never made")
    if report.bytes == report_text(next.number).bytes { break }
    if next.was_accepted {
      panic("milking {next.number} was lost, changed or overtaken")
    }
  }

  @last = report
  @tally.received += 1
}

// Runs from a startup until the power fails, or until all the milkings are done and sent.
fn Farm.run(edit self, milkings: Int) {
  var queue = Queue.open()
  while @milkings < milkings {
    if @rng.chance(if @is_uplink_up { 0.0005 } else { 0.002 }) { @is_uplink_up = not @is_uplink_up }
    @milk_a_cow(edit queue)
    if @is_uplink_up { @send(edit queue) }
  }

  while queue.owed > 0 { @send(edit queue) }
}

// Panics if an accepted report is lost, changed or out of order.
pub fn simulate_farm(edit chip: Chip, milkings: Int, seed: Int) -> Tally {
  var farm = Farm { rng: random.new(seed) }

  // Each spell of power is usually longer than a scan, which takes a read for each record.
  longest_spell = 2000 + chip.shape.size() / 4
  loop {
    chip.power_on_for(farm.rng.below(longest_spell), :scattered(farm.rng.below(1 << 32)))
    with Flash = edit chip { farm.run(milkings) } catch PowerCut {} {
      farm.tally.power_cuts += 1
      continue
    }

    if farm.expected.any(milking => milking.was_accepted) { panic("a report never arrived") }
    return farm.tally
  }
}

fn main() {
  milkings = 300_000
  var chip = Chip.new(Geometry { sector_size: 4096, sector_count: 16 })
  start = Clock.monotonic()
  tally = simulate_farm(edit chip, milkings, seed: 1)
  elapsed = Clock.monotonic() - start

  erases = chip.erase_counts.sorted()
  Console.print("{milkings.with_commas()} milkings through a 64 KiB chip, in {elapsed.ms()} ms")
  Console.print("power cuts  {tally.power_cuts.with_commas()}")
  Console.print("accepted    {tally.accepted.with_commas()}, and all arrived intact and in order")
  Console.print("refused     {tally.refused.with_commas()}, while the queue was full")
  Console.print("cut short   {tally.unsure}, of which {tally.received - tally.accepted} arrived")
  Console.print("repeats     {tally.repeats.with_commas()}")
  Console.print("erases      {erases[0]} to {erases[erases.size - 1]} for each sector")
}
