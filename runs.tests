import random
import ./test/helpers { chip_of }

// The proof only covers runs that return, so this shows that they do, over several laps.
test "the proved run doesn't panic" (seed: u32) {
  var rng = random.new(seed), spells = List<Spell>()
  shape = Geometry { sector_size: rng.between(32, 64), sector_count: rng.between(2, 4) }
  for n in 0..40 {
    var steps = List<Step>()
    for _ in 0..12 {
      steps.push(if rng.chance(0.5) { :deliver } else { :append(rng.bytes(rng.below(12))) })
      if rng.chance(0.2) { steps.push(:erase_ahead) }
    }

    spells.push(Spell { operations: rng.below(60), tear: :scattered(n), steps })
  }

  expect agrees_with_a_list(shape, spells)

  var used = chip_of(shape, rng.bytes(shape.size()))
  expect used_chip_agrees_with_a_list(edit used, spells)
  expect used.erase_counts.all(count => count > 0)
}
