test "a small parlour gets every accepted report through" {
  var chip = Chip.new(Geometry { sector_size: 512, sector_count: 4 })
  tally = simulate_farm(edit chip, 8000, seed: 1)
  expect tally.accepted + tally.refused + tally.unsure == 8000
  expect tally.accepted <= tally.received <= tally.accepted + tally.unsure
  expect tally.refused > 0 and tally.repeats > 0 and tally.power_cuts > 0
}
