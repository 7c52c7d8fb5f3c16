const three_bands: Bands = [
  Band { above: 0, percent: 10.5 },
  Band { above: 14_000, percent: 17.5 },
  Band { above: 48_000, percent: 30 },
]

test "each band taxes only the income that falls in it" {
  expect tax_on(0, three_bands, :nearest_cent) == 0
  expect tax_on(14_000, three_bands, :nearest_cent) == 1_470
  expect tax_on(14_001, three_bands, :nearest_cent) == 1_470.18
  expect tax_on(14_001, three_bands, :cents_down) == 1_470.17
  expect tax_on(50_000, three_bands, :nearest_cent) == 8_020
}

test "tax is rounded once, and not in each band" {
  bands = [Band { above: 0, percent: 50 }, Band { above: 1, percent: 50 }]
  expect tax_on(2, bands, :dollars_down) == 1
}

test "bands have to start at 0 and rise" {
  expect rises_from_zero(three_bands)
  expect not rises_from_zero([]) and not rises_from_zero(three_bands[1..])
  expect not rises_from_zero([three_bands[0], three_bands[2], three_bands[1]])
  expect not rises_from_zero([three_bands[0], three_bands[0]])
}

test "a credit shrinks above its threshold, and stops at 0" {
  abatement = Abatement { above: 44_000, percent: 13 }
  expect abatement.shrink(520, each(-5_000, 0, 44_000), :nearest_cent) == 520
  expect abatement.shrink(520, 45_005, :nearest_cent) == 389.35
  expect abatement.shrink(520, 45_005, :dollars_down) == 390
  expect abatement.shrink(520, each(48_000, 90_000), :nearest_cent) == 0
}
