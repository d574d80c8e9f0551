const four_rungs = Ladder { limits: [10_000, 20_000, 40_000, 80_000] }

test "a new customer is on the bottom rung" { expect four_rungs.rung_after([]) == 1 }

test "accepting is up one, refusing is down two, and the shop's fault is neither" {
  expect four_rungs.rung_after([:accepted, :accepted, :accepted]) == 4
  expect four_rungs.rung_after([:accepted, :accepted, :accepted, :refused]) == 2
  expect four_rungs.rung_after([:accepted, :shop_fault, :shop_fault]) == 2
}

test "parcels accepted at the top aren't saved up, and refusals at the bottom aren't owed" {
  expect four_rungs.rung_after(List.filled(9, Outcome.accepted) + [Outcome.refused]) == 2
  expect four_rungs.rung_after([:refused, :refused, :accepted]) == 2
}

test "an amount needs the lowest rung that covers it" {
  expect four_rungs.parcels_to_reach(2, 5_000) == 0
  expect four_rungs.parcels_to_reach(2, 20_000) == 0
  expect four_rungs.parcels_to_reach(2, 20_001) == 1
  expect four_rungs.parcels_to_reach(1, 80_000) == 3
  expect four_rungs.parcels_to_reach(4, 80_001) is none
}
