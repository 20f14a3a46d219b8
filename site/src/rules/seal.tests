test "a seal is open until the clock turns past its time" {
  (church, gold, silver) =
    each((Church.chapel, 40, 70), (Church.abbey, 80, 140), (Church.cathedral, 130, 220))
  ticks: List<Size> = [
    0,
    120 * gold + 119,
    120 * gold + 120,
    120 * silver + 119,
    120 * silver + 120,
  ]
  expect ticks.map(it => Seal.of(church, Tally { ticks: it }))
    == [:gold, :gold, :silver, :silver, :bronze]
  expect ticks.map(it => Seal.of(church, Tally { ticks: it, cracks: 1 }))
    == [:silver, :silver, :silver, :silver, :bronze]
}
