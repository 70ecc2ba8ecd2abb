test "each speck goes from the pitcher to one other place" {
  var ledger = Ledger()
  ledger.record(:floats)
  ledger.record(:floats)
  ledger.record(:spills)
  expect (ledger.in_pitcher, ledger.on_top, ledger.below, ledger.spilled) == (26_997, 2, 0, 1)

  ledger.record(:dives)
  expect (ledger.below, ledger.in_cup()) == (1, 3)
}

test "the cup is full at 150 ml, with 30 ml still in the pitcher" {
  var ledger = Ledger()
  while ledger.in_pitcher > 0 and not ledger.is_cup_full() { ledger.record(:dives) }
  expect (ledger.below, ledger.in_pitcher) == (22_500, 4500)
}
