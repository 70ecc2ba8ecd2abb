test "each speck goes from the pitcher to one other place" {
  var ledger = Ledger()
  ledger.record(:floats)
  ledger.record(:floats)
  ledger.record(:spills)
  expect (ledger.in_pitcher, ledger.on_top, ledger.below, ledger.spilled) == (26_997, 2, 0, 1)

  ledger.record(:dives)
  expect (ledger.below, ledger.in_cup()) == (1, 3)
}

test "the cup is full at 150 ml, with 30 ml still in the pitcher" {
  var ledger = Ledger()
  while ledger.in_pitcher > 0 and not ledger.is_cup_full() { ledger.record(:dives) }
  expect (ledger.below, ledger.in_pitcher) == (22_500, 4500)
}

test "a pitcher starts with 60 to 180 ml, in steps of 10" {
  expect List.filled_by(400, ml => ml).filter(ml => Milk.of(ml) is not none)
    == [60, 70, 80, 90, 100, 110, 120, 130, 140, 150, 160, 170, 180]
  expect Ledger(60).in_pitcher == 9000
}
