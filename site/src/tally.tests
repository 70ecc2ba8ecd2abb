// The figures for the pitcher, below, on top and spilled, once this many specks have landed.
fn figures(below: Int, on_top: Int, spilled: Int) -> [Int; 4] {
  var milk = Ledger()
  for _ in 0..below { milk.record(:dives) }
  for _ in 0..on_top { milk.record(:floats) }
  for _ in 0..spilled { milk.record(:spills) }
  shown = Tally.of(milk)
  [shown.in_pitcher, shown.below, shown.on_top, shown.spilled]
}

test "before the first frame, the page shows a full pitcher" {
  expect Tally {} == Tally.of(Ledger())
  expect figures(0, 0, 0) == [1800, 0, 0, 0]
}

test "fifteen specks make a tenth of a milliliter, and fewer are shown in the pitcher" {
  expect figures(14, 14, 14) == [1800, 0, 0, 0]
  expect figures(15, 30, 45) == [1794, 1, 2, 3]
}

test "a cup that's filled to the brim shows nothing spilled" {
  expect figures(22_486, 14, 0) == [301, 1499, 0, 0]
}

test "the pitcher isn't shown as empty until its last speck has landed" {
  expect figures(22_486, 14, 4499) == [2, 1499, 0, 299]
  expect figures(22_486, 14, 4500) == [0, 1499, 0, 301]
}

test "all of the milk can be spilled" { expect figures(0, 0, 27_000) == [0, 0, 0, 1800] }
