import ./helpers/sample_pours { heart_with }

// The figures for the pitcher, below, on top and spilled, once this many specks have landed.
fn figures(below: Int, on_top: Int, spilled: Int, ml: ledger.Milk = 180) -> [Int; 4] {
  var milk = Ledger(ml)
  for _ in 0..below { milk.record(:dives) }
  for _ in 0..on_top { milk.record(:floats) }
  for _ in 0..spilled { milk.record(:spills) }
  shown = Tally.of(milk)
  [shown.in_pitcher, shown.below, shown.on_top, shown.spilled]
}

test "before the first frame, the page shows a full pitcher" {
  expect Tally {} == Tally.of(Ledger())
  expect figures(0, 0, 0) == [1800, 0, 0, 0]
}

test "fifteen specks make a tenth of a milliliter, and fewer are shown in the pitcher" {
  expect figures(14, 14, 14) == [1800, 0, 0, 0]
  expect figures(15, 30, 45) == [1794, 1, 2, 3]
}

expect [0, 14, 15, 149, 150, 27_000].map(specks => in_ml(tenths_in(specks)))
  == ["0.0", "0.0", "0.1", "0.9", "1.0", "180.0"]

test "a cup that's filled to the brim shows nothing spilled" {
  expect figures(22_486, 14, 0) == [301, 1499, 0, 0]
}

test "the pitcher isn't shown as empty until its last speck has landed" {
  expect figures(22_486, 14, 4499) == [2, 1499, 0, 299]
  expect figures(22_486, 14, 4500) == [0, 1499, 0, 301]
}

test "all of the milk can be spilled" { expect figures(0, 0, 27_000) == [0, 0, 0, 1800] }

test "the figures total what the pitcher started with" {
  expect figures(0, 0, 0, ml: 100) == [1000, 0, 0, 0]
  expect figures(15, 30, 45, ml: 60) == [594, 1, 2, 3]
}

test "a pitcher that's emptied into the cup shows no spill, and nothing left" {
  expect figures(301, 8698, 0, ml: 60) == [1, 20, 579, 0]
  expect figures(301, 8699, 0, ml: 60) == [0, 21, 579, 0]
  expect figures(0, 9000, 0, ml: 60) == [0, 0, 600, 0]
}

test "Heart's movements leave 19.2 of 100 ml" {
  expect Tally.of(heart_with(100).outcome().ledger)
    == Tally { in_pitcher: 192, below: 119, on_top: 689, spilled: 0 }
}
