// A pour for Heart at each of these scores, in turn. A negative one is slow.
fn hearts(scores: [Int]) -> List<Serving> {
  List.filled_by(scores.size, k => {
    Serving {
      at: k,
      is_slow: scores[k] < 0,
      grade: Grade { lesson: :heart, score: scores[k].abs() },
    }
  })
}

fn is_learned(scores: [Int]) -> Bool { Progress.of(:heart, hearts(scores)).is_learned }

fn recent(servings: [Serving]) -> List<Int> {
  Progress.of(:heart, servings).recent.map(it => Int(it.score))
}

expect Progress.of(:heart, []) == Progress { best: none, recent: [], is_learned: false }

test "it takes three 7s in a row, and a later slip doesn't undo them" {
  expect not is_learned([7, 7]) and not is_learned([7, 7, 4, 7]) and not is_learned([6, 6, 6])
  expect is_learned([7, 7, 7]) and is_learned([4, 7, 7, 7] + List.filled(12, 2))
}

test "a slow pour neither adds to the three nor breaks them, but has its score" {
  expect not is_learned([7, -7, 7]) and is_learned([7, -7, 7, 7]) and is_learned([7, -3, 7, 7])
  expect Progress.of(:heart, hearts([3, -6])).best == 6 and recent(hearts([3, -6])) == [3, 6]
}

test "the best may be older than the last ten, which are in the order that they were served" {
  servings = hearts([7, 1, 2, 3, 4, 5, 6, 5, 4, 3, 0]).reversed()
  expect recent(servings) == [1, 2, 3, 4, 5, 6, 5, 4, 3, 0]
  expect Progress.of(:heart, servings).best == 7
}

test "other pours neither count for a lesson nor come between its own" {
  grade = each(none, some(Grade { lesson: :tulip, score: 2 }))
  servings = hearts([7, 7, 7]) + [Serving { at: 1, is_slow: false, grade }]
  expect recent(servings) == [7, 7, 7] and Progress.of(:heart, servings).is_learned
  expect Progress.of(:swan, servings).best is none
}
