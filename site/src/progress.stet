// How far she has come with a lesson. None of it is kept: it's worked out from the pours on the
// shelf.
import json { Json }
import ./card { Score, top_score }
import ./lessons { Lesson }

const recent_pours = 10
const learning_streak = 3

pub data Grade { lesson: Lesson, score: Score }
pub Grade is Json

// What's noted of a pour as it's served. `at` is in milliseconds, and puts the pours in order.
// There's no grade if it was served beside one of her own.
pub data Serving { at: Size, is_slow: Bool, grade: Grade? }
pub Serving is Json

pub data Result { at: Size, is_slow: Bool, score: Score }

// `recent` has the oldest first.
pub data Progress { best: Score?, recent: List<Result>, is_learned: Bool }

pub fn Progress.of(lesson: Lesson, servings: [Serving]) -> Progress {
  claim result == earned_by(results_for(lesson, servings))

  // She's never shown a best that no pour for this lesson earned.
  claim if result.best is some(best) {
    servings.any(serving => serving.grade == Grade { lesson, score: best })
  }

  earned_by(results_for(lesson, servings))
}

fn Serving.result_for(self, lesson: Lesson) -> Result? {
  claim (result is not none) == (@grade?.lesson == lesson)
  claim if result is some(it) {
    it.at == @at and it.is_slow == @is_slow and it.score == @grade?.score
  }

  grade = try @grade
  if grade.lesson == lesson {
    Result { at: @at, is_slow: @is_slow, score: grade.score }
  } else {
    none
  }
}

fn results_for(lesson: Lesson, servings: [Serving]) -> List<Result> {
  claim is_permutation(result, servings.filter_map(serving => serving.result_for(lesson)))
  claim every k in 1..result.size { result[k - 1].at <= result[k].at }

  servings.filter_map(serving => serving.result_for(lesson)).sorted_by(it => it.at)
}

fn earned_by(results: [Result]) -> Progress {
  claim (result.best is none) == results.is_empty()
  claim if result.best is some(best) {
    results.any(it => it.score == best) and results.all(it => it.score <= best)
  }

  claim result.recent == results[max(results.size - 10, 0)..]

  claim result.is_learned == has_three_sevens(results.filter(it => not it.is_slow))

  // She's never told that she has learned what she can only pour slowly, or has got right by luck.
  claim if result.is_learned { results.count(it => it.score == 7 and not it.is_slow) >= 3 }

  Progress {
    best: results.map(it => it.score).max(),
    recent: results[max(results.size - recent_pours, 0)..],
    is_learned: has_streak(results.filter(it => not it.is_slow)),
  }
}

spec fn has_three_sevens(results: [Result]) -> Bool {
  any k in 2..results.size {
    results[k - 2].score == 7 and results[k - 1].score == 7 and results[k].score == 7
  }
}

fn has_streak(results: [Result]) -> Bool {
  claim result == has_three_sevens(results)
  claim if result { results.count(it => it.score == 7) >= 3 }

  var streak = 0
  for k, next in results {
    invariant 0 <= streak < 3 and streak <= results[..k].count(it => it.score == 7)
    invariant (streak >= 1) == (k >= 1 and results[k - 1].score == 7)
    invariant (streak == 2) == (streak >= 1 and k >= 2 and results[k - 2].score == 7)

    streak = if next.score == top_score { streak + 1 } else { 0 }
    if streak == learning_streak { return true }
  }

  false
}
