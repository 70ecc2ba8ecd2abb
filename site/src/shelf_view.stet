// The shelf along the bottom of the page, with a small cup for each pour.
import browser
import icons { Icon }
import ./card { top_score }
import ./lessons { Lesson }
import ./portrait { Portrait }
import ./replay_choice
import ./shelf { Exhibit }

pub view Shelf() {
  <nav class="shelf" aria-label="Pours to replay">
    <h2>"Lessons"</h2>
    for exhibit in shelf.lesson_exhibits { <SmallCup exhibit={exhibit}/> }
    <h2>"Yours"</h2>
    if shelf.problem is some(problem) {
      <p class="problem">{problem}</p>
    } else if shelf.her_exhibits.is_empty() {
      <p>"Every cup that you pour is kept here. Pick one to replay it beside your next."</p>
    }
    for exhibit in shelf.her_exhibits { <SmallCup exhibit={exhibit}/> }
  </nav>
}

view SmallCup(exhibit: Exhibit) {
  <div class="exhibit">
    <button
      class="plain"
      class.own={exhibit.choice is :hers(_)}
      aria-pressed={replay_choice.chosen == exhibit.choice}
      on.click={replay_choice.choose(exhibit.choice)}
    >
      <span class="small-cup" aria-hidden="true">
        if exhibit.portrait is some(picture) {
          <canvas
            width={portrait.side}
            height={portrait.side}
            on.mount={paint(element, picture)}
          ></canvas>
        }
      </span>
      {exhibit.title}
    </button>
    if exhibit.choice is :lesson(lesson) {
      earned = shelf.progress_in(lesson)
      if earned.best is some(best) { <small class="best">"Best {best} of {top_score}"</small> }
      if earned.is_learned { <small class="tag learned">"Learned"</small> }
    } else if exhibit.serving is some(serving) {
      if serving.grade is some(grade) {
        <small class="grade">"{grade.lesson.title} {grade.score} of {top_score}"</small>
      }
      if serving.is_slow { <small class="tag slow">"Slow"</small> }
    }
  </div>
}

pub view RecentScores(lesson: Lesson) {
  results = shelf.progress_in(lesson).recent

  if not results.is_empty() {
    <div class="recent">
      "Last ten"
      <ol aria-label="Your last scores for {lesson.title}, oldest first">
        for k, earned in results key k {
          <li class.top={earned.score == top_score}>
            "{earned.score}"
            if earned.is_slow {
              <span role="img" aria-label="slow"><Icon name={icons.snail}/></span>
            }
          </li>
        }
      </ol>
    </div>
  }
}

fn paint(canvas: HTMLCanvasElement, picture: Portrait) {
  pen = canvas.get_context("2d") else return
  pen.fill_style = "#f8f1e4"
  for index, whiteness in picture.smoothed() {
    if whiteness == 0 { continue }
    pen.global_alpha = F64(whiteness)
    pen.fill_rect(F64(index % portrait.side), F64(index / portrait.side), 1, 1)
  }
}
