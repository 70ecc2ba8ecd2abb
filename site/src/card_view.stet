// The trainer's card. It has its own part of the page, whether or not there's a cup to judge.
import icons { Icon }
import ./card { Check, top_score }
import ./judging
import ./remarks { Remark }

var pointed_at: Check? = none
var picked: Check? = none

// The check that's drawn on her cup.
pub live marked: Check? = if @pointed_at is none { @picked } else { @pointed_at }

// Not every browser gives the focus to a button that's tapped, so a click picks one too.
fn pick(check: Check) { (@picked, @pointed_at) = (check, none) }

// A button that's removed isn't told that it has lost the pointer or the focus.
task clear_marks {
  run while judging.on_counter is none

  (@picked, @pointed_at) = (none, none)
}

pub view TrainersCard() {
  <section class="trainer" aria-label="The trainer's card">
    <p role="status">
      if judging.judged is some(judged) {
        <span class="verdict">
          if judging.on_counter is none { <small>"Last cup"</small> }
          <strong class="score">"{judged.score()} of {top_score}"</strong>
        </span>
        <span class="sentence">{remarks.sentence(judged)}</span>
      } else if judging.has_served {
        "Judging your cup…"
      } else {
        "Serve a cup, and it gets seven checks against the replay."
      }
    </p>
    <ul>
      for check in Check.all {
        <li>
          if judging.on_counter is some(judged) {
            <Tile remark={remarks.on(judged, check)}/>
          } else {
            <div class="tile blank"><b>{check.title}</b>{check.limit}</div>
          }
        </li>
      }
    </ul>
  </section>
}

view Tile(remark: Remark) {
  check = remark.check

  if check is :wiggle | :stroke | :place | :balance {
    <button
      class="plain tile {check.name}"
      class.fails={not remark.passes}
      class.marked={@marked == check}
      on.pointerenter={@pointed_at = check}
      on.pointerleave={@pointed_at = none}
      on.focus={pick(check)}
      on.click={pick(check)}
      on.blur={@picked = none}
    >
      <TileText remark={remark}/>
    </button>
  } else {
    <div class="tile {check.name}" class.fails={not remark.passes}><TileText remark={remark}/></div>
  }
}

view TileText(remark: Remark) {
  <span class="check">
    <span role="img" aria-label={if remark.passes { "Passes" } else { "Fails" }}>
      <Icon name={if remark.passes { icons.check } else { icons.x }}/>
    </span>
    <b>{remark.check.title}</b>
    if remark.gap is some(gap) { <span class="gap">{gap}</span> }
  </span>
  <span class="her-figure"><small>"You"</small>" {remark.hers}"</span>
  <span class="model-figure"><small>"Model"</small>" {remark.model}"</span>
}
