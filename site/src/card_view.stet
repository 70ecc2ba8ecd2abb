// The trainer's card. It has its own part of the page, whether or not there's a cup to judge.
import icons { Icon }
import ./card { Check, top_score }
import ./remarks { Remark }
import ./studio

pub view TrainersCard() {
  <section class="trainer" aria-label="The trainer's card">
    <p role="status">
      if studio.judged is some(judged) {
        <strong class="score">"{judged.score()} of {top_score}"</strong>
        <span class="sentence">{remarks.sentence(judged)}</span>
      } else if studio.has_served {
        "Judging your cup…"
      } else {
        "Serve a cup, and it gets seven checks against the replay."
      }
    </p>
    <ul>
      for check in Check.all {
        <li>
          if studio.on_counter is some(judged) {
            <Tile remark={remarks.on(judged, check)}/>
          } else {
            <div class="tile blank"><b>{check.title}</b>{check.limit}</div>
          }
        </li>
      }
    </ul>
  </section>
}

view Tile(remark: Remark) {
  <div class="tile {remark.check.name}" class.fails={not remark.passes}>
    <span class="check">
      <span role="img" aria-label={if remark.passes { "Passes" } else { "Fails" }}>
        <Icon name={if remark.passes { icons.check } else { icons.x }}/>
      </span>
      <b>{remark.check.title}</b>
      if remark.gap is some(gap) { <span class="gap">{gap}</span> }
    </span>
    <span class="her-figure"><small>"You"</small>" {remark.hers}"</span>
    <span class="model-figure"><small>"Model"</small>" {remark.model}"</span>
  </div>
}
