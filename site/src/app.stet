// The page: a replay on the left, and her own cup on the right.
import browser
import icons { Icon }
import widgets/toasts
import widgets/tooltips
import ./card_view { TrainersCard }
import ./input
import ./judging
import ./marks_view { Marks }
import ./pictures
import ./pour/ledger { least_milk, milk_step, most_milk }
import ./practice { Practice }
import ./readout
import ./replay_choice
import ./settings
import ./shelf
import ./shelf_view { RecentScores, Shelf }
import ./studio
import ./tally { Tally, in_ml }

// There's just one way to serve a cup. studio.run_tick calls Practice.step_with_controls, which
// calls Practice.step. So every served cup spends her presses, and goes on the shelf.
claim never uses Practice.step except [Practice.step_with_controls]
claim never uses Practice.step_with_controls except [studio.run_tick]

// Nothing else is added to the shelf.
claim never uses shelf.add except [studio.run_tick]

// Her cup counts for the pour that's being replayed, so that only changes when she picks one in
// these two views, or when it's thrown away.
claim never uses replay_choice.choose except [
  ReplayStation,
  shelf_view.Shelf,
  replay_choice.replace_missing_pour,
]

view Page() {
  <main
    class="dark"
    on.keydown={if event.key == "Shift" { input.set_key(event, true) }}
    on.keyup={input.set_key(event, false)}
  >
    <Masthead/>
    <ReplayStation/>
    <HerStation/>
    <TrainersCard/>
    <Shelf/>
    <toasts.ToastList/>
    <tooltips.Tooltips/>
    if pictures.has_gpu == false {
      <p class="alert" role="alert">"This page needs a browser that has WebGPU."</p>
    }
  </main>
}

view Masthead() {
  <header>
    <h1>"Pour a Milk Heart"</h1>
    <ul class="how for-mouse">
      <li><b>"Hold"</b>" to pour low"</li>
      <li><b>"Let go"</b>" to pour high"</li>
      <li><b>"Shift"</b>" stops the milk"</li>
      <li>"Or use "<b>"arrows"</b>" and "<b>"Space"</b></li>
    </ul>
    <ul class="how for-touch">
      <li><b>"Hold"</b>" to pour low"</li>
      <li><b>"Swipe"</b>" to pour high"</li>
      <li><b>"Lift"</b>" to stop"</li>
    </ul>
    <label class="milk">
      "Milk"
      <input
        type="range"
        aria-label="Milk"
        aria-valuetext="{settings.milk} ml"
        min={least_milk}
        max={most_milk}
        step={milk_step}
        value={settings.milk}
        on.input={settings.set_milk(value)}
      />
      <span class="amount">"{settings.milk} ml"</span>
    </label>
    <label>
      <input
        type="checkbox"
        role="switch"
        checked={settings.shows_guide}
        on.change={settings.set_guide(checked)}
      />
      "Guide"
    </label>
    <label>
      <input
        type="checkbox"
        role="switch"
        checked={settings.is_slow}
        on.change={settings.set_slow(checked)}
      />
      "Slow"
    </label>
  </header>
}

view ReplayStation() {
  <section class="station replay" aria-label="The replay">
    <canvas
      class="cup"
      role="img"
      aria-label="The replayed cup"
      on.mount={pictures.hang(:replay_cup, element)}
    ></canvas>
    <header>
      <hgroup>
        <h2>{replay_choice.exhibit?.title else "Replay"}</h2><p>{replay_choice.caption}</p>
      </hgroup>
      if replay_choice.chosen is :hers(id) {
        <button
          class="ghost icon"
          aria-label="Throw away"
          data-tip="Throw away"
          on.click={shelf.throw_away(id)}
        >
          <Icon name={icons.trash}/>
        </button>
      }
      <button
        class="ghost icon"
        aria-label="Play again"
        data-tip="Play again"
        on.click={replay_choice.choose(replay_choice.chosen)}
      >
        <Icon name={icons.rotate_ccw}/>
      </button>
    </header>
    if replay_choice.chosen is :lesson(lesson) { <RecentScores lesson={lesson}/> }
    <SideView picture={:replay_side} label="The replayed cup from the side"/>
    <Figures tally={readout.replay_tally}/>
  </section>
}

view HerStation() {
  <section class="station hers" aria-label="Your pour">
    <canvas
      class="cup"
      role="img"
      aria-label="Your cup"
      tabindex="0"
      on.mount={pictures.hang(:her_cup, element)}
      on.keydown={input.set_key(event, true)}
      on.blur={input.lose_focus()}
      on.pointerdown={input.press(event)}
      on.pointermove={input.point(event)}
      on.pointerup={input.release(event)}
      on.pointercancel={input.leave(event)}
      on.pointerleave={input.leave(event)}
      on.contextmenu.prevent={}
    ></canvas>
    if judging.on_counter is some(judged) and card_view.marked is some(check) {
      <Marks judged={judged} check={check}/>
    }
    <header>
      <hgroup>
        <h2>"Your cup"</h2>
        <p role="status">
          if judging.likeness is some(percent) and replay_choice.exhibit is some(model) {
            "Press for a fresh cup. "
            <small class="likeness">"{percent}% like {model.title}."</small>
          } else {
            <span class="for-mouse">{readout.hint.text}</span>
            <span class="for-touch">{readout.hint.touch_text()}</span>
          }
        </p>
      </hgroup>
    </header>
    <SideView picture={:her_side} label="Your cup from the side"/>
    <Figures tally={readout.her_tally}/>
  </section>
}

view SideView(picture: pictures.Picture, label: Str) {
  <canvas
    class="side-view"
    role="img"
    aria-label={label}
    on.mount={pictures.hang(picture, element)}
  ></canvas>
}

// Where the milk is, as a bar that's always the same length and as numbers.
view Figures(tally: Tally) {
  <footer>
    <div class="bar">
      <span class="in-pitcher" style.flex-grow="{tally.in_pitcher}"></span>
      <span class="below" style.flex-grow="{tally.below}"></span>
      <span class="on-top" style.flex-grow="{tally.on_top}"></span>
      <span class="spilled" style.flex-grow="{tally.spilled}"></span>
    </div>
    <dl>
      <Figure class="in-pitcher" label="Pitcher" tenths={tally.in_pitcher}/>
      <Figure class="below" label="Below" tenths={tally.below}/>
      <Figure class="on-top" label="On top" tenths={tally.on_top}/>
      <Figure class="spilled" label="Spilled" tenths={tally.spilled}/>
    </dl>
  </footer>
}

view Figure(label: Str, tenths: Int, ...div) {
  <div ...><dt>{label}</dt><dd>"{in_ml(tenths)} ml"</dd></div>
}
