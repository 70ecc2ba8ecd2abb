// The page's clock. It steps the cups 60 times a second, shelves each one that's served, and has
// every frame shown.
import browser
import router
import ./input
import ./judging
import ./lessons { Lesson }
import ./measures { Measures }
import ./pictures
import ./portrait { Portrait }
import ./pour/hand { ticks_per_second }
import ./pour/replay { Recording }
import ./practice { Practice }
import ./readout
import ./replay_choice
import ./settings
import ./shelf

// A slow frame runs no more ticks than this, and neither does the first after a tab was hidden.
const most_ticks_due = 4.25

// The page opens partway through the first lesson, so that there is foam to see at once.
const head_start_ticks = 200

task play {
  var session = Practice(Lesson.heart.recording())
  for _ in 0..head_start_ticks { run_tick(edit session) }

  var last_frame = await Window.next_frame(), ticks_due = 0.25
  loop {
    now = await next_frame() else {
      if not Window.is_visible() { finish(edit session) }
      continue
    }

    seconds = (now - replace(edit last_frame, now)) / 1000.0
    if pictures.has_gpu != true { continue }

    replay_choice.play_if_waiting(edit session)
    pace = if settings.is_slow { 0.5 } else { 1.0 }
    ticks_due = min(ticks_due + seconds * pace * F64(ticks_per_second), most_ticks_due)
    if ticks_due < 1.0 { continue }
    while ticks_due >= 1.0 {
      run_tick(edit session)
      ticks_due -= 1.0
    }

    report(session)
    pictures.draw(session)
  }
}

// It's none if no frame comes for half a second.
fn next_frame() -> F64? {
  await race(
    () => some(await Window.next_frame()),
    () => {
      await sleep(500ms)
      none
    },
  )
}

// A hidden tab gets no frames, and may be closed without warning. So her cup is served at once.
fn finish(edit session: Practice) {
  input.let_go()
  while session.is_pouring() { run_tick(edit session) }
  report(session)
}

task guard_her_cup {
  run while readout.is_pouring

  await router.ask_before_leaving("Leave before your cup is served?")
}

fn run_tick(edit session: Practice) {
  // A recording that's served goes on the shelf, once and unchanged.
  claim after Practice.step returned some(served) { shelf.add(recording: served) called }
  claim before shelf.add(kept, _, _, _) {
    last Practice.step returned some(served) and served == kept
  }

  claim shelf.add.calls.size <= 1

  session.set_milk(settings.milk)
  if not session.is_pouring() { settings.forget_earlier_slow() }
  if input.apply_to(edit session) is some(recording) {
    serve(recording, Portrait(session.cup().surface), Measures(recording, session.cup()))
  }
}

fn serve(recording: Recording, picture: Portrait, measures: Measures) {
  shelf.add(
    recording,
    picture,
    settings.has_been_slow,
    shelf.grade_beside(replay_choice.chosen, measures),
  )
  judging.judge(picture, measures)
}

fn report(session: Practice) {
  readout.report(session)
  replay_choice.report(session)
}
