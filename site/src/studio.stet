// The page's state: it gathers input, steps the cups 60 times a second, and draws each frame.
import browser
import gpu
import router
import shading { Vec2, rgb, vec2 }
import ./card { Card }
import ./coach { Hint }
import ./controls { Controls, Device, Gesture, Key, Pointer }
import ./draw/scene
import ./draw/side_view
import ./lessons { Lesson }
import ./measures { Measures }
import ./portrait { Portrait }
import ./pour/hand { ticks_per_second }
import ./pour/ledger { Milk, most_milk }
import ./pour/replay { Recording }
import ./practice { Practice }
import ./shelf { Choice }
import ./tally { Tally }

const replay_glaze = rgb(0.045, 0.2, 0.22)
const her_glaze = rgb(0.42, 0.05, 0.035)

// A slow frame runs no more ticks than this, and neither does the first after a tab was hidden.
const most_ticks_due = 4.25

// The page opens partway through the first lesson, so that there is foam to see at once.
const head_start_ticks = 200

pub type Picture = replay_cup | replay_side | her_cup | her_side

pub var has_gpu: Bool? = none
pub var her_tally = Tally {}
pub var replay_tally = Tally {}
pub var hint = Hint.begin
pub var advice = ""
pub var shows_guide = true
pub var is_slow = false
pub var milk: Milk = most_milk

// The pour that's being replayed, and its recording until the next frame starts playing it.
pub var chosen = Choice.lesson(:heart)
var cued: Recording? = none

pub live exhibit = shelf.exhibit_of(@chosen)

data Served { portrait: Portrait, measures: Measures }

var last_served: Served? = none
pub live has_served = @last_served is not none

// How closely the cup that she has just poured matches the one that's being replayed.
pub live likeness: Int? = match (@hint, @last_served, @exhibit?.portrait) {
  (:begin, some(hers), some(model)) => hers.portrait.likeness(model)
  else => none
}

// Her last cup against the pour that's being replayed. It outlasts the start of her next.
pub live judged: Card? = if @last_served is some(hers)
    and shelf.measured.get(@chosen) is some(model) {
  Card { hers: hers.measures, model }
} else {
  none
}

// The same, for as long as that cup is the one on the counter.
pub live on_counter: Card? = if @is_pouring { none } else { @judged }

// Until she pours or picks something, Heart plays over and over.
var is_getting_ready = true
var is_replay_over = false
var is_pouring = false

// Whether Slow has been on at any moment of the pour that she's making.
var has_been_slow = false

var canvases = Map<Picture, HTMLCanvasElement>()
var input = Controls()

pub fn hang(picture: Picture, canvas: HTMLCanvasElement) { @canvases[picture] = canvas }

pub fn set_guide(is_on: Bool) { @shows_guide = is_on }

pub fn set_slow(is_on: Bool) {
  @is_slow = is_on
  if is_on { @has_been_slow = true }
}

pub fn set_milk(ml: Milk) { @milk = ml }

pub fn choose(choice: Choice) {
  @is_getting_ready = false
  cue(choice)
}

fn cue(choice: Choice) { (@chosen, @cued) = (choice, shelf.recording_of(choice)) }

// The pour that's being replayed may be thrown away, in this tab or another.
task replace_missing_pour {
  run while @exhibit is none

  choose(:lesson(:heart))
}

task measure_model {
  run while not @is_getting_ready and not shelf.measured.has(@chosen)
  restart on @chosen

  await shelf.measure(@chosen)
}

task repeat_heart {
  run while @is_getting_ready and @is_replay_over

  await sleep(3s)
  @cued = shelf.recording_of(@chosen)
}

// A browser may take its GPU away, as after a long sleep, and then have none for a while. The cups
// keep nothing there, so they just wait for it.
task find_gpu {
  loop {
    @has_gpu = await gpu.start()
    if @has_gpu == true {
      await gpu.lost()
      @has_gpu = none
    }

    await sleep(2s)
  }
}

task play {
  var session = Practice(Lesson.heart.recording())
  for _ in 0..head_start_ticks { run_tick(edit session) }

  var last_frame = await Window.next_frame(), ticks_due = 0.25
  loop {
    now = await next_frame() else {
      if not Window.is_visible() { finish(edit session) }
      continue
    }

    seconds = (now - replace(edit last_frame, now)) / 1000.0
    if @has_gpu != true { continue }

    if @cued.take() is some(recording) { session.play(recording) }
    pace = if @is_slow { 0.5 } else { 1.0 }
    ticks_due = min(ticks_due + seconds * pace * F64(ticks_per_second), most_ticks_due)
    if ticks_due < 1.0 { continue }
    while ticks_due >= 1.0 {
      run_tick(edit session)
      ticks_due -= 1.0
    }

    report(session)
    draw(session)
  }
}

// It's none if no frame comes for half a second.
fn next_frame() -> F64? {
  await race(
    () => some(await Window.next_frame()),
    () => {
      await sleep(500ms)
      none
    },
  )
}

// A hidden tab gets no frames, and may be closed without warning. So her cup is served at once.
fn finish(edit session: Practice) {
  @input = Controls()
  while session.is_pouring() { run_tick(edit session) }
  report(session)
}

task guard_her_cup {
  run while @is_pouring

  await router.ask_before_leaving("Leave before your cup is served?")
}

fn run_tick(edit session: Practice) {
  // A recording that's served goes on the shelf, once and unchanged.
  claim after Practice.step returned some(served) { shelf.add(recording: served) called }
  claim before shelf.add(kept, _, _, _) {
    last Practice.step returned some(served) and served == kept
  }

  claim shelf.add.calls.size <= 1

  session.set_milk(@milk)
  if not session.is_pouring() { @has_been_slow = @is_slow }
  if session.step_with_controls(edit @input) is some(recording) {
    serve(recording, Portrait(session.cup().surface), Measures(recording, session.cup()))
  }
}

fn serve(recording: Recording, picture: Portrait, measures: Measures) {
  shelf.add(recording, picture, @has_been_slow, shelf.grade_beside(@chosen, measures))
  @last_served = Served { portrait: picture, measures }
}

fn report(session: Practice) {
  @her_tally = Tally.of(session.cup().ledger)
  @replay_tally = Tally.of(session.replay.cup.ledger)
  @hint = coach.hint(session)
  @is_replay_over = session.replay.is_over()
  @is_pouring = session.is_pouring()
  if @is_pouring { @is_getting_ready = false }
  @advice = match @chosen {
    _ if @is_replay_over => "It plays again as soon as you pour."
    :lesson(lesson) => lesson.advice_at(session.replay.tick)
    :hers(_) => "Your own pour, speck for speck."
  }
}

fn draw(session: Practice) {
  leader = if @shows_guide and session.is_pouring() {
    some(session.replay.cup.pitcher)
  } else {
    none
  }

  for picture, canvas in @canvases {
    match picture {
      :replay_cup => scene.draw(canvas, session.replay.cup, replay_glaze)
      :replay_side => side_view.draw(canvas, session.replay.cup, replay_glaze)
      :her_cup => scene.draw(canvas, session.cup(), her_glaze, leader)
      :her_side => side_view.draw(canvas, session.cup(), her_glaze)
    }
  }
}

// ## Input

fn place_of(event: PointerEvent) -> Vec2 {
  size = vec2(F32(max(event.width, 1.0)), F32(max(event.height, 1.0)))
  camera = scene.camera_for(size)
  camera.top_left + vec2(F32(event.x), F32(event.y)) / size * camera.size
}

fn set_pointer(event: PointerEvent, gesture: Gesture) {
  device: Device = if event.touch { :finger } else if event.pen { :pen } else { :mouse }
  note_shift(event.shift)
  @input.set_pointer(Pointer { id: event.id, device }, gesture)
}

pub fn point(event: PointerEvent) { set_pointer(event, :moves(place_of(event))) }

pub fn press(event: PointerEvent) {
  if event.button == 0 { set_pointer(event, :presses(place_of(event))) }
}

pub fn release(event: PointerEvent) { set_pointer(event, :lifts) }

pub fn leave(event: PointerEvent) { set_pointer(event, :leaves) }

pub fn set_key(event: KeyEvent, is_down: Bool) {
  key = Key.all.first_where(known => known.browser_name == event.key) else return
  if is_down { event.prevent_default() }
  if key != :hold_back { note_shift(event.shift) }
  @input.set_key(key, is_down, @is_pouring, is_repeat: event.repeat)
}

// Shift may have been pressed in another window, so each event is asked whether it's held.
fn note_shift(is_held: Bool) { @input.set_key(:hold_back, is_held, @is_pouring) }

pub fn lose_focus() { @input.lose_focus() }

// A key or a button that's let go in another window is never reported.
task let_go {
  loop {
    await Window.wait_for(["blur"])
    @input = Controls()
  }
}
