// Which pour is being replayed, when it starts over, and what's said above it.
import ./pour/replay { Recording }
import ./practice { Practice }
import ./shelf { Choice }

pub var chosen = Choice.lesson(:heart)
pub live exhibit = shelf.exhibit_of(@chosen)
pub var caption = ""

// She's getting ready until she first pours or picks something. So Heart is chosen all that time.
pub var is_getting_ready = true

var is_over = false

// The next frame starts playing this.
var waiting_to_play: Recording? = none

pub fn choose(choice: Choice) {
  (@chosen, @is_getting_ready) = (choice, false)
  start_over()
}

fn start_over() { @waiting_to_play = shelf.recording_of(@chosen) }

pub fn play_if_waiting(edit session: Practice) {
  if @waiting_to_play.take() is some(recording) { session.play(recording) }
}

pub fn report(session: Practice) {
  @is_over = session.replay.is_over()
  if session.is_pouring() { @is_getting_ready = false }
  @caption = match @chosen {
    _ if @is_over => "It plays again as soon as you pour."
    :lesson(lesson) => lesson.advice_at(session.replay.tick)
    :hers(_) => "Your own pour, speck for speck."
  }
}

task repeat_heart {
  run while @is_getting_ready and @is_over

  await sleep(3s)
  start_over()
}

// The pour that's being replayed may be thrown away, in this tab or another.
task replace_missing_pour {
  run while @exhibit is none

  choose(:lesson(:heart))
}
