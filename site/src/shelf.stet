// The pours that can be replayed: the lessons, and every cup that she has made. Hers are kept in
// the browser.
import json { Json }
import storage
import uuid
import worker
import widgets/toasts
import ./card { Card }
import ./lessons { Lesson }
import ./measures { Measures }
import ./portrait { Portrait }
import ./pour/replay { Recording }
import ./progress { Grade, Progress, Serving }

pub type Choice = lesson(Lesson) | hers(id: Text)

// A pour that was saved before there were cards has no `serving`.
data Saved { number: Size, recording: Recording, portrait: Portrait, serving: Serving? = none }
Saved is Json

// Any pour at all reads back from its JSON as it was, with its number, its portrait and its score.
pub proof fn a_saved_pour_reads_back(
  number: Size,
  recording: Recording,
  picture: Portrait,
  serving: Serving?,
) {
  spec pour = Saved { number, recording, portrait: picture, serving }
  claim json.try_decode<Saved>(json.encode(pour)) == pour
}

// A lesson has no portrait until it has been poured in the background.
pub data Exhibit { key choice: Choice, title: Text, portrait: Portrait?, serving: Serving? = none }

live saved = storage.records<Saved>("pours")
var lesson_portraits = Map<Lesson, Portrait>()

// The pours that have been poured to their end in the background, to judge hers against.
pub var measured = Map<Choice, Measures>()

pub live lesson_exhibits = Lesson.all.map(lesson => {
  Exhibit { choice: :lesson(lesson), title: lesson.title, portrait: @lesson_portraits.get(lesson) }
})

// The newest comes first.
pub live her_exhibits = {
  pours = @saved.all
    .map((id, pour) => (id, pour.number, pour.portrait, pour.serving))
    .sorted_by(((id, number, _, _)) => (number, id[..]))
  titles = titles_for(pours.map(((_, number, _, _)) => number))
  List
    .filled_by(pours.size, k => {
      Exhibit {
        choice: :hers(pours[k].0),
        title: titles[k],
        portrait: pours[k].2,
        serving: pours[k].3,
      }
    })
    .reversed()
}

// These are in the shelf's order, so every tab agrees about two that were served at one moment.
live servings = @her_exhibits.filter_map(shown => shown.serving).reversed()

pub fn progress_in(lesson: Lesson) -> Progress { Progress.of(lesson, @servings) }

// What she's told if the shelf lacks some of what's saved.
pub live problem: Text? = if @saved.is_unavailable {
  "This browser wouldn't open your saved pours."
} else if @saved.unreadable.is_empty() {
  none
} else {
  "{@saved.unreadable.size.with_noun("saved pour", "saved pours")} can't be read."
}

// Two pours can have one number, if tabs served them at once or one was thrown away for a while.
fn titles_for(numbers: [Size]) -> List<Text> {
  claim result.size == numbers.size

  // She can tell any two pours apart by their titles.
  claim every later in 0..result.size {
    every earlier in 0..later { result[earlier] != result[later] }
  }

  var titles = List<Text>()
  for number in numbers {
    var title = "Pour {number}", namesakes = 1
    while titles.has(title) {
      namesakes += 1
      title = "Pour {number} ({namesakes})"
    }

    titles.push(title)
  }

  titles
}

pub fn exhibit_of(choice: Choice) -> Exhibit? {
  (@lesson_exhibits + @her_exhibits).first_where(shown => shown.choice == choice)
}

task pour_lessons {
  for lesson in Lesson.all {
    (picture, measures) = await worker.run(() => study(lesson.recording())) else continue
    @lesson_portraits[lesson] = picture
    @measured[:lesson(lesson)] = measures
  }
}

fn study(recording: Recording) -> (Portrait, Measures) {
  cup = recording.outcome()
  (Portrait(cup.surface), Measures(recording, cup))
}

// If there's no worker to be had, the page stops for a moment and does the work itself.
pub fn measure(choice: Choice) {
  recording = recording_of(choice) else return
  measures = await worker.run(() => Measures.of(recording)) else Measures.of(recording)
  @measured[choice] = measures
}

// It's none if the pour has been thrown away, as it may have been in another tab.
pub fn recording_of(choice: Choice) -> Recording? {
  match choice {
    :lesson(lesson) => lesson.recording()
    :hers(id) => @saved.all.get(id)?.recording
  }
}

pub fn add(recording: Recording, picture: Portrait, is_slow: Bool, grade: Grade?) {
  number = next_number(@saved.all.map((_, pour) => pour.number))

  // It comes after every pour on the shelf, even if the device's clock has been put back.
  at = max(Clock.now().ms(), next_number(@servings.map(earlier => earlier.at)))
  serving = Serving { at, is_slow, grade }

  // These ids sort by time, which puts pours that share a number in order.
  id = uuid.v7(Clock.now(), Random.bytes(16))
  @saved.set("{id}", Saved { number, recording, portrait: picture, serving })
}

// A cup can't wait to be saved, so if its lesson hasn't been measured yet, that's done now.
pub fn grade_beside(choice: Choice, hers: Measures) -> Grade? {
  :lesson(lesson) = choice else return none
  model = @measured.get(choice) else Measures.of(lesson.recording())
  Grade { lesson, score: Card { hers, model }.score() }
}

// A damaged pour may have a number that's too large to follow, and then it's passed over.
fn next_number(taken: [Size]) -> Size {
  claim never panics

  taken.filter_map(number => Size.of(Int(number) + 1)).max() else 1
}

pub action throw_away(id: Text) {
  overlap if running

  pour = copy (@saved.all.get(id) else return)
  title = copy (exhibit_of(:hers(id)) else return).title
  @saved.remove(id)
  if await toasts.show_with_button("{title} is thrown away.", "Undo") { @saved.set(id, pour) }
}
