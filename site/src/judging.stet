// Her last served cup, held up against the pour that's being replayed.
import ./card { Card }
import ./measures { Measures }
import ./portrait { Portrait }
import ./readout
import ./replay_choice
import ./shelf

data StudiedCup { portrait: Portrait, measures: Measures }

var hers: StudiedCup? = none
pub live has_served = @hers is not none

// The card outlasts the start of her next cup.
pub live judged: Card? = if @hers is some(cup)
    and shelf.measured.get(replay_choice.chosen) is some(model) {
  Card { hers: cup.measures, model }
} else {
  none
}

// The same, for as long as that cup is the one on the counter.
pub live on_counter: Card? = if readout.is_pouring { none } else { @judged }

// How closely the cup on the counter matches the one that's being replayed.
pub live likeness: Int? = match (readout.is_pouring, @hers, replay_choice.exhibit?.portrait) {
  (false, some(cup), some(model)) => cup.portrait.likeness(model)
  else => none
}

pub fn judge(picture: Portrait, measures: Measures) {
  @hers = StudiedCup { portrait: picture, measures }
}

// While she gets ready there's no cup to judge, and the model is Heart, which the shelf is already
// measuring. Starting then would do that work twice just as the page opens.
task measure_model {
  run while not replay_choice.is_getting_ready and not shelf.measured.has(replay_choice.chosen)
  restart on replay_choice.chosen

  await shelf.measure(replay_choice.chosen)
}
