// The four pictures of the cups, and the GPU that draws them.
import browser
import gpu
import shading { rgb }
import ./draw/scene
import ./draw/side_view
import ./practice { Practice }
import ./settings

const replay_glaze = rgb(0.045, 0.2, 0.22)
const her_glaze = rgb(0.42, 0.05, 0.035)

pub type Picture = replay_cup | replay_side | her_cup | her_side

// It's none while the browser is being asked.
pub var has_gpu: Bool? = none

var canvases = Map<Picture, HTMLCanvasElement>()

pub fn hang(picture: Picture, canvas: HTMLCanvasElement) { @canvases[picture] = canvas }

// A browser may take its GPU away, as after a long sleep, and then have none for a while. The cups
// keep nothing there, so they just wait for it.
task find_gpu {
  loop {
    @has_gpu = await gpu.start()
    if @has_gpu == true {
      await gpu.lost()
      @has_gpu = none
    }

    await sleep(2s)
  }
}

pub fn draw(session: Practice) {
  leader = if settings.shows_guide and session.is_pouring() {
    some(session.replay.cup.pitcher)
  } else {
    none
  }

  for picture, canvas in @canvases {
    match picture {
      :replay_cup => scene.draw(canvas, session.replay.cup, replay_glaze)
      :replay_side => side_view.draw(canvas, session.replay.cup, replay_glaze)
      :her_cup => scene.draw(canvas, session.cup(), her_glaze, leader)
      :her_side => side_view.draw(canvas, session.cup(), her_glaze)
    }
  }
}
