// The page: it steps the cups 60 times a second, and draws them on each frame.
import browser
import gpu
import shading { rgb }
import ./draw/scene
import ./lessons { Lesson }
import ./pour/hand { ticks_per_second }
import ./pour/replay { Replay }

const replay_glaze = rgb(0.06, 0.25, 0.27)

var replay_canvas: HTMLCanvasElement? = none
var has_gpu: Bool? = none

// A browser may take its GPU away, as after a long sleep, and then have none for a while.
task find_gpu {
  loop {
    @has_gpu = await gpu.start()
    if @has_gpu == true {
      await gpu.lost()
      @has_gpu = none
    }

    await sleep(2s)
  }
}

task play {
  run while @has_gpu == true and @replay_canvas is some(canvas)

  var replay = Replay(Lesson.rosetta.recording())
  var last_frame = await Window.next_frame(), ticks_due = 0.25
  loop {
    now = await Window.next_frame()

    // A hidden tab gets no frames, so the gap is limited.
    ticks_due = min(ticks_due + (now - last_frame) / 1000.0 * F64(ticks_per_second), 4.25)
    last_frame = now
    while ticks_due >= 1.0 {
      replay.step()
      ticks_due -= 1.0
    }

    scene.draw(canvas, replay.cup, replay_glaze)
  }
}

view Page() {
  <main>
    <canvas role="img" aria-label="The replayed cup" on.mount={@replay_canvas = element}></canvas>
    if @has_gpu == false { <p>"This page needs WebGPU."</p> }
  </main>
}
