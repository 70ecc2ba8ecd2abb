// Passes the browser's pointer and key events on to the controls.
import browser
import shading { Vec2, vec2 }
import ./controls { Controls, Device, Gesture, Key, Pointer }
import ./draw/scene
import ./pour/replay { Recording }
import ./practice { Practice }
import ./readout

var held = Controls()

// Moves the cups on by a tick of what she's doing, and returns the recording of a cup that's
// served.
pub fn apply_to(edit session: Practice) -> Recording? { session.step_with_controls(edit @held) }

pub fn let_go() { @held = Controls() }

fn place_of(event: PointerEvent) -> Vec2 {
  size = vec2(F32(max(event.width, 1.0)), F32(max(event.height, 1.0)))
  camera = scene.camera_for(size)
  camera.top_left + vec2(F32(event.x), F32(event.y)) / size * camera.size
}

fn set_pointer(event: PointerEvent, gesture: Gesture) {
  device: Device = if event.touch { :finger } else if event.pen { :pen } else { :mouse }
  note_shift(event.shift)
  @held.set_pointer(Pointer { id: event.id, device }, gesture)
}

pub fn point(event: PointerEvent) { set_pointer(event, :moves(place_of(event))) }

pub fn press(event: PointerEvent) {
  if event.button == 0 { set_pointer(event, :presses(place_of(event))) }
}

pub fn release(event: PointerEvent) { set_pointer(event, :lifts) }

pub fn leave(event: PointerEvent) { set_pointer(event, :leaves) }

pub fn set_key(event: KeyEvent, is_down: Bool) {
  key = Key.all.first_where(known => known.browser_name == event.key) else return
  if is_down { event.prevent_default() }
  if key != :hold_back { note_shift(event.shift) }
  @held.set_key(key, is_down, readout.is_pouring, is_repeat: event.repeat)
}

// Shift may have been pressed in another window, so each event is asked whether it's held.
fn note_shift(is_held: Bool) { @held.set_key(:hold_back, is_held, readout.is_pouring) }

pub fn lose_focus() { @held.lose_focus() }

// A key or a button that's let go in another window is never reported.
task let_go_on_blur {
  loop {
    await Window.wait_for(["blur"])
    let_go()
  }
}
