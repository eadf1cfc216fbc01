// Steering the stamp with the arrow keys.
import ../game
import ../hand

var held = Set<Text>()

pub fn hold(key: Str) { @held.add(key) }

pub fn release(key: Str) { @held.swap_remove(key) }

fn axis(backward: Str, forward: Str) -> F64 {
  (if @held.has(forward) { 1.0 } else { 0.0 }) - (if @held.has(backward) { 1.0 } else { 0.0 })
}

// The stamp gathers speed, so a tap nudges it and a held key soon crosses the desk.
task steer {
  run while not @held.is_empty()

  started = await Window.next_frame()
  var last_frame = started
  loop {
    frame = await Window.next_frame()
    units_a_second = min(450.0 + 3.0 * (frame - started), 1700.0)
    distance = units_a_second * min(frame - last_frame, 100.0) / 1000.0
    last_frame = frame
    hand.steer(distance * axis("ArrowLeft", "ArrowRight"), distance * axis("ArrowUp", "ArrowDown"))
  }
}

// A key that's let go in another window or in a dialog may never be reported.
task release_all {
  restart on game.overlay, game.is_reading_file

  loop {
    @held = Set<Text>()
    await Window.wait_for(["blur"])
  }
}
