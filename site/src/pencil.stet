// Planning in pencil. It stops the clock, and otherwise only reads the game.
import ./game
import ./rules/sketch { Sketch, first_moment, quarter }

pub var sketch = Sketch()

// The moment that's chosen on the timeline, while the player is planning.
pub var moment: Int? = none

pub live is_planning = @moment is not none
pub live can_plan = game.application.status() == :open and not game.is_demonstrating

// The ends of the timeline.
pub live start = first_moment(game.now)
pub live end = @sketch.last_moment(game.now)

// Begins planning, if need be. The timeline stops at its ends.
pub fn go_to(time: Int) {
  if not @can_plan { return }
  game.pause()
  @moment = time.clamp(@start, @end)
}

pub fn step(quarters: Int) {
  if @moment is some(time) { go_to(time + quarters * quarter) }
}

pub fn toggle() {
  if @is_planning { return leave() }
  go_to(@start)
  if @is_planning { Window.focus("desk") }
}

// The desk stays paused. The timeline may have had the focus, so the keys go back to the desk.
pub fn leave() {
  if not @is_planning { return }
  @moment = none
  Window.focus("desk")
}
