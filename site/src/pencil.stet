// Planning in pencil. It stops the clock, and otherwise only reads the game.
import ./game
import ./rules/forecast
import ./rules/geometry { Point }
import ./rules/office_time { quarter }
import ./rules/sheet { Press }
import ./rules/sketch { Sketch, first_moment }

pub var sketch = Sketch()

// The moment that's chosen on the timeline, while the player is planning.
pub var moment: Int? = none

// Whether the last thing that the player did was to try for one pencil press too many.
pub var was_refused = false

pub live waiting = @sketch.waiting(game.now)
pub live outcomes = forecast.outcomes(game.application, @sketch, game.now)
pub live win = forecast.win(game.application, @waiting, game.now)

// Whether the plan has been a winning one since it was last changed or begun again.
var has_won = false

pub live is_spoiled = @has_won and @win is none

// The next press that can be made, by its place in the sketch.
pub live next = @outcomes.find_where(outcome => outcome is :made(_))

// The clerk's turn hides the plan.
pub live is_on_show = @is_planning or not (@sketch.items.is_empty() or game.is_demonstrating)

pub live is_planning = @moment is not none
pub live can_plan = game.application.status() == :open and not game.is_demonstrating

// While planning, the clock is stopped, the clerk hasn't the stamp, and the moment is in range.
tested claim if @is_planning {
  game.is_paused and @can_plan and @start <= (@moment else 0) <= @end
}

// The ends of the timeline.
pub live start = first_moment(game.now)
pub live end = @sketch.last_moment(game.now)

// Begins planning, if need be. The timeline stops at its ends.
pub fn go_to(time: Int) {
  if not @can_plan { return }
  game.pause()
  @moment = time.clamp(@start, @end)
  @was_refused = false
}

pub fn step(quarters: Int) {
  if @moment is some(time) { go_to(time + quarters * quarter) }
}

// Goes to a moment from a button elsewhere on the page, ready for a press.
pub fn visit(time: Int) {
  go_to(time)
  if @is_planning { Window.focus("desk") }
}

pub fn toggle() {
  if @is_planning { leave() } else { visit(@start) }
}

// The desk stays paused. The timeline may have had the focus, so the keys go back to the desk.
pub fn leave() {
  if not @is_planning { return }
  @moment = none
  Window.focus("desk")
}

pub fn put(point: Point) {
  time = @moment else return
  @was_refused = not @sketch.put(Press { time, point })
  if not @was_refused { judge_afresh() }
}

pub fn rub_out(time: Int) {
  chosen = @moment else return
  @sketch.rub_out(time)
  judge_afresh()

  // The timeline may be shorter now.
  go_to(chosen)
}

// The player has just made a real press, which may be what a losing plan lacked.
pub fn note_press(time: Int) {
  @sketch.use_up(time)
  if not @has_won { judge_afresh() }
}

// A new attempt has just begun.
pub fn rewind() {
  @sketch.rewind()
  judge_afresh()
}

pub fn clear() { @sketch = Sketch() }

// Forgets what the plan used to do, so that only play from here on can spoil it.
fn judge_afresh() { @has_won = @win is not none }
