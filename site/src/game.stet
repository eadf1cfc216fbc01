// The case on the desk, and the office clock that moves its sheets.
import ./address
import ./cases/cases { cases }
import ./pencil
import ./progress
import ./rules/attempt { Attempt }
import ./rules/dealer
import ./rules/geometry { Point }
import ./rules/office { Office, Strictness }
import ./rules/office_time { hour }
import ./rules/sheet { Press }
import ./sound

const seeds = 1_000_000

// Where the clerk can finish one of a case's desks, it can finish about nine in ten or more.
const tries_for_a_desk = 20

// The page opens with whatever its address asks for that can be had.
pub var case_index = address.request.case_index else progress.next_case()
pub var seed = address.request.seed else cases[@case_index].first_seed
pub var office = opening_office(usual_office(@case_index, @seed))
pub var attempt = Attempt(@office.deal)

// The time that the desk is drawn at.
pub var now = 0

pub var is_reading_file = false

// While this is true, the clerk has the stamp and is playing the plan that came with the deal.
pub var is_demonstrating = false

// Whatever is open over the desk, which stops the clock.
pub type Overlay = cabinet | guidance | offices
pub var overlay: Overlay? = none

pub table Pace | label: Str | speed: F64 {
  slow         | "Slow"     | 0.5
  normal       | "Normal"   | 1.0
  fast         | "Fast"     | 2.5
}

pub var pace = Pace.normal
pub var is_paused = false

live is_running = @application.status() == :open and @overlay is none and not @is_paused
pub live case = cases[@case_index]
pub live application = @attempt.application
pub live forms = @attempt.deal.paperwork.forms

// The page prints some terms from the case, and the rules go by the deal's, so they have to agree.
tested claim @attempt.deal == @office.deal
  and @attempt.deal.paperwork.ink == @case.ink
  and @forms.map(form => (form.needs, form.lifetime))
    == @case.forms.map(form => (form.needs, (form.hours - @office.strictness) * hour))

fn usual_office(index: Int, seed: Int) -> Office {
  Office(dealer.deal(cases[index].recipe(), seed) else panic("no workable paperwork was found"))
}

fn opening_office(usual: Office) -> Office {
  usual.at(address.request.strictness else 0) else usual
}

pub fn open_case(index: Int) {
  first = cases[index].first_seed
  lay_desk(index, first, usual_office(index, first))
}

// The same forms on new tracks, which the clerk can finish at the same strictness.
pub fn deal_again() {
  for _ in 0..tries_for_a_desk {
    drawn = Random.below(seeds)
    found = usual_office(@case_index, drawn).at(@office.strictness) else continue
    return lay_desk(@case_index, drawn, found)
  }

  panic("no workable paperwork was found at this strictness")
}

fn lay_desk(index: Int, new_seed: Int, take laid: Office) {
  @case_index = index
  @seed = new_seed
  @office = laid
  pencil.clear()
  start_over()
  address.write()
}

// The same desk and the same pencil presses, with other times on the permits.
pub fn ask_for(strictness: Strictness) {
  @overlay = none
  if strictness == @office.strictness { return }
  @office = @office.at(strictness) else return
  start_over()
  address.write()
}

pub fn demonstrate() {
  start_over()
  @is_demonstrating = true
}

// The same desk again, with clean forms.
pub fn start_over() {
  pencil.leave()
  @attempt = Attempt(@office.deal)
  @now = 0
  @is_reading_file = false
  @overlay = none
  @is_paused = false
  @is_demonstrating = false
  pencil.rewind()
  Window.focus("desk")
}

pub fn take_advice() {
  pencil.leave()
  if @application.status() == :open and not @is_demonstrating { @attempt.take_advice() }
}

pub fn set_pace(wanted: Pace) { @pace = wanted }

pub fn pause() { @is_paused = true }

pub fn toggle_pause() {
  if pencil.is_planning { return pencil.leave() }
  @is_paused = not @is_paused and @application.status() == :open
}

pub fn show(wanted: Overlay?) { @overlay = wanted }

// A press is judged at the time that was last drawn, so it lands on what the player saw. While
// the desk is paused, a press only sets it going again.
pub fn stamp(point: Point) {
  if @is_paused { return toggle_pause() }
  if @is_demonstrating or not bring_down(Press { time: @now, point }) { return }
  pencil.note_press(@now)
  progress.record(@case_index, @attempt.seals())
}

fn bring_down(press: Press) -> Bool {
  claim before Attempt.stamp(_, given) { given == press }

  has_landed = @attempt.stamp(press)
  if has_landed and @attempt.application.entries.last() is some(entry) { sound.play_press(entry) }
  has_landed
}

task run_clock {
  run while @is_running

  var last_frame = await Window.next_frame()

  // The fraction of an office second that earlier frames left over.
  var owed = 0.0
  loop {
    frame = await Window.next_frame()

    // A hidden tab gets no frames, so a long gap counts as a short one.
    owed += min(frame - last_frame, 100.0) / 1000.0 * F64(hour) * @pace.speed
    last_frame = frame
    step = owed.to_int_clamped(0, hour)
    owed -= F64(step)
    advance_to(@now + step)
  }
}

// The clock stops on the very second of each of the clerk's presses.
fn advance_to(time: Int) {
  @now = time
  if @is_demonstrating
      and @attempt.deal.plan.get(@application.entries.size) is some(press)
      and press.time <= time {
    @now = press.time
    _ = bring_down(press)
  }
}

// The last mark is left on show for a moment before the file is handed over. After the clerk's
// turn there's no file, and the desk goes back to the player.
task hand_over_file {
  run while @application.status() != :open and @overlay is none

  await sleep(1500ms)
  if @is_demonstrating { start_over() } else { @is_reading_file = true }
}
