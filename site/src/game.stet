// The case on the desk, and the office clock that moves its sheets.
import ./cases/cases { cases }
import ./rules/attempt { Attempt }
import ./rules/dealer
import ./rules/geometry { Point }
import ./rules/office_time { hour }
import ./rules/sheet { Press }

pub var case_index = 0
pub var attempt = fresh_attempt(0, cases[0].first_seed)

// The time that the desk is drawn at.
pub var now = 0

pub var is_reading_file = false

pub live case = cases[@case_index]
pub live application = @attempt.application
pub live forms = @attempt.deal.paperwork.forms

fn fresh_attempt(index: Int, seed: Int) -> Attempt {
  Attempt(dealer.deal(cases[index].recipe(), seed) else panic("no workable paperwork was found"))
}

// The same desk again, with clean forms.
pub fn start_over() {
  @attempt = Attempt(@attempt.deal)
  @now = 0
  @is_reading_file = false
}

// A press is judged at the time that was last drawn, so it lands on what the player saw.
pub fn stamp(point: Point) { _ = @attempt.stamp(Press { time: @now, point }) }

task run_clock {
  run while @application.status() == :open

  var last_frame = await Window.next_frame()

  // The fraction of an office second that earlier frames left over.
  var owed = 0.0
  loop {
    frame = await Window.next_frame()

    // A hidden tab gets no frames, so a long gap counts as a short one.
    owed += min(frame - last_frame, 100.0) / 1000.0 * F64(hour)
    last_frame = frame
    step = owed.to_int_clamped(0, hour)
    owed -= F64(step)
    @now += step
  }
}

// The last mark is left on show for a moment before the file is handed over.
task hand_over_file {
  run while @application.status() != :open

  await sleep(1500ms)
  @is_reading_file = true
}
