// The lines under the desk, which say what the last press did and hint at the next.
import ../advice
import ../cases/minutes { timestamp }
import ../cases/remarks
import ../game
import ../rules/outlook { fewest_presses }

live is_hopeless = game.application.status() == :open
  and fewest_presses(game.forms, game.application.permits, game.now) > game.application.ink_left()

pub view Remark() {
  <div class="remarks">
    <p class="remark" role="status">
      if game.application.entries.last() is some(entry) {
        {remarks.summary(entry)}
      } else {
        "A press marks every sheet beneath the stamp."
      }
      if @is_hopeless { <strong>" There isn’t enough ink left to finish."</strong> }
    </p>
    <p class="hint" aria-live="polite">{hint()}</p>
  </div>
}

// The case's tip, or the clerk's advice once that's been asked for.
fn hint() -> Text {
  if not advice.is_wanted { return game.case.tip }
  press =
    advice.next_press else return "The clerk can’t see a way from here, and suggests starting over."
  "The clerk says to press on the chalk spot as the ring closes, on {timestamp(press.time)}."
}
