// The list of pencil presses, with what each would do, and whether they win.
import icons { Icon }
import ../cases/jottings
import ../cases/minutes { timestamp }
import ../game
import ../pencil
import ../rules/forecast { Outcome }

pub view Plan() {
  <section class="plan" aria-label="The plan in pencil" tabindex="-1">
    <h2>"In pencil"</h2>
    <p class="plan-verdict" class.wins={pencil.win is not none} role="status">
      if pencil.sketch.items.is_empty() {
        "Choose a moment, and press the desk."
      } else if pencil.is_spoiled {
        {jottings.spoiled}
      } else {
        {jottings.verdict(pencil.win)}
      }
    </p>
    <ol>
      for index, item in pencil.sketch.items key item.press.time {
        <PlanRow number={index + 1} time={item.press.time} outcome={pencil.outcomes[index]}/>
      }
    </ol>
  </section>
}

view PlanRow(number: Int, time: Int, outcome: Outcome) {
  live fault = pencil.win?.fault
  live is_blamed = @fault?.time == time

  <li
    class.crossed-out={outcome is :used | :missed}
    class.idle={outcome is not :made(_)}
    class.blamed={@is_blamed}
  >
    <button
      class="plain choose"
      aria-current={if time == pencil.moment { "time" }}
      disabled={time < game.now or not pencil.can_plan}
      on.click={pencil.visit(time)}
    >
      <b class="ordinal">{number}</b>
      <span class="when">{timestamp(time)}</span>
      <span class="outcome">{jottings.outcome(outcome)}</span>
      if @is_blamed and @fault is some(fault) {
        <strong class="blame">{jottings.blame(fault.weakness)}</strong>
      }
    </button>
    if pencil.is_planning {
      <button
        class="ghost icon"
        aria-label="Rub out press {number}"
        on.click={pencil.rub_out(time)}
      >
        <Icon name={icons.eraser}/>
      </button>
    }
  </li>
}
