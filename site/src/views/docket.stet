// The card beside the desk, with the permits, the ink and the office clock.
import ../cases/case { letter }
import ../cases/cases { cases }
import ../cases/minutes { timestamp }
import ../cases/remarks
import ../game
import ../rules/office_time { cycle }
import ../scene
import ./controls { Controls }

pub view Docket() {
  <aside class="docket" aria-label="Docket">
    <header>
      <hgroup>
        <p class="case-number">"Case {game.case_index + 1} of {cases.size}"</p>
        <h2>{game.case.name}</h2>
      </hgroup>
      <p class="time-of-day">{timestamp(scene.time)}</p>
      <OfficeClock/>
    </header>
    if game.office.strictness > 0 {
      <p class="strictness">"This office is {remarks.stricter(game.office.strictness)}."</p>
    }
    <p class="story">{game.case.story}</p>
    <Ink/>
    <ol class="permits">
      for index in 0..game.forms.size { <PermitRow index={index}/> }
    </ol>
    <Controls/>
  </aside>
}

view PermitRow(index: Size) {
  live percent_left = match scene.application.permits[index] {
    :issued(until) => F64(max(until - scene.time, 0) * 1000 / game.forms[index].lifetime) / 10.0
    else => 0.0
  }

  live is_valid = scene.application.permits[index].is_valid(scene.time)

  <li
    class="tint-{index}"
    class.valid={@is_valid}
    class.fading={@is_valid and @percent_left < 30.0}
  >
    <span class="time-left" style.width="{@percent_left}%"></span>
    <b class="letter">{letter(index)}</b>
    <span class="title">{game.case.forms[index].title}</span>
    <span class="standing">{remarks.standing(scene.application, index, scene.time)}</span>
  </li>
}

view Ink() {
  live left = scene.application.ink_left()

  <div class="ink">
    <span class="drops" aria-hidden="true">
      for drop in 0..game.case.ink { <i class.spent={drop >= @left}></i> }
    </span>
    <span class="ink-left">"Ink for {@left.with_noun("press", "presses")}"</span>
    <small>"The clerk does it in {game.attempt.deal.plan.size}."</small>
  </div>
}

// The sheets are back in the same places whenever its hand is.
view OfficeClock() {
  <svg class="clock" viewBox="-50 -50 100 100" role="img" aria-label="The office clock">
    <circle class="face" r="46"/>
    for mark in 0..12 {
      if mark % 3 != 0 {
        <line class="tick" y1="-39" y2="-33" transform="rotate({mark * 30})"/>
      }
    }
    <text y="-24">"12"</text>
    <text x="32" y="6">"3"</text>
    <text y="37">"6"</text>
    <text x="-32" y="6">"9"</text>
    <line class="hand" y1="6" y2="-30" transform="rotate({scene.time % cycle * 360 / cycle})"/>
    <circle class="pin" r="4"/>
  </svg>
}
