import icons { Icon }
import site
import widgets/toasts
import ./game
import ./hand
import ./input/double_click
import ./input/keyboard
import ./input/mouse  // Only for its tasks, which start with the page.
import ./pencil
import ./progress
import ./rules/attempt { Attempt }
import ./sound
import ./views/cabinet { Cabinet }
import ./views/desk { Desk }
import ./views/docket { Docket }
import ./views/file { CaseFile }
import ./views/guidance { Guidance }
import ./views/offices { Offices }
import ./views/plan { Plan }
import ./views/remark { Remark }
import ./views/timeline { Timeline }

const config = site.Config { base: "./" }

// Whichever handler or task makes a press, it's judged at the time that the desk is drawn at. A
// player's lands where the stamp is drawn, and never on a paused desk.
claim never uses Attempt.stamp except [game.bring_down]
claim before game.bring_down(press) { press.time == game.now }

claim before game.bring_down(press) {
  game.is_demonstrating or (press.point == hand.position and not game.is_paused)
}

// While planning, the player makes no real press and is given no seal.
claim before game.stamp(_) { not pencil.is_planning }
claim before game.bring_down(_) { game.is_demonstrating or not pencil.is_planning }
claim never uses progress.record except [game.stamp]

// Seals go to the case on the desk.
claim before progress.record(case_index, _) { case_index == game.case_index }

view Page() {
  <div
    class="office light"
    class.planning={pencil.is_planning}
    class.with-plan={pencil.is_on_show and not game.is_reading_file}
    on.keydown={keyboard.key_down(event)}
    on.keyup={keyboard.key_up(event)}
    on.pointerdown={double_click.note_elsewhere(event)}
  >
    <header class="masthead">
      <h1>"In Triplicate"</h1>
      <button
        class="ghost plan-button"
        aria-pressed={pencil.is_planning}
        disabled={not pencil.can_plan}
        on.click={pencil.toggle()}
      >
        <Icon name={icons.pencil}/><span class="label">"Plan in pencil"</span>
      </button>
      <button class="ghost" on.click={game.show(:cabinet)}>
        <Icon name={icons.archive}/><span class="label">"Cases"</span>
      </button>
      <button class="ghost" on.click={game.show(:guidance)}>
        <Icon name={icons.book_open}/><span class="label">"How to play"</span>
      </button>
      <button
        class="ghost icon"
        aria-label="Sound"
        aria-pressed={not sound.is_muted}
        on.click={sound.toggle()}
      >
        <Icon name={if sound.is_muted { icons.volume_x } else { icons.volume_2 }}/>
      </button>
    </header>
    if game.is_reading_file {
      <main><CaseFile/></main>
    } else {
      <main class="counter">
        <div class="workspace">
          <Desk/>
          if pencil.moment is some(moment) { <Timeline moment={moment}/> } else { <Remark/> }
        </div>
        <div class="papers">
          if pencil.is_on_show { <Plan/> }
          <Docket/>
        </div>
      </main>
    }
    if game.overlay == :cabinet { <Cabinet/> }
    if game.overlay == :guidance { <Guidance/> }
    if game.overlay == :offices { <Offices/> }
    <toasts.ToastList/>
  </div>
}
