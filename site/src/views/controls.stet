import icons { Icon }
import ../game
import ../pencil

pub view Controls() {
  <div class="controls">
    <div class="segmented" role="group" aria-label="Pace">
      for pace in game.Pace.all {
        <button aria-pressed={pace == game.pace} on.click={game.set_pace(pace)}>
          {pace.label}
        </button>
      }
    </div>
    <button class="pause" on.click={game.toggle_pause()}>
      if game.is_paused and not pencil.is_planning {
        <Icon name={icons.play}/>"Resume"
      } else {
        <Icon name={icons.pause}/>"Pause"
      }
    </button>
    <button
      disabled={(game.attempt.was_advised and not pencil.is_planning) or game.is_demonstrating}
      on.click={ask_clerk()}
    >
      <Icon name={icons.concierge_bell}/>"Ask the clerk"
    </button>
    <button on.click={game.demonstrate()}><Icon name={icons.eye}/>"Watch the clerk"</button>
    <button class="afresh" on.click={game.start_over()}>
      <Icon name={icons.rotate_ccw}/>"Start over"
    </button>
    <button class="afresh" on.click={game.deal_again()}>
      <Icon name={icons.shuffle}/>"New desk"
    </button>
    <button class="afresh offices" on.click={game.show(:offices)}>
      <Icon name={icons.hourglass}/>"Strictness"
    </button>
  </div>
}

// The button is about to be disabled, so the keys go back to the desk.
fn ask_clerk() {
  game.take_advice()
  Window.focus("desk")
}
