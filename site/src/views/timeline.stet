// The quarter hours that the player can look ahead to.
import icons { Icon }
import ../cases/minutes { timestamp }
import ../pencil
import ../rules/office_time { quarter }

pub view Timeline(moment: Int) {
  <div class="timeline">
    <div class="ruler">
      <button class="earlier icon" aria-label="Earlier" on.click={pencil.step(-1)}>
        <Icon name={icons.chevron_left}/>
      </button>
      <p class="moment" role="status">{timestamp(moment)}</p>
      <button class="later icon" aria-label="Later" on.click={pencil.step(1)}>
        <Icon name={icons.chevron_right}/>
      </button>
      <div class="scale">
        <input
          type="range"
          aria-label="Timeline"
          aria-valuetext={timestamp(moment)}
          min={pencil.start / quarter}
          max={pencil.end / quarter}
          value={moment / quarter}
          on.input={pencil.go_to(value * quarter)}
          on.keydown={keep_arrows(event)}
        />
        <p class="ends">
          <span>{timestamp(pencil.start)}</span><span>{timestamp(pencil.end)}</span>
        </p>
      </div>
      <button class="done" on.click={pencil.leave()}>"Done"</button>
    </div>
  </div>
}

// Anywhere else on the page, they steer the stamp.
fn keep_arrows(event: KeyEvent) {
  if event.key.starts_with("Arrow") { event.stop_propagation() }
}
