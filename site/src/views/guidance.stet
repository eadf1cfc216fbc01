// How to play.
import widgets/shortcuts
import ../game
import ../input/keyboard
import ./overlay { OverlayDialog }

pub view Guidance() {
  <OverlayDialog class="guidance" aria-label="How to play">
    <h2 tabindex="-1" autofocus>"Guidance for applicants"</h2>
    <div class="parts">
      <div>
        <p>
          "Get the last permit on the list before your ink runs out. Click or tap the desk to stamp, or "
          "steer with the arrow keys and press Space. A press marks every sheet beneath the stamp, and "
          "the dot at its center decides the box."
        </p>
        <ul>
          <Key kind="approve" sign="A" name="Approve.">
            "Counts only if every permit that the form needs was valid before that press. Until then, the box is dashed."
          </Key>
          <Key kind="renew" sign="A" name="Renew.">
            "Gives a permit its full time again, but only while it’s still valid."
          </Key>
          <Key kind="cancel" sign="✕" name="Cancel all.">
            "Voids every permit, even from the bottom of the pile."
          </Key>
          <Key kind="overlap" sign="" name="Overlap.">
            "Useful boxes turn gold where they cross. One press there does them all, unless a red box is there too."
          </Key>
        </ul>
        <p>
          "An office hour lasts a second, and the desk repeats with each turn of the clock, so watch "
          "before you start. The clerk has finished every desk that you’re dealt. Use no more presses "
          "than the clerk did to earn three seals. Asking the clerk costs the third."
        </p>
      </div>
      <div>
        <h3>"Planning in pencil"</h3>
        <p>
          "“Plan in pencil” stops the clock, and costs no ink and no seal. Drag or step the timeline to "
          "a moment, and press the desk to pencil a press there. Press again to move it. You can have "
          "eight, and rub any out. The list says what each would do, and whether the plan wins."
        </p>
        <p>
          "Back in play, a pink ring closes on your next pencil press, but you still have to stamp it. "
          "Its spot is your plan’s room: you can be that far off, and a quarter of an hour early or "
          "late, and still win. A mere dot promises nothing. Starting over keeps the plan."
        </p>
        <h3>"A stricter office"</h3>
        <p>
          "“Strictness” starts you over at the same desk, with 1, 2 or 3 hours off every permit, if "
          "the clerk can still finish it."
        </p>
      </div>
    </div>
    <shortcuts.Sheet class="keys" commands={keyboard.commands}/>
    <button class="primary" on.click={game.show(none)}>"Understood"</button>
  </OverlayDialog>
}

view Key(kind: Literal, sign: Str, name: Str, children: view()) {
  <li>
    <span class="swatch {kind}" aria-hidden="true">{sign}</span>
    <span><b>"{name} "</b>children()</span>
  </li>
}
