// The rubber stamp, and the ring that shows where it will land.
import ../game
import ../hand
import ../pencil
import ../rules/permit { marks_of }
import ../rules/sheet { Press, stamp_radius }
import ../scene

// What a press would do at this instant.
live marks = marks_of(game.application.paperwork, scene.before_press.permits, Press {
  time: scene.time,
  point: hand.position,
})

live would_cancel = @marks.any(mark => mark?.ruling == :cancels)

live would_count = if scene.before_press.status() == :granted {
  0
} else {
  @marks.count(mark => mark?.ruling is some(:approved | :renewed))
}

pub view Stamp() {
  live presses = game.application.entries.size

  <g class="stamp" transform="translate({hand.position.x} {hand.position.y})">
    <g
      class="sight"
      class.good={@would_count > 0}
      class.ruinous={@would_cancel}
      class.dry={not scene.before_press.can_press(scene.time)}
    >
      <circle class="halo" r={stamp_radius}/>
      <circle class="ring" r={stamp_radius}/>
      <circle class="dot" r="9"/>
      if @would_count > 1 { <text class="tally" x="-70" y="-58">"×{@would_count}"</text> }
    </g>
    // A new key plays the animation again for each press.
    <g class="tool" class.struck={@presses > 0} class.put-down={pencil.is_planning} key={@presses}>
      <Handle/>
    </g>
    if pencil.is_planning { <Pencil/> }
  </g>
}

// This is drawn as if it were resting on the paper, and the style sheet lifts it.
view Handle() {
  <path class="rubber" d="M-62 -14v14a62 30 0 0 0 124 0v-14z"/>
  <path class="block" d="M-68 -48v32a68 32 0 0 0 136 0v-32z"/>
  <ellipse class="block-top" cy="-48" rx="68" ry="32"/>
  <path class="neck" d="M-27 -50c14 -30 16 -52 4 -84h46c-12 32 -10 54 4 84a27 12 0 0 1 -54 0z"/>
  <circle class="knob" cy="-160" r="44"/>
  <ellipse class="shine" cx="-15" cy="-176" rx="13" ry="10"/>
}

view Pencil() {
  <g class="pencil" transform="rotate(40) translate(0 -76)">
    <path class="wood" d="M0 0l-22 -56h44z"/>
    <path class="lead" d="M0 0l-8 -20h16z"/>
    <path class="paint" d="M-22 -56v-150h44v150z"/>
    <path class="eraser" d="M-22 -206v-22q0 -12 12 -12h20q12 0 12 12v22z"/>
  </g>
}
