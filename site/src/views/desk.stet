// The desk, with its rails and the sheets that slide along them.
import ../game
import ../rules/sheet { Sheet, desk }
import ./paper { Paper }

pub view Desk() {
  <div class="desk-frame">
    <svg id="desk" viewBox="0 0 {desk.width()} {desk.height()}" role="img" aria-label="The desk">
      for index, form in game.forms key index { <Rail index={index} sheet={form.sheet}/> }
      // SVG draws its last shape on top, which is where the first form belongs.
      for index in reverse 0..game.forms.size {
        sheet = game.forms[index].sheet
        <Sliding sheet={sheet} class="sheet form-{index}">
          <rect
            class="shadow"
            x="8"
            y="12"
            width={sheet.layout.width}
            height={sheet.layout.height}
          />
          <Paper index={index} wording={game.case.forms[index]} layout={sheet.layout}/>
        </Sliding>
      }
    </svg>
  </div>
}

// Whatever is drawn in here moves with the sheet.
view Sliding(sheet: Sheet, children: view(), ...g) {
  live corner = sheet.track.position(game.now)

  <g transform="translate({@corner.x} {@corner.y})" ...>children()</g>
}

// The rail runs beneath the middle of the sheet.
view Rail(index: Size, sheet: Sheet) {
  middle = sheet.layout.paper().center()
  (from, to) = (sheet.track.start.plus(middle), sheet.track.end.plus(middle))

  <g class="rail tint-{index}">
    <line class="groove" x1={from.x} y1={from.y} x2={to.x} y2={to.y}/>
    <line class="rod" x1={from.x} y1={from.y} x2={to.x} y2={to.y}/>
    <circle cx={from.x} cy={from.y} r="22"/>
    <circle cx={to.x} cy={to.y} r="22"/>
  </g>
}
