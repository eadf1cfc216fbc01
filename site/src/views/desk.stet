// The desk, with its rails and the sheets that slide along them.
import ../advice
import ../cases/case { letter }
import ../cases/jottings
import ../cases/remarks
import ../game
import ../input/keyboard
import ../input/pointer
import ../pencil
import ../rules/application { Entry }
import ../rules/geometry { Point, Rect }
import ../rules/outlook { Highlight, highlights, overlaps }
import ../rules/sheet { Sheet, desk }
import ../scene
import ../sound
import ./chalk { ChalkRing }
import ./paper { Area, Impression, Paper, caption }
import ./pencil_marks { PencilCrosses, PencilRing }
import ./signs { spread }
import ./stamp { Stamp }

pub view Desk() {
  <div
    id="desk"
    class="desk-frame"
    class.watching={game.is_demonstrating}
    class.in-pencil={pencil.is_planning}
    role="application"
    aria-label="The desk. The arrow keys move the stamp, and Space presses it."
    tabindex="0"
    autofocus
    on.keydown.space.prevent={keyboard.press_stamp(event)}
    on.keydown.enter.prevent={keyboard.press_stamp(event)}
  >
    <svg
      id="surface"
      viewBox="0 0 {desk.width()} {desk.height()}"
      role="img"
      aria-label="Forms sliding on their tracks"
      on.pointermove={pointer.follow(event)}
      on.pointerdown={pointer.press(event)}
      on.pointerup={sound.wake()}
    >
      <Blotter/>
      <Sheets/>
      <ShowThrough/>
      if advice.on_show is some(shown) and advice.next_press is some(press) {
        <ChalkRing press={press} room={shown.room}/>
      }
      if pencil.is_planning {
        <PencilCrosses/>
      } else if pencil.is_on_show and pencil.next is some(index) {
        <PencilRing press={pencil.sketch.items[index].press} room={pencil.win?.room}/>
      }
      <Stamp/>
      if game.application.entries.last() is some(entry) {
        <Callout entry={entry} key={entry.press.time}/>
      }
    </svg>
    if pencil.is_planning {
      <p class="banner" class.warning={pencil.was_refused} role="status">
        if pencil.was_refused {
          "A plan holds only eight presses. Rub one out first."
        } else {
          "In pencil. Nothing here is real."
        }
      </p>
    } else if game.is_paused {
      <p class="banner">"Gone to lunch. Press the desk to carry on."</p>
    } else if game.is_demonstrating {
      <p class="banner">"The clerk has the stamp. Your turn is next."</p>
    } else if pencil.is_spoiled {
      <p class="banner warning">{jottings.spoiled}</p>
    }
  </div>
}

view Blotter() {
  <g class="blotter">
    for number, entry in scene.application.entries key number {
      if entry.marks.all(mark => mark is none) {
        <Impression
          spot={entry.press.point}
          number={number + 1}
          is_penciled={number >= game.application.entries.size}
        />
      }
    }
  </g>
  for index, form in game.forms key index { <Rail index={index} sheet={form.sheet}/> }
}

// SVG draws its last shape on top, which is where the first form belongs.
view Sheets() {
  for index in reverse 0..game.forms.size {
    layout = game.forms[index].sheet.layout
    <Sliding sheet={game.forms[index].sheet} class="sheet form-{index}">
      <rect class="shadow" x="8" y="12" width={layout.width} height={layout.height}/>
      <Paper
        index={index}
        wording={game.case.forms[index]}
        form={game.forms[index]}
        entries={scene.application.entries}
        inked={game.application.entries.size}
      />
    </Sliding>
  }
}

// The boxes that matter are drawn again over the whole pile, so no sheet can hide one. The red ones
// come last, since they overrule whatever they cross, and the letters go over them all.
view ShowThrough() {
  live shown = highlights(scene.application, scene.time)
  live lettered = @shown.filter(highlight => highlight.cue != :dangerous)

  for highlight in @lettered key highlight.form { <LitBox highlight={highlight}/> }
  for index, area in overlaps(game.forms, @shown, scene.time) key index {
    <Area class="overlap" area={area}/>
  }
  for highlight in @shown if highlight.cue == :dangerous key highlight.form {
    <LitBox highlight={highlight}/>
  }
  <Letters highlights={@lettered}/>
}

view Letters(highlights: [Highlight]) {
  places = spread(highlights.map(highlight => middle_of(highlight)))

  for index, highlight in highlights key highlight.form {
    <text
      class="sign letter {highlight.field.name} {highlight.cue.name}"
      x={places[index].x}
      y={places[index].y + 14}
    >
      {letter(highlight.form)}
    </text>
  }
}

fn middle_of(highlight: Highlight) -> Point {
  game.forms[highlight.form].sheet.box_at(highlight.field, scene.time).center()
}

view LitBox(highlight: Highlight) {
  live sheet = game.forms[highlight.form].sheet
  live area = @sheet.layout.box(highlight.field)

  <Sliding
    sheet={@sheet}
    class="lit form-{highlight.form} {highlight.field.name} {highlight.cue.name}"
  >
    <Area class="lit-area" area={@area}/>
    if highlight.field == :cancel {
      <text class="sign" x={@area.center().x} y={@area.center().y + 14}>"✕"</text>
    }
    if highlight.cue == :useful {
      <text class="word" x={@area.center().x} y={@area.bottom - 18}>
        {caption(highlight.field)}
      </text>
    }
  </Sliding>
}

// Whatever is drawn in here moves with the sheet.
view Sliding(sheet: Sheet, children: view(), ...g) {
  live corner = sheet.track.position(scene.time)

  <g transform="translate({@corner.x} {@corner.y})" ...>children()</g>
}

// The rail runs beneath the middle of the sheet.
view Rail(index: Size, sheet: Sheet) {
  middle = sheet.layout.paper().center()
  (from, to) = (sheet.track.start.plus(middle), sheet.track.end.plus(middle))

  <g class="rail tint-{index}">
    <line class="groove" x1={from.x} y1={from.y} x2={to.x} y2={to.y}/>
    <line class="rod" x1={from.x} y1={from.y} x2={to.x} y2={to.y}/>
    <circle cx={from.x} cy={from.y} r="22"/>
    <circle cx={to.x} cy={to.y} r="22"/>
  </g>
}

// A word that floats up from the latest press, kept clear of the desk's edges.
view Callout(entry: Entry) {
  at = Rect { ..desk.grown(-420), bottom: desk.bottom }.nearest_to(entry.press.point)

  <text class="callout" class.good={entry.successes() > 0} x={at.x} y={at.y - 130}>
    {remarks.headline(entry)}
  </text>
}
