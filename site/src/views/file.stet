// The whole file, which the applicant gets to read when the case is closed.
import icons { Icon }
import ../cases/case { letter }
import ../cases/cases { cases }
import ../cases/minutes { Minute, minutes, timestamp, verdict }
import ../cases/remarks
import ../game
import ./paper { Paper }
import ./seals { SealRow }
import ./shed { Shed }

pub view CaseFile() {
  <article class="file" aria-label="The file">
    <p class="tab">"File {game.case_index + 1}: {game.case.name}"</p>
    <div class="folder">
      <Decision/>
      <section class="leaf">
        <h3>"Minutes of the proceedings"</h3>
        <ol class="minutes">
          for index, minute in minutes(game.case, game.application) key index {
            <MinuteItem minute={minute}/>
          }
        </ol>
      </section>
      <Exhibits/>
    </div>
  </article>
}

view Decision() {
  live is_granted = game.application.status() == :granted
  live entries = game.application.entries

  <section class="leaf decision">
    <div>
      <p class="letterhead">"Office of Permits, Permits Division"</p>
      if game.office.strictness > 0 {
        <p class="strictness">"The office was {remarks.stricter(game.office.strictness)}."</p>
      }
      <h2 class.granted={@is_granted} tabindex="-1" autofocus>
        if @is_granted { "Granted" } else { "Refused" }
      </h2>
      <p class="ending">
        if @is_granted { {game.case.happy_ending} } else { {game.case.sad_ending} }
      </p>
      <p class="rating">
        <SealRow count={game.attempt.seals()}/><span>{rating(game.attempt.seals())}</span>
      </p>
      <dl class="figures">
        <div><dt>"Your presses"</dt><dd>{@entries.size}</dd></div>
        <div><dt>"The clerk’s"</dt><dd>{game.attempt.deal.plan.size}</dd></div>
        <div>
          <dt>"Marks made"</dt>
          <dd>{@entries.sum(entry => entry.marks.count(it => it is not none))}</dd>
        </div>
        <div><dt>"Marks of any use"</dt><dd>{@entries.sum(entry => entry.successes())}</dd></div>
      </dl>
    </div>
    <figure>
      <Shed approved={game.case_index + (if @is_granted { 1 } else { 0 })}/>
      <figcaption>"The site as it now stands"</figcaption>
    </figure>
    <div class="row next-steps">
      if @is_granted and game.case_index + 1 < cases.size {
        <button class="primary" on.click={game.open_case(game.case_index + 1)}>
          "Next: {cases[game.case_index + 1].name}"<Icon name={icons.arrow_right}/>
        </button>
      }
      <button class.primary={not @is_granted} on.click={game.start_over()}>
        <Icon name={icons.rotate_ccw}/>"Apply again"
      </button>
      <button on.click={game.deal_again()}><Icon name={icons.shuffle}/>"New desk"</button>
      <button on.click={game.show(:offices)}><Icon name={icons.hourglass}/>"Strictness"</button>
      <button class="ghost end" on.click={Window.print()}>
        <Icon name={icons.printer}/>"Print"
      </button>
    </div>
  </section>
}

table rating(seals: Int) -> Str {
  3    => "Filed in triplicate"
  2    => "Filed in duplicate"
  1    => "Filed once, reluctantly"
  else => "The ink ran out"
}

view MinuteItem(minute: Minute) {
  <li>
    <p class="when">{timestamp(minute.time)}</p>
    <div>
      <h4>{minute.heading}</h4>
      for note in minute.notes key note.form {
        <p class="note tint-{note.form}">
          <b class="letter">{letter(note.form)}</b>
          <span>
            <span class="form-name">"{game.case.forms[note.form].title} "</span>
            <span class="verdict {note.ruling.name}">{verdict(note.ruling)}</span>
            <span class="finding">{note.text}</span>
          </span>
        </p>
      }
      if not minute.aside.is_empty() { <p class="finding">{minute.aside}</p> }
    </div>
  </li>
}

view Exhibits() {
  <section class="exhibits">
    <h3>"Exhibits, as marked"</h3>
    <div class="spread">
      for index, form in game.forms key index {
        layout = form.sheet.layout
        <svg
          class="exhibit form-{index}"
          viewBox="0 0 {layout.width} {layout.height}"
          width={layout.width * 2 / 5}
          role="img"
          aria-label="Form {letter(index)}, with its marks"
        >
          <Paper
            index={index}
            wording={game.case.forms[index]}
            form={form}
            entries={game.application.entries}
            inked={game.application.entries.size}
          />
        </svg>
      }
    </div>
  </section>
}
