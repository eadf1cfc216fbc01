// The list of cases, with the seals that each has earned.
import ../cases/cases { cases }
import ../game
import ../progress
import ./overlay { OverlayDialog }
import ./seals { SealRow }

pub view Cabinet() {
  <OverlayDialog aria-label="The filing cabinet">
    <h2>"The filing cabinet"</h2>
    <ol class="drawers">
      for index, case in cases key index {
        <li>
          <button
            class="plain drawer"
            aria-current={if index == game.case_index { "true" }}
            on.click={game.open_case(index)}
          >
            <b>"{index + 1}. {case.name}"</b>
            <small>"{case.forms.size} forms, ink for {case.ink}"</small>
            <SealRow count={progress.best_seals(index)}/>
          </button>
        </li>
      }
    </ol>
    <button on.click={game.show(none)}>"Close"</button>
  </OverlayDialog>
}
