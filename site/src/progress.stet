// The most seals that each case has earned, kept in the browser.
import json { Json }
import storage
import ./cases/cases { cases }
import ./rules/attempt { Seals }

data Progress { seals_by_case: Map<Text, Seals> = Map() }
Progress is Json

live progress = storage.slot("in-triplicate.progress", Progress {})

pub fn best_seals(case_index: Int) -> Seals {
  @progress.value.seals_by_case.get(cases[case_index].name) else 0
}

pub fn record(case_index: Int, seals: Seals) {
  if seals <= best_seals(case_index) { return }
  name = cases[case_index].name
  @progress.change(it => it.seals_by_case[name] = max(seals, it.seals_by_case.get(name) else 0))
}

// The first case that hasn't been granted. Once they all have, it's the first again.
pub fn next_case() -> Int {
  for index in 0..cases.size {
    if best_seals(index) == 0 { return index }
  }

  0
}
