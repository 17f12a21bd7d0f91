// Counts a sheet's open corrections by turn. Working out each one's turn would make a page of full
// sheets slow, so `State.masters_turn` keeps those that wait for the master.
import server/rules
import ./state { SheetId, State, database }

pub data Waiting { master: Int, apprentice: Int }

pub fn count(state: State, sheet: Str) -> Waiting {
  master = state.masters_turn.count_under(sheet)
  Waiting { master, apprentice: state.corrections.count_by(it => it.open, sheet) - master }
}

// Call this after anything that may change a correction's turn. `State.rules` checks that it was.
pub fn update(edit state: State, sheet: Str, correction: Str) {
  if state.turn_of(sheet, correction) is :master {
    state.masters_turn.put((sheet, correction), ())
  } else {
    state.masters_turn.remove((sheet, correction))
  }
}

// Data that was saved before turns were kept has attempts that nothing has counted.
pub fn catch_up() {
  for batch in miscounted(database.state()).chunks(10_000) {
    database.change(rules.no_caller(), (state, _) => {
      for (sheet, correction) in batch { update(edit state, sheet, correction) }
    })
  }
}

fn miscounted(state: State) -> List<(SheetId, Text)> {
  state.corrections.all().keys().filter(((sheet, id)) => not state.is_turn_counted(sheet, id))
}
