// Counts a sheet's open corrections by turn. Working out each one's turn would make a page of full
// sheets slow, so `State.masters_turn` keeps those that wait for the master.
import server/rules
import ./state { ReplyKey, SheetId, State, database }

pub data Waiting { master: Int, apprentice: Int }

pub fn count(state: State, sheet: Str) -> Waiting {
  master = state.masters_turn.count_under(sheet)
  Waiting { master, apprentice: state.corrections.count_by(it => it.open, sheet) - master }
}

// Call this after anything that may change a correction's turn. `State.rules` checks that it was.
pub fn update(edit state: State, sheet: Str, correction: Str) {
  claim state.has_true_count(sheet, correction)
  claim state.masters_turn.differs_only_at((old state).masters_turn, (sheet, correction))

  if state.turn_of(sheet, correction) is :master {
    state.masters_turn.put((sheet, correction), ())
  } else {
    state.masters_turn.remove((sheet, correction))
  }
}

pub fn update_all(edit state: State, corrections: [(SheetId, Text)]) {
  claim is_updated(old state, state, corrections)

  for (sheet, correction) in corrections { update(edit state, sheet, correction) }
}

pub spec fn is_updated(before: State, after: State, corrections: [(SheetId, Text)]) -> Bool {
  every key: (SheetId, Text) {
    if corrections.has(key) {
      after.has_true_count(key.0, key.1)
    } else {
      after.masters_turn.row(key) == before.masters_turn.row(key)
    }
  }
}

// Data that was saved before turns were kept has attempts that nothing has counted.
pub fn catch_up() {
  for batch in miscounted(database.state()).chunks(10_000) {
    database.change(rules.no_caller(), (state, _) => { update_all(edit state, batch) })
  }
}

fn miscounted(state: State) -> List<(SheetId, Text)> {
  state.corrections.all().keys().filter(((sheet, id)) => not state.is_turn_counted(sheet, id))
}

// What `State.rules` asks of the count.
pub spec fn keeps_up(before: State, after: State) -> Bool {
  (every key: (SheetId, Text) {
    after.has_true_count(key.0, key.1)
      or (after.masters_turn.row(key) == before.masters_turn.row(key)
        and identical(after.corrections.row(key), before.corrections.row(key)))
  })
    and (every key: ReplyKey {
      after.has_true_count(key.0, key.1) or after.replies.row(key) == before.replies.row(key)
    })
    and every key: (SheetId, Text) {
      if before.strokes.row(key) is none and after.strokes.row(key)?.attempt_at() is some(id) {
        after.has_true_count(key.0, id)
      }
    }
}
