// Whose turn it is at each correction, and how many on a sheet wait for each side.
import server/rules
import ./drawing { Turn }
import ./state { ReplyKey, SheetId, State, database }

// Whether the master has answered the attempts at a correction that arrived in `revision`.
pub fn is_answered(state: State, sheet: Str, correction: Str, revision: Int) -> Bool {
  claim result == has_reply_to(state, sheet, correction, revision)

  replies = state.replies.all_by(it => it.seen).under((sheet, correction))
  [furthest] = replies.reversed().limit(1).keys() else return false
  state.replies.read(furthest, reply => revision <= reply.seen) else panic("the index has it")
}

// Whether one of the correction's replies came from a tablet that had downloaded `revision`.
pub spec fn has_reply_to(state: State, sheet: Str, correction: Str, revision: Int) -> Bool {
  any key: ReplyKey {
    key.0 == sheet
      and key.1 == correction
      and state.replies.row(key) is some(reply)
      and reply.seen >= revision
  }
}

spec fn has_unanswered(state: State, sheet: Str, correction: Str) -> Bool {
  any id: Text {
    state.strokes.row((sheet, id)) is some(stroke)
      and stroke.layer is not :corrections
      and stroke.correction == correction
      and not has_reply_to(state, sheet, correction, stroke.made.revision)
  }
}

pub spec fn is_turn(state: State, sheet: Str, correction: Str, turn: Turn) -> Bool {
  is_open = state.corrections.row((sheet, correction)) is some(found) and found.closed_at is none
  match turn {
    :nobody => not is_open
    :master => is_open and has_unanswered(state, sheet, correction)
    :apprentice => is_open and not has_unanswered(state, sheet, correction)
  }
}

pub fn turn_of(state: State, sheet: Str, correction: Str) -> Turn {
  claim is_turn(state, sheet, correction, result)

  if state.corrections.read((sheet, correction), it => it.closed_at is none) != true {
    return :nobody
  }

  // A reply that answers the latest attempt answers all the others too.
  attempts = state.strokes.all_by(it => it.attempt).under((sheet, correction))
  [latest] = attempts.reversed().limit(1).keys() else return :apprentice
  revision = state.strokes.read(latest, it => it.made.revision) else panic("the index has it")
  if is_answered(state, sheet, correction, revision) { :apprentice } else { :master }
}

pub spec fn has_true_count(state: State, sheet: Str, correction: Str) -> Bool {
  (state.masters_turn.row((sheet, correction)) is not none)
    == is_turn(state, sheet, correction, :master)
}

pub fn is_turn_counted(state: State, sheet: Str, correction: Str) -> Bool {
  claim result == has_true_count(state, sheet, correction)

  state.masters_turn.has((sheet, correction)) == (turn_of(state, sheet, correction) is :master)
}

// A sheet's open corrections, by turn. Working out each one's turn would make a page of full sheets
// slow, so `State.masters_turn` keeps those that wait for the master.
pub data Waiting { master: Int, apprentice: Int }

pub fn count(state: State, sheet: Str) -> Waiting {
  master = state.masters_turn.count_under(sheet)
  Waiting { master, apprentice: state.corrections.count_by(it => it.open, sheet) - master }
}

// Call this after anything that may change a correction's turn. `State.rules` checks that it was.
pub fn update(edit state: State, sheet: Str, correction: Str) {
  claim has_true_count(state, sheet, correction)
  claim state.masters_turn.differs_only_at((old state).masters_turn, (sheet, correction))

  if turn_of(state, sheet, correction) is :master {
    state.masters_turn.put((sheet, correction), ())
  } else {
    state.masters_turn.remove((sheet, correction))
  }
}

pub fn update_all(edit state: State, corrections: [(SheetId, Text)]) {
  claim is_updated(old state, state, corrections)

  for (sheet, correction) in corrections { update(edit state, sheet, correction) }
}

pub spec fn is_updated(before: State, after: State, corrections: [(SheetId, Text)]) -> Bool {
  every key: (SheetId, Text) {
    if corrections.has(key) {
      has_true_count(after, key.0, key.1)
    } else {
      after.masters_turn.row(key) == before.masters_turn.row(key)
    }
  }
}

// Data that was saved before turns were kept has attempts that nothing has counted.
pub fn catch_up() {
  for batch in miscounted(database.state()).chunks(10_000) {
    database.change(rules.no_caller(), (state, _) => { update_all(edit state, batch) })
  }
}

fn miscounted(state: State) -> List<(SheetId, Text)> {
  state.corrections.all().keys().filter(((sheet, id)) => not is_turn_counted(state, sheet, id))
}

// What `State.rules` asks of the count.
pub spec fn keeps_up(before: State, after: State) -> Bool {
  (every key: (SheetId, Text) {
    has_true_count(after, key.0, key.1)
      or (after.masters_turn.row(key) == before.masters_turn.row(key)
        and identical(after.corrections.row(key), before.corrections.row(key)))
  })
    and (every key: ReplyKey {
      has_true_count(after, key.0, key.1) or after.replies.row(key) == before.replies.row(key)
    })
    and every key: (SheetId, Text) {
      if before.strokes.row(key) is none and after.strokes.row(key)?.attempt_at() is some(id) {
        has_true_count(after, key.0, id)
      }
    }
}
