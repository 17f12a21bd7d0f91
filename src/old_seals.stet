// Seals for the revisions that were saved before there were any. A backup from then may be put back
// more than once, so these can't be random. Each is a digest of what a download of its revision
// showed, so two copies of the data agree on a seal only if an eraser would find the same ink.
import codec
import json
import sha256 { Sha256 }
import server/rules
import ./state { SheetId, State, database }

pub fn catch_up() {
  // A sheet's latest revision is sealed last, so a start that's cut short is finished by the next.
  for batch in missing(database.state()).chunks(10_000) {
    database.change(rules.no_caller(), (state, tx) => {
      tx.allow_when_full()
      for (key, seal) in batch { state.seals.insert(key, seal) }
    })
  }
}

fn missing(state: State) -> List<((SheetId, Int), Text)> {
  var found = List<((SheetId, Int), Text)>()
  for (id, sheet) in state.sheets.all().to_list() {
    if state.seal_of(id, sheet.revision) is not none { continue }
    for revision, seal in work_out(state, id) {
      if state.seal_of(id, revision) is none { found.push(((id, revision), seal)) }
    }
  }

  found
}

// Returns a seal for each revision from 0. Never change what goes into them, or a tablet's seal
// would be refused once such a backup was put back.
fn work_out(state: State, sheet: Str) -> List<Text> {
  var work = List.filled_by(state.sheet_of(sheet).revision + 1, _ => Sha256())

  // Nothing says when ink was erased, so a stroke counts with the ink that it has now.
  for row in state.strokes.all().under(sheet) {
    stroke = row.value()
    work[stroke.made.revision].add(
      json.encode((row.key().1, stroke.letter, stroke.layer, stroke.drawn_at))
    )
    work[stroke.made.revision].add(json.encode((stroke.line.points, stroke.ink.pieces)))
  }

  for row in state.letters.all().under(sheet) {
    for placement in row.value().placements {
      work[placement.made.revision].add(json.encode((row.key().1, placement.offset)))
    }
  }

  for row in state.corrections.all().under(sheet) {
    correction = row.value()
    work[correction.made.revision].add(json.encode((row.key().1, correction.stroke)))
  }

  var seals: List<Text> = [sheet]
  for revision in 1..work.size {
    seals.push(codec.hex(work[revision].digest_with(seals[revision - 1])[..16]))
  }

  seals
}
