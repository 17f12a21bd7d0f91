// The real service, beside the picture that the uploads which it took should have made.
import ../bare
import ../edits { Edit }
import ../state { State }
import ../uploads { Upload }
import ../views
import ./picture { Effect, Picture }

// Whose tablet it is.
pub table Who | member: Str {
  master      | "hasan"
  ayse        | "ayse"
  ayses_spare | "ayse"
  omer        | "omer"
}

// An upload that the service took. No two get the same `serial`, even after a restore.
pub data Taken { tablet: Text, number: Int, serial: Int }

// Which download an edit was made on. A tablet only hands `revision` and `seal` back. It never
// reads `history`, which is how the model tells, without seals, whether a restore lost that
// download.
pub data Basis { revision: Int = 0, seal: Text? = none, history: List<Taken> = [] }

pub data Queued { basis: Basis, change: Edit, effect: Effect }

pub data Sent { upload: Upload, edits: List<Queued> }

pub data Download {
  picture: Picture = Picture {},
  basis: Basis = Basis {},
  last_uploads: Map<Text, Int> = Map(),
}

// The real state, beside what the model expects of it.
pub data Service {
  state: State,
  shared: Picture = Picture {},
  history: List<Taken> = [],
  serial: Int = 0,
  was_restored: Bool = false,
}

pub fn Service.holds(self, upload: Upload) -> Bool {
  @history.any(taken => taken.tablet == upload.tablet and taken.number == upload.number)
}

pub fn Service.receive(edit self, who: Who, sent: Sent) {
  seen = sent.edits[0].basis.history
  is_lost = @history.first_items(seen.size) != seen
  bare.accept(edit @state, who.member, sent.upload, "seal{@serial}") catch e {
    expect (e.code == "unknown_revision") == is_lost
    fail e
  }

  expect not is_lost
  if @holds(sent.upload) { return }
  for queued in sent.edits { @shared.apply(queued.effect) }
  @serial += 1
  @history.push(Taken { tablet: sent.upload.tablet, number: sent.upload.number, serial: @serial })
}

pub fn Service.fetch(self, who: Who) -> Download {
  view = views.show_sheet(@state, bare.admit(@state, who.member))
  basis = Basis { revision: view.revision, seal: view.seal, history: @history }
  Download { picture: @shared, basis, last_uploads: view.last_uploads }
}
