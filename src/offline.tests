// Compares the service with a plain model of tablets that go offline, whose parts are in offline/.
// Each tablet has its own picture of the sheet, works out there what an edit does, and later does
// just that to the shared picture. So what an edit does never goes by a revision or a seal, though
// the tablets send both. Uploads and their responses get lost, uploads are refused, downloads
// arrive late, and backups are put back.
import ./bare
import ./offline/picture { Action, Picture }
import ./offline/service { Queued, Service, Who }
import ./offline/tablet { ModelTablet }

type Steps = List<(Who, Action)> where 20 <= it.size <= 80

// Everyone starts with a letter in common, so that their edits soon meet.
const opening: List<(Who, Action)> = [
  (:ayse, :begin_letter(1, 0)),
  (:ayse, :upload),
  (:master, :download),
  (:ayses_spare, :download),
  (:omer, :download),
]

data Class { service: Service, tablets: List<ModelTablet>, steps_taken: Int = 0 }

fn Class.new() -> Class {
  Class {
    service: Service { state: bare.new_state() },
    tablets: Who.all.map(who => ModelTablet { who, name: who.name }),
  }
}

// Compares the two after each upload.
fn Class.run(edit self, steps: [(Who, Action)]) {
  for (who, action) in steps {
    id = "e{@steps_taken}"
    @steps_taken += 1
    edit tablet = @tablets[Int(who)]
    match action {
      :upload => tablet.upload(edit @service, none)
      :upload_losing(loss) => tablet.upload(edit @service, loss)
      :upload_refused(drops) => tablet.be_refused(@service, drops)
      :download => tablet.show(@service.fetch(who))

      // The tablet gets the one that it asked for last time, and asks for another.
      :slow_download => {
        if tablet.on_its_way.take() is some(late) { tablet.show(late) }
        tablet.on_its_way = @service.fetch(who)
      }
      else => {
        (change, effect) = tablet.picture.act(who is :master, action, id) else continue
        tablet.picture.apply(effect)
        tablet.queue.push(Queued { basis: tablet.shown.basis, change, effect })
      }
    }
  }
}

const everyone_uploads: List<(Who, Action)> = Who.all.map(who => (who, Action.upload))

// Returns the picture that they end with.
fn play(steps: [(Who, Action)]) -> Picture {
  var class = Class()
  class.run(opening + steps + everyone_uploads)
  class.service.shared
}

test "however tablets go offline, the sheet is what their edits made of their own pictures" (
  steps: Steps,
) {
  _ = play(steps)
}

// Everyone has a correction in common too, and the master has downloaded one attempt at it.
const first_attempt: List<(Who, Action)> = [
  (:master, :correct(0, 0, 0)),
  (:master, :upload),
  (:ayse, :download),
  (:ayses_spare, :download),
  (:omer, :download),
  (:omer, :attempt(0, 2, 0)),
  (:omer, :upload),
  (:master, :download),
]

test "however tablets go offline, a reply answers just the attempts in the master's own picture" (
  steps: Steps,
) {
  // He uploads first, so that the reply doesn't follow a move that has to be dropped.
  shared = play(first_attempt + steps + [(:master, :upload), (:master, :again(0))])
  expect shared.attempts[0].is_answered
}

type Session = List<Action> where 10 <= it.size <= 30

// One tablet does all the work here, so that its edits often build on those that are refused.
test "whichever uploads are refused, the other edits land where their user saw them" (
  session: Session,
  others: (Action, Action),
) {
  who = each(Who.master, :ayse)
  var steps = List<(Who, Action)>()
  for index, action in session {
    steps.push((who, action))
    if index % 5 == 4 {
      steps.extend([(:omer, others.0), (:omer, others.1), (:omer, :upload)])
    }
  }

  _ = play(steps)
}

type Spell = List<(Who, Action)> where 10 <= it.size <= 30
type Spells = List<Spell> where 1 <= it.size <= 2

test "whatever a restore loses, just the uploads made on it are unknown, and the rest land as seen" (
  kept: Spell,
  lost: Spells,
  after: Spell,
) {
  var class = Class()
  class.run(opening + kept)
  backup = copy class.service
  for spell in lost {
    class.run(spell + everyone_uploads + [(:ayse, :download), (:master, :slow_download)])
    class.service = Service { ..copy backup, serial: class.service.serial, was_restored: true }
  }

  class.run(after + everyone_uploads + after + everyone_uploads)
}

// Generated steps seldom line up like this.
test "whatever became of a tablet's move, its eraser cuts where it then shows the letter" {
  fate = each(Action.upload, :upload_losing(:request), :upload_losing(:reply))
  download = each(Action.download, :slow_download)
  shared = play([
    (:ayse, :slow_download),
    (:ayse, :move(0, 1, 0)),
    (:ayse, fate),
    (:omer, :move(0, 0, 1)),
    (:omer, :upload),
    (:ayse, download),
    (:ayse, :erase(0, 0, none)),
  ])

  saw_omers_move = fate is not :upload_losing(:request) and download is :download
  expect shared.bars["e0"].has_ink == [saw_omers_move, not saw_omers_move, true]
}

test "a clear that's laid over a download spares a stroke that came with it" {
  fate = each(Action.slow_download, :upload, :upload_losing(:request), :upload_losing(:reply))
  shared = play([
    (:omer, :add_to_letter(0, 0, 0)),
    (:omer, :upload),
    (:ayse, :clear(0, none)),
    (:ayse, fate),
    (:ayse, :download),
    (:ayse, :erase(0, 0, none)),
  ])

  expect shared.bars["e0"].has_ink == [false, false, false]
  expect shared.bars["e5"].has_ink == [false, true, true]
}

test "a tablet ignores a download that a later one overtook" {
  shared = play([
    (:omer, :add_to_letter(0, 0, 0)),
    (:ayse, :slow_download),
    (:omer, :upload),
    (:ayse, :download),
    (:ayse, :erase(0, 0, none)),
    (:ayse, :slow_download),
    (:ayse, :erase(1, 0, none)),
  ])

  expect shared.bars.size == 2 and shared.bars.all((_, bar) => bar.has_ink == [false, false, true])
}
