// Compares the service with a plain model of tablets that go offline. The model has no revisions
// and no geometry. Each tablet has its own picture of the sheet, works out there what an edit does,
// and later does just that to the shared picture. Uploads and their replies get lost, uploads are
// refused, downloads arrive late, and backups are put back. The tablets cope with that as README.md
// tells them to.
//
// Every stroke runs down three cells of a grid, and an eraser rubs out cells of one row.
import error
import ./attempts
import ./bare
import ./dots { Measure }
import ./drawing { Id, Layer, Span, Turn }
import ./edits { Again, Clear, Correct, Draw, Edit, Erase, Mark, Move }
import ./ink { Stretch }
import ./polyline { Points }
import ./scenes
import ./sheets { PageWanted }
import ./state { State }
import ./uploads { Upload }
import ./views { CorrectionView }
import ./waiting { Waiting }

table Who     | member: Str {
  master      | "hasan"
  ayse        | "ayse"
  ayses_spare | "ayse"
  omer        | "omer"
}

type Small = Int where 0 <= it <= 2

// A `pick` chooses among the strokes or the corrections in the tablet's picture.
type Action =
  | begin_letter(column: Small, row: Small)
  | add_to_letter(pick: u8, column: Small, row: Small)
  | correct(pick: u8, column: Small, row: Small)
  | attempt(pick: u8, column: Small, row: Small)
  | again(pick: u8)
  | move(pick: u8, column: Small, row: Small)
  | erase(row: Small, first_column: Small, hidden: Layer?)
  | clear(pick: u8, hidden: Layer?)
  | upload
  | upload_losing(Loss)
  // whether the tablet then drops each of its edits, in rotation
  | upload_refused(drops: [Bool; 3])
  | download
  | slow_download

type Loss = request | reply

// Its column and row are counted from its letter's.
data Bar { id: Id, letter: Id, layer: Layer, column: Int, row: Int, has_ink: [Bool; 3] = [true; 3] }

data Attempt { id: Text, at: Text, is_answered: Bool = false }

data Picture {
  letters: Map<Text, (Int, Int)> = Map(),
  bars: Map<Text, Bar> = Map(),
  corrected: Map<Id, Text> = Map(),  // each correction's bar
  attempts: List<Attempt> = [],
  replies: List<Again> = [],
}

type Effect =
  | added(Text, Bar)
  | corrected(Id, Text, Bar)
  | attempted(Text, Bar)
  | replied(Again, answered: List<Text>)
  | moved(Text, (Int, Int))
  | rubbed(List<(Text, Int)>)

// An effect on a bar whose drawing was dropped does nothing.
fn Picture.apply(edit self, effect: Effect) {
  match effect {
    :added(id, bar) => {
      if not @letters.has(bar.letter) { @letters[bar.letter] = (0, 0) }
      @bars[id] = bar
    }
    :corrected(id, target, mark) => {
      if not @bars.has(target) { return }
      @corrected[id] = target
      @bars["{id}.0"] = mark
    }
    :attempted(at, bar) => {
      @apply(:added(bar.id, bar))
      @attempts.push(Attempt { id: bar.id, at })
    }
    :replied(reply, answered) => {
      @replies.push(reply)
      for edit attempt in @attempts {
        if answered.has(attempt.id) { attempt.is_answered = true }
      }
    }
    :moved(letter, place) => @letters[letter] = place
    :rubbed(cells) => for (id, cell) in cells {
      if @bars.has(id) { @bars[id].has_ink[cell] = false }
    }
  }
}

fn Picture.place_of(self, bar: Bar) -> (Int, Int) {
  (column, row) = @letters[bar.letter]
  (bar.column + column, bar.row + row)
}

fn Picture.new_bar(self, id: Id, letter: Id, layer: Layer, column: Int, row: Int) -> Bar {
  (letter_column, letter_row) = @letters.get(letter) else (0, 0)
  Bar { id, letter, layer, column: column - letter_column, row: row - letter_row }
}

fn Picture.pick(self, pick: u8, layers: [Layer]) -> Bar? {
  bars = @bars.values().filter(bar => layers.has(bar.layer))
  if bars.is_empty() { none } else { bars[Int(pick) % bars.size] }
}

fn Picture.pick_correction(self, pick: u8) -> Id? {
  if @corrected.is_empty() { none } else { @corrected.keys()[Int(pick) % @corrected.size] }
}

fn down_from(column: Small, row: Small) -> Points {
  [(column * 100, row * 100), (column * 100, row * 100 + 300)]
}

// Returns what a tablet sends for an action, and what the action does to its picture.
fn Picture.act(self, is_master: Bool, action: Action, id: Id) -> (Edit, Effect)? {
  own: Layer = if is_master { :model } else { :practice }
  match action {
    :begin_letter(column, row) => (
      :draw(Draw { id, letter: id, pen_width: 100, points: down_from(column, row) }),
      :added(id, @new_bar(id, id, own, column, row)),
    )
    :add_to_letter(pick, column, row) => {
      letter = (try @pick(pick, [own])).letter
      sent = Draw { id, letter, pen_width: 100, points: down_from(column, row) }
      (:draw(sent), :added(id, @new_bar(id, letter, own, column, row)))
    }
    :correct(pick, column, row) => {
      if not is_master { return none }
      target = try @pick(pick, [:practice, :model])
      marks: List<Mark> = [Mark { pen_width: 30, points: down_from(column, row) }]
      spans: List<Span> = [Span { part: Stretch { from: 0, to: 1 }, target: 2 }]
      mark = @new_bar(id, target.letter, :corrections, column, row)
      (:correct(Correct { id, stroke: target.id, marks, spans }), :corrected(id, target.id, mark))
    }
    :attempt(pick, column, row) => {
      if is_master { return none }
      at = try @pick_correction(pick)
      sent = Draw { id, letter: id, pen_width: 100, points: down_from(column, row), attempt_at: at }
      (:draw(sent), :attempted(at, @new_bar(id, id, own, column, row)))
    }
    :again(pick) => {
      if not is_master { return none }
      reply = Again { correction: try @pick_correction(pick), note: id }
      known = @attempts.filter(attempt => attempt.at == reply.correction)
      (:again(reply), :replied(reply, known.map(attempt => attempt.id)))
    }
    :move(pick, column, row) => {
      letter = (try @pick(pick, [own, :practice])).letter
      (:move(Move { letter, offset: (column * 100, row * -100) }), :moved(letter, (column, -row)))
    }
    :erase(row, first_column, hidden) => {
      layers = Layer.all.filter(layer => hidden != layer)
      var cells = List<(Text, Int)>()
      for bar_id, bar in @bars {
        (column, top) = @place_of(bar)
        may_erase = layers.has(bar.layer) and (is_master or bar.layer is :practice)
        if may_erase and first_column <= column <= 2 and top <= row < top + 3 {
          cells.push((bar_id, row - top))
        }
      }

      points: Points = [(first_column * 100, row * 100 + 50), (200, row * 100 + 50)]
      (:erase(Erase { points, radius: 50, layers }), :rubbed(cells))
    }
    :clear(pick, hidden) => {
      letter = (try @pick(pick, Layer.all)).letter
      layers = Layer.all.filter(layer => hidden != layer)
      var cells = List<(Text, Int)>()
      for bar_id, bar in @bars {
        if bar.letter == letter
            and layers.has(bar.layer)
            and (is_master or bar.layer is :practice) {
          for cell in 0..3 { cells.push((bar_id, cell)) }
        }
      }

      (:clear(Clear { letter, layers }), :rubbed(cells))
    }
    :upload | :upload_losing(_) | :upload_refused(_) | :download | :slow_download => none
  }
}

// An upload that the service took. No two get the same `serial`, even after a restore.
data Taken { tablet: Text, number: Int, serial: Int }

// Which download an edit was made on. The tablet doesn't know its `history`.
data Basis { revision: Int = 0, seal: Text? = none, history: List<Taken> = [] }

data Queued { basis: Basis, change: Edit, effect: Effect }

data Sent { upload: Upload, edits: List<Queued> }

data Download {
  picture: Picture = Picture {},
  basis: Basis = Basis {},
  last_uploads: Map<Text, Int> = Map(),
}

// The real state, beside what the model expects of it.
data Service {
  state: State,
  shared: Picture = Picture {},
  history: List<Taken> = [],
  serial: Int = 0,
  was_restored: Bool = false,
}

fn Service.holds(self, upload: Upload) -> Bool {
  @history.any(taken => taken.tablet == upload.tablet and taken.number == upload.number)
}

fn Service.receive(edit self, who: Who, sent: Sent) {
  seen = sent.edits[0].basis.history
  is_lost = @history.first_items(seen.size) != seen
  bare.accept(edit @state, who.member, sent.upload, "seal{@serial}") catch e {
    expect (e.code == "unknown_revision") == is_lost
    fail e
  }

  expect not is_lost
  if @holds(sent.upload) { return }
  for queued in sent.edits { @shared.apply(queued.effect) }
  @serial += 1
  @history.push(Taken { tablet: sent.upload.tablet, number: sent.upload.number, serial: @serial })
}

fn Service.fetch(self, who: Who) -> Download {
  view = views.show_sheet(@state, bare.admit(@state, who.member))
  basis = Basis { revision: view.revision, seal: view.seal, history: @history }
  Download { picture: @shared, basis, last_uploads: view.last_uploads }
}

data ModelTablet {
  who: Who,
  name: Id,
  picture: Picture = Picture {},
  shown: Download = Download {},
  queue: List<Queued> = [],
  sent: List<Sent> = [],
  answered: Int = 0,
  on_its_way: Download? = none,
  has_dropped: Bool = false,
}

fn ModelTablet.number_queue(edit self) {
  for batch in (copy @queue).chunks_by(queued => queued.basis) {
    changes = batch.map(queued => queued.change)
    upload = Upload {
      tablet: @name,
      number: @sent.size + 1,
      seen: batch[0].basis.revision,
      seal: batch[0].basis.seal,
      edits: changes,
    }

    @sent.push(Sent { upload, edits: copy batch })
  }

  @queue.clear()
}

// Sends each upload that has had no reply, and stops at a loss.
fn ModelTablet.upload(edit self, edit service: Service, loss: Loss?) {
  @number_queue()
  while @answered < @sent.size and loss is not some(:request) {
    service.receive(@who, @sent[@answered]) catch e {
      if e.code == "unknown_revision" or e.code == "out_of_order" {
        expect service.was_restored
        @start_afresh(edit service)
        break
      }

      // An edit can depend on one that was dropped, and then has to go too.
      expect @has_dropped and e.code == "unknown_id"
      at_fault = error.field_of(e).trim_prefix("edits[").trim_suffix("]").to_int()
        else panic("it names an edit")
      @drop([at_fault])
      continue
    }

    if loss is some(:reply) { break }
    @answered += 1
  }

  expect_same(service.state, service.shared)
}

// Its next new upload is refused, whatever the reason, so the service saves nothing of it.
fn ModelTablet.be_refused(edit self, service: Service, drops: [Bool; 3]) {
  @number_queue()
  if @sent.get(@answered) is some(next) and service.holds(next.upload) { @answered += 1 }
  count = @sent.get(@answered)?.edits.size else return
  @drop(List.filled_by(count, i => i).filter(i => drops[i % 3]))
}

// Drops these edits of the refused upload, and numbers what's left afresh.
fn ModelTablet.drop(edit self, dropped: [Int]) {
  unsaved = @sent.split_off(@answered).flat_map(sent => sent.edits)
  @queue = scenes.still_to_send(unsaved.map(queued => queued.change), dropped).map(i => unsaved[i])
  @has_dropped = true
  @number_queue()
  @show(@shown)
}

// What it does once it finds that a backup was put back.
fn ModelTablet.start_afresh(edit self, edit service: Service) {
  for sent in @sent {
    service.receive(@who, sent) catch _ { break }
  }

  self = ModelTablet { who: @who, name: "{@name}-", on_its_way: @on_its_way }
  @show(service.fetch(@who))
}

// Lays over the download all of the tablet's work that isn't in it.
fn ModelTablet.show(edit self, download: Download) {
  if download.basis.revision < @shown.basis.revision { return }
  @picture = download.picture
  @shown = download
  for sent in @sent {
    if sent.upload.number <= (download.last_uploads.get(@name) else 0) { continue }
    for queued in sent.edits { @picture.apply(queued.effect) }
  }

  for queued in @queue { @picture.apply(queued.effect) }
}

fn expect_same(state: State, picture: Picture) {
  view = views.show_sheet(state, bare.admit(state, "hasan"))
  var shown = Set<(Text, Text, Int, Int)>(), expected = Set<(Text, Text, Int, Int)>()
  for layer in view.layers {
    for stroke in layer.strokes {
      for piece in stroke.pieces {
        [(x, top), (_, bottom)] = piece.points else panic("a bar has two points")
        for y in top..bottom by 100 { shown.add((layer.name.name, stroke.id, x, y)) }
      }
    }
  }

  for id, bar in picture.bars {
    (column, row) = picture.place_of(bar)
    for cell in 0..3 {
      if bar.has_ink[cell] {
        expected.add((bar.layer.name, id, column * 100, (row + cell) * 100))
      }
    }
  }

  expect shown == expected
  expect view.awaiting.size == picture.corrected.size
  for correction in view.awaiting {
    bar = picture.bars[picture.corrected[correction.id]]
    (column, row) = picture.place_of(bar)
    expect correction.original == [(column * 100, row * 100), (column * 100, row * 100 + 300)]
    expect correction.spans[0].now == expected_measure(bar)
    expect_same_attempts(state, picture, correction)
  }

  master = picture.corrected.count((id, _) => picture.turn_of(id) is :master)
  expect waiting.count(state, "sheet")
    == Waiting { master, apprentice: picture.corrected.size - master }
}

fn Picture.turn_of(self, correction: Str) -> Turn {
  if @attempts.any(it => it.at == correction and not it.is_answered) {
    :master
  } else {
    :apprentice
  }
}

fn expect_same_attempts(state: State, picture: Picture, correction: CorrectionView) {
  expect correction.turn == picture.turn_of(correction.id)
  expect correction.replies
    == picture.replies.filter(it => it.correction == correction.id).map<Text>(it => it.note)

  listed =
    attempts.list_for(state, "sheet", "omer", correction.id, PageWanted { limit: 200 }).attempts
  expect listed.map(shown => Attempt {
    id: shown.id,
    at: correction.id,
    is_answered: shown.answered,
  }) == picture.attempts.filter(attempt => attempt.at == correction.id)

  for shown in listed {
    bar = picture.bars[shown.id]
    (column, row) = picture.place_of(bar)
    expect shown.original == [(column * 100, row * 100), (column * 100, row * 100 + 300)]
    expect shown.spans[0].now == expected_measure(bar)
    expect shown.spans[0].off == Measure { straight: 1, along: 1 }
  }
}

fn expected_measure(bar: Bar) -> Measure? {
  first = try bar.has_ink.find(true)
  last = try bar.has_ink.find_last_where(cell => cell)
  Measure {
    straight: dots.Dots(last + 1 - first),
    along: dots.Dots(bar.has_ink.count(cell => cell)),
  }
}

type Steps = List<(Who, Action)> where 20 <= it.size <= 80

// Everyone starts with a letter in common, so that their edits soon meet.
const opening: List<(Who, Action)> = [
  (:ayse, :begin_letter(1, 0)),
  (:ayse, :upload),
  (:master, :download),
  (:ayses_spare, :download),
  (:omer, :download),
]

data Class { service: Service, tablets: List<ModelTablet>, steps_taken: Int = 0 }

fn Class.new() -> Class {
  Class {
    service: Service { state: bare.new_state() },
    tablets: Who.all.map(who => ModelTablet { who, name: who.name }),
  }
}

// Compares the two after each upload.
fn Class.run(edit self, steps: [(Who, Action)]) {
  for (who, action) in steps {
    id = "e{@steps_taken}"
    @steps_taken += 1
    edit tablet = @tablets[Int(who)]
    match action {
      :upload => tablet.upload(edit @service, none)
      :upload_losing(loss) => tablet.upload(edit @service, loss)
      :upload_refused(drops) => tablet.be_refused(@service, drops)
      :download => tablet.show(@service.fetch(who))

      // The tablet gets the one that it asked for last time, and asks for another.
      :slow_download => {
        if tablet.on_its_way.take() is some(late) { tablet.show(late) }
        tablet.on_its_way = @service.fetch(who)
      }
      else => {
        (change, effect) = tablet.picture.act(who is :master, action, id) else continue
        tablet.picture.apply(effect)
        tablet.queue.push(Queued { basis: tablet.shown.basis, change, effect })
      }
    }
  }
}

const everyone_uploads: List<(Who, Action)> = Who.all.map(who => (who, Action.upload))

// Returns the picture that they end with.
fn play(steps: [(Who, Action)]) -> Picture {
  var class = Class()
  class.run(opening + steps + everyone_uploads)
  class.service.shared
}

test "however tablets go offline, the sheet is what their edits made of their own pictures" (
  steps: Steps,
) {
  _ = play(steps)
}

// Everyone has a correction in common too, and the master has downloaded one attempt at it.
const first_attempt: List<(Who, Action)> = [
  (:master, :correct(0, 0, 0)),
  (:master, :upload),
  (:ayse, :download),
  (:ayses_spare, :download),
  (:omer, :download),
  (:omer, :attempt(0, 2, 0)),
  (:omer, :upload),
  (:master, :download),
]

test "however tablets go offline, a reply answers just the attempts in the master's own picture" (
  steps: Steps,
) {
  // He uploads first, so that the reply doesn't follow a move that has to be dropped.
  shared = play(first_attempt + steps + [(:master, :upload), (:master, :again(0))])
  expect shared.attempts[0].is_answered
}

type Session = List<Action> where 10 <= it.size <= 30

// One tablet does all the work here, so that its edits often build on those that are refused.
test "whichever uploads are refused, the other edits land where their user saw them" (
  session: Session,
  others: (Action, Action),
) {
  who = each(Who.master, :ayse)
  var steps = List<(Who, Action)>()
  for index, action in session {
    steps.push((who, action))
    if index % 5 == 4 {
      steps.extend([(:omer, others.0), (:omer, others.1), (:omer, :upload)])
    }
  }

  _ = play(steps)
}

type Spell = List<(Who, Action)> where 10 <= it.size <= 30
type Spells = List<Spell> where 1 <= it.size <= 2

test "whatever a restore loses, just the uploads made on it are unknown, and the rest land as seen" (
  kept: Spell,
  lost: Spells,
  after: Spell,
) {
  var class = Class()
  class.run(opening + kept)
  backup = copy class.service
  for spell in lost {
    class.run(spell + everyone_uploads + [(:ayse, :download), (:master, :slow_download)])
    class.service = Service { ..copy backup, serial: class.service.serial, was_restored: true }
  }

  class.run(after + everyone_uploads + after + everyone_uploads)
}

// Generated steps seldom line up like this.
test "whatever became of a tablet's move, its eraser cuts where it then shows the letter" {
  fate = each(Action.upload, :upload_losing(:request), :upload_losing(:reply))
  download = each(Action.download, :slow_download)
  shared = play([
    (:ayse, :slow_download),
    (:ayse, :move(0, 1, 0)),
    (:ayse, fate),
    (:omer, :move(0, 0, 1)),
    (:omer, :upload),
    (:ayse, download),
    (:ayse, :erase(0, 0, none)),
  ])

  saw_omers_move = fate is not :upload_losing(:request) and download is :download
  expect shared.bars["e0"].has_ink == [saw_omers_move, not saw_omers_move, true]
}

test "a clear that's laid over a download spares a stroke that came with it" {
  fate = each(Action.slow_download, :upload, :upload_losing(:request), :upload_losing(:reply))
  shared = play([
    (:omer, :add_to_letter(0, 0, 0)),
    (:omer, :upload),
    (:ayse, :clear(0, none)),
    (:ayse, fate),
    (:ayse, :download),
    (:ayse, :erase(0, 0, none)),
  ])

  expect shared.bars["e0"].has_ink == [false, false, false]
  expect shared.bars["e5"].has_ink == [false, true, true]
}

test "a tablet ignores a download that a later one overtook" {
  shared = play([
    (:omer, :add_to_letter(0, 0, 0)),
    (:ayse, :slow_download),
    (:omer, :upload),
    (:ayse, :download),
    (:ayse, :erase(0, 0, none)),
    (:ayse, :slow_download),
    (:ayse, :erase(1, 0, none)),
  ])

  expect shared.bars.size == 2 and shared.bars.all((_, bar) => bar.has_ink == [false, false, true])
}
