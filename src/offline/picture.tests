// A plain picture of a sheet, and what each action does to it. It has no revisions and no geometry,
// and shares no logic with the service. Every stroke runs down three cells of a grid, and an eraser
// rubs out cells of one row.
import ../drawing { Id, Layer, Span, Turn }
import ../edits { Again, Clear, Correct, Draw, Edit, Erase, Mark, Move }
import ../ink { Stretch }
import ../polyline { Points }

pub type Small = Int where 0 <= it <= 2

// A `pick` chooses among the strokes or the corrections in the tablet's picture.
pub type Action =
  | begin_letter(column: Small, row: Small)
  | add_to_letter(pick: u8, column: Small, row: Small)
  | correct(pick: u8, column: Small, row: Small)
  | attempt(pick: u8, column: Small, row: Small)
  | again(pick: u8)
  | move(pick: u8, column: Small, row: Small)
  | erase(row: Small, first_column: Small, hidden: Layer?)
  | clear(pick: u8, hidden: Layer?)
  | upload
  | upload_losing(Loss)
  // whether the tablet then drops each of its edits, in rotation
  | upload_refused(drops: [Bool; 3])
  | download
  | slow_download

pub type Loss = request | reply

// Its column and row are counted from its letter's.
pub data Bar {
  id: Id,
  letter: Id,
  layer: Layer,
  column: Int,
  row: Int,
  has_ink: [Bool; 3] = [true; 3],
}

pub data Attempt { id: Text, at: Text, is_answered: Bool = false }

pub data Picture {
  letters: Map<Text, (Int, Int)> = Map(),
  bars: Map<Text, Bar> = Map(),
  corrected: Map<Id, Text> = Map(),  // each correction's bar
  attempts: List<Attempt> = [],
  replies: List<Again> = [],
}

pub type Effect =
  | added(Text, Bar)
  | corrected(Id, Text, Bar)
  | attempted(Text, Bar)
  | replied(Again, answered: List<Text>)
  | moved(Text, (Int, Int))
  | rubbed(List<(Text, Int)>)

// An effect on a bar whose drawing was dropped does nothing.
pub fn Picture.apply(edit self, effect: Effect) {
  match effect {
    :added(id, bar) => {
      if not @letters.has(bar.letter) { @letters[bar.letter] = (0, 0) }
      @bars[id] = bar
    }
    :corrected(id, target, mark) => {
      if not @bars.has(target) { return }
      @corrected[id] = target
      @bars["{id}.0"] = mark
    }
    :attempted(at, bar) => {
      @apply(:added(bar.id, bar))
      @attempts.push(Attempt { id: bar.id, at })
    }
    :replied(reply, answered) => {
      @replies.push(reply)
      for edit attempt in @attempts {
        if answered.has(attempt.id) { attempt.is_answered = true }
      }
    }
    :moved(letter, place) => @letters[letter] = place
    :rubbed(cells) => for (id, cell) in cells {
      if @bars.has(id) { @bars[id].has_ink[cell] = false }
    }
  }
}

pub fn Picture.place_of(self, bar: Bar) -> (Int, Int) {
  (column, row) = @letters[bar.letter]
  (bar.column + column, bar.row + row)
}

fn Picture.new_bar(self, id: Id, letter: Id, layer: Layer, column: Int, row: Int) -> Bar {
  (letter_column, letter_row) = @letters.get(letter) else (0, 0)
  Bar { id, letter, layer, column: column - letter_column, row: row - letter_row }
}

fn Picture.pick(self, pick: u8, layers: [Layer]) -> Bar? {
  bars = @bars.values().filter(bar => layers.has(bar.layer))
  if bars.is_empty() { none } else { bars[Int(pick) % bars.size] }
}

fn Picture.pick_correction(self, pick: u8) -> Id? {
  if @corrected.is_empty() { none } else { @corrected.keys()[Int(pick) % @corrected.size] }
}

pub fn Picture.turn_of(self, correction: Str) -> Turn {
  if @attempts.any(it => it.at == correction and not it.is_answered) {
    :master
  } else {
    :apprentice
  }
}

fn down_from(column: Small, row: Small) -> Points {
  [(column * 100, row * 100), (column * 100, row * 100 + 300)]
}

// Returns what a tablet sends for an action, and what the action does to its picture.
pub fn Picture.act(self, is_master: Bool, action: Action, id: Id) -> (Edit, Effect)? {
  own: Layer = if is_master { :model } else { :practice }
  match action {
    :begin_letter(column, row) => (
      :draw(Draw { id, letter: id, pen_width: 100, points: down_from(column, row) }),
      :added(id, @new_bar(id, id, own, column, row)),
    )
    :add_to_letter(pick, column, row) => {
      letter = (try @pick(pick, [own])).letter
      sent = Draw { id, letter, pen_width: 100, points: down_from(column, row) }
      (:draw(sent), :added(id, @new_bar(id, letter, own, column, row)))
    }
    :correct(pick, column, row) => {
      if not is_master { return none }
      target = try @pick(pick, [:practice, :model])
      marks: List<Mark> = [Mark { pen_width: 30, points: down_from(column, row) }]
      spans: List<Span> = [Span { part: Stretch { from: 0, to: 1 }, target: 2 }]
      mark = @new_bar(id, target.letter, :corrections, column, row)
      (:correct(Correct { id, stroke: target.id, marks, spans }), :corrected(id, target.id, mark))
    }
    :attempt(pick, column, row) => {
      if is_master { return none }
      at = try @pick_correction(pick)
      sent = Draw { id, letter: id, pen_width: 100, points: down_from(column, row), attempt_at: at }
      (:draw(sent), :attempted(at, @new_bar(id, id, own, column, row)))
    }
    :again(pick) => {
      if not is_master { return none }
      reply = Again { correction: try @pick_correction(pick), note: id }
      known = @attempts.filter(attempt => attempt.at == reply.correction)
      (:again(reply), :replied(reply, known.map(attempt => attempt.id)))
    }
    :move(pick, column, row) => {
      letter = (try @pick(pick, [own, :practice])).letter
      (:move(Move { letter, offset: (column * 100, row * -100) }), :moved(letter, (column, -row)))
    }
    :erase(row, first_column, hidden) => {
      layers = Layer.all.filter(layer => hidden != layer)
      var cells = List<(Text, Int)>()
      for bar_id, bar in @bars {
        (column, top) = @place_of(bar)
        may_erase = layers.has(bar.layer) and (is_master or bar.layer is :practice)
        if may_erase and first_column <= column <= 2 and top <= row < top + 3 {
          cells.push((bar_id, row - top))
        }
      }

      points: Points = [(first_column * 100, row * 100 + 50), (200, row * 100 + 50)]
      (:erase(Erase { points, radius: 50, layers }), :rubbed(cells))
    }
    :clear(pick, hidden) => {
      letter = (try @pick(pick, Layer.all)).letter
      layers = Layer.all.filter(layer => hidden != layer)
      var cells = List<(Text, Int)>()
      for bar_id, bar in @bars {
        if bar.letter == letter
            and layers.has(bar.layer)
            and (is_master or bar.layer is :practice) {
          for cell in 0..3 { cells.push((bar_id, cell)) }
        }
      }

      (:clear(Clear { letter, layers }), :rubbed(cells))
    }
    :upload | :upload_losing(_) | :upload_refused(_) | :download | :slow_download => none
  }
}
