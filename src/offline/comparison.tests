// Expects the real service to show just what the model's picture has.
import ../attempts
import ../bare
import ../dots { Measure }
import ../sheets { PageWanted }
import ../state { State }
import ../views { CorrectionView }
import ../waiting { Waiting }
import ./picture { Attempt, Bar, Picture }

pub fn expect_same(state: State, picture: Picture) {
  view = views.show_sheet(state, bare.admit(state, "hasan"))
  var shown = Set<(Text, Text, Int, Int)>(), expected = Set<(Text, Text, Int, Int)>()
  for layer in view.layers {
    for stroke in layer.strokes {
      for piece in stroke.pieces {
        [(x, top), (_, bottom)] = piece.points else panic("a bar has two points")
        for y in top..bottom by 100 { shown.add((layer.name.name, stroke.id, x, y)) }
      }
    }
  }

  for id, bar in picture.bars {
    (column, row) = picture.place_of(bar)
    for cell in 0..3 {
      if bar.has_ink[cell] {
        expected.add((bar.layer.name, id, column * 100, (row + cell) * 100))
      }
    }
  }

  expect shown == expected
  expect view.awaiting.size == picture.corrected.size
  for correction in view.awaiting {
    bar = picture.bars[picture.corrected[correction.id]]
    (column, row) = picture.place_of(bar)
    expect correction.original == [(column * 100, row * 100), (column * 100, row * 100 + 300)]
    expect correction.spans[0].now == expected_measure(bar)
    expect_same_attempts(state, picture, correction)
  }

  master = picture.corrected.count((id, _) => picture.turn_of(id) is :master)
  expect waiting.count(state, "sheet")
    == Waiting { master, apprentice: picture.corrected.size - master }
}

fn expect_same_attempts(state: State, picture: Picture, correction: CorrectionView) {
  expect correction.turn == picture.turn_of(correction.id)
  expect correction.replies
    == picture.replies.filter(it => it.correction == correction.id).map<Text>(it => it.note)

  listed =
    attempts.list_for(state, "sheet", "omer", correction.id, PageWanted { limit: 200 }).attempts
  expect listed.map(shown => Attempt {
    id: shown.id,
    at: correction.id,
    is_answered: shown.answered,
  }) == picture.attempts.filter(attempt => attempt.at == correction.id)

  for shown in listed {
    bar = picture.bars[shown.id]
    (column, row) = picture.place_of(bar)
    expect shown.original == [(column * 100, row * 100), (column * 100, row * 100 + 300)]
    expect shown.spans[0].now == expected_measure(bar)
    expect shown.spans[0].off == Measure { straight: 1, along: 1 }
  }
}

fn expected_measure(bar: Bar) -> Measure? {
  first = try bar.has_ink.find(true)
  last = try bar.has_ink.find_last_where(cell => cell)
  Measure {
    straight: dots.Dots(last + 1 - first),
    along: dots.Dots(bar.has_ink.count(cell => cell)),
  }
}
