import server/scenarios
import ./drawing { Span }
import ./main { with_server }
import ./polyline { Coordinate }
import ./scenes { Device, draw, erase, move, start_lesson }

with scenarios

test "the master's strokes and the apprentices' go on their own layers" {
  with_server(() => {
    var (hasan, ayse, omer) = start_lesson()
    hasan.send([draw("model", [(0, 0), (0, 700)])])
    ayse.send([draw("alif", [(500, 0), (500, 900)]), draw("dot", [(9, 9)])])
    expect omer.ink_on(:model) == [[(0, 0), (0, 700)]]
    expect omer.ink_on(:practice) == [[(500, 0), (500, 900)], [(9, 9)]]
    expect omer.download().revision == 2
  })
}

test "a stroke joins only a letter that its author could see, on their own layer" {
  with_server(() => {
    var (hasan, ayse, omer) = start_lesson()
    hasan.send([draw("model", [(0, 0)])])
    ayse.send([draw("ba", [(0, 0)])])
    dot = draw("dot", [(0, 0)], letter: "ba")
    expect omer.try_send([dot]).text_at("error") == "id_taken"

    _ = (hasan.download(), omer.download())
    expect hasan.try_send([dot]).text_at("error") == "wrong_layer"
    expect omer.try_send([draw("dot", [(0, 0)], letter: "model")]).status() == 403
    omer.send([dot])
  })
}

test "a letter's strokes move together, and the later of two moves wins" {
  with_server(() => {
    var (_, ayse, omer) = start_lesson()
    ayse.send([draw("ba", [(0, 0), (500, 0)]), draw("dot", [(250, 200)], letter: "ba")])
    _ = omer.download()
    ayse.send([move("ba", (1000, 0))])
    omer.send([move("ba", (0, 30))])
    expect ayse.ink_on(:practice) == [[(0, 30), (500, 30)], [(250, 230)]]
    expect ayse.download().letters[0].offset == (0, 30)
  })
}

test "a dot that's added offline stays under its letter, which has moved meanwhile" {
  with_server(() => {
    var (_, ayse, omer) = start_lesson()
    ayse.send([draw("ba", [(0, 0), (500, 0)]), move("ba", (100, 0))])
    _ = omer.download()
    ayse.send([move("ba", (1000, 0))])
    omer.send([draw("dot", [(350, 200)], letter: "ba")])
    expect ayse.ink_on(:practice) == [[(1000, 0), (1500, 0)], [(1250, 200)]]
  })
}

test "nobody moves a letter that they haven't seen, and only the master moves a model" {
  with_server(() => {
    var (hasan, ayse, _) = start_lesson()
    hasan.send([draw("model", [(0, 0)]), move("model", (5, 5))])
    expect ayse.try_send([move("nothing", (1, 1))]).text_at("error") == "unknown_id"
    expect ayse.try_send([move("model", (1, 1))]).text_at("error") == "unknown_id"
    _ = ayse.download()
    expect ayse.try_send([move("model", (1, 1))]).status() == 403
    expect ayse.ink_on(:model) == [[(5, 5)]]
  })
}

test "an eraser cuts a stroke in two, and then takes the rest" {
  with_server(() => {
    var (_, ayse, _) = start_lesson()
    ayse.send([draw("alif", [(0, 0), (0, 1000)]), erase([(-500, 500), (500, 500)])])
    expect ayse.ink_on(:practice) == [[(0, 0), (0, 400)], [(0, 600), (0, 1000)]]
    ayse.send([erase([(0, 0), (0, 1000)])])
    expect ayse.download().layers[0].strokes.is_empty()
  })
}

test "an eraser spares ink that its tablet hadn't downloaded" {
  with_server(() => {
    var (_, ayse, omer) = start_lesson()
    var spare = Device { ..ayse, name: "spare" }
    omer.send([draw("seen", [(0, 0)])])
    _ = ayse.download()
    omer.send([draw("later", [(1, 1)])])
    spare.send([draw("hers", [(2, 2)])])
    ayse.send([draw("before", [(3, 3)])])
    ayse.send([erase([(0, 0)]), draw("after", [(4, 4)])])
    expect ayse.ink_on(:practice) == [[(4, 4)], [(2, 2)], [(1, 1)]]
  })
}

test "an eraser cuts a letter where its tablet showed it, and spares one that was moved under it" {
  with_server(() => {
    var (_, ayse, omer) = start_lesson()
    ayse.send([draw("alif", [(0, 0), (0, 1000)]), draw("lam", [(5000, 0), (5000, 1000)])])
    _ = omer.download()
    ayse.send([move("alif", (2000, 0)), move("lam", (-5000, 0))])
    omer.send([erase([(0, 0)])])
    expect omer.ink_on(:practice) == [[(2000, 100), (2000, 1000)], [(0, 0), (0, 1000)]]
  })
}

test "an eraser spares a hidden layer, and an apprentice's spares the master's" {
  with_server(() => {
    var (hasan, ayse, _) = start_lesson()
    hasan.send([draw("model", [(0, 0)])])
    ayse.send([draw("first", [(0, 0)]), draw("second", [(900, 0)])])
    _ = (hasan.download(), ayse.download())

    ayse.send([erase([(0, 0)])])
    expect ayse.ink_on(:model) == [[(0, 0)]] and ayse.ink_on(:practice) == [[(900, 0)]]
    hasan.send([erase([(0, 0), (900, 0)], layers: [:model])])
    expect ayse.ink_on(:model) == [] and ayse.ink_on(:practice) == [[(900, 0)]]
    hasan.send([erase([(900, 0)])])
    expect ayse.ink_on(:practice) == []
  })
}

// Ayşe erases the two ends of a stroke that Hasan has corrected. Returns her tablet.
fn erase_both_ends(left: Coordinate, right: Coordinate) -> Device {
  var (hasan, ayse, _) = start_lesson()
  ayse.send([draw("s", [(0, 0), (640, 0)])])
  _ = hasan.download()
  spans: List<Span> = [Span { part: Stretch { from: 0, to: 1 }, target: 7 }]
  hasan.send([:correct(Correct { id: "c", stroke: "s", spans })])

  [first, second] = each([left, right], [right, left]).map(x => erase([(x, 0)], [:practice], 300))
    else panic("there are two")
  is_one_upload = each(true, false)
  if is_one_upload {
    ayse.send([first, second])
  } else {
    ayse.send([first])
    ayse.send([second])
  }

  ayse
}

test "two erasures that meet exactly leave no speck" {
  with_server(() => {
    further = each(0, 10, 20)
    ayse = erase_both_ends(-253 + further, 347 + further)
    expect ayse.ink_on(:practice) == []
    expect ayse.correction("c").ink is :erased and ayse.correction("c").spans[0].now is none
  })
}

test "two erasures that nearly meet leave the ink between them" {
  with_server(() => {
    ayse = erase_both_ends(-253, 348)
    expect ayse.ink_on(:practice) == [[(47, 0), (48, 0)]] and ayse.correction("c").ink is :cut
  })
}
