import server/scenarios
import ./main { with_server }
import ./scenes { draw, move, start_lesson }

with scenarios

test "the master's strokes and the apprentices' go on their own layers" {
  with_server(() => {
    var (hasan, ayse, omer) = start_lesson()
    hasan.send([draw("model", [(0, 0), (0, 700)])])
    ayse.send([draw("alif", [(500, 0), (500, 900)]), draw("dot", [(9, 9)])])
    expect omer.ink_on(:model) == [[(0, 0), (0, 700)]]
    expect omer.ink_on(:practice) == [[(500, 0), (500, 900)], [(9, 9)]]
    expect omer.download().revision == 2
  })
}

test "a stroke joins only a letter that its author could see, on their own layer" {
  with_server(() => {
    var (hasan, ayse, omer) = start_lesson()
    hasan.send([draw("model", [(0, 0)])])
    ayse.send([draw("ba", [(0, 0)])])
    dot = draw("dot", [(0, 0)], letter: "ba")
    expect omer.try_send([dot]).text_at("error") == "id_taken"

    _ = (hasan.download(), omer.download())
    expect hasan.try_send([dot]).text_at("error") == "wrong_layer"
    expect omer.try_send([draw("dot", [(0, 0)], letter: "model")]).status() == 403
    omer.send([dot])
  })
}

test "a letter's strokes move together, and the later of two moves wins" {
  with_server(() => {
    var (_, ayse, omer) = start_lesson()
    ayse.send([draw("ba", [(0, 0), (500, 0)]), draw("dot", [(250, 200)], letter: "ba")])
    _ = omer.download()
    ayse.send([move("ba", (1000, 0))])
    omer.send([move("ba", (0, 30))])
    expect ayse.ink_on(:practice) == [[(0, 30), (500, 30)], [(250, 230)]]
    expect ayse.download().letters[0].offset == (0, 30)
  })
}

test "a dot that's added offline stays under its letter, which has moved meanwhile" {
  with_server(() => {
    var (_, ayse, omer) = start_lesson()
    ayse.send([draw("ba", [(0, 0), (500, 0)]), move("ba", (100, 0))])
    _ = omer.download()
    ayse.send([move("ba", (1000, 0))])
    omer.send([draw("dot", [(350, 200)], letter: "ba")])
    expect ayse.ink_on(:practice) == [[(1000, 0), (1500, 0)], [(1250, 200)]]
  })
}

test "nobody moves a letter that they haven't seen, and only the master moves a model" {
  with_server(() => {
    var (hasan, ayse, _) = start_lesson()
    hasan.send([draw("model", [(0, 0)]), move("model", (5, 5))])
    expect ayse.try_send([move("nothing", (1, 1))]).text_at("error") == "unknown_id"
    expect ayse.try_send([move("model", (1, 1))]).text_at("error") == "unknown_id"
    _ = ayse.download()
    expect ayse.try_send([move("model", (1, 1))]).status() == 403
    expect ayse.ink_on(:model) == [[(5, 5)]]
  })
}
