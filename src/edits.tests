import server/scenarios
import ./main { with_server }
import ./scenes { start_lesson }

with scenarios

test "the master's strokes and the apprentices' go on their own layers" {
  with_server(() => {
    var (hasan, ayse, omer) = start_lesson()
    hasan.send([scenes.draw("model", [(0, 0), (0, 700)])])
    ayse.send([scenes.draw("alif", [(500, 0), (500, 900)]), scenes.draw("dot", [(9, 9)])])
    expect omer.ink_on(:model) == [[(0, 0), (0, 700)]]
    expect omer.ink_on(:practice) == [[(500, 0), (500, 900)], [(9, 9)]]
    expect omer.download().revision == 2
  })
}

test "a stroke joins only a letter that its author could see, on their own layer" {
  with_server(() => {
    var (hasan, ayse, omer) = start_lesson()
    hasan.send([scenes.draw("model", [(0, 0)])])
    ayse.send([scenes.draw("ba", [(0, 0)])])
    dot = scenes.draw("dot", [(0, 0)], letter: "ba")
    expect omer.try_send([dot]).text_at("error") == "id_taken"

    _ = (hasan.download(), omer.download())
    expect hasan.try_send([dot]).text_at("error") == "wrong_layer"
    expect omer.try_send([scenes.draw("dot", [(0, 0)], letter: "model")]).status() == 403
    omer.send([dot])
  })
}
