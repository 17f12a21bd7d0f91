import server/scenarios
import ./main { with_server }
import ./scenes { Device, attempt, correct, erase, lesson_with_spans, move }

with scenarios

const z = attempt("z", at: "c1", points: [(1000, 0), (1000, 120), (1000, 720)])
const b = attempt("b", at: "c1", points: [(3000, 0), (3000, 500)])

fn ids_of(list: AttemptList) -> List<Text> { list.attempts.map(shown => shown.id) }

test "attempts are listed in order of arrival, and then of an upload's edits" {
  with_server(() => {
    var (hasan, ayse, omer) = lesson_with_spans()
    expect hasan.get_attempts("c1").body == `{"attempts":[],"next":null}`

    ayse.send([z, b, attempt("y", at: "c1", points: [(0, 0)])])
    first = hasan.attempts("c1", "?limit=2")
    omer.send([attempt("a", at: "c1", points: [(0, 0)])])
    rest = hasan.attempts("c1", "?from={first.next else panic("there are more")}")
    expect ids_of(first) == ["z", "b"] and ids_of(rest) == ["y", "a"] and rest.next is none
  })
}

test "a correction's list has none of its marks, and no attempt at another correction" {
  with_server(() => {
    var (hasan, ayse, _) = lesson_with_spans()
    hasan.send([correct("c10", "s1", [(0, 0)])])
    _ = ayse.download()
    ayse.send([z, attempt("other", at: "c10", points: [(0, 0)])])
    expect ids_of(ayse.attempts("c1")) == ["z"] and ids_of(ayse.attempts("c10")) == ["other"]
  })
}

test "an attempt is still listed with its original after a classmate erases it" {
  with_server(() => {
    var (_, ayse, omer) = lesson_with_spans()
    ayse.send([z, b, move("z", (0, 1000))])
    whole = ayse.attempts("c1").attempts[0]
    expect whole.ink is :whole and whole.letter == "z" and whole.pen_width == 100
    expect omer.download().people.any(it => it.name == "ayse" and it.id == whole.author)

    omer.send([erase([(1000, 1000), (1000, 1720)])])
    erased = ayse.attempts("c1").attempts[0]
    expect erased.id == "z" and erased.ink is :erased and erased.pieces.is_empty()
    expect erased.original == [(1000, 1000), (1000, 1120), (1000, 1720)]
    expect ayse.correction("c1").attempts == ["b"]
  })
}

test "the list gets 404 for an outsider, and for a correction that doesn't exist" {
  with_server(() => {
    (_, ayse, _) = lesson_with_spans()
    stranger = Device { ..ayse, client: scenes.sign_up("stranger") }
    expect stranger.get_attempts("c1").status() == 404
    expect ayse.get_attempts("nothing").status() == 404
  })
}
