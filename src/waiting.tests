import tasks
import server/scenarios
import ./main { with_server }
import ./scenes { Device, again, attempt, correct, lesson_with_spans }

with scenarios

test "each sheet in the list counts its own open corrections by turn" {
  with_server(() => {
    var (hasan, ayse, _) = lesson_with_spans()
    other = Device { ..hasan, sheet: scenes.start_sheet(hasan.client, []) }
    hasan.send(["c2", "c3", "c4"].map(id => correct(id, "s1", [(0, 0)])))
    _ = ayse.download()
    ayse.send(
      [("a", "c1"), ("b", "c1"), ("c", "c2"), ("d", "c3")].map(((id, at)) => attempt(id, at, [
        (0, 0),
      ]))
    )
    expect hasan.waiting() == (3, 1) and ayse.waiting() == (3, 1) and other.waiting() == (0, 0)

    _ = hasan.download()
    hasan.send([again("c1")])
    expect hasan.waiting() == (2, 2)
    expect hasan.close("c2").status() == 204 and hasan.waiting() == (1, 2)
    expect hasan.close("c4").status() == 204 and hasan.waiting() == (1, 1)
    ayse.send([attempt("late", at: "c4", points: [(0, 0)])])
    expect hasan.waiting() == (1, 1)
  })
}

test "whatever fails while a reply, an attempt and a closing race, the new attempt still waits" {
  with_server(() => {
    var (hasan, ayse, omer) = lesson_with_spans()
    hasan.send([correct("c2", "s1", [(0, 0)])])
    ayse.send([attempt("seen", at: "c1", points: [(0, 0)])])
    _ = (hasan.download(), omer.download())
    reply = hasan.next_upload([again("c1", "Still long")])
    unseen = omer.next_upload(["c1", "c2"].map(at => attempt("at-{at}", at, [(0, 0)])))
    calls = [
      hasan.upload_request(reply),
      hasan.upload_request(reply),
      omer.upload_request(unseen),
      hasan.client.new_request("POST", "{hasan.sheet}/corrections/c2/close", ""),
    ]

    _ = simulate(() => tasks.map(calls, call => call.send()))
    for call in calls { expect call.send().status() == 204 }

    expect ayse.attempts("c1").attempts.map(shown => shown.answered) == [true, false]
    expect ayse.correction("c1").replies == ["Still long"] and ayse.waiting() == (1, 0)
    expect ayse.download().revision == hasan.seen + 3
  })
}
