import server/scenarios
import ./main { with_server }
import ./scenes { draw, start_lesson }

with scenarios

test "an upload with a bad edit names it, and saves nothing" {
  with_server(() => {
    var (_, ayse, _) = start_lesson()
    reply = ayse.try_send([draw("alif", [(0, 0)]), draw("alif", [(1, 1)])])
    expect reply.status() == 409 and reply.text_at("field") == "edits[1]"
    expect ayse.ink_on(:practice) == [] and ayse.download().revision == 0
  })
}

test "a tablet can't have seen a revision that's still to come" {
  with_server(() => {
    var (_, ayse, _) = start_lesson()
    ayse.seen = 1
    expect ayse.try_send([draw("alif", [(0, 0)])]).text_at("error") == "unknown_revision"
  })
}

test "a stroke that's out of range is refused" {
  with_server(() => {
    (_, ayse, _) = start_lesson()
    (good, bad) = each(
      (`"pen_width":100`, `"pen_width":0`),
      ("[[0,0]]", "[]"),
      ("[[0,0]]", "[[0,1000001]]"),
      ("[[0,0]]", "[[0,0.5]]"),
      (`"id":"alif"`, `"id":"a.b"`),
    )

    body = json.encode(Upload { tablet: "tablet", seen: 0, edits: [draw("alif", [(0, 0)])] })
    expect ayse.client.post("{ayse.sheet}/uploads", body.replace(good, bad)).status() == 400
  })
}
