import tasks
import server/scenarios
import ./bare { send }
import ./drawing { Id }
import ./edits { Edit }
import ./main { with_server }
import ./polyline { Coordinate, Point }
import ./scenes { Device, clear, correct, draw, erase, move, refusal, start_lesson }
import ./uploads { Edits }

fn lesson(used_by_apprentices: Int = 0) -> State {
  var state = bare.new_state()
  _ = state.sheets.update("sheet", sheet => { sheet.used_by_apprentices = used_by_apprentices })
  state
}

test "apprentices who fill a sheet leave the master room to correct it" {
  var state = lesson(used_by_apprentices: 500_000 - 42)
  state.own_room_used.insert(("sheet", "ayse"), 20_000)
  expect send(edit state, "ayse", [draw("alif", [(0, 0), (0, 1), (0, 2)])]) fails e
    and e.code == "sheet_full"
  send(edit state, "ayse", [draw("alif", [(0, 0), (0, 1)])])
  send(edit state, "hasan", [correct("long", "alif", [(0, 0)])])
}

fn room_of(state: State, member: Str) -> Room { left_for(state, bare.admit(state, member)) }

test "an apprentice has room of her own once the shared room is gone" {
  var state = lesson(used_by_apprentices: 500_000 - 10)
  send(edit state, "ayse", [draw("alif", [(0, 0), (0, 900)])])
  expect room_of(state, "ayse") == Room { shared: 0, own: 20_000 - 32 }

  // This is from another of her tablets.
  send(edit state, "ayse", [erase([(0, 450)]), move("alif", (1, 1))])
  expect room_of(state, "ayse") == Room { shared: 0, own: 20_000 - 32 - 65 }
  expect room_of(state, "omer") == Room { shared: 0, own: 20_000 }
  expect room_of(state, "hasan") == Room { shared: 0, own: 500_000 }
}

test "the master has 500,000, and none of the apprentices' room" {
  var state = lesson()
  _ = state.sheets.update("sheet", sheet => { sheet.used_by_master = 500_000 - 42 })
  expect send(edit state, "hasan", [draw("alif", [(0, 0), (0, 1), (0, 2)])]) fails e
    and e.code == "sheet_full"
  send(edit state, "hasan", [draw("alif", [(0, 0), (0, 1)])])
  expect room_of(state, "ayse") == Room { shared: 500_000, own: 20_000 }
}

test "each kind of edit is taken in just the room that it needs, and in no less" {
  (member, change, cost) = each(
    ("ayse", draw("ba", [(0, 0), (0, 1), (0, 2)]), 43),
    ("ayse", move("alif", (1, 1)), 40),
    ("ayse", erase([(0, 450)]), 45),
    ("ayse", erase([(0, 0), (0, 900)]), 40),
    ("ayse", clear("alif"), 40),
    ("hasan", correct("long", "alif", [(0, 0)]), 63),
  )

  spare = each(0, -1)
  var state = lesson(used_by_apprentices: 500_000 - 42 - each(0, 10, 30))
  send(edit state, "omer", [draw("alif", [(0, 0), (0, 900)])])
  shared = room_of(state, member).shared
  set_left(edit state, bare.admit(state, member), Room { shared, own: cost + spare - shared })

  if spare < 0 {
    expect send(edit state, member, [change]) fails e and e.code == "sheet_full"
  } else {
    send(edit state, member, [change])
    expect room_of(state, member) == Room { shared: 0, own: 0 }
  }
}

test "a stroke can be cut into 200 pieces, and no more" {
  var state = lesson()
  cuts = List.filled_by<Edit>(199, i => erase([(0, (i + 1) * 1000)]))
  send(edit state, "ayse", [draw("alif", [(0, 0), (0, 300_000)])])
  send(edit state, "ayse", cuts)
  expect state.sheet_of("sheet").used_by_apprentices == 42 + 20 + 199 * 25
  expect send(edit state, "ayse", [erase([(0, 250_000)])]) fails e and e.code == "too_many_pieces"
  send(edit state, "ayse", [erase([(0, 0), (0, 300_000)])])
}

test "a sheet takes 1,000 corrections, and no more" {
  var state = lesson()
  send(edit state, "ayse", [draw("alif", [(0, 0)])])
  corrections = List.filled_by<Edit>(1_000, i => correct("c{i}", "alif", [(0, 0)]))
  send(edit state, "hasan", corrections)
  expect send(edit state, "hasan", [correct("more", "alif", [(0, 0)])]) fails e
    and e.code == "too_many_corrections"
}

// An upload of just this takes 40 more than `count`.
fn stroke_of(id: Id, count: Size) -> Edit { draw(id, List.filled<Point>(count, (0, 0))) }

fn small(id: Id) -> Edit { stroke_of(id, 2) }

fn big(id: Id) -> Edit { stroke_of(id, 9_960) }

fn shown_room(tablet: Device) -> (Int, Int) {
  reply = tablet.client.get(tablet.sheet)
  (reply.int_at("room.shared"), reply.int_at("room.own"))
}

test "a download has the room that its caller can still use" with scenarios {
  with_server(() => {
    var (hasan, ayse, omer) = start_lesson()
    expect ayse.client.get(ayse.sheet).json_at("room") == `{"shared":500000,"own":20000}`
    expect shown_room(hasan) == (0, 500_000)

    ayse.send([small("alif")])
    expect shown_room(ayse) == (499_958, 20_000) and shown_room(omer) == (499_958, 20_000)
    expect shown_room(hasan) == (0, 500_000)
    hasan.send([small("model")])
    expect shown_room(hasan) == (0, 499_958)
  })
}

test "an apprentice who takes all he can leaves another her own room, and gets no more"
    with scenarios {
  set_time_limit(120s)
  with_server(() => {
    var (hasan, ayse, omer) = start_lesson()
    omer_seat = hasan.seat_of("omer")
    for i in 0..52 { omer.send([big("o{i}")]) }
    expect shown_room(omer) == (0, 0)
      and refusal(omer.try_send([small("more")])) == "409 sheet_full"

    upload = ayse.next_upload([small("alif")])
    for _ in 0..2 {
      expect ayse.post(upload).status() == 204 and shown_room(ayse) == (0, 19_958)
    }

    expect hasan.client.delete(omer_seat).status() == 204
    expect scenes.seat(hasan.client, hasan.sheet, "omer").status() == 201
    scenarios.start([])
    var spare = Device { ..omer, name: "spare", sent: 0 }
    expect shown_room(omer) == (0, 0)
      and refusal(spare.try_send([small("more")])) == "409 sheet_full"
    expect shown_room(ayse) == (0, 19_958)

    elsewhere = Device { ..omer, sheet: scenes.start_sheet(hasan.client, ["omer"]) }
    expect shown_room(elsewhere) == (500_000, 20_000)
  })
}

test "an upload takes from its sender's own room only what the shared room can't hold"
    with scenarios {
  set_time_limit(120s)
  with_server(() => {
    var (_, ayse, omer) = start_lesson()
    for i in 0..49 { omer.send([big("o{i}")]) }
    omer.send([stroke_of("last", 9_950)])
    expect shown_room(omer) == (10, 20_000)

    ayse.send([small("alif")])
    expect shown_room(ayse) == (0, 19_968) and shown_room(omer) == (0, 20_000)
    ayse.send([big("ba")])
    expect shown_room(ayse) == (0, 9_968)
    expect refusal(ayse.try_send([big("ta")])) == "409 sheet_full"
      and shown_room(ayse) == (0, 9_968)
    ayse.send([stroke_of("ta", 9_928)])
    expect shown_room(ayse) == (0, 0)
  })
}

test "whatever fails while tablets race for the last shared room, each upload is counted once"
    with scenarios {
  set_time_limit(120s)
  with_server(() => {
    var (_, ayse, omer) = start_lesson()
    omer.waste_room(500_000 - 20)
    spare = Device { ..ayse, name: "spare" }
    sends = [(ayse, small("a")), (ayse, small("a")), (spare, small("b")), (omer, small("c"))].map(
      ((tablet, change)) => (tablet, tablet.next_upload([change]))
    )

    _ = simulate(() => tasks.map(sends, ((tablet, upload)) => tablet.post(upload)))
    for (tablet, upload) in sends { expect tablet.post(upload).status() == 204 }

    // Whoever came first got the 20.
    expect (shown_room(ayse), shown_room(omer)) is ((0, 19_936), (0, 19_958))
      | ((0, 19_916), (0, 19_978))
  })
}

// Each of its segments crosses y = 500 once.
fn zigzag(id: Id, segments: Size) -> Edit {
  draw(id, List.filled_by<Point>(segments + 1, i => (100 * i, i % 2 * 1000)))
}

fn drag(from: Coordinate, to: Coordinate) -> Edit {
  erase([(from, 500), (to, 500)], [:practice], 10)
}

const zigzags: Edits = List.filled_by<Edit>(20, i => zigzag("z{i}", 100))

test "an erasure may add 2,000 pieces" with scenarios {
  with_server(() => {
    var (hasan, _, omer) = start_lesson()
    omer.send(zigzags)
    _ = hasan.download()
    hasan.send([drag(-100, 20_000)])
    expect shown_room(hasan) == (0, 489_960) and hasan.ink_on(:practice).size == 2_020
  })
}

test "an erasure that would add 2,001 pieces is refused, and is taken as two" with scenarios {
  with_server(() => {
    var (hasan, _, omer) = start_lesson()
    omer.send(zigzags + [draw("bar", [(0, 0), (0, 1000)])])
    before = hasan.download()
    reply = hasan.try_send([drag(-100, 20_000)])
    expect refusal(reply) == "409 too_many_pieces"
    expect reply.text_at("field") == "edits[0]"
    expect hasan.peek() == before and shown_room(hasan) == (0, 500_000)

    hasan.send([drag(-100, 5_000), drag(5_000, 20_000)])
    expect shown_room(hasan) == (0, 489_935)
  })
}

test "the limit on an erasure holds for an apprentice, and ink that it wipes makes up for nothing" {
  var state = lesson()
  wiped = [draw("a", [(0, 500)]), draw("zz", [(0, 500)])]
  send(edit state, "omer", zigzags + [zigzag("bar", 1)] + wiped)
  expect send(edit state, "ayse", [drag(-100, 20_000)]) fails e and e.code == "too_many_pieces"
}
