// Runs the built server on real sockets and files. It fills a sheet with the longest strokes, sends
// the longest upload and the longest erasure, and expects the same sheet after a kill. It also
// expects a sheet with a long past to take ordinary uploads within their limit on CPU time, and the
// fullest sheet to download. Then the same people fill a sheet with attempts at one correction.
import exec
import json { Json }
import settings
import tasks
import unix
import web

data Login is Json { name: Text, password: Text }
data Joined is Json { token: Text }
data Started is Json { id: Text }

const max_points = 10_000
pub const max_edits = 1_000
const stroke_count = 40

// Starts the server, and waits until it says that it's ready.
pub fn start() -> exec.Child {
  program = settings.program("PROGRAM") else panic("PROGRAM isn't set")
  options = exec.Start { output: :pipe, error: :inherit, overrides: exec.any_environment() }
  :started(server) = exec.start(program, options) else panic("the server didn't start")
  if Exec.stream(server, :output)?.next() is none { panic("the server didn't start") }
  server
}

pub fn join(name: Str) -> web.Client { enter("/join", name, "a long password") }

pub fn enter(path: Url, name: Str, password: Str) -> web.Client {
  url = settings.url("URL") else panic("URL isn't set")
  var api = web.Client { site: web.site(url) }
  login = Login { name, password }
  api.auth = web.bearer_from_secret(api.post_json<Joined>(path, json.encode(login)).token, url)
  api
}

pub fn upload(
  api: web.Client,
  sheet: Str,
  number: Int,
  seen: Int,
  edits: [Text],
  tablet: Str = "t",
) {
  body = upload_json(number, seen, edits, tablet)
  _ = api.post("/sheets/{sheet}/uploads", :bytes("application/json", body.bytes))
}

pub fn upload_json(number: Int, seen: Int, edits: [Text], tablet: Str = "t") -> Text {
  sender = "\"tablet\":\"{tablet}\",\"number\":{number},\"seen\":{seen}"
  "\{{sender},\"edits\":[{edits.join(",")}]\}"
}

// Returns the code of the refusal, or "" if the upload is taken.
pub fn try_upload(api: web.Client, sheet: Str, body: Str) -> Text {
  request = web.Request { method: "POST", body: :bytes("application/json", body.bytes) }
  :response(reply) = api.send("/sheets/{sheet}/uploads", request) else panic("there's no reply")
  if reply.status == 204 { "" } else { json.parse(reply.body).at("error").text() }
}

pub fn get(api: web.Client, path: Url) -> Text {
  api.request(path, web.Request {}).body.utf8_lossy()
}

pub fn download(api: web.Client, sheet: Str) -> Text {
  api.request("/sheets/{sheet}", web.Request { max_body: 256 << 20, timeout: 60s }).body
    .utf8_lossy()
}

// A line that's 999.9 dots long.
pub fn row_of_points(row: Int) -> List<(Int, Int)> {
  List.filled_by(max_points, i => (i * 10, row * 1000))
}

pub fn draw(id: Str, letter: Str, points: List<(Int, Int)>) -> Text {
  json.object()
    .put("type", "draw")
    .put("id", id)
    .put("letter", letter)
    .put("pen_width", 100)
    .put("points", points)
    .finish()
}

// Makes a `draw` an attempt.
pub fn attempt(at: Str, drawn: Str) -> Text { "\{\"attempt_at\":\"{at}\",{drawn[1..]}" }

pub fn again(correction: Str, note: Str = "") -> Text {
  json.object().put("type", "again").put("correction", correction).put("note", note).finish()
}

pub fn erase(points: List<(Int, Int)>, radius: Int = 50) -> Text {
  layers: List<Text> = ["practice", "model", "corrections"]
  json.object()
    .put("type", "erase")
    .put("points", points)
    .put("radius", radius)
    .put("layers", layers)
    .finish()
}

pub fn clear(letter: Str) -> Text {
  layers: List<Text> = ["practice", "model", "corrections"]
  json.object().put("type", "clear").put("letter", letter).put("layers", layers).finish()
}

// It has the longest note, and 20 spans that run to the position `end`.
fn correct(id: Str, stroke: Str, end: Int) -> Text {
  spans = List.filled(20, "\{\"part\":\{\"from\":0,\"to\":{end}\},\"target\":7\}").join(",")
  details = "\"note\":\"{`\u0001`.repeat(2_000)}\",\"spans\":[{spans}]"
  "\{\"type\":\"correct\",\"id\":\"{id}\",\"stroke\":\"{stroke}\",{details}\}"
}

// Ayşe is its apprentice.
pub fn start_sheet(master: web.Client) -> Text {
  sheet = master.post_json<Started>("/sheets", `{"title":"Alif"}`).id
  _ = master.post_json<Started>("/sheets/{sheet}/apprentices", `{"name":"ayse"}`)
  sheet
}

// A spot has been written on and rubbed out 600 times. Then 30 more tries arrive in one upload.
fn practice_on_one_spot(api: web.Client) {
  sheet = start_sheet(api)
  slant = List.filled_by(300, i => (i * 10, i * 10))
  scrub = erase(List.filled_by(1_200, i => ((i % 60 - 30).abs() * 110 - 150, i * 3 - 300)), 150)
  for batch in 0..24 {
    tries = List.filled_by(25, i => draw("s{batch}-{i}", "s{batch}-{i}", slant))
    upload(api, sheet, batch + 1, 0, tries + [scrub])
  }

  tries = List.filled_by(60, i => if i % 2 == 0 { draw("t{i}", "t{i}", slant) } else { scrub })
  upload(api, sheet, 25, 0, tries)
  if download(api, sheet).contains("pieces") { panic("ink is left") }
}

// An apprentice has moved a letter of 300 strokes 2,000 times. Then the master cuts each stroke.
fn erase_a_much_moved_letter(hasan: web.Client, ayse: web.Client) {
  sheet = start_sheet(hasan)
  slants =
    List.filled_by(300, i => draw("s{i}", "hatch", [(i * 200, 0), (i * 200 + 200_000, 200_000)]))
  upload(ayse, sheet, 1, 0, slants)
  for number in 2..=2_001 {
    upload(ayse, sheet, number, 0, [`{"type":"move","letter":"hatch","offset":[0,0]}`])
  }

  upload(hasan, sheet, 1, 1, List.filled_by(300, i => erase([(i * 200 + 100_000, 100_000)])))
  if download(hasan, sheet).count(`"points"`) != 600 {
    panic("each stroke should be in two pieces")
  }
}

// A stroke whose points take the most digits.
fn draw_in_corner(id: Str, count: Size) -> Text {
  draw(id, id, List.filled(count, (-1_000_000, -1_000_000)))
}

fn start_largest_class(hasan: web.Client) -> Text {
  sheet = hasan.post_json<Started>("/sheets", `{"title":"Full"}`).id
  for i in 0..199 {
    named = json.object().put("name", "pupil{i}").finish()
    _ = hasan.post_json<Started>("/sheets/{sheet}/apprentices", named)
  }

  sheet
}

// 200 people use all of their room, in the ways that make a download longest.
fn download_the_fullest_sheet(hasan: web.Client, pupils: [web.Client]) {
  sheet = start_largest_class(hasan)

  // Each of the apprentices' uploads takes 10,000. The first 50 fill the shared room.
  comb = draw("comb", "comb", [(-1_000_000, -1_000_000), (-700_007, -1_000_000)])
  cuts = List.filled_by(199, i => erase([(-999_000 + i * 1000, -1_000_000)]))
  upload(pupils[0], sheet, 1, 0, [comb] + cuts + [draw_in_corner("rest", 4_963)])
  for i in 1..50 {
    upload(pupils[i], sheet, 1, 0, [draw_in_corner("s{i}", 9_960)])
  }

  for i, pupil in pupils {
    sent = if i < 50 { 1 } else { 0 }
    for n in 1..=2 {
      upload(pupil, sheet, sent + n, 0, [draw_in_corner("own{i}-{n}", 9_960)])
    }
  }

  // Each correction shows its stroke and that stroke's pieces again.
  for number in 1..=19 {
    upload(hasan, sheet, number, 50, List.filled_by(50, i => correct("c{number}-{i}", "comb", 1)))
  }

  upload(hasan, sheet, 20, 50, List.filled_by(47, i => correct("c{i}", "s1", 9_959)))
  upload(hasan, sheet, 21, 50, [draw_in_corner("model", 9_600)])

  _ = tasks.map([hasan, pupils[0], pupils[198]], reader => {
    shown = download(reader, sheet)
    if not shown.contains(`"room":{"shared":0,"own":0}`) { panic("the sheet isn't full") }
    on_layers = 200 + 1 + 49 + 199 * 2 + 1
    if shown.count(`"points"`) != on_layers + 950 * 200 + 47 { panic("a piece is missing") }
  })
}

// One correction gets 16 of the longest attempts and 189,050 of the shortest. One reply answers
// them all, and the master spends the rest of his room on the shortest replies and the longest.
fn answer_the_most_attempts(hasan: web.Client, pupils: [web.Client]) {
  sheet = start_largest_class(hasan)
  upload(hasan, sheet, 1, 0, [draw("s", "s", row_of_points(0)), correct("c", "s", max_points - 1)])
  for i, pupil in pupils {
    var tries = List.filled_by(950, n => draw_in_corner("a{i}-{n}", 1))
    if i < 16 {
      tries.insert(0, draw("long{i}", "long{i}", row_of_points(i)))
    }

    upload(pupil, sheet, 1, 1, tries.map(drawn => attempt("c", drawn)))
  }

  if not get(hasan, "/sheets?limit=1").contains(`"waiting":{"master":1,"apprentice":0}`) {
    panic("it should be the master's turn")
  }

  for number in 2..=13 {
    upload(hasan, sheet, number, 200, List.filled(max_edits, again("c")))
  }

  for number in 14..=15 {
    upload(hasan, sheet, number, 200, List.filled(59, again("c", "ş".repeat(2_000))))
  }

  correction = json.parse(
    download(hasan, sheet).cut_text(`"awaiting":[`).1?.trim_suffix("]\}")
      else panic("it has `awaiting`")
  )
  if correction.at("turn").text() != "apprentice" { panic("an attempt is unanswered") }
  if correction.at("replies").item(12_117).text().size != 4_000 { panic("a reply is lost") }

  page = json.parse(get(hasan, "/sheets/{sheet}/corrections/c/attempts?limit=200"))
  first = page.at("attempts").item(0)
  if not first.at("answered").bool()
      or first.at("spans").item(19).at("off").at("along").float() != 992.9 {
    panic("the first attempt is shown wrongly")
  }
}

fn main() {
  var server = start()
  (hasan, ayse) = (join("hasan"), join("ayse"))
  practice_on_one_spot(hasan)
  erase_a_much_moved_letter(hasan, ayse)
  pupils = List.filled_by(199, i => join("pupil{i}"))
  download_the_fullest_sheet(hasan, pupils)
  answer_the_most_attempts(hasan, pupils)

  sheet = start_sheet(hasan)
  for row in 0..stroke_count {
    upload(ayse, sheet, row + 1, 0, [draw("s{row}", "s{row}", row_of_points(row))])
  }

  upload(
    hasan,
    sheet,
    1,
    stroke_count,
    List.filled_by(stroke_count, row => correct("c{row}", "s{row}", max_points - 1)),
  )

  // Each stroke gets 25 gaps of a dot each, and then the first is rubbed out.
  cuts = List.filled_by(max_edits, i => erase([
    ((i / stroke_count + 1) * 1000, i % stroke_count * 1000),
  ]))
  upload(ayse, sheet, stroke_count + 1, 0, cuts)
  upload(ayse, sheet, stroke_count + 2, 0, [erase(row_of_points(0))])

  before = download(ayse, sheet)
  shown = json.parse(before)
  erased = shown.at("awaiting").item(0)
  if erased.at("ink").text() != "erased" { panic("the first stroke wasn't erased") }
  if erased.at("original").item(max_points - 1).item(0).int() != 99_990 {
    panic("its original is lost")
  }

  measured = shown.at("awaiting").item(1).at("spans").item(0).at("now")
  if measured.at("along").float() != 974.9 { panic("the second stroke is measured wrongly") }

  _ = exec.stop(server, :kill, 0s)
  server = start()
  if download(ayse, sheet) != before { panic("the sheet has changed") }

  // On Windows, :term is a kill.
  stopped = exec.stop(server, :term, 10s)
  if stopped is not :exited(0) and Process.system() is not :windows {
    panic("the server didn't stop cleanly")
  }
}
