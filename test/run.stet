// Runs the built server on real sockets and files. It fills a sheet with the longest strokes, sends
// the longest upload and the longest erasure, and expects the same sheet after a kill. It also
// expects a sheet with a long past to take ordinary uploads within their limit on CPU time.
import exec
import json { Json }
import settings
import unix
import web

data Login is Json { name: Text, password: Text }
data Joined is Json { token: Text }
data Started is Json { id: Text }

const max_points = 10_000
const max_edits = 1_000
const stroke_count = 40

// Starts the server, and waits until it says that it's ready.
fn start() -> exec.Child {
  program = settings.program("PROGRAM") else panic("PROGRAM isn't set")
  options = exec.Start { output: :pipe, error: :inherit, overrides: exec.any_environment() }
  :started(server) = exec.start(program, options) else panic("the server didn't start")
  if Exec.stream(server, :output)?.next() is none { panic("the server didn't start") }
  server
}

fn join(name: Str) -> web.Client {
  url = settings.url("URL") else panic("URL isn't set")
  var api = web.Client { site: web.site(url) }
  login = Login { name, password: "a long password" }
  api.auth = web.bearer_from_secret(api.post_json<Joined>("/join", json.encode(login)).token, url)
  api
}

fn upload(api: web.Client, sheet: Str, number: Int, seen: Int, edits: [Text]) {
  body = "\{\"tablet\":\"t\",\"number\":{number},\"seen\":{seen},\"edits\":[{edits.join(",")}]\}"
  _ = api.post("/sheets/{sheet}/uploads", :bytes("application/json", body.bytes))
}

fn download(api: web.Client, sheet: Str) -> Text {
  api.request("/sheets/{sheet}", web.Request { max_body: 64 << 20 }).body.utf8_lossy()
}

// A line that's 999.9 dots long.
fn row_of_points(row: Int) -> List<(Int, Int)> {
  List.filled_by(max_points, i => (i * 10, row * 1000))
}

fn draw(id: Str, letter: Str, points: List<(Int, Int)>) -> Text {
  json.object()
    .put("type", "draw")
    .put("id", id)
    .put("letter", letter)
    .put("pen_width", 100)
    .put("points", points)
    .finish()
}

fn erase(points: List<(Int, Int)>, radius: Int = 50) -> Text {
  layers: List<Text> = ["practice", "model", "corrections"]
  json.object()
    .put("type", "erase")
    .put("points", points)
    .put("radius", radius)
    .put("layers", layers)
    .finish()
}

fn correct(row: Int) -> Text {
  span = `{"part":{"from":0,"to":9999},"target":7}`
  spans = List.filled(20, span).join(",")
  "\{\"type\":\"correct\",\"id\":\"c{row}\",\"stroke\":\"s{row}\",\"spans\":[{spans}]\}"
}

// Ayşe is its apprentice.
fn start_sheet(master: web.Client) -> Text {
  sheet = master.post_json<Started>("/sheets", `{"title":"Alif"}`).id
  _ = master.post_json<Started>("/sheets/{sheet}/apprentices", `{"name":"ayse"}`)
  sheet
}

// A spot has been written on and rubbed out 600 times. Then 30 more tries arrive in one upload.
fn practice_on_one_spot(api: web.Client) {
  sheet = start_sheet(api)
  slant = List.filled_by(300, i => (i * 10, i * 10))
  scrub = erase(List.filled_by(1_200, i => ((i % 60 - 30).abs() * 110 - 150, i * 3 - 300)), 150)
  for batch in 0..24 {
    tries = List.filled_by(25, i => draw("s{batch}-{i}", "s{batch}-{i}", slant))
    upload(api, sheet, batch + 1, 0, tries + [scrub])
  }

  tries = List.filled_by(60, i => if i % 2 == 0 { draw("t{i}", "t{i}", slant) } else { scrub })
  upload(api, sheet, 25, 0, tries)
  if download(api, sheet).contains("pieces") { panic("ink is left") }
}

// An apprentice has moved a letter of 300 strokes 2,000 times. Then the master cuts each stroke.
fn erase_a_much_moved_letter(hasan: web.Client, ayse: web.Client) {
  sheet = start_sheet(hasan)
  slants =
    List.filled_by(300, i => draw("s{i}", "hatch", [(i * 200, 0), (i * 200 + 200_000, 200_000)]))
  upload(ayse, sheet, 1, 0, slants)
  for number in 2..=2_001 {
    upload(ayse, sheet, number, 0, [`{"type":"move","letter":"hatch","offset":[0,0]}`])
  }

  upload(hasan, sheet, 1, 1, List.filled_by(300, i => erase([(i * 200 + 100_000, 100_000)])))
  if download(hasan, sheet).count(`"points"`) != 600 {
    panic("each stroke should be in two pieces")
  }
}

fn main() {
  var server = start()
  (hasan, ayse) = (join("hasan"), join("ayse"))
  practice_on_one_spot(hasan)
  erase_a_much_moved_letter(hasan, ayse)

  sheet = start_sheet(hasan)
  for row in 0..stroke_count {
    upload(ayse, sheet, row + 1, 0, [draw("s{row}", "s{row}", row_of_points(row))])
  }

  upload(hasan, sheet, 1, stroke_count, List.filled_by(stroke_count, row => correct(row)))

  // Each stroke gets 25 gaps of a dot each, and then the first is rubbed out.
  cuts = List.filled_by(max_edits, i => erase([
    ((i / stroke_count + 1) * 1000, i % stroke_count * 1000),
  ]))
  upload(ayse, sheet, stroke_count + 1, 0, cuts)
  upload(ayse, sheet, stroke_count + 2, 0, [erase(row_of_points(0))])

  before = download(ayse, sheet)
  shown = json.parse(before)
  erased = shown.at("awaiting").item(0)
  if erased.at("ink").text() != "erased" { panic("the first stroke wasn't erased") }
  if erased.at("original").item(max_points - 1).item(0).int() != 99_990 {
    panic("its original is lost")
  }

  measured = shown.at("awaiting").item(1).at("spans").item(0).at("now")
  if measured.at("along").float() != 974.9 { panic("the second stroke is measured wrongly") }

  _ = exec.stop(server, :kill, 0s)
  server = start()
  if download(ayse, sheet) != before { panic("the sheet has changed") }

  // On Windows, :term is a kill.
  stopped = exec.stop(server, :term, 10s)
  if stopped is not :exited(0) and Process.system() is not :windows {
    panic("the server didn't stop cleanly")
  }
}
