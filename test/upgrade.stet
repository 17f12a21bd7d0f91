// Runs the built server on the files in before-turns/, which it saved before it had turns. They
// hold Ayşe's stroke s1 and Hasan's correction c1, as in `scenes.lesson_with_spans`, and
// `old_upload`.
import exec
import io
import json
import web
import ./edits { Edit, again, clear, draw }
import ./service { Upload, download, enter, get, try_upload, upload }

const old_files = embed "before-turns/"

const old_upload: List<Edit> = [
  draw("z", "z", [(1000, 0), (1000, 120), (1000, 720)], attempt_at: "c1"),
  draw("b", "b", [(3000, 0), (3000, 500)], attempt_at: "c1"),
]

// Panics unless the reply has each of these, in this order.
fn check_has(reply: Str, parts: [Str]) {
  var rest = reply
  for part in parts {
    rest = rest.cut_text(part).1 else panic("the reply lacks {part}")
  }
}

fn measured(drawn: Str, off: Str) -> Text {
  template =
    `"drawn":{"straight":D,"along":D},"now":{"straight":D,"along":D},"off":{"straight":O,"along":O}`
  template.replace("D", drawn).replace("O", off)
}

fn start_on_old_files() -> exec.Child {
  io.make_folders("data")
  for name in io.list_names("data") { io.remove("data/{name}") }
  for (name, bytes) in old_files { io.save("data/{name}", bytes) }
  service.start()
}

fn log_in(name: Str) -> web.Client { enter("/login", name, "{name} password") }

// Sends a new stroke from a new tablet, and returns the code of any refusal.
fn draw_on(api: web.Client, sheet: Str, downloaded: Str, id: Str) -> Text {
  shown = json.parse(downloaded)
  try_upload(api, sheet, Upload {
    tablet: id,
    number: 1,
    seen: shown.at("revision").int(),
    seal: shown.at("seal").text(),
    edits: [draw(id, id, [(0, 0)])],
  })
}

fn main() {
  var server = start_on_old_files()
  (hasan, ayse) = (log_in("hasan"), log_in("ayse"))
  sheets = get(ayse, "/sheets")
  check_has(sheets, [`"waiting":{"master":1,"apprentice":0}`])

  sheet: Text = json.parse(sheets).at("sheets").item(0).at("id").text()
  before = download(ayse, sheet)
  check_has(before, [`"room":{"shared":499893,"own":20000}`, `"replies":[],"turn":"master"`])
  check_has(download(hasan, sheet), [`"room":{"shared":0,"own":499958}`])

  // Every later build has to work out this same seal, since tablets hold it.
  check_has(before, [`"seal":"f3359887383032fa4d843e07a7d8eebe"`])

  attempts = get(ayse, "/sheets/{sheet}/corrections/c1/attempts")
  check_has(attempts, [
    `"id":"b"`,
    measured("5.00", "-2.00"),
    measured("2.50", "-0.50"),
    `"answered":false`,
    `"id":"z"`,
    measured("7.20", "0.20"),
    measured("3.60", "0.60"),
    `"answered":false`,
  ])

  upload(ayse, sheet, 2, 2, old_upload, tablet: "tablet")
  if download(ayse, sheet) != before { panic("the repeat changed the sheet") }

  upload(hasan, sheet, 1, 3, [again("c1")])
  check_has(get(ayse, "/sheets"), [`"waiting":{"master":0,"apprentice":1}`])

  upload(ayse, sheet, 3, 3, [clear("z")], tablet: "tablet")
  attempts_left = get(ayse, "/sheets/{sheet}/corrections/c1/attempts")
  check_has(attempts_left, [`"id":"b"`, `"ink":"whole"`, `"id":"z"`, `"ink":"erased"`])

  // The old files are put back. Their own revision keeps its seal, and the later ones are lost.
  if draw_on(ayse, sheet, before, "first") != "" { panic("the old revision's seal is refused") }
  later = download(ayse, sheet)
  service.stop(server)
  server = start_on_old_files()
  returned = log_in("ayse")
  for i in 0..4 {
    if draw_on(returned, sheet, before, "again{i}") != "" { panic("the restore changed its seal") }
    if draw_on(returned, sheet, later, "lost") != "unknown_revision" {
      panic("a lost seal is good")
    }
  }

  service.stop(server)
}
