// 200 people fill one sheet, and then another with attempts at one correction. Expects both to
// download, and the server to start again on them after a kill.
import json
import tasks
import web
import ./edits { Edit, again, correct, draw, erase, max_edits, max_points, row_of_points }
import ./service { Started, download, get, join, upload }

// A stroke whose points take the most digits.
fn draw_in_corner(id: Str, count: Size, attempt_at: Text? = none) -> Edit {
  draw(id, id, List.filled(count, (-1_000_000, -1_000_000)), attempt_at)
}

fn start_largest_class(hasan: web.Client) -> Text {
  sheet = hasan.post_json<Started>("/sheets", `{"title":"Full"}`).id
  for i in 0..199 {
    named = json.object().put("name", "pupil{i}").finish()
    _ = hasan.post_json<Started>("/sheets/{sheet}/apprentices", named)
  }

  sheet
}

// 200 people use all of their room, in the ways that make a download longest.
fn download_the_fullest_sheet(hasan: web.Client, sheet: Str, pupils: [web.Client]) {
  // Each of the apprentices' uploads takes 10,000. The first 50 fill the shared room.
  comb = draw("comb", "comb", [(-1_000_000, -1_000_000), (-700_007, -1_000_000)])
  cuts = List.filled_by(199, i => erase([(-999_000 + i * 1000, -1_000_000)]))
  upload(pupils[0], sheet, 1, 0, [comb] + cuts + [draw_in_corner("rest", 4_963)])
  for i in 1..50 {
    upload(pupils[i], sheet, 1, 0, [draw_in_corner("s{i}", 9_960)])
  }

  for i, pupil in pupils {
    sent = if i < 50 { 1 } else { 0 }
    for n in 1..=2 {
      upload(pupil, sheet, sent + n, 0, [draw_in_corner("own{i}-{n}", 9_960)])
    }
  }

  // Each correction shows its stroke and that stroke's pieces again.
  for number in 1..=19 {
    upload(hasan, sheet, number, 50, List.filled_by(50, i => correct("c{number}-{i}", "comb", 1)))
  }

  upload(hasan, sheet, 20, 50, List.filled_by(47, i => correct("c{i}", "s1", 9_959)))
  upload(hasan, sheet, 21, 50, [draw_in_corner("model", 9_600)])

  _ = tasks.map([hasan, pupils[0], pupils[198]], reader => {
    shown = download(reader, sheet)
    if not shown.contains(`"room":{"shared":0,"own":0}`) { panic("the sheet isn't full") }
    on_layers = 200 + 1 + 49 + 199 * 2 + 1
    if shown.count(`"points"`) != on_layers + 950 * 200 + 47 { panic("a piece is missing") }
  })
}

// One correction gets 16 of the longest attempts and 189,050 of the shortest. One reply answers
// them all, and the master spends the rest of his room on the shortest replies and the longest.
fn answer_the_most_attempts(hasan: web.Client, sheet: Str, pupils: [web.Client]) {
  upload(hasan, sheet, 1, 0, [draw("s", "s", row_of_points(0)), correct("c", "s", max_points - 1)])
  for i, pupil in pupils {
    var tries = List.filled_by(950, n => draw_in_corner("a{i}-{n}", 1, attempt_at: "c"))
    if i < 16 {
      tries.insert(0, draw("long{i}", "long{i}", row_of_points(i), attempt_at: "c"))
    }

    upload(pupil, sheet, 1, 1, tries)
  }

  if not get(hasan, "/sheets?limit=1").contains(`"waiting":{"master":1,"apprentice":0}`) {
    panic("it should be the master's turn")
  }

  for number in 2..=13 {
    upload(hasan, sheet, number, 200, List.filled(max_edits, again("c")))
  }

  for number in 14..=15 {
    upload(hasan, sheet, number, 200, List.filled(59, again("c", "ş".repeat(2_000))))
  }

  correction = json.parse(
    download(hasan, sheet).cut_text(`"awaiting":[`).1?.trim_suffix("]\}")
      else panic("it has `awaiting`")
  )
  if correction.at("turn").text() != "apprentice" { panic("an attempt is unanswered") }
  if correction.at("replies").item(12_117).text().size != 4_000 { panic("a reply is lost") }

  page = json.parse(get(hasan, "/sheets/{sheet}/corrections/c/attempts?limit=200"))
  first = page.at("attempts").item(0)
  if not first.at("answered").bool()
      or first.at("spans").item(19).at("off").at("along").float() != 992.9 {
    panic("the first attempt is shown wrongly")
  }
}

fn main() {
  server = service.start()
  hasan = join("hasan")
  pupils = List.filled_by(199, i => join("pupil{i}"))
  download_the_fullest_sheet(hasan, start_largest_class(hasan), pupils)
  sheet = start_largest_class(hasan)
  answer_the_most_attempts(hasan, sheet, pupils)
  service.stop(service.restart(server, hasan, sheet))
}
