// Fills a sheet with the longest strokes, sends the longest upload and the longest erasure, and
// expects the same sheet after a kill.
import json
import web
import ./edits { correct, draw, erase, max_edits, max_points, row_of_points }
import ./service { download, join, start_sheet, upload }

const stroke_count = 40

fn correct_and_cut(hasan: web.Client, ayse: web.Client, sheet: Str) {
  for row in 0..stroke_count {
    upload(ayse, sheet, row + 1, 0, [draw("s{row}", "s{row}", row_of_points(row))])
  }

  upload(
    hasan,
    sheet,
    1,
    stroke_count,
    List.filled_by(stroke_count, row => correct("c{row}", "s{row}", max_points - 1)),
  )

  // Each stroke gets 25 gaps of a dot each, and then the first is rubbed out.
  cuts = List.filled_by(max_edits, i => erase([
    ((i / stroke_count + 1) * 1000, i % stroke_count * 1000),
  ]))
  upload(ayse, sheet, stroke_count + 1, 0, cuts)
  upload(ayse, sheet, stroke_count + 2, 0, [erase(row_of_points(0))])

  shown = json.parse(download(ayse, sheet))
  erased = shown.at("awaiting").item(0)
  if erased.at("ink").text() != "erased" { panic("the first stroke wasn't erased") }
  if erased.at("original").item(max_points - 1).item(0).int() != 99_990 {
    panic("its original is lost")
  }

  measured = shown.at("awaiting").item(1).at("spans").item(0).at("now")
  if measured.at("along").float() != 974.9 { panic("the second stroke is measured wrongly") }
}

fn main() {
  server = service.start()
  (hasan, ayse) = (join("hasan"), join("ayse"))
  sheet = start_sheet(hasan)
  correct_and_cut(hasan, ayse, sheet)
  service.stop(service.restart(server, ayse, sheet))
}
