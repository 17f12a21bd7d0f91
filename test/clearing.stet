// Expects the built server to take the largest clears within an upload's limit on CPU time.
import json
import web
import ./edits { clear, draw, max_edits, row_of_points }
import ./service { download, join, start_sheet, upload }

// Beside her letters be and alif, Ayşe writes 1,500 more. Hasan clears 1,000 of them in one upload.
fn clear_the_most_letters(hasan: web.Client, ayse: web.Client) {
  sheet = start_sheet(hasan)
  upload(ayse, sheet, 1, 0, [
    draw("body", "be", [(600, 0), (600, 150), (0, 150)]),
    draw("dot", "be", [(300, 300)]),
    draw("a1", "alif", [(300, -300), (300, 600)]),
  ])

  slant = List.filled_by(300, i => (i * 10, i * 10))
  for batch in 0..15 {
    letters = List.filled_by(100, i => draw("s{batch * 100 + i}", "l{batch * 100 + i}", slant))
    upload(ayse, sheet, batch + 2, 0, letters)
  }

  upload(hasan, sheet, 1, 16, List.filled_by(max_edits, i => clear("l{i}")))
  shown = download(hasan, sheet)
  if not shown.contains(`"room":{"shared":0,"own":479980}`) { panic("it should take 20,020") }

  var left = Map<Text, F64>()
  for stroke in json.parse(shown).at("layers").item(0).at("strokes").items() {
    piece = stroke.at("pieces").item(0)
    left[stroke.at("id").text()] = piece.at("to").float() - piece.at("from").float()
  }

  var whole = Map<Text, F64>.of_pairs([("body", 2.0), ("dot", 1.0), ("a1", 1.0)])
  for i in 1_000..1_500 { whole["s{i}"] = 299.0 }
  if left != whole { panic("just the other letters should be left, and whole") }
}

// Ayşe spends nearly all the room that she can on one letter, and clears it over and over.
fn clear_the_longest_letter(hasan: web.Client, ayse: web.Client) {
  sheet = start_sheet(hasan)
  for row in 0..49 {
    upload(ayse, sheet, row + 1, 0, [draw("s{row}", "be", row_of_points(row))])
  }

  upload(ayse, sheet, 50, 0, List.filled(max_edits, clear("be")))
  if download(ayse, sheet).contains("pieces") { panic("ink is left") }
}

fn main() {
  server = service.start()
  (hasan, ayse) = (join("hasan"), join("ayse"))
  clear_the_most_letters(hasan, ayse)
  clear_the_longest_letter(hasan, ayse)
  service.stop(server)
}
