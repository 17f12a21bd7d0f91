// Expects a sheet with a long past to take ordinary uploads within their limit on CPU time.
import web
import ./edits { draw, erase, move }
import ./service { download, join, start_sheet, upload }

// A spot has been written on and rubbed out 600 times. Then 30 more tries arrive in one upload.
fn practice_on_one_spot(api: web.Client) {
  sheet = start_sheet(api)
  slant = List.filled_by(300, i => (i * 10, i * 10))
  scrub = erase(List.filled_by(1_200, i => ((i % 60 - 30).abs() * 110 - 150, i * 3 - 300)), 150)
  for batch in 0..24 {
    tries = List.filled_by(25, i => draw("s{batch}-{i}", "s{batch}-{i}", slant))
    upload(api, sheet, batch + 1, 0, tries + [copy scrub])
  }

  tries = List.filled_by(60, i => if i % 2 == 0 { draw("t{i}", "t{i}", slant) } else { scrub })
  upload(api, sheet, 25, 0, tries)
  if download(api, sheet).contains("pieces") { panic("ink is left") }
}

// An apprentice has moved a letter of 300 strokes 2,000 times. Then the master cuts each stroke.
fn erase_a_much_moved_letter(hasan: web.Client, ayse: web.Client) {
  sheet = start_sheet(hasan)
  slants =
    List.filled_by(300, i => draw("s{i}", "hatch", [(i * 200, 0), (i * 200 + 200_000, 200_000)]))
  upload(ayse, sheet, 1, 0, slants)
  for number in 2..=2_001 { upload(ayse, sheet, number, 0, [move("hatch", (0, 0))]) }

  upload(hasan, sheet, 1, 1, List.filled_by(300, i => erase([(i * 200 + 100_000, 100_000)])))
  if download(hasan, sheet).count(`"points"`) != 600 {
    panic("each stroke should be in two pieces")
  }
}

fn main() {
  server = service.start()
  (hasan, ayse) = (join("hasan"), join("ayse"))
  practice_on_one_spot(hasan)
  erase_a_much_moved_letter(hasan, ayse)
  service.stop(server)
}
