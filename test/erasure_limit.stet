// Expects the built server to refuse the erasures that would add the most pieces, within an
// upload's limit on CPU time.
import web
import ./edits { clear, draw, erase }
import ./service { Upload, download, join, start_sheet, try_upload, upload }

// Ayşe draws zigzags on one spot. Hasan's drag through them is refused, and his clear is taken.
fn erase_zigzags(hasan: web.Client, ayse: web.Client, count: Size, points: Size) {
  sheet = start_sheet(hasan)
  zigzag = List.filled_by(points, i => (i * 100, i % 2 * 1000))
  for i in 0..count {
    upload(ayse, sheet, i + 1, 0, [draw("z{i}", "zigzags", zigzag)])
  }

  drag = erase([(-100, 500), (1_000_000, 500)], 10)
  refusal = try_upload(hasan, sheet, Upload { tablet: "t", number: 1, seen: count, edits: [drag] })
  if refusal != "too_many_pieces" { panic("the drag got {refusal}") }
  upload(hasan, sheet, 1, count, [clear("zigzags")])
  if not download(hasan, sheet).contains(`"own":499960`) { panic("it should take 40") }
}

fn main() {
  server = service.start()
  (hasan, ayse) = (join("hasan"), join("ayse"))
  erase_zigzags(hasan, ayse, count: 500, points: 200)
  erase_zigzags(hasan, ayse, count: 49, points: 10_000)
  service.stop(server)
}
