// What tablets get after a backup has been put back.
import server/scenarios { Reply }
import ./edits { Edit }
import ./main { with_server }
import ./polyline { Coordinate, Points }
import ./scenes { Device, back_up, draw, erase, start_lesson }

with scenarios

fn upright(x: Coordinate) -> Points { [(x, 0), (x, 900)] }

const erasure: Edit = erase([(1000, 450)], [:practice], 500)

fn is_unknown(reply: Reply) -> Bool {
  reply.status() == 409 and reply.text_at("error") == "unknown_revision"
}

test "an erasure that was made on a lost revision is refused, however far the sheet has gone" {
  with_server(() => {
    var (_, ayse, omer) = start_lesson()
    ayse.send([draw("a1", upright(0))])
    backup = back_up()
    omer.send([draw("o1", upright(3000))])
    lost = ayse.download()

    backup.restore()
    var spare = Device { client: omer.client, sheet: omer.sheet, name: "spare" }
    spare.send([draw("o2", upright(1000))])
    expect lost.revision == 2 and ayse.peek().revision == 2
    for _ in 0..2 {
      before = ayse.peek()
      expect is_unknown(ayse.try_send([erasure])) and ayse.peek() == before
      spare.send([erase([(9000, 0)])])
    }

    expect ayse.ink_on(:practice) == [[(0, 0), (0, 900)], [(1000, 0), (1000, 900)]]
  })
}
