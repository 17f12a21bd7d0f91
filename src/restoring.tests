// What tablets get after a backup has been put back.
import server/scenarios { kill, start }
import ./edits { Edit }
import ./main { with_server }
import ./polyline { Coordinate, Points }
import ./scenes { Device, back_up, correct, draw, erase, lesson_with_spans, refusal, start_lesson }
import ./uploads { Upload }

with scenarios

fn upright(x: Coordinate) -> Points { [(x, 0), (x, 900)] }

const erasure: Edit = erase([(1000, 450)], [:practice], 500)

test "after a restore, a lost revision's seal is refused and every other stays good" {
  with_server(() => {
    var (hasan, ayse, omer) = start_lesson()
    ayse.send([draw("a1", upright(0))])
    kept = ayse.download()
    backup = back_up()
    omer.send([draw("o1", upright(3000))])
    lost = ayse.download()

    backup.restore()
    var spare = Device { client: omer.client, sheet: omer.sheet, name: "spare" }
    spare.send([draw("o2", upright(1000))])
    expect lost.revision == 2 and ayse.peek().revision == 2
    for _ in 0..2 {
      before = ayse.peek()
      expect refusal(ayse.try_send([erasure])) == "409 unknown_revision" and ayse.peek() == before
      spare.send([erase([(9000, 0)])])
    }

    ayse.seen = kept.revision
    ayse.seal = kept.seal
    ayse.send([erasure])
    expect ayse.ink_on(:practice) == [[(0, 0), (0, 900)], [(1000, 0), (1000, 900)]]

    _ = (ayse.download(), hasan.download())
    hasan.send([correct("c1", "a1", upright(0))])
    expect hasan.close("c1").status() == 204
    kill()
    start([])
    upload = ayse.next_upload([erasure])
    expect ayse.post(upload).status() == 204 and ayse.ink_on(:practice) == [[(0, 0), (0, 900)]]
    after = ayse.peek()
    expect ayse.post(upload).status() == 204 and ayse.peek() == after
  })
}

test "a revision stays lost if the same work is done again, and returns with its own copy" {
  with_server(() => {
    var (hasan, ayse, omer) = lesson_with_spans()
    is_closing = each(true, false)
    work = if is_closing {
      hasan.client.new_request("POST", "{hasan.sheet}/corrections/c1/close", "")
    } else {
      omer.upload_request(omer.next_upload([draw("o1", upright(3000))]))
    }

    earlier = back_up()
    expect work.send().status() == 204
    _ = ayse.download()
    later = back_up()

    earlier.restore()
    expect work.send().status() == 204
      and refusal(ayse.try_send([erasure])) == "409 unknown_revision"
    later.restore()
    ayse.send([erasure])
  })
}

test "a tablet whose own upload was lost is told that its revision is unknown" {
  with_server(() => {
    var (_, ayse, _) = start_lesson()
    backup = back_up()
    ayse.send([draw("a1", upright(0))])
    _ = ayse.download()
    backup.restore()
    expect refusal(ayse.try_send([erasure])) == "409 unknown_revision"
  })
}

test "a seal is good only with its own sheet and revision, and may be left out" {
  with_server(() => {
    var (_, ayse, _) = start_lesson()
    var elsewhere = Device { ..ayse, sheet: scenes.start_sheet(ayse.client, []) }
    var seals: List<Text> = [ayse.peek().seal], others: List<Text> = ["", elsewhere.peek().seal]
    for x in 0..2 {
      ayse.send([draw("a{x}", upright(0))])
      elsewhere.send([draw("a{x}", upright(0))])
      seals.push(ayse.peek().seal)
      others.push(elsewhere.peek().seal)
    }

    for seen, own in seals {
      expect 1 <= own.size <= 64
      upload = Upload { ..ayse.next_upload([erasure]), seen }
      for seal in (seals + others).filter(it => it != own) {
        expect refusal(ayse.post(Upload { ..copy upload, seal })) == "409 unknown_revision"
      }

      expect ayse.post(Upload { ..copy upload, seal: own }).status() == 204
      expect ayse.post(Upload { ..upload, number: ayse.sent + 2 }).status() == 204
      ayse.sent += 2
    }
  })
}
