// Helpers for the tests that run the real server on a simulated network, disk and clock.
import json
import server/scenarios { Call, Reply, TestClient, anonymous, as_user }
import ./attempts { AttemptList }
import ./drawing { Id, Layer, Note, Offset, Revision, Span }
import ./edits { Again, Clear, Correct, Draw, Edit, Erase, Mark, Move }
import ./eraser { Radius }
import ./ink { Position, Stretch }
import ./polyline { Points }
import ./uploads { Edits, Upload }
import ./views { CorrectionView, SheetView }

pub fn sign_up(name: Str) -> TestClient { enter("/join", name) }

pub fn log_in(name: Str) -> TestClient { enter("/login", name) }

fn enter(path: Str, name: Str) -> TestClient {
  as_user(name).with_login(anonymous().post(path, "name={name}&password={name}+password", :form))
}

pub fn password_change(member: TestClient, was: Str, now: Str) -> Call {
  body = json.object().put("old_password", was).put("new_password", now).finish()
  member.new_request("POST", "/password", body)
}

// The status and the code, such as "409 sheet_full".
pub fn refusal(reply: Reply) -> Text { "{reply.status()} {reply.text_at("error")}" }

// Returns the new sheet's path.
pub fn start_sheet(master: TestClient, apprentices: [Text], title: Str = "Alif") -> Text {
  id = master.post("/sheets", json.object().put("title", title).finish()).text_at("id")
  for name in apprentices { expect seat(master, "/sheets/{id}", name).status() == 201 }
  "/sheets/{id}"
}

pub fn seat(master: TestClient, sheet: Str, name: Str) -> Reply {
  master.post("{sheet}/apprentices", json.object().put("name", name).finish())
}

// A tablet. It's offline between its calls of `download`.
pub data Device {
  client: TestClient,
  sheet: Text,
  name: Id = "tablet",
  seen: Revision = 0,
  seal: Text? = none,
  sent: Size = 0,
}

// The sheet as it is now. The tablet stays offline.
pub fn Device.peek(self) -> SheetView {
  json.try_decode<SheetView>(@client.get(@sheet).body) else panic("the reply isn't a sheet")
}

pub fn Device.download(edit self) -> SheetView {
  view = @peek()
  @seen = view.revision
  @seal = view.seal
  view
}

pub fn Device.next_upload(self, changes: Edits) -> Upload {
  Upload { tablet: @name, number: @sent + 1, seen: @seen, seal: @seal, edits: changes }
}

pub fn Device.upload_request(self, upload: Upload) -> Call {
  @client.new_request("POST", "{@sheet}/uploads", json.encode(upload))
}

pub fn Device.post(self, upload: Upload) -> Reply { @upload_request(upload).send() }

pub fn Device.try_send(edit self, changes: Edits) -> Reply {
  reply = @post(@next_upload(changes))
  if reply.status() == 204 { @sent += 1 }
  reply
}

pub fn Device.send(edit self, changes: Edits) { expect @try_send(changes).status() == 204 }

// After a refusal, a tablet drops some of the refused edits. Returns which of its `unsaved` edits,
// from the refused ones on, README.md then has it send.
pub fn still_to_send(unsaved: [Edit], dropped: [Int]) -> List<Int> {
  var kept = List<Int>()
  for index, change in unsaved {
    if not dropped.has(index) { kept.push(index) } else if change is :move(_) { break }
  }

  kept
}

// Uses up a multiple of 20 quickly, by erasures that take no ink.
pub fn Device.waste_room(edit self, amount: Size) {
  for items in List.filled(amount / 20, erase([(0, 0)], layers: [])).chunks(1_000) {
    @send(copy items[1..])  // The upload itself counts as one.
  }
}

// The points of each piece of ink on a layer.
pub fn Device.ink_on(self, layer: Layer) -> List<List<(Int, Int)>> {
  shown = @peek().layers.first_where(each => each.name == layer) else panic("every layer is sent")
  shown.strokes.flat_map(stroke => stroke.pieces.map(piece => piece.points))
}

pub fn Device.correction(self, id: Str) -> CorrectionView {
  json.decode<CorrectionView>(@client.get("{@sheet}/corrections/{id}").body)
}

pub fn Device.get_attempts(self, correction: Str, query: Str = "") -> Reply {
  @client.get("{@sheet}/corrections/{correction}/attempts{query}")
}

pub fn Device.attempts(self, correction: Str, query: Str = "") -> AttemptList {
  json.decode<AttemptList>(@get_attempts(correction, query).body)
}

// How many corrections wait for the master and for an apprentice, going by the list of sheets.
pub fn Device.waiting(self) -> (Int, Int) {
  listed = @client.get("/sheets")
  var index = 0
  while @sheet != "/sheets/{listed.text_at("sheets.{index}.id")}" { index += 1 }
  (
    listed.int_at("sheets.{index}.waiting.master"),
    listed.int_at("sheets.{index}.waiting.apprentice"),
  )
}

// The path that dismisses them.
pub fn Device.seat_of(self, name: Str) -> Text {
  person = @peek().people.first_where(it => it.name == name) else panic("they aren't on the sheet")
  "{@sheet}/apprentices/{person.id}"
}

pub fn Device.close(self, id: Str) -> Reply { @client.post("{@sheet}/corrections/{id}/close", "") }

// The tablets of Hasan, who is the master of a new sheet, and of his apprentices Ayşe and Ömer.
pub fn start_lesson() -> (Device, Device, Device) {
  (hasan, ayse, omer) = (sign_up("hasan"), sign_up("ayse"), sign_up("omer"))
  sheet = start_sheet(hasan, ["ayse", "omer"])
  (Device { client: hasan, sheet }, Device { client: ayse, sheet }, Device { client: omer, sheet })
}

// Ayşe's stroke s1 is 9 dots tall. Hasan's correction c1 asks for 7, and for 3 in its second half.
// Everyone has downloaded both.
pub fn lesson_with_spans() -> (Device, Device, Device) {
  var (hasan, ayse, omer) = start_lesson()
  ayse.send([draw("s1", [(0, 0), (0, 900)])])
  _ = hasan.download()
  spans: List<Span> = [
    Span { part: stretch(0, 1), target: 7 },
    Span { part: stretch(0.5, 1), target: 3 },
  ]
  hasan.send([:correct(Correct { id: "c1", stroke: "s1", spans })])
  _ = (hasan.download(), ayse.download(), omer.download())
  (hasan, ayse, omer)
}

pub fn stretch(from: Position, to: Position) -> Stretch { Stretch { from, to } }

// A stroke with a pen that's 100 wide, in a letter of the same id unless another is given.
pub fn draw(id: Id, points: Points, letter: Id? = none) -> Edit {
  :draw(Draw { id, letter: letter else id, pen_width: 100, points })
}

pub fn move(letter: Id, offset: Offset) -> Edit { :move(Move { letter, offset }) }

pub fn erase(points: Points, layers: [Layer] = Layer.all, radius: Radius = 100) -> Edit {
  :erase(Erase { points, radius, layers: copy layers })
}

pub fn clear(letter: Id, layers: [Layer] = Layer.all) -> Edit {
  :clear(Clear { letter, layers: copy layers })
}

// A correction of a whole stroke, with one mark.
pub fn correct(id: Id, stroke: Id, mark: Points) -> Edit {
  :correct(Correct { id, stroke, note: "Too long", marks: [Mark { pen_width: 30, points: mark }] })
}

pub fn attempt(id: Id, at: Id, points: Points, parts: List<Stretch>? = none) -> Edit {
  :draw(Draw { id, letter: id, pen_width: 100, points, attempt_at: at, parts })
}

pub fn again(correction: Id, note: Note = "") -> Edit { :again(Again { correction, note }) }

pub data Backup { files: Map<Text, List<u8>> }

// Stops the service, copies its data and starts it again.
pub fn back_up() -> Backup {
  scenarios.send_sigterm()
  files = scenarios.main_host().edit_disk(disk => copy disk.files)
  scenarios.start([])
  Backup { files }
}

pub fn Backup.restore(self) {
  scenarios.send_sigterm()
  scenarios.main_host().edit_disk(disk => { disk.files = @files })
  scenarios.start([])
}
