# Calligraphy Correction Sheet

An HTTP service where apprentices and a master share a sheet of pen strokes. Tablets upload the strokes, moves, erasures, clears and corrections that they made offline. The service cuts partly erased strokes, carries each correction with the pieces that are left, and measures its spans again in dots. It returns the layered sheet, with the corrections that await another attempt.

## Running it

    stet build
    tmp/main

It listens on `HOST`:`PORT` (127.0.0.1:8080), and saves its data in the folder `DATA` (data/). Sheets are also held in memory. The fullest one downloads as about 160 MB, so give the service at least 1 GB. If too many such downloads overlap, some get 429, 500, 503 or 507, and have to be tried again.

Its first start on data from before there were turns or seals saves those, so it may fail if the disk or the memory is full. Back up first, since the older build won't open the data afterward.

To back up, stop the service and copy `DATA`. **Stop the service before putting a backup back,** too, and replace the whole folder. Then tell the members: their tablets have to follow "After a restore", and **a password that was changed since the backup has to be changed again,** since the old one and its tokens come back.

**Set `INVITATION` before strangers can reach the service.** It's a secret phrase of 16 to 200 characters, which each new member has to send. Without it anyone may sign up, hold up the studio's uploads and fill its memory. Wrong tries aren't limited, so choose a phrase that can't be guessed. Setting or changing it leaves the accounts that exist.

Here's a lesson with no invitation set, from another terminal:

```sh
call() { curl -s "127.0.0.1:8080$2" -H "Authorization: Bearer $1" ${3:+--json "$3"}; }
field() { python3 -c "import json, sys; print(json.load(sys.stdin)['$1'])"; }
join() { curl -s 127.0.0.1:8080/join -d "name=$1&password=a+long+password" | field token; }

hasan=$(join hasan); ayse=$(join ayse)
sheet=/sheets/$(call $hasan /sheets '{"title": "Alif"}' | field id)
call $hasan $sheet/apprentices '{"name": "ayse"}'

# Ayşe writes an alif that's 9 dots tall.
call $ayse $sheet/uploads '{"tablet": "ipad", "number": 1, "seen": 0, "edits": [
  {"type": "draw", "id": "s1", "letter": "alif", "pen_width": 100, "points": [[0, 0], [0, 900]]}]}'

# Hasan has downloaded revision 1. He draws over it, and asks for 7 dots.
call $hasan $sheet/uploads '{"tablet": "desk", "number": 1, "seen": 1, "edits": [
  {"type": "correct", "id": "c1", "stroke": "s1", "note": "Too long",
   "marks": [{"pen_width": 30, "points": [[0, 0], [0, 700]]}],
   "spans": [{"part": {"from": 0, "to": 1}, "target": 7}]}]}'

# Meanwhile, still offline, she has moved it and rubbed out its tail.
call $ayse $sheet/uploads '{"tablet": "ipad", "number": 2, "seen": 0, "edits": [
  {"type": "move", "letter": "alif", "offset": [500, 0]},
  {"type": "erase", "points": [[500, 800]], "radius": 100, "layers": ["practice"]}]}'

call $ayse $sheet                                # The span now measures 7.00, and his mark has moved too.
call $hasan $sheet/corrections/c1/close '{}'
```

## Routes

| Route | What it does |
|-|-|
| `POST /join`, `POST /login` | Take a `name` and a `password`, and return a `token`. `POST /logout` ends it. If `INVITATION` is set, joining also takes that `invitation`, or gets 403 `not_invited` |
| `POST /password` | Takes the caller's `old_password` and a `new_password`, and returns a new `token`. It needs no invitation |
| `POST /sheets` | Starts a sheet with a `title`. The caller is its master |
| `GET /sheets` | The caller's sheets, newest first. Each has `waiting`, such as `{"master": 2, "apprentice": 5}`, which counts its open corrections by `turn` |
| `POST /sheets/:sheet/apprentices` | The master adds a member by `name` |
| `DELETE /sheets/:sheet/apprentices/:member` | The master dismisses an apprentice, or they leave |
| `POST /sheets/:sheet/uploads` | Takes a tablet's edits, and replies 204 |
| `GET /sheets/:sheet` | The `revision` and its `seal`, the caller's `last_uploads` and `room`, `people`, `letters`, `layers`, and the corrections `awaiting` an attempt |
| `GET /sheets/:sheet/corrections`, `…/corrections/:id` | Corrections, including closed ones |
| `GET /sheets/:sheet/corrections/:id/attempts` | Every attempt at one, erased or not, in order of arrival |
| `POST /sheets/:sheet/corrections/:id/close` | The master closes one, which raises the sheet's `revision` by 1 if it was open |

A list takes `?limit=` and `?from=`, which is the last page's `next`. A refusal has an `error` code and a `message`, and its `field` names the edit at fault.

### A lost tablet

Log in elsewhere and send `POST /password`. From then on the old password and all of your earlier tokens get 401, so your other tablets have to log in again. Your sheets, room and upload numbers stay.

A wrong `old_password` gets 403 `bad_password`, and repeated guesses wait or get 429. A `new_password` that joining would refuse gets the same 400 `bad_password`. Neither changes anything. If no reply comes, try logging in with the new password.

**A forgotten password can't be reset.**

### Uploads

`tablet` names the device, and no two of a member's devices may share a name. `number` counts its uploads to this sheet from 1. `seen` is the `revision` that the tablet had **downloaded** when the edits were made, so start a new upload after each download. Each edit is read against that revision and the tablet's own earlier edits.

Send that download's `seal` too, which is a text of 1 to 64 characters. If a restore lost that revision, or the seal isn't that revision's, the upload gets 409 `unknown_revision`. Otherwise a seal stays good for ever. It's optional, but **a tablet that sends no seal isn't protected:** after a restore, its eraser may take ink that it never showed.

A repeat does nothing. So after no reply or a 5xx, either of which may have saved the upload, send it again unchanged. Do the same after a 408 or a 429, and after logging in on a 401.

Any other 4xx saves nothing, and leaves the number free. Split an upload that gets 413 or 422, keeping its `seen` and `seal`, and number the later ones after its parts.

**A tablet either sends a refused `move` again, in its place in the order, or drops it with every edit that it made afterward.** That goes for every `move` in a refused upload, whichever edit was at fault, and for the edits in later uploads too. They were aimed at where the move put the letter, and the service can't tell, so without it they'd land on other ink. Send an upload only once the one before it has got 204, so that none is on its way when it's dropped.

An erasure gets 409 `too_many_pieces` if it would add more than 2,000 pieces in all, or leave a stroke in more than 200, whoever sends it. That can be because of cuts that its tablet never saw. Nothing is saved then either, so send the upload again without that edit, and use a `clear` or shorter drags in its place. The 2,000 are for each edit, so no erasure takes more than 10,020 of room.

| `type` | Fields (? is optional) | What it does |
|-|-|-|
| `draw` | `id`, `letter`, `pen_width`, `points`, `attempt_at`?, `parts`? | Adds a stroke to a letter, which it starts if it's new. An apprentice's goes on the layer `practice`, and the master's on `model`. `attempt_at` names the correction that it's an attempt at, and `parts` says where that correction's spans lie on it |
| `move` | `letter`, `offset` | Puts the letter at `offset` from where it was begun, with its corrections |
| `erase` | `points`, `radius`, `layers` | Drags an eraser along `points`, over the `layers` that were showing |
| `clear` | `letter`, `layers` | Wipes the letter's ink from `layers`, wherever it is by now and however it's been cut, and touches no other letter. The ink counts as erased. The letter stays, and can be moved, drawn in and cleared again |
| `correct` | `id`, `stroke`, `part`?, `note`?, `marks`?, `spans`? | The master corrects a stroke or a `part` of it. `marks` go on the layer `corrections`. Each span has a `part`, and a `target` in dots |
| `again` | `correction`, `note`? | The master asks for one more attempt, which answers those that his tablet had downloaded |

- Points are `[x, y]` in whole numbers, where the tablet showed them. Choose a fine unit, such as a hundredth of a millimeter.
- Like an eraser, a `clear` spares strokes and marks that its tablet hadn't downloaded or drawn, and an apprentice's passes over the master's ink. It's taken even if it wipes nothing. A letter that the tablet hasn't seen gets 409 `unknown_id`.
- A `clear` takes 20 of room however much it wipes. It still has to fit an upload's second of CPU time, which is enough for some 50,000 strokes. A letter with more gets 422, until some of it has been erased.
- Send one `move` for a whole drag, since each edit uses up some of the sheet's room.
- The tablet chooses ids, which have to be unique on the sheet. UUIDs will do.
- A part runs `from` one position `to` another along the stroke's original points: 0 is the first point, and 2.5 is halfway between the third and the fourth.
- Round a position to 6 decimal places, and a `target` to 2. More are refused.
- Ink that's shorter than a millionth of the way between two points may go with the erasures beside it.

### Room

A sheet's apprentices share room for 500,000 points, and each has 20,000 more of their own, which is used once the shared room runs out. A download's `room`, such as `{"shared": 0, "own": 19958}`, is what the caller can still use. The master has no shared room, and 500,000 of his own. An upload that needs more than the two together gets 409 `sheet_full`. Others may take the shared room at any time, so an offline tablet can count only on `own`. NOTES.md says how much each edit takes.

### Showing a download

A download's `last_uploads`, such as `{"ipad": 2}`, gives the number of the last upload that it holds from each of the caller's tablets. A tablet that isn't listed has none in it. For its next edits to land where its user sees them, a tablet has to:

1. Keep each upload until a download holds it, even after its 204. Stop showing an edit that it has dropped.
2. Start from the download, and lay over it, in order, just its uploads with a higher number and then its unsent edits.
   - Shift a stroke or a mark by as far as its letter has moved since it was drawn. Send its points unchanged.
   - Lay an erasure over as the parts of strokes that it took when it was made, and don't run the eraser again.
   - Lay a `clear` over as the strokes and marks that it wiped when it was made, by leaving out all their pieces. Don't clear the letter again, since any that the download has newly brought to it stay.
3. Ignore a download whose `revision` is lower than the one that it shows, except after a restore.

Don't go by which uploads were answered. One whose reply was lost may be in the download, with someone else's move after it, and one that was answered while the download was on its way may not be.

### After a restore

A backup has been put back if a tablet that keeps these rules gets `unknown_revision` or `out_of_order`, or asks for a new download and gets a lower `revision` than it showed when it asked. Then, for that sheet, it has to:

1. Send again each upload that it has kept, unchanged and in order, even those that got 204. Stop at the first that's refused.
2. Drop that one and every later edit. Never send them with another `seen` or `seal`, or with no seal, since they were aimed at a sheet that's gone. Its user can make them again.
3. Take a new `tablet` name, whose uploads count from 1, and start from a new download, whatever its `revision`.

Seals have two limits. A seal covers a download, and not the tablet's own later uploads, which is why it takes a new name. And a seal is refused in a copy of the data where a build without seals has since erased ink of its revision.

### Corrections

A correction comes with the `pieces` that are left of its part, whether that `ink` is `whole`, `cut` or `erased`, the `original` stroke, its `marks` and its `attempts`. Each span has its measure as `drawn` and `now`, which is null once its ink is gone. A dot is the width of the corrected stroke's pen. `straight` is the distance from the span's first ink to its last, and `along` is the length of the ink itself.

Its `turn` is `nobody` once it's closed. Until then it's `master` while any attempt is unanswered, even an erased one, and otherwise `apprentice`.

### Attempts

A correction's own `attempts` has just the ids of those with ink. Its list of attempts has them all, each with its `id`, `author`, `letter` and `pen_width`, and with `ink`, `pieces` and `original` as for a correction of the whole stroke.

An attempt has one of its own `spans` for each of the correction's, with the same `target`. Its `part`, `drawn` and `now` are on the attempt, in dots of the attempt's pen. `off` is `drawn` minus `target`, both `straight` and `along`.

**Without `parts`, where a span lies on the attempt is a guess.** Each end is put at the same share of the attempt's length as it had of the corrected stroke's. If either stroke has no length, or the part comes out empty, then `part`, `drawn`, `now` and `off` are null.

The guess suits a span of the whole stroke, or an attempt with the same proportions. Send `parts` whenever the tablet knows better: when the attempt was drawn in the other direction or from another starting place, or when one part of it was made longer or shorter against the rest, as a correction often asks. Give one part for each span, in order. Another count, or `parts` without `attempt_at`, gets 400 `wrong_parts`, and a part past the stroke's end gets 400 `off_stroke`.

An attempt is `answered` once the master sends `again` for its correction with a `seen` that includes it, even if it was erased by then. Reading the list doesn't count as downloading, since it has no `revision`. A correction's `replies` has the note of each `again` in order of arrival, with "" for none.

## What's proved, and what's tested

The proofs are about requests that don't panic, or run out of time or memory, so even a valid upload can get 413 or 422. They assume that the store works as documented. For an upload with no seal, they assume that the data hasn't been put back to an older copy since its tablet downloaded it.

Proved of every route, and also checked at each save (src/state_rules.stet):
- An apprentice never adds to, erases or reshapes the master's ink, and never moves a model letter. Moving a practice letter does move the marks on it.
- Only the master makes or closes a correction, or changes who else is on the sheet. Only those on a sheet change it.
- No stroke or correction is ever removed. A stroke can only lose ink. A correction starts open and can only be closed, once and for good.
- No letter is removed, and no saved move is rewritten. The revision never goes back, and each new letter, move, stroke and correction carries its real author and the sheet's new revision.
- A new mark joins the letter that it corrects, and any other stroke joins a letter on its own layer.
- An upload that was taken is never forgotten, and is recorded only for its sender.
- Nobody uses up another's own room, and own room is never refilled.
- Closing a correction brings a new revision. That it rises by just 1 is only tested.
- Each new revision has a seal, and no seal is ever changed or removed.
- Only the master replies. A reply is never changed or removed, and answers no attempt that arrives after it.
- The saved record of whose turn it is stays right whenever a correction is made, attempted, replied to or closed. Adding those records up as `waiting`, and making them for older data, are only tested.

Proved of signing up (src/accounts.stet and src/main.stet):
- Only `POST /join` makes an account, and if the service has a phrase, only after reading exactly that phrase from the request. Reading `INVITATION`, and keeping it out of replies and logs, are only tested.

Proved of an upload that's taken (`accept` in src/uploads.stet):
- Its erasers take from a stroke exactly the ink that they passed over, if the tablet had downloaded or drawn it by then, the erasure named its layer, and the sender may erase it. It's cut where the tablet showed it, going by `seen` and the tablet's own moves, including earlier ones in that upload. Which places lie under an eraser is only tested.
- Its clears take all the ink of their letters on the same terms, wherever those letters are and however they were cut. A stroke loses no ink but to its erasers and clears.
- Unless it has an erasure, every stroke in a letter that it doesn't clear is just as it was.
- Each of its strokes, corrections and marks is saved as it was sent, against where the tablet showed the letter. It adds no other ink. Each letter ends where its last move put it.
- If it has only moves, each piece, mark and original in the download before it is in the download after it, moved just as far as its letter. Each awaiting correction still awaits, with the same measurements (src/moving.stet).
- Each `again` is saved with its note, and answers all of its correction's attempts up to the upload's `seen`. No other attempt is answered, and no answer is taken back.
- If it has a seal, that's the one saved for its `seen`. A new upload with any other gets `unknown_revision`. That a restore never leads to the same seal for a different revision is only tested.
- Sending its number again changes nothing, and is accepted exactly when the upload has the same hash as the first time. That different edits have different hashes is only tested.
- It never overdraws its sender's room, and takes from their own only once the shared room is gone. If it has only draws, moves, clears and replies, it takes exactly what they cost. No erasure takes more than 10,020. Just what an erasure or a correction costs is only tested.

These trust the tablet to report `seen` and `layers` truly, and to show a download and treat a refused `move` as described above.

Proved of what's accepted:
- A draw, a move, a clear, a correction or a reply passes its own checks exactly when it's valid (src/effects.stet). That means that its sender may make it, its tablet has seen what it refers to, its new id is free, and its parts fit the stroke and the spans. A correction also has to be within the sheet's 1,000. A clear only needs its tablet to have seen its letter.
- A tablet's next upload is taken if it's all valid moves, any seal is right, and its sender has room. That other valid uploads are taken is only tested.
- An upload of draws, moves, clears and replies that fits its sender's room is never refused as `sheet_full`. For one with an erasure or a correction, that's only tested.

Proved of a download (src/faithful.stet), before it's written as JSON:
- The layers have every stroke with ink and no other, each where its letter is now. `letters` has every letter with that offset. `awaiting` has every open correction and no other.
- Anyone on the sheet can fetch any of its corrections by id. Each comes with every point of its original stroke, however much was erased, and with the pieces and marks that are left. Its `ink` agrees with those pieces.
- Each span has the part and target that the master gave. Its `now` is measured on just the ink that's left of it, with the stroke's own pen.
- A correction's `turn` is as described above, going by all of its attempts, with or without ink.
- `seal` is the one saved for its `revision`.
- `last_uploads` has the highest number taken from each of the caller's tablets, and `room` is what the caller has left.
- Someone who isn't on a sheet gets the same 404 from its four GET routes, whatever it holds and whether or not it exists (src/privacy.stet). That says nothing of timing.

Proved of the list of attempts (src/attempts.stet), before it's written as JSON:
- Anyone on the sheet can fetch it for any of the sheet's corrections.
- An attempt is shown with every point of its original, where its letter is now, and with the pieces that are left. Its `ink` agrees with those pieces.
- It's `answered` exactly when a reply to the correction has a `seen` that includes it.
- It has a span for each of the correction's, with that target, and with its tablet's part if `parts` were sent. `drawn` is measured on all of the part and `now` on what's left, with the attempt's own pen, and `off` is `drawn` minus `target`.
- Its spans don't depend on where a letter is, and erasing it changes only their `now`.

Only tested:
- Where an eraser cuts, against a plain distance test. That erasures which meet leave nothing between them, against exact arithmetic. The points along a piece, and the measures' values.
- That everyone on a sheet can download it and list its corrections. The proofs say what a download holds, and not that it's given.
- That the list of attempts has all of its correction's and no others, in order, and goes by that correction's spans and replies.
- The guess at where an attempt's spans lie, against exact arithmetic.
- That data from before there were turns opens, with its attempts measured, its uploads still known, its letters ready to clear and its seal the same after a restore (test/upgrade.stet).
- That tablets which follow "Showing a download", "After a restore" and the rule for a refused `move` agree with the service, against a model of four that go offline, lose uploads and replies, have any upload refused, get downloads late, and see a backup put back.
- That a new password ends every earlier token on every route, even in a request that was held open, and through crashes and a racing login. That guesses are slowed, and which passwords are refused.
- That each route passes on the real caller and what they sent.
- That an upload is saved whole through crashes, disk faults and races.
- That outsiders learn nothing from the other routes.
- The rest of a download, such as its people, a correction's `attempts` and `replies`, and the `drawn` of a correction's own spans. The pages of a list.
- The limits on size, such as a member's 10,000 sheets and a sheet's 200 people. The scripts in test/ send the largest strokes, uploads, erasures and clears to the built server, and download a sheet that 200 people have filled.
- That wholly erased strokes and a letter's past moves add little to the work of each draw, erasure, clear or correction (src/effort.tests).
