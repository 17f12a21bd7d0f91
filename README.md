# Calligraphy Correction Sheet

This is an HTTP service on which a calligraphy master corrects the practice sheets of apprentices. They all write on tablets, which may be offline for a long time. The master draws over a stroke, and marks how long its parts should be in dots, where a dot is the width of the pen. The service keeps each correction attached to its stroke, however that is later moved or erased, and measures what is left. A correction awaits another attempt until the master closes it.

Start with the lesson below, and with [what is proved](#what-is-proved-and-what-is-only-tested). The last two sections are [for a tablet's programmer](#for-a-tablets-programmer) and [for an operator](#for-an-operator). NOTES.md has the finer rules and limits.

On this page, a *response* is what an HTTP request gets back. A *reply* is always the master's request for one more attempt, which his tablet sends as an `again`.

## Running a lesson

Build the service and start it:

    stet build
    tmp/main

Then run this in another terminal. It needs curl and Python 3, and a service that Hasan and Ayşe haven't joined yet.

```sh
url=http://127.0.0.1:8080
get() { curl -s "$url$2" -H "Authorization: Bearer $1"; }
post() { curl -s "$url$2" -H "Authorization: Bearer $1" -H "Content-Type: application/json" -d "$3"; }
pick() { python3 -c "import json, sys; print(json.load(sys.stdin)$1)"; }
join() { curl -s "$url/join" -d "name=$1&password=a+long+password" | pick "['token']"; }

# Hasan starts a sheet, which makes him its master, and adds Ayşe.
hasan=$(join hasan); ayse=$(join ayse)
sheet=/sheets/$(post $hasan /sheets '{"title": "Alif"}' | pick "['id']")
post $hasan $sheet/apprentices '{"name": "ayse"}' | pick "['role']"

# Ayşe writes an alif that is 9 dots tall.
post $ayse $sheet/uploads '{"tablet": "ipad", "number": 1, "seen": 0, "edits": [
  {"type": "draw", "id": "s1", "letter": "alif", "pen_width": 100, "points": [[0, 0], [0, 900]]}]}'

# Hasan has downloaded revision 1. He draws over her stroke, and asks for 7 dots.
post $hasan $sheet/uploads '{"tablet": "desk", "number": 1, "seen": 1, "edits": [
  {"type": "correct", "id": "c1", "stroke": "s1", "note": "Too long",
   "marks": [{"pen_width": 30, "points": [[0, 0], [0, 700]]}],
   "spans": [{"part": {"from": 0, "to": 1}, "target": 7}]}]}'

# Meanwhile, still offline, she has moved the letter and rubbed out its tail.
post $ayse $sheet/uploads '{"tablet": "ipad", "number": 2, "seen": 0, "edits": [
  {"type": "move", "letter": "alif", "offset": [500, 0]},
  {"type": "erase", "points": [[500, 800]], "radius": 100, "layers": ["practice"]}]}'

# The span now measures 7 dots, and his mark has moved with her letter.
get $ayse $sheet | pick "['awaiting'][0]['spans'][0]['now']"
get $ayse $sheet | pick "['awaiting'][0]['marks'][0]['pieces'][0]['points']"

# He closes the correction, so nothing awaits an attempt.
post $hasan $sheet/corrections/c1/close '{}'
get $ayse $sheet | pick "['awaiting']"
```

It prints:

    apprentice
    {'straight': 7.0, 'along': 7.0}
    [[500, 0], [500, 700]]
    []

## What is proved, and what is only tested

`stet prove --thorough` checks the proofs, and `stet test --thorough --scripts` runs the tests.

The proofs assume that the store works as documented, and that tablets keep [their duties](#a-tablets-duties). For an upload with no seal, they assume that no backup was put back since its download. They don't cover a request that panics or runs out of time or memory, so even a valid upload can get 413 or 422.

**No route can break these rules,** which are also checked at each save (src/state_rules.stet):
- Only those on a sheet change it. Only the master changes who else is on it, makes or closes a correction, or replies.
- An apprentice never changes the master's ink or moves a model letter. A mark joins the letter that it corrects, and so moves with it.
- No letter, move, stroke, correction, reply, seal or record of an upload is ever removed. A stroke can only lose ink, and a correction can only be closed, once.
- The revision never goes back. New work and each closing bring a new revision with a seal, and new work carries its real author.
- Nobody uses up another's own room, and own room is never refilled.
- The saved record of whose turn it is keeps up with each change.

**These are proved of an upload** (src/promises.stet):
- Once it is taken, its erasers have taken exactly the ink that they passed over, where the tablet showed it. Its clears have taken their letters' ink, wherever that is. Both take only ink that the tablet had, on the layers named, which the sender may erase. No other ink is lost.
- Its strokes, corrections, marks and replies are saved as they were sent, and each letter ends where its last move put it.
- If it has only moves, they carry each piece, mark and original along, and change no measurement (src/moving.stet).
- Each reply answers just the attempts at its correction that the master's tablet had downloaded.
- Sending its number again changes nothing, and succeeds exactly when the upload has the same hash. A new upload with a wrong seal gets `unknown_revision`.
- It never overdraws its sender's room, and uses the shared room first. No erasure takes more than 10,020. An upload without erasures or corrections takes exactly its cost, and never gets `sheet_full` if that fits.
- Each edit but an erasure passes its own checks exactly when it is valid (src/effects.stet). A tablet's next upload is taken if it is all valid moves, its `seen` and any seal are right, and its sender has room.

**These are proved of what a member is shown,** before it is written as JSON (src/faithful.stet and src/attempts.stet):
- A download has every letter, every stroke with ink and every open correction, and no others, each where its letter is now. Its `seal`, `last_uploads` and `room` are true.
- Anyone on a sheet can fetch any of its corrections, and its list of attempts. A correction or an attempt comes with all of its original stroke, and with the pieces that are left.
- A span's `now` is measured on just the ink that is left, with the stroke's own pen. Neither moving nor erasing an attempt changes its `drawn` or `off`.
- A correction's `turn` is right, and so is an attempt's `answered`.
- Someone who isn't on a sheet gets the same 404 from its four GET routes, whether or not it exists (src/privacy.stet). That says nothing of timing.

It is also proved that only `POST /join` makes an account, and only after it has read the invitation, if one is required.

**The rest is only tested:**
- Geometry is tested against plain or exact arithmetic. That covers which places lie under an eraser, that erasures which meet leave no speck, the values of measures, and the guess at an attempt's spans.
- Tablets that keep their duties agree with the service. This is tested against a model of four that go offline, lose messages, have uploads refused and see backups put back.
- Valid uploads of every kind are taken, and an erasure or a correction costs what NOTES.md says. Different uploads have different hashes, and a restore never gives one seal to two different revisions.
- Each upload is saved whole through crashes, disk faults and races.
- A new password ends every earlier token, guesses at it are slowed, and the invitation is read from its setting and never shown.
- Each route passes on its real caller and input. Members get their downloads and lists, and outsiders learn nothing from the other routes.
- The other fields are right, such as `people`, `waiting`, `replies` and a correction's own `drawn`. A list has all of its items in order, and shows attempts against their own correction's spans and replies.
- Data from an older build opens, and keeps its seals.
- The limits on size hold, and a sheet's long past adds little work to an edit. The scripts in test/ send the largest requests to the built service.

## For a tablet's programmer

### Routes

Send the token as `Authorization: Bearer`. A refusal has an `error` code and a `message`, and its `field` names the edit at fault. A list takes a `limit` of 1 to 200, and a `from`, which is the last page's `next`.

| Route | What it does |
|-|-|
| `POST /join`, `POST /login` | They take a `name` and a `password`, and return a `token`. Joining also takes the `invitation` if the service has one, or gets 403 `not_invited`. |
| `POST /logout` | It ends that one token. |
| `POST /password` | It takes the `old_password` and a `new_password`, and returns a new `token`. |
| `POST /sheets` | It starts a sheet with a `title`. The caller is its master. |
| `GET /sheets` | It lists the caller's sheets, newest first. Each one's `waiting`, such as `{"master": 2, "apprentice": 5}`, counts its open corrections by `turn`. |
| `POST /sheets/:sheet/apprentices` | The master adds a member by `name`. |
| `DELETE /sheets/:sheet/apprentices/:member` | The master dismisses an apprentice, or they leave. |
| `POST /sheets/:sheet/uploads` | It takes a tablet's edits, and responds with 204. |
| `GET /sheets/:sheet` | It downloads the sheet. |
| `GET /sheets/:sheet/corrections`, `…/corrections/:id` | They show corrections, including closed ones. |
| `GET /sheets/:sheet/corrections/:id/attempts` | It lists every attempt at one, erased or not, in order of arrival. |
| `POST /sheets/:sheet/corrections/:id/close` | The master closes one, which raises the `revision` by 1 if it was open. |

**If a tablet is lost,** its owner logs in elsewhere and sends `POST /password`, which needs no invitation. The old password and all earlier tokens then get 401, and their sheets, room and upload numbers stay. A wrong `old_password` gets 403 `bad_password`, and repeated guesses wait or get 429. A `new_password` that joining would refuse gets 400 `bad_password`. Neither changes anything. If no response comes, try logging in with the new password. A forgotten password can't be reset.

### Uploads

An upload has a `tablet`, a `number`, `seen`, a `seal` and its `edits`. Each edit is read against the revision `seen` and the tablet's own earlier edits.

| `type` | Fields (? is optional) | What it does |
|-|-|-|
| `draw` | `id`, `letter`, `pen_width`, `points`, `attempt_at`?, `parts`? | It adds a stroke to a letter, which may be new. An apprentice's goes on the layer `practice`, and the master's on `model`. `attempt_at` names the correction that it attempts. |
| `move` | `letter`, `offset` | It puts the letter at `offset` from where it was begun, with its corrections. Send one for a whole drag, since each takes room. |
| `erase` | `points`, `radius`, `layers` | It drags an eraser along `points`, over the `layers` that were showing. |
| `clear` | `letter`, `layers` | It erases all of the letter's ink from `layers`, wherever that is by now. The letter stays, and can be used again. |
| `correct` | `id`, `stroke`, `part`?, `note`?, `marks`?, `spans`? | The master corrects a stroke, or a `part` of it. `marks` go on the layer `corrections`. Each span has a `part`, and a `target` in dots. |
| `again` | `correction`, `note`? | The master replies, asking for one more attempt. |

- Points are `[x, y]` in whole numbers, where the tablet showed them. Choose a fine unit, such as a hundredth of a millimeter.
- A part runs `from` one position `to` another along the stroke's original points. 0 is the first point, and 2.5 is halfway between the third and the fourth.
- A position has at most 6 decimal places, and a `target` has 2. So ink that is shorter than a millionth of the way between two points may go with the erasures beside it.
- An eraser or a `clear` spares the ink that its tablet hadn't downloaded or drawn, and an apprentice's passes over the master's ink. A `clear` is taken even if it wipes nothing, but gets 409 `unknown_id` if its tablet hasn't seen the letter.
- A sheet's apprentices share room for 500,000 points, and each then has 20,000 of their own. The master has no shared room, and 500,000 of his own. Others may take the shared room at any time, so an offline tablet can count only on its own.

### Downloads

A download has the sheet's `revision` and `seal`, the caller's `last_uploads` and `room`, its `people`, `letters` and `layers`, and the corrections `awaiting` an attempt.

- `last_uploads`, such as `{"ipad": 2}`, is the last upload that it holds from each of the caller's tablets. It holds none from a tablet that isn't listed.
- `room`, such as `{"shared": 0, "own": 19958}`, is what the caller can still use.
- A layer lists its strokes by id, and not in the order drawn.
- A leaver's strokes keep their `author`, but `people` no longer names them.

A correction has the `pieces` that are left of its part, whether that `ink` is `whole`, `cut` or `erased`, the `original` stroke, its `marks`, and the ids of its `attempts` that have ink. Each span has its measure as `drawn` and `now`, which is null once its ink is gone. `straight` is the distance from its first ink to its last, and `along` is the length of the ink itself.

A correction's `turn` is `nobody` once it is closed. Until then it is `master` while any attempt is unanswered, even an erased one or a leaver's, and otherwise `apprentice`. An attempt is `answered` for good once the master replies with a `seen` that includes it. Reading the list of attempts doesn't count as downloading. `replies` has the note of each reply in order of arrival, with "" for none.

In the list of attempts, each has its `id`, `author`, `letter`, `pen_width`, `ink`, `pieces` and `original`. It has a span for each of the correction's, with the same `target`, measured in dots of its own pen. `off` is `drawn` minus `target`.

**Without `parts`, where a span lies on an attempt is a guess.** Each end is put at the same share of the attempt's length as it had of the corrected stroke's. If either stroke has no length, or the part comes out empty, then `part`, `drawn`, `now` and `off` are null. So send `parts` if the attempt was drawn in another direction, from another start or with other proportions. Give one part for each span, in order. Another count, or any `parts` without `attempt_at`, gets 400 `wrong_parts`, and a part past the stroke's end gets 400 `off_stroke`.

### A tablet's duties

The service can't always tell when a tablet neglects these, and its edits may then land on the wrong ink.

**When it sends:**
1. It uses a `tablet` name that none of its member's other devices has, and numbers its uploads to each sheet from 1.
2. It chooses ids that are unique on the sheet. UUIDs will do.
3. It sets `seen` to the `revision` that it had *downloaded* when the edits were made, so it starts a new upload after each download.
4. It sends that download's `seal`, which is a text of 1 to 64 characters. A seal stays good unless a restore loses its revision. It is optional, but after a restore, an eraser without one may take ink that its tablet never showed.
5. It sends an upload only once the one before has got 204, and keeps each until a download holds it.

**When it gets no 204,** it goes by this table. A repeat does nothing, so the first row is safe even if the upload was saved. Any other refusal saves nothing, and leaves the number free.

| Response | What the tablet does |
|-|-|
| None, 5xx, 408, 429 or 401 | It sends the upload again unchanged, after logging in on a 401. |
| 413 or 422 | It splits the upload, keeps its `seen` and `seal`, and numbers the later ones after its parts. A letter of over some 50,000 strokes has to be partly erased before it can be cleared. |
| 409 `id_taken` | It picks a new id, and uses that in its later edits too. Otherwise two apprentices who both chose `be` can end up sharing a letter. |
| 409 `too_many_pieces` | It sends the upload again without that erasure, and uses a `clear` or shorter drags. One erasure may add 2,000 pieces, and a stroke may be in 200, counting cuts that the tablet never saw. |
| 409 `sheet_full` | It drops edits, since the upload needs more than the shared room and its sender's own together. |
| 409 `unknown_revision` or `out_of_order` | It follows the steps for a restore, below. |

**It sends each `move` of a refused upload again, in its place in the order, or drops it with every edit that it made afterward,** even in later uploads. That holds whichever edit was at fault, since those edits were aimed at where the move put the letter.

**When it shows a download:**
1. It ignores one whose `revision` is lower than the one that it shows, except after a restore.
2. It lays over the download, in order, its uploads that are numbered above `last_uploads`, and then its unsent edits. It leaves out any that it has dropped. It doesn't go by which uploads got a response, since a response may be lost or may overtake a download.
3. It shifts such a stroke or mark by as far as its letter has moved since it was drawn, but sends the points unchanged.
4. It lays an erasure or a `clear` over as the ink that it took when it was made, and doesn't run it again on the new download.

**When a backup has been restored,** the tablet gets `unknown_revision` or `out_of_order`, or asks for a new download and gets a lower `revision` than it showed when it asked. Then, for that sheet:
1. It sends again each upload that it has kept, unchanged and in order, even those that got 204. It stops at the first that is refused.
2. It drops that one and every later edit, which its user can make again. It never sends them with another `seen` or `seal`, or with no seal.
3. It takes a new `tablet` name, and starts from a new download, whatever its `revision`. The new name matters because a seal covers a download, and not the tablet's own later uploads.

## For an operator

The service listens on `HOST`:`PORT` (127.0.0.1:8080), and saves its data in the folder `DATA` (data/).

**Set `INVITATION` before strangers can reach it.** That is a secret phrase of 16 to 200 characters, which each new member has to send. Without it anyone may sign up, hold up the studio's uploads and fill its memory. Wrong tries aren't limited, so choose a phrase that can't be guessed. Setting or changing it affects no account or token.

**Give it at least 1 GB of memory,** since sheets are held there, and the fullest one downloads as about 160 MB. Beside many large sheets, the fullest one may need 2 GB to download. If too many such downloads overlap, some get 429, 500, 503 or 507, and have to be tried again.

**To back up,** stop the service and copy `DATA`. **To restore,** stop it too, and replace the whole folder. Then tell the members, whose tablets have to drop the work that was made on lost revisions. A restore brings back the passwords and tokens of its backup, so **a password that was changed since then has to be changed again.**

**Back up before you upgrade,** since an older build won't open the data afterward. The first start on data from before there were turns or seals saves those, so it may fail if the disk or the memory is full. A seal is good in any copy that has its revision, with one exception: it is refused in a copy where a build without seals has since erased ink of that revision.
