# Calligraphy Correction Sheet

An HTTP service where apprentices and a master share a sheet of pen strokes. Tablets upload the strokes, moves, erasures and corrections that they made offline. The service cuts partly erased strokes, carries each correction with the pieces that are left, and measures its spans again in dots. It returns the layered sheet, with the corrections that await another attempt.

## Running it

    stet build
    tmp/main

It listens on `HOST`:`PORT` (127.0.0.1:8080), and saves its data in the folder `DATA` (data/). Sheets are also held in memory. Here's a lesson, from another terminal:

```sh
call() { curl -s "127.0.0.1:8080$2" -H "Authorization: Bearer $1" ${3:+--json "$3"}; }
field() { python3 -c "import json, sys; print(json.load(sys.stdin)['$1'])"; }
join() { curl -s 127.0.0.1:8080/join -d "name=$1&password=a+long+password" | field token; }

hasan=$(join hasan); ayse=$(join ayse)
sheet=/sheets/$(call $hasan /sheets '{"title": "Alif"}' | field id)
call $hasan $sheet/apprentices '{"name": "ayse"}'

# Ayşe writes an alif that's 9 dots tall.
call $ayse $sheet/uploads '{"tablet": "ipad", "number": 1, "seen": 0, "edits": [
  {"type": "draw", "id": "s1", "letter": "alif", "pen_width": 100, "points": [[0, 0], [0, 900]]}]}'

# Hasan has downloaded revision 1. He draws over it, and asks for 7 dots.
call $hasan $sheet/uploads '{"tablet": "desk", "number": 1, "seen": 1, "edits": [
  {"type": "correct", "id": "c1", "stroke": "s1", "note": "Too long",
   "marks": [{"pen_width": 30, "points": [[0, 0], [0, 700]]}],
   "spans": [{"part": {"from": 0, "to": 1}, "target": 7}]}]}'

# Meanwhile, still offline, she has moved it and rubbed out its tail.
call $ayse $sheet/uploads '{"tablet": "ipad", "number": 2, "seen": 0, "edits": [
  {"type": "move", "letter": "alif", "offset": [500, 0]},
  {"type": "erase", "points": [[500, 800]], "radius": 100, "layers": ["practice"]}]}'

call $ayse $sheet                                # The span now measures 7.00, and his mark has moved too.
call $hasan $sheet/corrections/c1/close '{}'
```

## Routes

| Route | What it does |
|-|-|
| `POST /join`, `POST /login` | Take a `name` and a `password`, and return a `token`. `POST /logout` ends it |
| `POST /sheets` | Starts a sheet with a `title`. The caller is its master |
| `GET /sheets` | The caller's sheets, newest first |
| `POST /sheets/:sheet/apprentices` | The master adds a member by `name` |
| `DELETE /sheets/:sheet/apprentices/:member` | The master dismisses an apprentice, or they leave |
| `POST /sheets/:sheet/uploads` | Takes a tablet's edits, and replies 204 |
| `GET /sheets/:sheet` | The `revision`, the caller's `last_uploads`, `people`, `letters`, `layers`, and the corrections `awaiting` an attempt |
| `GET /sheets/:sheet/corrections`, `…/corrections/:id` | Corrections, including closed ones |
| `POST /sheets/:sheet/corrections/:id/close` | The master closes one |

A list takes `?limit=` and `?from=`, which is the last page's `next`. A refusal has an `error` code and a `message`, and its `field` names the edit at fault.

### Uploads

`tablet` names the device, and `number` counts its uploads to this sheet from 1. Send an upload again until it gets a reply, since a repeat does nothing. A refused one saves nothing, and leaves its number free. `seen` is the `revision` that the tablet had **downloaded** when the edits were made, so start a new upload after each download. Each edit is read against that revision and the tablet's own earlier edits.

| `type` | Fields (? is optional) | What it does |
|-|-|-|
| `draw` | `id`, `letter`, `pen_width`, `points`, `attempt_at`? | Adds a stroke to a letter, which it starts if it's new. An apprentice's goes on the layer `practice`, and the master's on `model`. `attempt_at` names the correction that it answers |
| `move` | `letter`, `offset` | Puts the letter at `offset` from where it was begun, with its corrections |
| `erase` | `points`, `radius`, `layers` | Drags an eraser along `points`, over the `layers` that were showing |
| `correct` | `id`, `stroke`, `part`?, `note`?, `marks`?, `spans`? | The master corrects a stroke or a `part` of it. `marks` go on the layer `corrections`. Each span has a `part`, and a `target` in dots |

- Points are `[x, y]` in whole numbers, where the tablet showed them. Choose a fine unit, such as a hundredth of a millimeter.
- The tablet chooses ids, which have to be unique on the sheet. UUIDs will do.
- A part runs `from` one position `to` another along the stroke's original points: 0 is the first point, and 2.5 is halfway between the third and the fourth.

### Showing a download

A download's `last_uploads`, such as `{"ipad": 2}`, gives the number of the last upload that it holds from each of the caller's tablets. A tablet that isn't listed has none in it. For its next edits to land where its user sees them, a tablet has to:

1. Keep each upload until a download holds it, even after its 204.
2. Start from the download, and lay over it, in order, just its uploads with a higher number and then its unsent edits. Lay an erasure over as the parts of strokes that it took when it was made, and don't run the eraser again.
3. Ignore a download whose `revision` is lower than the one that it shows.

Don't go by which uploads were answered. One whose reply was lost may be in the download, with someone else's move after it, and one that was answered while the download was on its way may not be.

### Corrections

A correction comes with the `pieces` that are left of its part, whether that `ink` is `whole`, `cut` or `erased`, the `original` stroke, its `marks` and its `attempts`. Each span has its measure as `drawn` and `now`, which is null once its ink is gone. A dot is the width of the corrected stroke's pen. `straight` is the distance from the span's first ink to its last, and `along` is the length of the ink itself.

## What's proved, and what's tested

Proved of every route, and also checked at each save:
- An apprentice never adds to, erases or alters the master's ink, and never moves a model letter.
- Only the master makes or closes a correction, or changes who else is on the sheet. Only those on a sheet change its strokes and letters.
- No stroke or correction is ever removed. All that can change is a stroke's remaining ink, and whether a correction is closed.

Proved of the functions that do the work:
- An erasure changes only strokes that its tablet had downloaded or drawn, on a layer that it named, and never brings ink back. That trusts the tablet's `seen` and `layers`, and passing them on from the upload is only tested.
- Cutting stretches out of a stroke leaves exactly the rest.
- A move changes no stroke or correction, and a span's measures are worked out from those alone.
- A correction is shown with every point of its original stroke, however much was erased.
- An upload whose number was already taken changes nothing.

Only tested:
- Where an eraser cuts, against a plain distance test, and the measures' values.
- That late erasures, strokes and marks land where their tablet showed the letter, against a model of four tablets that go offline.
- That an upload is saved whole through crashes, disk faults and races.
- That outsiders can't read a sheet.
- The limits on size. test/run.stet sends the longest strokes and uploads to the built server.
