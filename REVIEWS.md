# Reviews

## 2027-01-08, of 1265c3e

One small bug, and one misleading sentence in README.md. All of this was seen on the built server.

### What was tried
- 786 random lessons (54,000 edits of every kind) from five tablets that go offline, against a separate model of ink, measures, attempts and turns. They all agreed.
- Strangers on the sheet's routes, invitations, Turkish and Arabic names, odd numbers and text in JSON, and paging with the longest ids, the largest rows and another sheet's cursor.
- Six senders at once, with repeats and four kills. Each upload was saved once. A second server on the same data doesn't start. A journal that's cut short stops the start after a clean stop, and after a kill it loses its tail, with a line in the log.
- Sheets that 199 apprentices had filled, scrubs of 10,000 points over 450,000 points of ink, and 5,000 moves of one letter.

### Bugs
1. **Two erasures that meet exactly can leave a speck of ink.**
   - Input: Ayşe draws `s`, [[0,0],[640,0]], with a pen of 100. Hasan corrects it, with a span from 0 to 1. She erases `practice` at [[-253,0]] and at [[347,0]], each with radius 300.
   - Right answer: `s` is gone, the correction's `ink` is `erased`, and its span's `now` is null. The first eraser covers x from 0 to 47, and the second from 47 to 640. Rule 1 in NOTES.md says that an eraser takes all the ink under it. Rounding a cut to a millionth doesn't excuse it, since both cuts are at the same place.
   - What it did: `s` stays on the layer, with a piece from 0.073437 to 0.073438 at [[47,0],[47,0]], which a tablet would draw as a dot. `ink` is `cut`, and `now` is 0.00.
   - It's rare, since the two have to meet exactly, and most such pairs leave nothing. It also happens where they meet at 57 or 67. A third erasure or a `clear` removes the speck.
2. **README.md said that an upload with `too_many_pieces` "is then taken without that edit".** The review's next commit rewords that.
   - Input: Ömer cuts a stroke into 200 pieces. Ayşe, offline, uploads a `draw` and one more cut of that stroke.
   - What it did: 409, and her `draw` wasn't saved. The tests expect that, and have her send it again without the erasure. A tablet that went by the sentence would have lost the rest of its upload.

### For the owner to decide
Each looks deliberate or is already described, but could hurt a user.
- **Putting back an older copy of the data lets an eraser take ink that its user never saw.** Ayşe downloaded revision 2, and the data went back to revision 1. Her erasure got `unknown_revision` until Ömer drew a stroke, which made a new revision 2. It then got 204 and erased his stroke. README.md advises a backup, but doesn't say what tablets should do after it's restored.
- **One apprentice can wipe another's work for good.** Ömer cleared Ayşe's letter with one edit. Only a corrected stroke or an attempt can still be viewed, and no download says who erased it.
- **An apprentice can put the master's marks out of sight.** Ömer moved Ayşe's corrected letter to [1000000,1000000], and Hasan's mark went with it. It can be moved back.
- **One apprentice can take all the shared room,** as Ömer did in 51 uploads. Ayşe then had 20,000 points. After those, her offline work got `sheet_full`, and so did a `clear`. Nothing refills a sheet.
- **A long stroke costs the master its points at each correction.** He had room for just 49 corrections of a stroke of 9,960 points.
- **Any member can fill the server's memory, and another's list of sheets.** Ömer filled 30 sheets of his own in 10 s, which took 270 MB, and he may start 10,000. He added Hasan to each without asking, so they came first in Hasan's list.
- **Wrong invitations aren't slowed.** 3,000 guesses took 1.4 s.
- **A guessed span looks like one that a tablet placed.** For a stroke redrawn exactly but backward, without `parts`, a span that met its target of 4 had `off.straight` -0.84. The list doesn't say that it guessed.
- **Very many strokes come near an upload's second of CPU time.** A `clear` of 47,500 took about 1 s, and one of over 200,000 got 422. On a sheet of over 200,000 attempts, an erasure that touched nothing took 0.6 s.

## 2027-01-08, a second review, of 5f6969a

No new bug in the program, and two small slips in README.md. The speck above is still there. This review looked where the first didn't, on the built server. It didn't check again what README.md calls proved.

### What was tried
- Data from four older builds (e09690c, d9ce77b, 6670112 and 64b5c33), opened directly and through each in turn, after a clean stop and after a kill. Downloads kept all that they had, repeats were known, old attempts paged in order, and letters cleared. Going back to an older build was refused or did no harm.
- 90 uploads at the edge of their second of CPU time. None of the 40 that got 422 was saved, and all the others were.
- 1,225 downloads during uploads, replies, closes and dismissals. Each held whole uploads only, with the right `room` and `last_uploads`. Afterward, `revision` and `waiting` added up.
- 7,920 single erasures on a coarse grid, full of ties and repeated points, against exact arithmetic. 500 measures that end in half a hundredth, and guessed spans that end at a repeated point of a long stroke.
- A file that couldn't grow, and full memory. The refused upload was taken when it was sent again. With memory full, logging in, closing, dismissing and restarting still worked.
- A `clear` of 4.5 million points, slow and stalled downloads, logging out and then a kill, idempotency keys, a repeat written as different JSON, overlong paths, a data folder behind a link, and the lesson in README.md.

### Slips in README.md
Both are under "Running it". The "fullest sheet" here has 199 apprentices who spent their room on attempts of one point, each in its own letter, with ids of 64 characters. The master added 999 corrections with the longest notes, of a stroke in 200 pieces.
1. **It says that overlapping downloads get 429, 503 or 507, but one can get 500.** With `STET_MEMORY=1G`, eight people downloaded the fullest sheet at once. One got it, six got 503, and one got 500 `over_cpu`. A tablet that retries only the listed codes would give up.
2. **It says that the fullest sheet is about 140 MB.** This one was 156 MB. It did download.

### For the owner to decide
- **If a tablet drops a refused upload, its next eraser can take the wrong ink.** Offline, Ayşe moved Ömer's `alif`, [[0,0],[0,900]], to [5000,0], and drew in its place. In her next upload she rubbed out her own stroke, at [0,450] with radius 100. The first upload got `sheet_full`. Her tablet dropped it and sent the second under the free number, which cut `alif` in two for good. README.md lets a tablet drop refused edits, but doesn't warn that those it has queued after them may then land elsewhere.
- **The 1 GB in README.md doesn't allow for many other sheets.** With `STET_MEMORY=1G` and 25 other sheets of 440,000 points, the fullest sheet got 503 every time, with nobody else calling. It did so after a restart too, with 30. Uploads were still taken until the 66th sheet, and no sheet can be deleted. 2 GB cured it. Even with no such sheets, 1 GB let a second download of it cut off one that was being read at 1.5 MB a second.
- **One erasure can use nearly all of the master's room.** Ömer drew 500 zigzags of 200 points on one spot. Hasan dragged an eraser straight through them, which took 497,540 of his 500,000. A `clear` of them afterward gave none back.
- **Two apprentices who choose the same letter id can end up sharing a letter.** Ömer and Ayşe each began `be` offline, and her upload got `id_taken`. Sent again with the `seen` of a new download, it was taken into his letter, and her `clear` of `be` then wiped his stroke too. README.md asks for unique ids, but doesn't say to pick a new one after `id_taken`.
- **A password can't be changed or reset, and a lost tablet can't be signed out from another.** There's no route for either, or for handing a sheet over. If the master can't log in, nobody can close his corrections.
- **A leaver's work has no name.** After Ömer was dismissed, he was gone from `people`, which is the only place where a download names an `author`.
- **Replacing the data folder while the service runs can lose an upload.** The next one got 204 and wasn't there after a restart. Those after it got 503. README.md doesn't say to stop the service before putting a backup back.
