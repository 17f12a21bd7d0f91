# Notes

## Rules that must always hold
1. My eraser removes only ink that I could see, at the place where I saw it. It takes all of that which I may erase, and the ink never comes back. The same goes for my `clear`, wherever its letter is by now. An upload that carries a seal never takes ink that I couldn't see, even after a restore.
2. An apprentice never erases or clears the master's marks.
3. Moving a letter leaves its measurements in dots unchanged, and its corrections go with it.
4. A correction is never lost. If its stroke is erased, I can still see it with the original stroke.
5. Only the master makes or closes a correction. It awaits an attempt until then, and stays closed.
6. What my tablet uploads is saved whole and once, however late or often it's sent. A download tells me which of my uploads it holds.
7. Nobody sees or changes a sheet that they aren't on.
8. A letter and its earlier moves are kept, and no work is backdated, so my late edits can be read against what I saw.
9. When an invitation is set, nobody gets an account without it.
10. Nobody else's work uses up my own room, and an upload that fits the room I have is never refused as `sheet_full`.
11. An attempt that the master's tablet hadn't downloaded is never counted as answered, however late his reply arrives.
12. My attempt is never lost. Whoever erases or moves it, I can see its original, with the same `drawn` and `off`.
13. Clearing a letter never touches another letter's ink, however they overlap.
14. No single erasure takes more than 10,020 of my room.
15. Once I've changed my password, no earlier token of mine reads or changes anything, unless a backup from before the change is restored.

## Other rules

### Accounts and people
- If `INVITATION` is set to anything but a phrase of the right length, even to nothing, the service says why and doesn't start. The phrase appears in no response or log.
- A sign-up without exactly that phrase gets `not_invited`, whatever its name and password. With no phrase set, any `invitation` is ignored.
- Each token gets 8 wrong guesses at `old_password`, and then one a minute. A member's tokens together get 10, and then one every 30 s. So one lost tablet can't keep its owner from changing the password, though two could. A restart resets the counts.
- A `new_password` is judged before the `old_password`, and may be the same as it.
- A master adds any member without asking them. The master can't leave, and sheets and accounts can't be deleted.

### Letters and ink
- Apprentices may erase and move each other's ink, and the master may erase, clear or move anything.
- A letter is the strokes that are drawn under one letter id. It moves as a whole, so the pieces of a cut stroke can't be moved apart. If two tablets move it, the upload that arrives later wins.
- A stroke joins only a letter on its author's own layer. An attempt is moved and cleared with the letter that it was drawn in, and a mark with the letter that it corrects.
- A sheet has no edge, so a letter and its marks can be moved out of sight, and back. Ink that's moved beyond the range of coordinates can be cleared, but has to be moved back to be erased.
- An eraser takes the places where the middle of a stroke is within its radius. Grazing a stroke's edge doesn't cut it, and a lone point goes whole or not at all.
- A cut is rounded to the nearest millionth of the way between two points, and half a millionth rounds toward the stroke's end. Erasures that meet exactly leave nothing between them, and a piece of a millionth or more always stays. A cut that an older build saved keeps its rounding, so it can still leave a speck, which another erasure removes.
- A stroke that's wholly erased is left out of the layers, and out of a correction's `marks`. The ends of a cut are shown rounded to whole units, and measures are rounded to hundredths of a dot.

### Corrections and attempts
- The master may correct a model letter too. A span lies on one stroke.
- A correction of a stroke that was erased meanwhile is taken. So is an attempt or a reply at a correction that was closed meanwhile, and a reply that answers nothing.
- A correction can't be reworded, and its marks stay on the sheet once it's closed.
- Attempts from one upload are listed in the order of its edits. Those that were saved before there was such a list go by id, and start unanswered.
- The guess at an attempt's spans goes by both strokes as they were first drawn. Each end is the earliest position at its share, rounded to 6 places.

### Refusals and restores
- A repeat has to have the same seal, or none if it had none. Any text that isn't the seal of `seen` gets `unknown_revision`, before `number_reused` or `out_of_order`.
- A revision that a restore lost stays lost, even if the same work is done again. Revisions from before there were seals are told apart only by their strokes, ink, moves and corrections.
- If a tablet drops the only `draw` of a letter, its `move` of that letter gets `unknown_id`, and has to be dropped with every later edit.
- If a tablet drops a refused erasure or `clear`, its later erasures may still take the ink that its user had wiped with it.

### Limits and room
- Coordinates and offsets are within ±1,000,000. A pen's width or an eraser's radius is 1 to 100,000. An id is 1 to 64 letters, digits, `-` or `_`.
- An upload has at most 1 MiB and 1,000 edits, and gets 422 if it needs over a second of CPU time. A line has at most 10,000 points. A correction has at most 100 marks and 20 spans. Its note, or a reply's, has at most 2,000 characters.
- A member starts at most 10,000 sheets. A sheet has at most 200 people and 1,000 corrections. Someone who has used any of their own room still counts, once, after leaving, and so can always be added again.
- Each point drawn takes 1 of room. An upload, an edit or a mark takes 20 more, a new piece takes 5, and a correction takes its stroke's points again. Each of an attempt's `parts` takes 1, and so does each character of a reply's note. So a `clear` takes 20, however much it wipes.
- New pieces are counted stroke by stroke, both for room and for an erasure's 2,000, so a stroke that loses pieces makes up for none. A `clear` never gets `too_many_pieces`.
- A member's tablets share their own room. An upload takes from it only what doesn't fit in the shared room. A refusal, a repeat and closing a correction take nothing, so a full sheet's corrections can still be closed.
- Nothing refills room: not erasing or clearing, nor leaving and being added again. A sheet from before apprentices had their own room keeps its count of shared room, and each one's own starts whole.
- The list of sheets stays quick when its sheets are full.
