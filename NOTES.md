# Notes

## Rules that must always hold
1. My eraser removes only ink that I could see, at the place where I saw it. It takes all of that which I may erase, and the ink never comes back. The same goes for my `clear`, wherever its letter is by now.
2. An apprentice never erases or clears the master's marks.
3. Moving a letter leaves its measurements in dots unchanged, and its corrections go with it.
4. A correction is never lost. If its stroke is erased, I can still see it with the original stroke.
5. Only the master makes or closes a correction. It awaits an attempt until then, and stays closed.
6. What my tablet uploads is saved whole and once, however late or often it's sent. A download tells me which of my uploads it holds.
7. Nobody sees or changes a sheet that they aren't on.
8. A letter and its earlier moves are kept, and no work is backdated, so my late edits can be read against what I saw.
9. When an invitation is set, nobody gets an account without it.
10. Nobody else's work uses up my own room, and an upload that fits the room I have is never refused as `sheet_full`.
11. An attempt that the master's tablet hadn't downloaded is never counted as answered, however late his reply arrives.
12. My attempt is never lost. Whoever erases or moves it, I can see its original, with the same `drawn` and `off`.
13. Clearing a letter never touches another letter's ink, however they overlap.
14. No single erasure takes more than 10,020 of my room.
15. Once I've changed my password, no earlier token of mine reads or changes anything, unless a backup from before the change is put back.
16. An upload that carries a seal never erases ink that I couldn't see, even after a restore.

## Other rules
- `INVITATION` is a phrase of 16 to 200 characters. If it's set to anything else, even to nothing, the service says why and doesn't start. The phrase appears in no reply or log, and changing it affects no account or token.
- While it's set, a sign-up without exactly that `invitation` gets 403 `not_invited`, whatever its name and password. While it isn't, any `invitation` is ignored. Logging in needs none.
- Wrong invitations aren't limited. Each gets 403, however many came before.
- Each token gets 8 wrong guesses at `old_password`, and then one a minute. A member's tokens together get 10, and then one every 30 s. So one lost tablet can't keep its owner from changing the password, though two could. A restart resets the counts.
- A `new_password` is judged before the `old_password`, and may be the same as it.
- The sheet is shared, so apprentices may erase and move each other's ink.
- A letter is the strokes that are uploaded under one letter id. It moves as a whole, so the pieces of a cut stroke can't be moved apart.
- A sheet has no edge. Marks go wherever their letter goes, even out of sight, and it can be moved back.
- A span lies on one stroke.
- A lost revision stays lost even if the same work is done again, and its seal is good again in a copy that has it. Any text that isn't the seal gets `unknown_revision`, before `number_reused` or `out_of_order`. A repeat has to have the same seal, or none if it had none.
- Revisions from before there were seals are told apart only by their strokes, ink, moves and corrections.
- Using `last_uploads`, and keeping the rule for a refused `move`, are the tablet's duty. One that doesn't may erase in the wrong place, and the service can't tell.
- If a tablet drops the only `draw` of a letter, its `move` of that letter gets `unknown_id`, and has to be dropped with every later edit.
- If a tablet drops a refused erasure or `clear`, its later erasures may still take the ink that its user had wiped with it.
- An eraser takes the places where the middle of a stroke is within its radius. Grazing a stroke's edge doesn't cut it, and a lone point goes whole or not at all. A cut is rounded to the nearest millionth of the way between two points, and half a millionth rounds toward the stroke's end.
- Erasures that meet exactly leave nothing between them, and no piece is dropped for being short. A cut that an older build saved keeps its rounding, so it can still leave a speck, which another erasure removes.
- An apprentice's eraser or `clear` passes over the master's ink without an error, even if she clears a model letter. The master may erase, clear or move anything.
- A `clear` wipes its letter's strokes and marks from the `layers` that it names, however they've been cut, and they then count as erased. An attempt goes with the letter that it was drawn in. The letter stays, with its offset.
- A `clear` of a letter that doesn't exist, or that its tablet hadn't seen, gets `unknown_id`. One with no ink to wipe is taken. It takes 20 of room however much it wipes, and never gets `too_many_pieces`. It wipes no more than an eraser may, and has to fit an upload's CPU time.
- If two tablets move a letter, the upload that arrives later wins.
- A stroke joins only a letter on its author's own layer. The master draws over an apprentice's letter by correcting it, and may correct a model letter too.
- A correction of a stroke that was erased meanwhile is accepted, and so is an attempt at a correction that was closed meanwhile.
- Nothing but the master's closing takes a correction off the awaiting list: not an attempt, a span that meets its target, or erasing its stroke or its marks. It can't be reopened or reworded, and its marks stay on the sheet.
- Closing an open correction raises the sheet's revision by 1, and takes no room.
- A correction's list of attempts is in order of arrival, and then of an upload's edits. Attempts that were saved before there was such a list go by id within one upload, and start unanswered.
- An attempt's `parts` has one part for each of its correction's spans. Any other count gets `wrong_parts`, and so does any `parts` without `attempt_at`, even an empty one.
- Without `parts`, each end of a span lies at the same share of the attempt's length as of the corrected stroke's, both as first drawn. It's the earliest such position, rounded to 6 places. If either stroke has no length, or the part comes out empty, the span isn't measured.
- Only the master's `again` answers an attempt, and an answered one stays so. It answers all those at its correction up to the upload's `seen`, erased or not. It's taken even if it answers none, or the correction is closed.
- A closed correction is nobody's turn. An open one is the master's while any attempt is unanswered, even an erased one or a leaver's, and otherwise the apprentice's. The list of sheets counts these, and stays quick when its sheets are full.
- A stroke that's wholly erased is left out of the layers, and out of a correction's own `marks` and `attempts`. The ends of a cut are shown rounded to whole units, and measures are rounded to hundredths of a dot.
- A master adds any member by name, without asking them. An apprentice who leaves loses all access, and their ink stays. The master can't leave, and sheets and accounts can't be deleted.
- Coordinates and offsets are within ±1,000,000, so ink that's moved beyond that has to be moved back to be erased. A pen's width or an eraser's radius is 1 to 100,000. An id is 1 to 64 letters, digits, `-` or `_`.
- An upload has at most 1 MiB and 1,000 edits. One that needs over a second of CPU time gets 422, and has to be split. A line has at most 10,000 points, and a stroke can be cut into 200 pieces, counting everyone's cuts. A correction has at most 100 marks, 20 spans and a note of 2,000 characters. An `again`'s note has the same limit.
- The 2,000 pieces that an erasure may add are counted as they are for room: stroke by stroke, so one that loses pieces makes up for none.
- A member starts at most 10,000 sheets. A sheet has at most 200 people and 1,000 corrections. Someone who has used any of their own room still counts, once, after leaving, and so can always be added again.
- A sheet's apprentices share room for 500,000 points. Each also has 20,000 of their own there, for all their tablets together, and the master has 500,000. An upload, an edit or a mark counts as 20 more, a new piece as 5, and a correction counts its stroke's points again. Each of an attempt's `parts` counts as 1, and so does each character of an `again`'s note.
- An upload uses the shared room first, and takes only what doesn't fit from its sender's own. If the two together are too little, it gets `sheet_full` and uses nothing. A repeat uses nothing. A full sheet's corrections can still be closed.
- Nothing refills room: not erasing or clearing, nor leaving and being added again. A sheet that was saved before apprentices had their own room keeps its count of shared room, and each one's own starts whole.
- The fullest sheet still downloads.
