# Notes

## Open questions about the spec
- **Should sign-up be by invitation?** For now anyone may sign up and start a sheet, and is then its master. So a stranger can stop everyone's work, and the service shouldn't face the open internet. Writes take turns, and one upload can take a second, so 40 busy accounts hold up each other write for 30 s. About 65 MB of uploads fill 1 GB of memory, and nothing can be deleted. A quota for each member won't help while accounts are free.
- **May an apprentice move the master's marks out of sight?** Marks go with their letter, and the sheet has no edge. So she can move a corrected letter a million units away, even once her own ink is erased. The marks stay whole, the correction still awaits, and anyone can move it back. To prevent it, a sheet would need a size.
- **Is a sheet's room enough, and should each apprentice have their own?** One apprentice can use it all, for good, as with 25,000 moves. Offline work can also be refused because others filled the sheet meanwhile, or cut a stroke to its limit of pieces.
- **May one apprentice erase or move another's ink?** The spec protects only the master's marks, and calls the sheet shared. So for now they may.
- **What's a letter?** The strokes that a tablet uploads under one letter id. A letter moves as a whole, so the pieces of a cut stroke can't be moved apart.
- **How is a span measured?** The spec doesn't say whether dots are laid in a straight line or along the ink, so both are reported. A span lies on one stroke.
- **Can the tablets be relied on to use `last_uploads`?** One that lays an unanswered move over a download which already holds it still erases in the wrong place. It sends just what a correct tablet might, so the service can't tell. To refuse it, each edit would have to say where its tablet showed the letters, which would break today's tablets. So for now README.md says what a tablet has to do.

## Rules that must always hold
1. My eraser removes only ink that I could see, at the place where I saw it. It takes all of that which I may erase, and the ink never comes back.
2. An apprentice never erases the master's marks.
3. Moving a letter leaves its measurements in dots unchanged, and its corrections go with it.
4. A correction is never lost. If its stroke is erased, I can still see it with the original stroke.
5. Only the master makes or closes a correction. It awaits an attempt until then, and stays closed.
6. What my tablet uploads is saved whole and once, however late or often it's sent. A download tells me which of my uploads it holds.
7. Nobody sees or changes a sheet that they aren't on.
8. A letter and its earlier moves are kept, and no work is backdated, so my late edits can be read against what I saw.

## Other rules
- An eraser takes the places where the middle of a stroke is within its radius. Grazing a stroke's edge doesn't cut it, and a lone point goes whole or not at all. A cut is rounded to a millionth of the way between two points.
- An apprentice's eraser passes over the master's ink without an error. The master may erase or move anything.
- If two tablets move a letter, the upload that arrives later wins.
- A stroke joins only a letter on its author's own layer. The master draws over an apprentice's letter by correcting it, and may correct a model letter too.
- A correction of a stroke that was erased meanwhile is accepted, and so is an attempt at a correction that was closed meanwhile.
- Nothing but the master's closing takes a correction off the awaiting list: not an attempt, a span that meets its target, or erasing its stroke or its marks. It can't be reopened or reworded, and its marks stay on the sheet.
- A stroke that's wholly erased is left out of the layers, and out of a correction's marks and attempts. The ends of a cut are shown rounded to whole units, and measures are rounded to hundredths of a dot.
- A master adds any member by name, without asking them. An apprentice who leaves loses all access, and their ink stays. The master can't leave, and sheets and accounts can't be deleted.
- Coordinates and offsets are within ±1,000,000, so ink that's moved beyond that has to be moved back to be erased. A pen's width or an eraser's radius is 1 to 100,000. An id is 1 to 64 letters, digits, `-` or `_`.
- An upload has at most 1 MiB and 1,000 edits. One that needs over a second of CPU time gets 422, and has to be split. A line has at most 10,000 points, and a stroke can be cut into 200 pieces. A correction has at most 100 marks, 20 spans and a note of 2,000 characters.
- A member starts at most 10,000 sheets. A sheet has at most 200 people and 1,000 corrections.
- A sheet has room for 500,000 points from its apprentices together, and as many from its master. An upload, an edit or a mark counts as 20 more, a new piece as 5, and a correction counts its stroke's points again. Erasing frees nothing. A full sheet refuses uploads, but its corrections can still be closed.
