# Notes

## Open questions about the spec
- **May one apprentice erase or move another's ink?** The spec protects only the master's marks, and calls the sheet shared. So for now they may.
- **What's a letter?** The strokes that a tablet uploads under one letter id. A letter moves as a whole, so the pieces of a cut stroke can't be moved apart.
- **How is a span measured?** The spec doesn't say whether dots are laid in a straight line or along the ink, so both are reported. A span lies on one stroke.
- **Who is a master?** Whoever starts a sheet is its master. Anyone may sign up and start one.

## Rules that must always hold
1. My eraser removes only ink that I could see, at the place where I saw it.
2. An apprentice never erases the master's marks.
3. Moving a letter leaves its measurements in dots unchanged, and its corrections go with it.
4. A correction is never lost. If its stroke is erased, I can still see it with the original stroke.
5. Only the master makes or closes a correction.
6. What my tablet uploads is saved whole and once, however late or often it's sent.
7. Nobody sees or changes a sheet that they aren't on.
