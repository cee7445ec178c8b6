# Notes

## Rules that must always hold
1. She plays at most one instrument, the one she's holding, and presses at most one switch in a bar.
2. A loop comes around at exactly the length I recorded, whether it's muted or not.
3. Undo takes away that loop's latest layer and nothing else, and no other switch erases anything.
4. The crowd hears what she plays and what the unmuted loops hold: no more, and no less.
5. Any plan that produces the song wins. Any other is marked at the first bar that departs from it.
6. Every song can be won, and its par is the fewest presses that win it.
7. A best is a plan that I made and that wins its song. Only a win with fewer presses replaces it.
8. Only a planning key edits a plan, and only in the one bar that I'm then looking at. Only z reverses
   an edit, and any number of edits, followed by as many presses of z, leaves my plan exactly as it
   was. A run-through changes nothing.
9. Nothing that I do in one song changes another's plan or best, and a plan is cleared or replaced
   only after I say yes.
10. The timeline shows every part that's heard. Each loop's row and panel show that loop as my plan
    leads to it, however I stepped to that bar.
11. In 16 colors as in 256, I can see every mark, and no instrument looks like another or the ✗.
12. I'm told that the window is too small exactly when it's under 80 by 24.
13. I never lose work without a warning. However the game ends, even killed while saving, I get back
    every plan and best that it showed without "Not saved". No key but Ctrl-C ends it until the next
    game would have them all, or I've answered y to "Quit?". Staying leaves every plan as it was.
14. The game never writes over a different file that I put in its save's place, even an earlier save,
    and doesn't start on one that's damaged or in use.
15. A slow disk makes me wait, but doesn't change what my keys do.

## Other rules, which neither SPEC.md nor README.md gives
The pedal:
- She walks on holding the instrument that opens the song.
- A part that's played and looped at once, or held by two loops, sounds as one. Two different riffs
  of one instrument are both heard, and so depart from the song.
- Rests count toward a loop's length.
- A layer stays open until it's closed or undone, over any number of laps and instruments.
- Undo drops an open layer too, and counts a layer that has nothing in it. Undoing the only layer
  empties the loop, which can then take a new length. On an empty loop it does nothing.
- A muted loop still records, and stays muted when it's emptied.
- Loops may still be playing or recording when the song ends.

Planning:
- A second move for her hands in one bar replaces the first. So does a second switch, even on the
  other loop, and pressing its key again doesn't restore the first.
- Clearing a plan, or bringing back its best, also goes back to bar 1 and loop A.
- A run-through stops at the first departure. A key or a paste during one only stops it, but a key
  with Ctrl doesn't, so Ctrl-C still quits. At any other time a paste does nothing.
- A run counts from its Space, so it may be part way through, or over, by the time that a slow save
  lets it be shown.

The set list:
- Every song is open from the start.
- Page Up and Page Down move through the list a page at a time. In a song they do nothing.
- A song with a best is covered, whatever its plan is now. The stars, count, van and ending follow that.
- Enter on a winning plan opens the next song that isn't covered, or the set list if they all are.
- The game starts on the set list, at the first song that isn't covered, or song 1 if all are. Each
  song starts at bar 1 and loop A.

The save:
- A new game has no save until a plan or a best changes.
- A save that's unreadable, empty, cut short or not a save, or has a move that the keys couldn't make
  or a best that doesn't win, is named with its trouble in one line on standard error, with status 1.
  So is one that's "already in use", under any name that leads to it by symbolic links. A hard link
  counts as another save.
- "Not saved" stays on every screen until a save works. It's on the top row, or the second in a window
  that's too small.
- A game that can't make or open its lock file, as in a missing or read-only folder, still starts. It
  saves nothing, and keeps no other game out, until it can. A lock file that's there and can't be
  opened is what it blames, even if the folder is read-only too.
- With no HOME and no --save, the game never saves.
- A save that's deleted during a game is made again at the next change.
- An exact copy of the latest save counts as the game's own.

Quitting:
- q on the set list quits at once, and writes nothing, if the save is intact and no change has failed
  to reach it, or if the game began without one and nothing has changed. Otherwise it tries to save.
- Only Esc, n and Enter close "Quit?", so holding q comes to rest there.
- Quitting gives status 0, and Ctrl-C 130.

The screen:
- When a loop's layers don't all fit, the oldest share a row.
- In 16 colors an instrument's riffs share one color: drums cyan, bass blue, guitar green, keys
  magenta and sax yellow. The current bar keeps its gray background, and gray marks in it turn white.
- In a window that's too small, the top row reads "Too small: needs 80 by 24", or as much as fits,
  even over a box. The game can still be played under it.
