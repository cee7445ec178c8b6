# Notes

## Open questions
None.

## Rules that must always hold
1. She plays at most one instrument, the one she's holding, and presses at most one switch in a bar.
2. A loop comes around at exactly the length I recorded, whether it's muted or not.
3. Undo takes away that loop's latest layer and nothing else, and no other switch erases anything.
4. The crowd hears what she plays and what the unmuted loops hold: no more, and no less.
5. Any plan that produces the song wins. Any other is marked at the first bar that departs from it.
6. Every song on the set list can be won.
7. The loops that I see at a bar are the ones that my plan leads to, however I stepped there.
8. Only a planning key edits a plan, and only in the bar that I'm on. Only z takes me back to an edit
   and reverses it. A run-through changes nothing.
9. Nothing that I do in one song changes another's plan or best, and a plan is cleared or replaced
   only after I say yes.
10. The timeline shows every part that's heard, each instrument has its own colors, and each loop's
    row and panel show that loop.
11. While a change isn't saved, no key but Ctrl-C ends the game until I've answered y to "Quit?".
    Staying leaves every plan as it was.
12. In 16 colors as in 256, I can see every mark, and no instrument looks like another or the ✗.
13. I'm told that the window is too small exactly when it's under 80 by 24.
14. A best is a plan that I made and that wins its song. Only a win with fewer presses replaces it.
15. A song's par is the fewest presses that win it.
16. However the game ends, even killed while saving, I get back every plan and best that it showed
    without "Not saved".
17. The game never writes over a different file that I put in its save's place, even an earlier save,
    and doesn't start on one that's damaged or in use.
18. Any number of edits, followed by as many presses of z, leaves my plan exactly as it was before them.
19. One z changes at most one bar of one plan, and I'm then looking at that bar.
20. If q ends the game without asking, the next game has every plan and best that I had.
21. A slow disk makes me wait, but doesn't change what my keys do.

## Other rules that a player would notice
- She walks on holding the instrument that opens the song.
- Every song is open from the start.
- A part that's played and looped at once, or held by two loops, sounds as one. Two different riffs
  of one instrument are both heard, and so depart from the song.
- A loop records only what she plays, and never the other loop. Rests count toward its length.
- A layer stays open until it's closed or undone, over any number of laps and instruments.
- Undo drops an open layer too, and counts a layer that has nothing in it. Undoing the only layer
  empties the loop, which can then take a new length. On an empty loop it does nothing. There's no redo.
- Mute is independent of the other switches: a muted loop still records, and stays muted when emptied.
- A second move for her hands in one bar replaces the first. So does a second switch, even on the
  other loop, and pressing its key again doesn't restore the first. Backspace and Delete erase, as x does.
- Letter keys are lower case only. A Backspace that's sent as Ctrl-H does nothing.
- An edit is a riff, instrument, switch or erase key that changed the plan. So pressing a move's key
  again is one, and erasing a blank bar isn't.
- z does nothing when the song has no edit left, on the set list or in a box. It never takes back a
  best or its stars.
- Loops may still be playing or recording when the song ends.
- A song with a best is covered, whatever its plan is now. The stars, count, van and ending follow that.
- Enter on a winning plan opens the next song that isn't covered, or the set list if they all are.
- Clearing a plan, or bringing back its best, also goes back to bar 1 and loop A.
- The game starts on the set list, at the first song that isn't covered, or song 1 if all are. Each
  song starts at bar 1 and loop A.
- A new game has no save until a plan or a best changes.
- A save that's unreadable, empty, cut short or not a save, or has a move that the keys couldn't make
  or a best that doesn't win, is named with its trouble in one line on standard error, with status 1.
  So is one that's "already in use", under any name that leads to it by symbolic links. A hard link
  counts as another save.
- After a save fails, every screen says "Not saved", and why, until one works. That's on the top row,
  or the second in a window that's too small. Each change tries again, as does q on the set list.
- A game that can't make its lock file, as in a missing or read-only folder, still starts. It saves
  nothing, and keeps no other game out, until it can. With no HOME and no --save, it never saves.
  It's the same with a lock file that's there and can't be opened, for which it says "can't open .lock
  file", even if the folder is read-only too.
- A save that's deleted during a game is made again at the next change, or at q on the set list. One
  that's replaced or edited is left alone, and the game says "Not saved". Moving that file away lets
  it save again. Another program's write in the instant of a save may be lost.
- An exact copy of the latest save counts as the game's own. If a save fails and the file can't be read
  just then either, both the old save and the new one count, until it can tell which is there.
- q on the set list quits at once, and writes nothing, if the save is intact and no change has failed
  to reach it, or if the game began without one and nothing has changed. Otherwise it tries to save,
  and asks "Quit?" if that fails. Only Esc, n and Enter close that box, so holding q comes to rest there.
- Ctrl-C and signals end the game on every screen, and don't check the save. Ctrl-C may wait for a
  save that's under way, or for a paste to end. It gives status 130, and quitting 0.
- A run-through stops at the first departure. A key pressed during one only stops it, unless
  Ctrl is held, so Ctrl-C still quits.
- A key with Alt does nothing but stop a run. Esc with another key less than 50 ms behind it counts
  as one, since a terminal sends them alike.
- Keys are timed when they reach the game, even during a save. So a run counts from its Space, and
  may be part way through, or over, by the time that a slow save lets it be shown.
- When a loop's layers don't all fit on the screen, the oldest share a row.
- In 16 colors an instrument's riffs share one color: drums cyan, bass blue, guitar green, keys
  magenta and sax yellow. The current bar keeps its gray background, and gray marks in it turn white.
- Under 80 columns or under 24 rows, the top row of every screen reads "Too small: needs 80 by 24",
  or as much as fits, even over a box. The rest draws what fits, and keys and runs work as usual.
