# Reviews

## 2027-01-08, at d94f7c2
One small bug, in a message. None was found in z, the pedal, bests or what gets saved.

### Bug: a linked save whose folder is missing says "permission denied"
- Input: in an empty, writable home folder, run `ln -s sync/looper .looper-save`, with no folder
  `sync`, as when a synced folder isn't there yet. Start the game, and press Enter and 1.
- Right answer: "Not saved: its folder is missing", as `--save` gives for a file in a missing folder.
  README.md says that the screen says why a save failed, and no permission is lacking here.
- What it did: "Not saved: permission denied". So does a link that's given by `--save`, with a
  relative or an absolute target. Once the folder is made, the next change is saved.

### For the owner to decide
Each of these was seen, and may be meant. The first matters most.
1. Should q check that the save is still there? Win Soundcheck, delete or replace the save from
   another window, and press q and q. The game ends with status 0 and no question, and every plan and
   best is gone, though it still held them all. It only notices at the next change.
2. Should "Not saved: another file is there" say what to do? Adding just a newline to the save during
   a game stops all saving. Moving that file away lets it save again, but nothing says so, and
   "Quit?" offers only to lose the changes or stay.
3. Should z take back a best that its edit earned (NOTES.md's open question)? Win Soundcheck and press
   z: bar 8 is missing Sax 3, and the song is still covered. Nothing is lost by that.
4. Should Backspace erase on a terminal that sends it as byte 8, which is also Ctrl-H? It does nothing
   there, though NOTES.md says that Backspace erases. Byte 127, Delete and x all work.

### What was tried
All of it was in the built game, on a terminal.
- The ticket's eight cases, z after a win, a run, a resize and Ctrl-Z, and z in a paste.
- 61,000 random keys over 120 sittings, with wins, clears, bests brought back and long runs of z. After
  each sitting, the save matched a model of the pedal and keys that was written for this review.
- 150 kills and signals during bursts of edits. Each left a save that loaded, and that held a state
  which the keys had passed through. Closing the terminal frees the lock.
- Saves reached by chains of links, dangling links and hard links, odd and very long names, a pipe, a
  device, a folder, an odd or missing HOME, a limit on file size, and input or output that's a pipe.
- Saves that were doubled, zeroed, deeply nested or had a misspelled field, which are all refused. One
  in which a plan's riff became another valid riff loads without a word.
- A save that was deleted, replaced or edited in play, and a second game after the lock file was deleted.
- Other terminals' key codes, Alt keys, 16 colors, sizes from 1 by 1 to 400 by 120, and the last song
  with 11 layers, and with 11 parts in one bar of a layer.
- Not tried: files that the player may not read or write, since this review ran as root.
