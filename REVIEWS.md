# Reviews

## 2027-01-08, at d94f7c2
One small bug, in a message. None was found in z, the pedal, bests or what gets saved.

### Bug: a linked save whose folder is missing says "permission denied"
- Input: in an empty, writable home folder, run `ln -s sync/looper .looper-save`, with no folder
  `sync`, as when a synced folder isn't there yet. Start the game, and press Enter and 1.
- Right answer: "Not saved: its folder is missing", as `--save` gives for a file in a missing folder.
  README.md says that the screen says why a save failed, and no permission is lacking here.
- What it did: "Not saved: permission denied". So does a link that's given by `--save`, with a
  relative or an absolute target. Once the folder is made, the next change is saved.

### For the owner to decide
Each of these was seen, and may be meant. The first matters most.
1. Should q check that the save is still there? Win Soundcheck, delete or replace the save from
   another window, and press q and q. The game ends with status 0 and no question, and every plan and
   best is gone, though it still held them all. It only notices at the next change.
2. Should "Not saved: another file is there" say what to do? Adding just a newline to the save during
   a game stops all saving. Moving that file away lets it save again, but nothing says so, and
   "Quit?" offers only to lose the changes or stay.
3. Should z take back a best that its edit earned (NOTES.md's open question)? Win Soundcheck and press
   z: bar 8 is missing Sax 3, and the song is still covered. Nothing is lost by that.
4. Should Backspace erase on a terminal that sends it as byte 8, which is also Ctrl-H? It does nothing
   there, though NOTES.md says that Backspace erases. Byte 127, Delete and x all work.

### What was tried
All of it was in the built game, on a terminal.
- The ticket's eight cases, z after a win, a run, a resize and Ctrl-Z, and z in a paste.
- 61,000 random keys over 120 sittings, with wins, clears, bests brought back and long runs of z. After
  each sitting, the save matched a model of the pedal and keys that was written for this review.
- 150 kills and signals during bursts of edits. Each left a save that loaded, and that held a state
  which the keys had passed through. Closing the terminal frees the lock.
- Saves reached by chains of links, dangling links and hard links, odd and very long names, a pipe, a
  device, a folder, an odd or missing HOME, a limit on file size, and input or output that's a pipe.
- Saves that were doubled, zeroed, deeply nested or had a misspelled field, which are all refused. One
  in which a plan's riff became another valid riff loads without a word.
- A save that was deleted, replaced or edited in play, and a second game after the lock file was deleted.
- Other terminals' key codes, Alt keys, 16 colors, sizes from 1 by 1 to 400 by 120, and the last song
  with 11 layers, and with 11 parts in one bar of a layer.
- Not tried: files that the player may not read or write, since this review ran as root.

## 2027-01-08, at c09a54c
A second review of the same code, which looked where the first didn't. It found two bugs, and neither
shows in ordinary play on a fast disk.

### Bug 1: a backup that's put back during play is written over, without a word
- Input: with no save, press Enter and `r 1 → 2`. In another window, run `cp .looper-save backup`.
  Press c and y, which clears the plan. To get it back, run `mv backup .looper-save`. Then press 3.
- Right answer: "Not saved: another file is there", and the file stays as it is. NOTES.md says that a
  save that's replaced during a game is left alone, and that the game says "Not saved".
- What it did: it wrote over the file and showed no notice, and q and q quit without asking. The next
  game has only riff 3 in bar 1, so the only copy of the old plan is gone.
- It's the same if `cp` puts the backup back, or with x in place of c and y. A backup that's two changes
  old, and not one, is rightly left alone.

### Bug 2: an Esc during a slow save is lost, and the next keys edit the wrong song
- Input: start with no save on a slow disk. This makes each of a save's two syncs take 300 ms:

      strace -f -o /dev/null -e trace=fsync -e inject=fsync:delay_enter=300000 tmp/main

  Press Enter, and then 1, Esc, ↓, Enter and 2, about 200 ms apart.
- Right answer: Soundcheck has riff 1, and Bumper to Bumper is open with riff 2, as on a fast disk.
  NOTES.md joins Esc to the next key only if that's "less than 50 ms behind it".
- What it did: it stayed in Soundcheck, replaced riff 1 with riff 2, and saved that. Bumper to Bumper
  is blank. An Esc that should close the hint is lost in the same way.
- Syncs of 30 ms are enough if z has just been held for a second, to take back 30 edits. To see it
  without strace, send `23` 500 times in one write, just before the 1.

### For the owner to decide
Each of these was seen, and may be meant.
1. Should the game name the lock file when that's what stops it saving? If `.looper-save.lock` is
   read-only, every change gives "Not saved: permission denied", though the save and its folder are
   writable, and a second game isn't refused. Deleting the lock file mends it, but nothing says so,
   and README.md calls one that's left behind harmless.
2. Should Ctrl-C wait for a save? With syncs of 4 s, it took 8 s to end the game, where NOTES.md says
   "at once". The change was saved. Ctrl-C also does nothing after a paste whose end mark never
   arrives, even 15 s later, and nor do the other keys.
3. Should letters work with Caps Lock on? R, M, U, S, X, Z and Q do nothing, and nothing says why.
4. Is the gap that README.md names acceptable? With the save's rename held up for a second, what
   another program wrote in that second was lost, with no notice.

### What was tried
All of it was in the built game, on a terminal, but for the search of plans.
- Every par, by a search with a pedal that was written for this review. All twelve are right. The 81
  wins that it gave, at par or one over, each won in the game with the right best and stars.
- The hints, read against the scores. The search agrees that Slip Road needs separate layers, and that
  Headlights at par can't start its drum loop in bar 5. The whole set was played through to the ending.
- Read-only and unreadable saves, a read-only folder or lock file, a folder that can't be listed, and
  mending them in play. For these, the game ran without root's right to ignore file modes.
- 16 injected disk errors, such as a full disk, a quota, a failed rename and no locks. Each one either
  saved, or said "Not saved" and left the old save. A file left by a kill in mid-save is cleared away.
- 10,000 edits and then 10,000 presses of z in the last song, which gave back the same save in 4 MB of
  memory. The game uses no processor time while it's idle.
- A run's pace, restarting one, and focus reports and pastes during one. Broken and split key codes.
- NO_COLOR, a TERM that's dumb, vt100, linux or unset, and odd command lines.
