# One Foot on the Looper

This is a silent puzzle for the terminal. The band is stuck on the highway, and one musician has to
cover twelve songs alone. She has their instruments and a loop pedal, which records what she plays and
repeats it. You plan what she plays and presses in each bar, and you win a song when what's heard
matches its colored bars.

## Win your first song
Build the game and start it, in a window of 80 by 24 or larger:

    stet build
    tmp/main

1. Press Enter to open Soundcheck. It needs a guitar all the way through, and a sax from bar 5.
2. Press `r 1 → 2`. She starts recording, and plays guitar riffs 1 and 2 in the first two bars.
3. Press `→ r s`. In bar 3 she closes the loop, which takes over the guitar, and picks up the sax.
   The screen now has these rows:

        Bar          1      2      3      4     ✗5      6      7      8
        g Guitar  ▏  1   ▏  2   ▏  1   ▏  2   ▏  1   ▏  2   ▏  1   ▏  2
          heard   ━━━1━━━━━━2━━━━━━1━━━━━━2━━━━━━1━━━━━━2━━━━━━1━━━━━━2━━━
        s Sax                                 ▏  1   ▏  1   ▏  2   ▏  3
          heard                                  ?      ?      ?      ?
          Hands   ▏  1   ▏  2    ↑Sax     ·      ·      ·      ·      ·
        ▸ Loop A  RECORD ───────▏CLOSE ───────├─────────────├─────────────

   Each instrument's row shows the riffs that the song needs, and the row under it shows what's heard.
   The last two rows are your plan. The ✗ marks the first bar that departs from the song.
4. Press `→ → 1 → 1 → 2 → 3` to play the sax. The game says "That's the song!", and Enter goes on.

## How to play
In each bar she plays one riff, rests, or spends the bar picking up another instrument. She can also
press one switch, which acts on the bar's first beat.

| Key | What it does |
|-|-|
| ← → Home End | Step through the bars. The pedal shows each loop's layers and position in that bar. |
| 1 2 3 | Play that riff on the instrument that she's holding. |
| d b g k s | Pick up the drums, bass, guitar, keys or sax, if the song has them. |
| r | Start an empty loop, or close it. After that, open a layer, or close it. |
| m | Mute or unmute the loop. It keeps turning. |
| u | Undo the loop's latest layer. |
| ↑ ↓ | Choose the loop that r, m and u act on, if the song has two. On the set list, choose a song. |
| x, Backspace, Delete | Erase this bar. Pressing a move's key again removes just that move. |
| c | Clear the whole plan. It asks first. |
| z | Take back your latest edit in this song, and return to its bar and loop. Each further z takes back the edit before that. |
| w | Bring back your best win of this song, in place of the plan. It asks first. |
| Space, f | Run through the plan from the top, or go straight to the ✗. |
| h, ? | Show the song's hint, or the rules. |
| Esc or q | Go back to the set list, where q quits. |

Your win with the fewest switch presses is kept as your best, and earns a ★ that editing can't lose.
Par is the fewest that can win, and a best at par earns ★★.

An edit is a riff, instrument, switch or erase key that changed the plan. Each song remembers its
edits until you clear its plan, bring back its best or end the game. There's no redo, and z never
takes back a best or its stars.

Each change is saved as you make it, in `.looper-save` in your home folder. To use another file, start
the game with `--save FILE`.

## Troubles and limits
If a save fails, the screen says "Not saved", and why, and the game tries again at each change. Before
q quits, it makes your save again if that's missing. It asks "Quit?" if it can't save, or if another
file is there. Two of the reasons need explaining:
- "another file is there" means that something has replaced or edited your save. The game leaves that
  file alone, even if it's a backup of your own. Move it away, and the game can save again.
- "can't open .lock file" is mended by deleting that file. One game at a time can use a save, so it
  locks an empty file beside it, whose name ends in `.lock`, and leaves that there.

The game has these limits:
- What another program writes to the save in the very instant of a save may be lost.
- If a save fails when the file can't even be read, the game can't tell whether it got there. It then
  takes either version for its own, until it can tell which is there.
- Ctrl-C and signals end the game without checking the save. Ctrl-C may wait for a save that's under
  way, or for a paste to end.
- On a slow disk your keys wait for each save, and then do what they would have done at once.
- On any disk, an Esc with another key less than 50 ms behind it can't be told from that key with Alt,
  which does nothing but stop a run.
- Letter keys are lower case only, and a Backspace that your terminal sends as Ctrl-H does nothing.
- The game works in 256 colors, 16 or none. In a window under 80 by 24, it says that it's too small.

## What's proved
These hold of the pedal, for any song and plan:
- She plays only the instrument that she's holding, and a press reaches only its own loop. A move's
  type has room for just one instrument and one switch.
- A loop grows by a bar for each bar of recording. Once it's closed, it keeps that length and moves
  on by one position in each bar, muted or not, until undo empties it.
- Undo removes the latest layer and leaves the others. Nothing else erases anything, and nothing
  gets into a loop unless she plays it while a layer is open.
- What she plays into a loop is heard again after each whole lap, if that loop isn't muted then and
  she hasn't pressed its undo since. A loop never plays anything else, or at any other time.
- What's heard is exactly what she plays, with what the unmuted loops hold at their positions.
- A plan wins exactly when every bar sounds as the song has it. Otherwise the departure that's found
  is the first. Both come from the plan as it stands, whichever bar you're on.

These hold of your plans, whatever is pressed:
- A plan is cleared only by y, in answer to "Start over?". Clearing empties the chosen song's plan,
  and touches no other.
- A plan is replaced by its best only by y, in answer to "Bring back your best?", and only in that song.
- Otherwise only a planning key changes a plan: a riff, an instrument, a switch, erase or z. It changes
  only the bar that it leaves you on, in one song, and nothing during a run-through.
- Taking back an edit restores that bar, and returns you to it with the loop that was chosen then.
  With no edit left, it changes nothing.
- Any number of edits, followed by taking back as many, leaves the plan exactly as it was, wherever
  you step in between.
- A song has no edits to take back once it's cleared, replaced by its best or loaded. Otherwise only
  a planning key changes which edits it remembers.
- The game quits only at a plain y, in answer to "Quit?", or when it has just handed every plan and
  best to the save and been told that they're kept. Ctrl-C and signals end it from outside,
  without asking.

These hold of your bests and your save:
- Every best wins its song, even one that was loaded.
- No key loses a best. Only your own plan replaces it, and only with fewer presses. After an edit that
  wins, your best has no more presses than that plan.
- After each key, either the game has been told that all your changes are saved, or it knows that they
  may not be.
- A save's text reads back as the same plans and bests. No plan or best that you can make is refused
  as impossible.

No index, conversion or arithmetic in the game's own code can panic, except for the count under
"What's checked as it runs".

The proofs stop at the screen and at the file. They say what a key can't change, so a game that ignored
every key would pass them too. They trust the term_ui library and src/key_timing.stet to report the
keys that were pressed, one at a time.

## What's only tested
The songs and the pedal:
- Every song can be won from the keyboard. The plans are in src/testing/solutions.tests, so don't look.
- Each song can be won at par, and not under it. A test searches every plan, with the game's own pedal.
- The pedal agrees with a separate model of the rules, on random plans.
- The scores are read as they're written, and a plan's presses are counted rightly.

The keys:
- Each key does what the table above says, and a run-through stops where it should. Each key is
  compared with a model on each screen, and so are random runs of keys.
- A key makes just one edit, and z takes back just one. The bar that z changed is the one on the
  screen, and z does nothing on the set list or in a box.
- Neither a paste nor a key with Alt or Ctrl changes a plan.
- Random keys with random pauses leave the same game whether saves are slow or instant.

The save:
- The game tries to save at every change, even after a failure, and shows "Not saved" if it can't.
- When the game is told that its plans and bests are kept, the file holds them. What was shown without
  "Not saved" comes back after a kill, a power cut or a disk error in the middle of a save. That's
  tried on a simulated machine, and the built game is also killed and resumed.
- q makes a missing save again, writes nothing if the save is intact, and opens "Quit?" only if it
  can't save. Only the right keys close that box, and no other key saves unless it changes something.
- A damaged save, or one that's in use, is refused, and no file but the latest save is written over.
  That's tried on random runs of saves, disk errors and backups that are put back.
- A save that an earlier build wrote still opens.

The screen:
- Nothing that's drawn is proved. Each cell of the timeline and of the loops' panels, with its color
  and the ✗, is compared with the model on random plans and screen sizes. The sentences, hints and set
  list have examples.
- In 16 colors, nothing has its background's color, the current bar stands out, and no instrument
  has the hue of another or of the ✗. That's read from what's sent to the terminal, on each screen.
- The top row says "Too small" exactly while the window is under 80 by 24, on each screen, at random
  sizes and across resizes.
- The terminal is put back on the way out.
- The game as a whole, with its libraries, doesn't panic on random keys at random screen sizes.

## What's checked as it runs
- A loop's count of bars is checked for overflow, which would take a song of 2^56 bars.
- Each score is checked to be well formed. Scores are read during the build, so a bad one stops that.
