# One Foot on the Looper

A silent puzzle for the terminal. The band is stuck on the highway, and one musician has to cover
twelve songs with a loop pedal. Plan what she plays and presses in each bar, so that what's heard
matches the song's colored bars. The first bar that departs from the song is marked with ✗.

    stet build
    tmp/main

It's laid out for 80 by 24 or larger, and says so in a smaller window. It works in 256 colors, 16 or
none.

Each change is saved as you make it, in `.looper-save` in your home folder, or in the file that you
give with `--save FILE`. If that fails, the screen says "Not saved", and why. One game at a time can
use a save. It locks an empty file beside it, whose name ends in `.lock`, and leaves that there. If
it says "can't open .lock file", deleting that file mends it.

If it says "another file is there", something has replaced or edited your save, and the game leaves
that file alone, even if it's a backup of your own. Move it away, and the game can save again. What
another program writes in the very instant of a save may be lost. And if a save fails when the file
can't even be read, the game can't tell whether it got there, so it takes either version for its own.

## How to play
In each bar she plays one riff, rests, or spends the bar picking up another instrument. She can also
press one switch, which acts on the bar's first beat.

| Key | What it does |
|-|-|
| ← → Home End | Step through the bars. The pedal shows each loop's layers and position in that bar. |
| 1 2 3 | Play that riff on the instrument that she's holding. |
| d b g k s | Pick up the drums, bass, guitar, keys or sax, if the song has them. |
| r | Start an empty loop, or close it. After that, open a layer, or close it. |
| m | Mute or unmute the loop. It keeps turning. |
| u | Undo the loop's latest layer. |
| ↑ ↓ | Choose the loop that r, m and u act on, if the song has two. |
| x, c | Erase this bar, or clear the whole plan. Pressing a move's key again also takes it back. |
| z | Take back your latest edit in this song, and return to its bar and loop. Each further z takes back the edit before that. |
| w | Bring back your best win of this song, in place of the plan. It asks first. |
| Space, f | Run through the plan from the top, or go straight to the ✗. |
| h, ? | Show the song's hint, or the rules. |
| Esc or q | Go back to the set list, where q quits. It first makes your save again if that's missing, and asks if it can't, or if another file is there. |

Letter keys are lower case only. Backspace and Delete erase as x does, but a Backspace that your
terminal sends as Ctrl-H does nothing. Ctrl-C and signals end the game without checking the save.
Ctrl-C may wait for a save that's under way, or for a paste to end.

On a slow disk your keys wait for each save, and then do what they would have done at once. The limit
is the same on any disk: an Esc with another key less than 50 ms behind it can't be told from that
key with Alt, which does nothing but stop a run.

An edit is a riff, instrument, switch or erase key that changed the plan. Each song remembers its
edits until you clear its plan, bring back its best or end the game. There's no redo, and z never
takes back a best or its stars.

Your win with the fewest switch presses is kept as your best, and earns a ★ that editing can't lose.
Par is the fewest that can win, and a best at par earns ★★.

To win the first song, press Enter, and then `r 1 → 2 → r s → → 1 → 1 → 2 → 3`.

## What's proved
The pedal, for any song and plan:
- She plays only the instrument that she's holding, and a press reaches only its own loop. A move's
  type has room for just one instrument and one switch.
- A loop grows by a bar for each bar of recording. Once it's closed, it keeps that length and moves
  on by one position in each bar, muted or not, until undo empties it.
- Undo removes the latest layer and leaves the others. Nothing else erases anything, and nothing
  gets into a loop unless she plays it while a layer is open.
- What she plays into a loop is heard again after each whole lap, if that loop isn't muted then and
  she hasn't pressed its undo since. A loop never plays anything else, or at any other time.
- What's heard is exactly what she plays, with what the unmuted loops hold at their positions.
- A plan wins exactly when every bar sounds as the song has it. Otherwise the departure that's found
  is the first. Both come from the plan as it stands, whichever bar you're on.

Your plans, whatever is pressed:
- A plan is cleared only by y, in answer to "Start over?". Clearing empties the chosen song's plan,
  and touches no other.
- A plan is replaced by its best only by y, in answer to "Bring back your best?", and only in that song.
- Otherwise only a planning key changes a plan: a riff, an instrument, a switch, erase or z. It changes
  only the bar that it leaves you on, in one song, and nothing during a run-through.
- Taking back an edit restores that bar, and returns you to it with the loop that was chosen then.
  With no edit left, it changes nothing.
- Any number of edits, followed by taking back as many, leaves the plan exactly as it was, wherever
  you step in between. That a key makes just one edit, and z takes back just one, is only tested.
- A song has no edits to take back once it's cleared, replaced by its best or loaded. Otherwise only
  a planning key changes which edits it remembers.
- The game quits only at a plain y, in answer to "Quit?", or when it has just handed every plan and
  best to the save and been told that they're kept. That the file then holds them is only tested.
  Ctrl-C and signals end it from outside, without asking.

Your bests and your save:
- Every best wins its song, even one that was loaded.
- No key loses a best. Only your own plan replaces it, and only with fewer presses. After an edit that
  wins, your best has no more presses than that plan. Counting the presses is only tested.
- After each key, either all your changes have been saved, or the game knows that they haven't. That it
  tries to save at every change, even after a failure, is only tested.
- A save's text reads back as the same plans and bests. No plan or best that you can make is refused
  as impossible.

No index, conversion or arithmetic in the game's own code can panic, except for the count under
"What's checked as it runs".

These proofs stop at the screen and at the file. Showing "Not saved", and reading and writing the file,
are only tested. The proofs say what a key can't change, so a game that ignored every key would pass
them too. They trust the term_ui library and src/key_timing.stet to report the keys that were pressed,
one at a time.

## What's only tested
- Every song can be won, from the keyboard. The plans are in src/testing/solutions.tests, so don't look.
- Each song can be won at par, and not under it. A test searches every plan, with the game's own pedal.
- The pedal agrees with a separate model of the rules, on random plans.
- What each key does, and where a run-through stops. Each key is compared with a model on each
  screen, and so are random runs of keys. With Alt or Ctrl held, no key changes a plan.
- That the bar which z changed is the one on the screen, and that z does nothing on the set list or
  in a box.
- That q makes a missing save again, writes nothing if the save is intact, and opens "Quit?" only if it
  can't save, and which keys close the box. No other key saves unless it changes something.
- What was shown without "Not saved" comes back after a kill, a power cut or a disk error in the middle
  of a save. That's on a simulated machine, and the built game is also killed and resumed.
- Random keys with random pauses leave the same game whether saves are slow or instant.
- A damaged save, or one that's in use, is refused, and no file but the latest save is written over.
  That's tried on random runs of saves, disk errors and backups that are put back.
- All that's drawn. Each cell of the timeline and of the loops' panels, with its color and the ✗, is
  compared with the model on random plans and screen sizes. The sentences, hints and set list have
  examples.
- In 16 colors, nothing has its background's color, the current bar stands out, and no instrument
  has the hue of another or of the ✗. That's read from what's sent to the terminal, on each screen.
- The top row says "Too small" exactly while the window is under 80 by 24, on each screen, at random
  sizes and across resizes.
- Reading the scores, and putting the terminal back on the way out.
- The game as a whole, with its libraries, doesn't panic on random keys at random screen sizes.

## What's checked as it runs
- That a loop's count of bars doesn't overflow, which would take a song of 2^56 bars.
- That a score is well formed. Scores are read during the build, so a bad one stops that.
