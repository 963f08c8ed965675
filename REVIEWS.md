# Reviews

## 2027-01-09, a second review, of 6a58d43

**Two bugs,** both seen in the built program. Neither is in the rules of the game.

### Bugs
1. **On a 16-color terminal, the signs are red on bright red.**
   - **Input:** `TERM=xterm tmp/main --box 1`, with COLORTERM unset, and then Enter. `screen`, `tmux`, `linux` and `rxvt-unicode` give the same. The `-256color` kinds are fine.
   - **Right answer:** signs that are easy to tell apart, since the game is all in comparing them. README.md asks only for a UTF-8 terminal of 80 by 24.
   - **What it did:** every sign on the clay and in the tray is drawn with SGR 31 on 101. In xterm's usual palette that's a contrast of 1.5 to 1, where 256 colors give 7 to 1. The red behind a warning's `!` is the clay's own, and the signs of the group at the cursor are no longer lit. This is from the codes that it sent, and tmux's record of the screen, and not from a picture. With `NO_COLOR=1` the signs are in the terminal's own colors.
2. **A change just before Ctrl-Z isn't saved while the game is suspended.**
   - **Input:** in bash, run `tmp/main --box 1 game.json` with a new file, and press Enter. Type `to` and Enter, and press Ctrl-Z at once (0.3 s later here, and it has to come before the next once-a-second save). Wait ten seconds, and read the file.
   - **Right answer:** the file has "to". NOTES.md says that a game with a file "is saved within a second of each change".
   - **What it did:** the file had `"guesses":[]`, with no warning, and opening it again showed no guess. After `kill -9 %1` the guess was gone for good. If she forgets the suspended game and plays on from the file, the suspended one can no longer be saved, and is only printed. At most a second's changes are at stake, and `fg`, `kill %1` or closing the terminal does save them.

### For the owner
NOTES.md says a little more than the game does in two places. Either could be meant, and nothing is lost.

1. **Should `?` and F1 open the letter from Ctrl-G and the ending?** NOTES.md has `?` open it "whenever she isn't partway through typing". Both keys do nothing on those two pages.
2. **Should a question mark inside a guess count?** NOTES.md says that question marks don't matter when guesses are compared. In box 1, "big? jar" and "big jar" under the two copies of oil on tablet 1 are marked as disagreeing. So are "big  jar" with two spaces and "big jar", and "café" with its accent typed in the two ways, which look the same on the screen.

### What was tried
- **All 999,999 boxes,** in a program that isn't committed. Each was made without a panic and has 18 words. The tests' simulated player read every word rightly, and her restoration fitted and won.
- **Files from earlier releases:** 45 random games played in builds of 8a4e269, 5b59ec7 and 63a25e1, 15 of them unspaced. Each opens with the same eleven tablets and marks, and its file is unchanged.
- **Suspending** by Ctrl-Z and SIGTSTP, and after Ctrl-Z, `fg`, `bg`, `kill`, leaving the shell, closing the terminal and a second sitting.
- **Terminals:** 14 values of TERM, NO_COLOR, the C locale, piped input and output, keypad and kitty key codes, arrows with Shift or Ctrl, Ctrl-S, control characters in a paste, and Esc with a key straight after it.
- **The command line:** options in any order, the edges of `--box`, and file names that are 255 bytes long, aren't UTF-8, begin with a dash or name a pipe.
- **Saving:** with a key held down, with a limit on file size, and to a private file, which stays private. A game that's printed after a failed save reopens as it was.
- **Speed:** an unspaced game with 276 long guesses in ink takes about 12 ms a key, and 12 MB.

## 2027-01-09, of e77d063

**No bug found.** Three things are for the owner to decide.

### For the owner
All are in box 1, and were seen in the built program.

1. **A tie can stop Ctrl-O.** In an unspaced game, ink "to" under the first sign of tablet 1, and "oil" under the second sign of line 2. Press Ctrl-T there, and then Ctrl-O. The ticket has Ctrl-O pass over the tie and take back "oil". The game says "That would change a guess that's set aside", and "to" can't be reached either until she presses Ctrl-U. Nothing is lost. This is the open question in NOTES.md, and it isn't rare: in all 100 random unspaced games, Ctrl-O stopped this way before it got back to the start of the sitting.
2. **A slip just before quitting can't be taken back.** With a file, ink "to", type `x` over it, and press Ctrl-Q. The file has "x", nothing was asked, and after reopening there's "Nothing to take back." Ctrl-C and closing the terminal keep a half-typed guess too, and one that she has emptied with Backspace erases the old guess. NOTES.md has this as a rule, but it's the slip that Ctrl-O was asked for. Should a half-typed guess replace ink at exit?
3. **The end of a word in another guess stops Space in a gap.** Ink "one" under the first round sign of tablet 1, and "someone important" under the second group of line 1. In the top gap of tablet 11, type `one one `. Nothing is pressed in, the text stays with "You haven't read any group that way", and Ctrl-R waits. With "baker" as the other guess, both signs go in. "potato soup" does the same to `to`, and "small number" to `all`. Nothing is lost. NOTES.md has Space wait if a phrase "goes on from there", and any part of a guess finds it, so this may be meant. Should that count only from the start of a word?

### What was tried
- **Random games,** on a terminal: 200 boxes, half of them unspaced, at three sizes, with about 900 keys each. None panicked, and each file was the same after reopening. Pressing Ctrl-O until it stopped never changed a tie, a pressed sign, text in a gap or the tries. In each ordinary game it gave back the guesses that the sitting began with.
- **40,000 more boxes,** spread from 1,001 to 960,977, in a test that isn't committed. The simulated players found the words and their ends and won, a full right reading drew no warning, and the missing text fitted on the clay.
- **A whole game** from the tray, then Ctrl-O after the win, and reopening it.
- **Stopping:** Ctrl-Q and Ctrl-C in one burst with typing, a closed terminal, SIGHUP, SIGINT, SIGQUIT, SIGTERM and SIGKILL.
- **Files:** cut short, empty, doubled, with a byte-order mark or control characters, a folder, a missing folder, a link, a dangling link, and two sittings with one file.
- **Text:** wide, combining, right-to-left and zero-width characters, emoji, bytes that aren't UTF-8, the largest number, and pastes of up to 5 MB. That last one saves and reopens, and makes each key take about 0.4 s.
- **Windows** from 1 by 1 to 200 by 60, resized during a game.
