# Reviews

## 2027-01-09, of e77d063

**No bug found.** Three things are for the owner to decide.

### For the owner
All are in box 1, and were seen in the built program.

1. **A tie can stop Ctrl-O.** In an unspaced game, ink "to" under the first sign of tablet 1, and "oil" under the second sign of line 2. Press Ctrl-T there, and then Ctrl-O. The ticket has Ctrl-O pass over the tie and take back "oil". The game says "That would change a guess that's set aside", and "to" can't be reached either until she presses Ctrl-U. Nothing is lost. This is the open question in NOTES.md, and it isn't rare: in all 100 random unspaced games, Ctrl-O stopped this way before it got back to the start of the sitting.
2. **A slip just before quitting can't be taken back.** With a file, ink "to", type `x` over it, and press Ctrl-Q. The file has "x", nothing was asked, and after reopening there's "Nothing to take back." Ctrl-C and closing the terminal keep a half-typed guess too, and one that she has emptied with Backspace erases the old guess. NOTES.md has this as a rule, but it's the slip that Ctrl-O was asked for. Should a half-typed guess replace ink at exit?
3. **The end of a word in another guess stops Space in a gap.** Ink "one" under the first round sign of tablet 1, and "someone important" under the second group of line 1. In the top gap of tablet 11, type `one one `. Nothing is pressed in, the text stays with "You haven't read any group that way", and Ctrl-R waits. With "baker" as the other guess, both signs go in. "potato soup" does the same to `to`, and "small number" to `all`. Nothing is lost. NOTES.md has Space wait if a phrase "goes on from there", and any part of a guess finds it, so this may be meant. Should that count only from the start of a word?

### What was tried
- **Random games,** on a terminal: 200 boxes, half of them unspaced, at three sizes, with about 900 keys each. None panicked, and each file was the same after reopening. Pressing Ctrl-O until it stopped never changed a tie, a pressed sign, text in a gap or the tries. In each ordinary game it gave back the guesses that the sitting began with.
- **40,000 more boxes,** spread from 1,001 to 960,977, in a test that isn't committed. The simulated players found the words and their ends and won, a full right reading drew no warning, and the missing text fitted on the clay.
- **A whole game** from the tray, then Ctrl-O after the win, and reopening it.
- **Stopping:** Ctrl-Q and Ctrl-C in one burst with typing, a closed terminal, SIGHUP, SIGINT, SIGQUIT, SIGTERM and SIGKILL.
- **Files:** cut short, empty, doubled, with a byte-order mark or control characters, a folder, a missing folder, a link, a dangling link, and two sittings with one file.
- **Text:** wide, combining, right-to-left and zero-width characters, emoji, bytes that aren't UTF-8, the largest number, and pastes of up to 5 MB. That last one saves and reopens, and makes each key take about 0.4 s.
- **Windows** from 1 by 1 to 200 by 60, resized during a game.
