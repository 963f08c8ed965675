# Notes

## Open questions about the spec
None.

## Rules that must always hold
1. The language never changes under me: a scribe's word has one meaning, and the word order and the numbers are the same on every tablet.
2. Every receipt's total is right, and the notes about what was found are true.
3. I can always finish: every sign that the ending needs is on an intact tablet, and the evidence is enough to work it out.
4. A warning never gives the answer away. It comes only from my guesses and from what I can see, and a full, right reading gets none, so long as its words are taken as I meant them.
5. What the game says it has taken a guess to mean is what the warnings use. It depends on my words alone, and never on what the group really means.
6. Two guesses that differ only in case, question marks, extra spaces or an accent's encoding never draw a warning about each other.
7. A guess belongs to the signs that I wrote it under. While they're exactly one group, it shows as a draft wherever else that group appears. Otherwise it's set aside: it doesn't show, spread, draw a warning or find a group in a gap, and no key changes it.
8. Nothing that I type, under a group or in a gap, is changed or dropped unless I ask. With a file that can be written, quitting or pressing Ctrl-Z never loses or changes a guess that I've inked.
9. I win when I show the curator exactly the missing text, and not otherwise. While text waits in a gap, she says neither yes nor no. In an unspaced game only the signs count, however I've grouped them.
10. Ctrl-O leaves my guesses with the words, places and order that they had before the change that it takes back. It never changes a tie, a pressed sign, the count of tries or a win.
11. Tying and untying never lose a guess, a pressed sign or text in a gap. If I only change my ties and then change them back, every tablet is as it was.
12. Until I win an unspaced game, nothing on its screen or in its file tells me where the scribe's words end, except the ends of lines and the edge of the break.

## Other rules that a player would notice
README.md has most of the rules. These are the ones that it leaves out.

### The box and the warnings
- Every box has ten intact tablets, of which six have notes, and 18 words. The signs, numbers, word order, amounts and cast vary, but the plot doesn't.
- A draft is the latest guess for its group. Two guesses that disagree both stay in ink, and both are marked.
- When guesses are compared, ¿, ؟ and ？ are question marks too, and any kind of space is a space.
- A total is checked once all the round signs on its tablet are read as numbers. A line is subtracted only if she reads one of its groups as "less" or the like, so a total can be marked while her numbers are right.
- Where her guesses give two word orders, the rarer is marked, or both if they tie.
- A tick on a tab means that the tablet is fully read, has no empty gap, adds up and has no warning. It doesn't mean that it's right. Until she has won, tab 11 isn't ticked while a gap holds text other than spaces.
- The warnings go by the groups that are pressed into a gap, and not by its text.

### Typing and taking back
- A half-typed guess is also kept by turning to another tablet, and by Ctrl-E, Ctrl-F, Ctrl-G, Ctrl-R and F1.
- Ctrl-H does what Backspace does.
- `?` opens the letter whenever she's on the tablets and isn't partway through typing, in a gap too. It and F1 do nothing in Ctrl-G or the ending. Keys pressed at the letter aren't text in a gap.
- Inking the same words again is a change for Ctrl-O, unless that guess was already her latest of all.
- Ctrl-O cancels even a blank or unedited guess, and says nothing. In a gap that has text, it takes back a change as usual.

### Gaps and the verdict
- A broken line has room for nine signs in all. A restoration has to match the scribe's order of words and of number signs.
- A part of a guess has to be typed as it's written, apart from case. A symbol, such as + or ~, counts as punctuation, so a word starts after it.
- The tray lists first the groups whose latest guess matches the text as a whole, in the same words or with the same meaning. Next come those with an older guess that does. In each of the two, the same words come before the same meaning, but a guess that differs from the text by a question mark or a space at an end counts with the same meaning. Last, in the order that they first appear, are the groups where the text is only a part of a guess, latest or older. Each is listed once.
- Space presses a group in only after a whole word of hers, and not if a phrase that's still in ink goes on from there. So `big` and Space waits for "big? jar" as it does for "big jar". If the text already ends in a space or a `?`, Space waits only for a phrase that has that too. Enter presses in whichever group the tray highlights.
- While a gap has text, Left and Right move in its tray. So the arrows can't reach the signs before that gap until the text is pressed in or cleared.
- Text in a gap also stays if its group is refused, as it is on a full line. Delete clears that text, and takes a group out only when there's none.
- Ctrl-R inks a half-typed guess before it presses any word in. In the gap that she's in, it goes by the group that she has highlighted. If the curator waits, the cursor goes to the topmost gap with text, and that comes before the complaint about an empty gap. The groups stay pressed in whatever the reply.
- The verdict says only yes or no, and she can ask any number of times. After she has won, the restoration's signs can't be changed, but guesses can, and Ctrl-R shows the ending whatever is in the gaps.

### Unspaced games
- Ctrl-T and Ctrl-U work only on the tablets. They say how many guesses they set aside only if there are some, and don't count those that come back or were aside already.
- A guess that comes back has its old place among her guesses, so it's the draft only if none for its group is later.
- A guess that's open through Ctrl-T or Ctrl-U is inked under the group that the cursor is then on. If it's blank and that group has ink, it's closed, since keeping it would erase a guess that has just come back.
- After Ctrl-O, the cursor is on the group that now has the first sign of the one where she made the change. For a Ctrl-E, that's where she pressed it.
- A change that Ctrl-O won't take back stays next in turn. Ctrl-O can still put back the order of a guess that's set aside, or an erased guess whose signs are no longer one group, which comes back set aside.
- The tray and Ctrl-G don't list a group that only her pressed signs make. Ctrl-G's pages wrap around, and it opens at the first.

### Saving and the terminal
- A game with a file is saved within a second of each change, and at exit. "Not saved" shows on every page, and in a window that's too small, until a save succeeds. If the last save fails, the game is printed and the exit code is 1.
- A file that isn't a game, has another box than `--box` asks for, or was written by something else meanwhile is never overwritten. A file that's removed meanwhile is made again, and one that's replaced draws "Not saved" even if she makes no move.
- With a file, Ctrl-Q asks about a guess that's half-typed over ink even after a win, or while saves are failing. Spaces around the words aren't a difference, since inking drops them, but case and question marks are.
- With 16 colors, the clay is yellow, the lit group white and the plaster cyan. Signs and drafts are black, ink is blue and isn't bold, and a warning is white on red.
