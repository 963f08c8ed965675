# Notes

## Open questions about the spec
None.

## Rules that must always hold
1. The language never changes under me: a scribe's word has one meaning, and the word order and the numbers are the same on every tablet.
2. Every receipt's total is right, and the notes about what was found are true.
3. A warning never gives the answer away. It comes only from my guesses and from what I can see, and a full, right reading gets none, so long as its words are taken as I meant them.
4. I can always finish: every sign that the ending needs is on an intact tablet, and the evidence is enough to work it out.
5. My guess shows as a draft wherever else its group appears, unless it's set aside, and nothing that I typed is changed unless I ask.
6. I win when I show the curator exactly the missing text, with no other text left in a gap, and not otherwise. In an unspaced game only the signs count, however I've grouped them.
7. Nothing that I type in a gap is dropped unless I ask.
8. What the game says it has taken a guess to mean is what the warnings use. It depends on my words alone, and never on what the group really means.
9. The curator never says no to a tablet that still has text waiting in a gap.
10. Tying and untying never lose a guess, a pressed sign or text in a gap. If I only change my ties and then change them back, every tablet is as it was.
11. Until I win an unspaced game, nothing on its screen or in its file tells me where the scribe's words end, except the ends of lines and the edge of the break.
12. A guess belongs to the signs that I wrote it under. While they aren't exactly one group it's set aside: it doesn't show, spread, draw a warning or find a group in a gap, and no key changes it.
13. Taking back a change leaves my guesses with the words, places and order that they had before it.
14. Ctrl-O never changes a tie, a pressed sign, the count of tries or a win.
15. With a file that can be written, quitting or pressing Ctrl-Z never loses or changes a guess that I've inked.
16. Two guesses that differ only in case, question marks, extra spaces or an accent's encoding never draw a warning about each other.

## Other rules that a player would notice
- A box's number gives the same box in every release, because a saved game holds only that number.
- Every box has ten intact tablets, of which six have notes, and 18 words. The signs, numbers, word order, amounts and cast vary, but the plot doesn't.
- In an ordinary game the scribe decides what a group is, by leaving a space around each word. In an unspaced game her ties do, and every other rule goes by her groups. A game never changes from one kind to the other.
- Ctrl-T and Ctrl-U work only on the tablets, and the other pages ignore them. They say how many guesses they set aside only if there are some, and don't count those that come back or were aside already.
- A guess that comes back has its old place among her guesses, so it's the draft only if none for its group is later. A Ctrl-E from while it was away hasn't changed it.
- A half-typed guess stays open through Ctrl-T and Ctrl-U, and is inked under the group that the cursor is then on. If it's blank and that group has ink, it's closed, since keeping it would erase a guess that has just come back.
- In an unspaced game, the tray and Ctrl-G don't list a group that only her pressed signs make. Ctrl-G's pages wrap around, and it opens at the first.
- A draft is the latest guess for its group. Two guesses that disagree both stay in ink, and both are marked.
- A half-typed guess is also kept by turning to another tablet, and by Ctrl-E, Ctrl-F, Ctrl-G, Ctrl-R and F1. It stays open if she presses Ctrl-Q and then plays on.
- Ctrl-O takes back the latest change to the ink, and then the one before, as far as when she opened the game. A change is all that one key did to her guesses or their order, so inking the same words again is a change unless that guess was already her latest of all. The file holds no history.
- Ctrl-O cancels any guess that's open, even a blank or unedited one, and says nothing. Text in a gap isn't a guess: it stays in its gap, and Ctrl-O takes back a change as usual.
- After Ctrl-O, the cursor is on the group that now has the first sign of the one where she made the change. For a Ctrl-E, that's where she pressed it.
- Ctrl-O may not change a guess that's set aside. If taking back a change would remove or reword a guess that's now set aside, Ctrl-O says which line has that guess and does nothing else, and the change stays next in turn. It can still put back the order of such a guess, or an erased guess whose signs are no longer one group, which comes back set aside.
- When guesses are compared, ¿, ؟ and ？ are question marks too, and any kind of space is a space. A part of a guess still has to be typed as it's written, apart from case.
- A total is checked once all the round signs on its tablet are read as numbers. A line is subtracted only if she reads one of its groups as "less" or the like, so a total can be marked while her numbers are right.
- Where her guesses give two word orders, the rarer is marked, or both if they tie.
- A tick on a tab means that the tablet is fully read, has no empty gap, adds up and has no warning. It doesn't mean that it's right. Until she has won, tab 11 isn't ticked while a gap holds text other than spaces.
- A broken line has room for nine signs in all. A restoration has to match the scribe's order of words and of number signs.
- The tray lists first the groups whose latest guess matches the text as a whole, in the same words or with the same meaning. Next come those with an older guess that does. In each of the two, the same words come before the same meaning, but a guess that differs from the text by a question mark or a space at an end counts with the same meaning. Last, in the order that they first appear, are the groups where the text is only a part of a guess, latest or older. Each is listed once, with its latest guess under it.
- A symbol, such as + or ~, counts as punctuation, so a word starts after it.
- In a gap, Space presses a group in only after a whole word of hers, and not if one of her phrases goes on from there. Both go by every guess that's still in ink. So `big` and Space waits for "big? jar" as it does for "big jar". If the text already ends in a space or a `?`, Space waits only for a phrase that has that too. Enter presses in whichever group the tray highlights.
- Text in a gap also stays if its group is refused, as it is on a full line. Delete clears that text, as Esc does, and takes a group out only when there's none. The warnings go only by the groups that are pressed in.
- Ctrl-R inks a half-typed guess, and then presses in, in each gap, the group that Space would. In the gap that she's in, that goes by the group that she has highlighted. If any gap still holds text other than spaces, the cursor goes to the topmost such gap, the curator says that she'll wait, and no try is counted. That comes before the complaint about an empty gap. The groups stay pressed in whatever the reply.
- `?` and F1 open the letter only from the tablets, and do nothing in Ctrl-G or the ending. `?` opens it whenever she isn't partway through typing, in a gap too. Keys pressed at the letter aren't text in a gap.
- While a gap has text, Left and Right move in its tray. So the arrows can't reach the signs before that gap until the text is pressed in or cleared.
- The verdict is the only thing that consults the answer. It comes only when she asks, and says only yes or no. She can ask any number of times. After she has won, the restoration's signs can't be changed, but guesses and ties can, and Ctrl-R shows the ending whatever is in the gaps.
- A game with a file is saved within a second of each change, before Ctrl-Z suspends it, and at exit. That includes the text in its gaps, but a half-typed guess is saved only at exit, and only where there's no ink under it. A file that isn't a game, has another box than `--box` asks for, has an ordinary game when `--unspaced` is given, or was written by something else meanwhile is never overwritten. A file that's removed meanwhile is made again, and one that's replaced draws "Not saved" even if she makes no move. If the last save fails, the game is printed and the exit code is 1.
- "Not saved" shows on every page, and in a window that's too small, until a save succeeds.
- Without a file, Ctrl-Q asks before it drops an unfinished game's guesses, even those that are set aside, its ties, or its text in a gap.
- With a file, Ctrl-Q asks about a guess that's half-typed over ink even after a win, or while saves are failing. Spaces around the words aren't a difference, since inking drops them, but case and question marks are. A guess that she has only opened keeps its place in her order.
- Ctrl-C ends the game without asking.
- With 16 colors, the clay is yellow, the lit group white and the plaster cyan. Signs and drafts are black, ink is blue and isn't bold, and a warning is white on red.
