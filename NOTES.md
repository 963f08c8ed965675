# Notes

## Open questions about the spec
- **Who decides what a group of signs is?** The scribe does, by leaving a space around each word. The player links her words to a group by typing under it, and can't split or join groups.
- **How can a warning understand free text?** The game knows a little plain English: numbers, and words for the goods, trades, links and sums that a receipt might have. Any other text is kept and spreads as a draft, but says nothing about totals, notes or word order.
- **Is the verdict on the broken tablet a warning?** No. It's the only thing that consults the answer, it comes only when the player asks, and it says only yes or no.

## Rules that must always hold
1. The language never changes under me: a group has one meaning, and the word order and the numbers are the same on every tablet.
2. Every receipt's total is right, and the notes about what was found are true.
3. A warning never gives the answer away. It comes only from my guesses and from what I can see, and a full, right reading gets none.
4. I can always finish: every sign that the ending needs is on an intact tablet, and the evidence is enough to work it out.
5. My guess shows as a draft wherever else its group appears, and nothing that I typed is changed unless I ask.
6. I win when I restore exactly the missing text, and not otherwise.
