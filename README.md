# Tablets From Nowhere

A game of decipherment for the terminal. You're a museum's cataloger, with a box of eleven clay receipts in a language that was generated for you, and a few notes on what was found beside them. Type a guess under a group of signs, and it shows as a faint draft on every other tablet, where a total, a note or the word order may expose it. You win by restoring the broken last tablet.

      ┌─  ═╤═▼ ▼                                         The excavators' note
     ─┘   ◄┴►│ │                                         Found in the priest's
     to   ······                                         shrine. Beside it, 7
     ╭─●  ╭─●  ╭─●  ┌┬┐└┬┘  ►─◄   ═╤═├─►                 cakes of salt.
     ●─╯  ●─╯  ●─╯  └┴┘ ▼   ═══   ◄┴►├─►             3
     1    1    1    ······  from  ······

## Playing

It needs a UTF-8 terminal of at least 80 by 24.

    stet build
    tmp/main game.json   # a random box, which is kept in game.json and carries on from there
    tmp/main --box 1     # box 1, which is the same for everyone; with no file, nothing is kept

The curator's letter explains the rest, and `?` brings it back.

| Key | What it does |
|-|-|
| Arrows | Move among the groups of signs |
| Tab, Shift-Tab | Go to the next or the previous tablet |
| Any text | Write a guess. Enter or an arrow keeps it, and Esc cancels it |
| Enter, Backspace, Delete | Edit or erase a guess |
| Ctrl-F | Find this group on the next tablet that has it |
| Ctrl-E | Use this reading everywhere, in place of your other guesses for the group |
| Ctrl-G | List all the groups, with your words |
| Ctrl-R | Show the curator your restoration |
| Ctrl-Q | Quit |

In a gap of the broken tablet, type your own words to press in their signs, or press Enter to choose from a tray. Backspace takes the last group out.

Text in a gap finds a group only if the whole of it is your guess for that group, a part of that guess, or a number or single known word that means the same, as "fifty-four" does for 54 and "fleece" for wool. Any other text stays in the gap, even while you look elsewhere. Backspace mends it, and Esc clears it. A number goes in one sign at a time.

## The English that the curator knows

You can write anything under a group, and it will spread, but the warnings understand only these words.

| Taken as | Words |
|-|-|
| A number | Digits, zero to ninety-nine in words, dozen, a dozen |
| Goods | barley (or grain), oil, wool (or fleece), salt, honey |
| A person | potter, weaver, priest, baker, ferryman (or boatman) |
| from | from, by |
| to | to, for |
| total | total, sum, altogether, all |
| less | less, minus, subtract, deduct, spoiled, spoilt, lost, loss, rubbish, or a lone - |

Case doesn't matter, and nor does a question mark at either end. A number has to be the whole guess. A phrase is taken as the known word in it, and the rest is ignored, so "jars of oil" is oil, but "adds up to" is "to". A phrase with no known word, or with two that mean different things, isn't understood. It's still compared with your other guesses for that group.

Under "This group", the game says how it has taken the guess at the cursor: `Taken as “to”.`, `Taken as 24.` or `Not a word that the curator knows.` A full, right reading gets no warning only if its words are taken as you meant them. "discarded" is a fair reading of the word for less, but its line won't be subtracted. So look at that sentence before you give up a guess that's marked.

## What's proved

- When a receipt is put into words, the numbers on its total line equal those on its entries, less any line that's marked "less". Spelling those words in signs is only tested.
- No move changes the box, so its tablets and their meanings stay fixed during a game.
- In the notebook, a new guess is the draft for its group at every spot that has no ink, and writing or erasing at one spot loses no guess at another. Ctrl-E and drawing the drafts are only tested.
- A game is won only when the restoration is exactly the box's missing text, and handing that in with every gap filled wins. That the missing text is what broke off the tablet is only tested.

## What's checked as it runs

Each time a box is made, the program checks that every missing group is on an intact tablet. It's proved that no box skips this check.

## What's only tested

- Each word has one spelling of its own, every tablet adds up when it's read sign by sign, and the notes are true.
- The evidence is enough. A simulated player who sees only the tablets and the notes works out every word and wins, in the first thousand boxes and in random others.
- The warnings. Their code is given only the tablets, the notes and the player's work, and never the language. Right guesses that are taken as they were meant draw none, apart from a total whose word for "less" is still unread.
- What the game says it has taken a guess to mean is what the warnings use, and it's in full view at 80 by 24.
- Text stays in a gap until you erase it or quit, or until it goes in as a group whose guess accounts for all of it.
- The screen and the keys, including a whole game, and saving and loading.
