# Tablets From Nowhere

This is a game of decipherment for the terminal. You're a museum's cataloger, with a box of eleven clay receipts in a language that was generated for you, and a few notes on what was found beside them. When you type a guess under a group of signs, it shows as a faint draft wherever else that group appears, and there a total, a note or the word order may expose it. You win by restoring the missing text of the broken last tablet.

## Your first guesses

The game needs a UTF-8 terminal of at least 80 by 24. Build it, and open box 1, which is the same for everyone:

    stet build
    tmp/main --box 1

1. Read the curator's letter, and press Enter to see tablet 1. Each group of signs is one word, and the dots under it are waiting for your guess.
2. Round signs are numbers. The note counts 3 jars of oil, and the total under the ruled line has one round sign three times, so that sign may be 1. Press Down, and type `1`.
3. The group after it may be the oil. Press Right, type `oil`, and press Enter. Your two guesses are now in ink where you wrote them, and are drafts everywhere else. The margin does the sums, and ticks the total:

```
    ┌─  ═╤═┌─◄                                         The excavators' note
   ─┘   ◄┴►└─┐                                         Found in the baker's
   ···  ······                                         kitchen. Beside it, 3
   ╭─●  ◄┼►╥─╥  ►─◄  ═╤═▼ ▼                            jars of oil.
   ●─╯   │ ║ ║  ═══  ◄┴►│ │                        1
   1    oil     ···  ······                            This group
   ╭─●  ╭─●  ◄┼►╥─╥  ►─◄  ═╤═►──                       Seen 5 times, on tablets
   ●─╯  ●─╯   │ ║ ║  ═══  ◄┴►►──                   2   1, 3, 7, 9.
   1    1    oil     ···  ······                       Taken as “oil”.
  ─────────────────────────────────────────────────    You wrote “oil”.
   ┌─┐►┬─  ╭─●  ╭─●  ╭─●
   ┴─┴ │   ●─╯  ●─╯  ●─╯                           3✓
   ······  1    1    1
```

4. Now try a wrong guess. Press Tab twice and then Down, to reach a new round sign on tablet 3. Type `10`, and press Enter. The tabs of three other tablets get a `!`.
5. Press Shift-Tab to see why. Tablet 2 says "As you read it, 3 + 4 = 7, but the total is 11." Press Ctrl-O to take the guess back, and then find a better one.

## Filling the gaps

Tablet 11 has three gaps, which the museum has filled with plaster. Its note, its total and the wording of the other receipts tell you what they said.

In a gap, type one of your own words and then Space or Enter, and its signs are pressed in. To try it, press Shift-Tab on tablet 1, type `oil`, and press Space. That isn't the answer, so press Backspace to take the group out again. You can also press Enter to open a tray of all the groups, choose one with Left and Right, and press Enter again. A number goes in one sign at a time.

When the gaps are full, press Ctrl-R to show the curator, who says whether your restoration fits. Ctrl-R first presses in any word that Space would, in every gap. If other text is left, the curator waits until you press it in or clear it, and doesn't count a try.

Text in a gap finds a group only if the whole of it is one of your guesses for that group, a part of that guess from the start of a word, or a number or single known word that means the same, as "fifty-four" does for 54 and "fleece" for wool. A word starts where the guess does, or after a space or punctuation, so `5` finds 54, but `4` doesn't. Every guess that's still in ink finds its group, though the tray shows only the latest. Any other text stays in the gap, even while you look elsewhere. Backspace mends it, and Esc clears it.

## The keys

| Key | What it does |
|-|-|
| Arrows | Move among the groups of signs |
| Tab, Shift-Tab | Go to the next or the previous tablet, as Page Down and Page Up do |
| Any text | Write a guess. Enter or an arrow keeps it, and Esc cancels it |
| Enter, Backspace, Delete | Edit or erase a guess |
| `?`, F1 | Read the curator's letter again. To begin a guess with a question mark, press Enter first |
| Ctrl-O | Take back your latest change to the ink, and then the one before |
| Ctrl-F | Find this group on the next tablet that has it |
| Ctrl-E | Use this reading everywhere, in place of your other guesses for the group |
| Ctrl-G | List all the groups, with your words |
| Ctrl-R | Show the curator your restoration |
| Ctrl-T, Ctrl-U | Tie or untie signs, in an unspaced game |
| Ctrl-Z | Suspend the game |
| Ctrl-Q | Quit |

Ctrl-O takes back a guess that you inked, typed over or erased, or a Ctrl-E, and moves the cursor to where you did it. It goes back as far as when you opened the game, and there's no redo. If you're partway through a guess, it only cancels that. It leaves ties, pressed signs, text in a gap and tries alone.

## Keeping a game

A game is kept only if you name a file for it. Without `--box`, a new game gets a random box.

    tmp/main game.json             # keeps the game in game.json, and carries on from there
    tmp/main seven.json --box 7    # does the same for box 7
    tmp/main hard.json --unspaced  # takes away the spaces between the words

The file has your guesses, your restoration and any text in a gap. With no file, Ctrl-Q asks before it drops your work. Ctrl-C never asks.

However the game stops, a half-typed guess, even an emptied one, leaves the ink under it as it was. With a file, if its words differ from that ink, Ctrl-Q first asks whether to quit and lose what you're typing. Press `y` to quit, or Esc to play on with the guess still open. Where there's only a draft or nothing under it, a half-typed guess is saved at exit.

With a file, Ctrl-Z saves every change before it suspends the game. If that fails, it still suspends, and says "Not saved" when you return. A half-typed guess stays open, and isn't inked.

The game looks best with 256 colors. It has plainer ones for a terminal with 16, and uses none if NO_COLOR is set.

## Finding where the words end

In an ordinary game the scribe has left a space around each word, and that decides what a group is. For a harder game, `--unspaced` opens any box with its usual signs, notes and missing text, but every sign starts as a group of its own, and you decide which belong together. A file remembers that its game is unspaced, with your ties and all your guesses, so it reopens without the option. The option is refused with an ordinary game's file.

- **Ctrl-T ties** the last sign of the group at the cursor to the next sign on its line. Wherever those two stand side by side in that order, on any tablet, they're now in one group. Press it again for a longer group.
- **Ctrl-U undoes** each tie within the group at the cursor, everywhere.
- Round signs can't be tied, no group crosses the end of a line or the edge of the break, and neither key works in a gap. The game tells you why when a key can do nothing.
- The cursor stays with its group's first sign, and a half-typed guess stays open there.

A guess belongs to the signs that you wrote it under. When they stop being exactly one group, it's set aside, and the game says how many guesses that key set aside. Such a guess doesn't show, spread, draw a warning or find a group in a gap. Make its signs one group again, and it's back. Until then, Ctrl-O won't take back a change that inked or reworded it, and tells you which line it's on.

Everything else goes by your groups. The tray and Ctrl-G have every group that the surviving signs make, on all eleven tablets. If Ctrl-G has more than one page, the arrows turn them, as do Tab, Page Down and Page Up.

Your ties also group the signs that you've pressed into a gap, and Backspace takes out the last group as it's shown. A line has room for nine signs. If the tray has no group with just the signs that you need, untie one and press its signs in singly. The curator judges the signs alone, however you've grouped them.

After a win you can still tie and untie. The ending reads out the scribe's words, and Ctrl-G lists the scribes' 18 words with their meanings, each with your guess if one shows for exactly those signs.

## The English that the curator knows

You can write anything under a group, and it will spread, but the warnings understand only these words.

| Taken as | Words |
|-|-|
| A number | Digits, zero to ninety-nine in words, dozen, a dozen |
| Goods | barley (or grain), oil, wool (or fleece), salt, honey |
| A person | potter, weaver, priest, baker, ferryman (or boatman) |
| from | from, by |
| to | to, for |
| total | total, sum, altogether, all |
| less | less, minus, subtract, deduct, spoiled, spoilt, lost, loss, rubbish, or a lone - |

Case doesn't matter, and nor does a question mark at either end. A number has to be the whole guess. A phrase is taken as the known word in it, and the rest is ignored, so "jars of oil" is oil, but "adds up to" is "to". A phrase with no known word, or with two that mean different things, isn't understood. It's still compared with your other guesses for that group.

When guesses are compared, case, every question mark and the way that an accent is encoded are ignored, and a run of spaces counts as one. So "big? jar" agrees with "Big jar", and either finds the other from a gap. Your words stay as you typed them, and that's how they're taken: "o?il" agrees with "oil", but isn't understood.

Under "This group", the game says how it has taken the guess at the cursor: `Taken as “to”.`, `Taken as 24.` or `Not a word that the curator knows.` A full, right reading gets no warning only if its words are taken as you meant them. "discarded" is a fair reading of the word for less, but its line won't be subtracted. So look at that sentence before you give up a guess that's marked.

## Running the checks

    stet prove --thorough           # proves the claims
    stet test --thorough --scripts  # runs the tests, and the scripts in test/

Each takes a minute or two. The scripts play the built game on a real terminal, and one of them needs python3. While you work, `stet test` is quicker, and leaves the scripts out.

## What's proved

A guess is "in ink" where you wrote it, and a "draft" where it has spread.

The proofs cover how a box is made, and what a key does once the game has it. None says that the program can't panic. For every rule below, these parts are only tested: reading the keyboard, that the letters you type get into a guess or a gap, drawing the screen, the game's messages, and quitting, suspending, saving and loading.

### The box
- **Every total is right.** Read with the meanings that you're given when you win, each tablet adds up to its total, with any "less" line subtracted. So does the broken tablet, once its missing text is put back. Each of the scribes' words has a meaning, and no two are spelled alike.
- **No key changes the box,** so its tablets and their meanings stay fixed during a game.

### Your guesses
- **A guess spreads.** Enter, an arrow, Tab or Ctrl-E inks the guess that you're typing, without the spaces around it. It becomes the draft under each other copy of that group that has no ink. Drafts under groups that you press into a gap are only tested.
- **Ctrl-E** puts the words at the cursor under every surviving copy of that group, and changes no other group's ink.
- **Typing changes no ink until you keep it.** A key that the game doesn't use, such as End or Ctrl-L, changes no ink either, and leaves a half-typed guess open. Only Ctrl-E, Ctrl-O, Ctrl-T and Ctrl-U affect ink away from the cursor.
- **What a guess is taken to mean depends on its words alone.** Which words are known, and what the warnings do with them, are only tested.

### Taking back
- **Ctrl-O takes back your latest change.** A change is all that one key did to your guesses or their order. They get back the words, places and order that they had before it, and the cursor goes to where you made it. That a game opens with nothing to take back is only tested.
- **It leaves your guesses and the cursor alone** if there's no change left, if you're on another page, or if it would remove or reword a guess that's set aside. If you're partway through a guess, it only cancels that.
- **It never changes a tie, a pressed sign, the text in a gap, the count of tries or a win.**

### Restoring
- **No key drops the text in a gap,** unless you're in that gap and press Backspace, Delete or Esc, or a group is pressed in for it. Only Ctrl-R presses one in for a gap that you've left. That it's the right group, and accounts for all the text, is only tested.
- **You win with the missing text, and with nothing else.** Ctrl-R on the tablets wins if the groups that are then in the gaps are exactly what broke off, and no gap has any text left but spaces. Otherwise it doesn't. In an unspaced game only their signs count. If you left no text, Ctrl-R presses nothing in. A win stays won. That the gaps have room for the missing text and accept it, and that Ctrl-R presses in what Space would, are only tested.
- **The curator doesn't judge while text waits in a gap,** and counts no try. Spaces alone aren't text.
- **No key but Ctrl-R asks for the verdict,** and the code that draws can't ask for it. Opening a game that was won does ask again, to check the file. That the answer gets out in no other way is only tested.

### Ties
- **Your ties alone make the groups** of an unspaced game. Each line has the scribe's signs. Two that stand side by side on the clay, or in a gap, are in one group if they're tied, and not otherwise. No round sign is ever tied.
- **Only Ctrl-T and Ctrl-U change your ties.** Tying adds just the one tie, and untying removes just those within the group. That the two keys do this at the cursor, and where the cursor goes, are only tested.
- **Tying and untying lose nothing.** Every guess keeps its words, its signs, its place on the clay and its order, and every gap keeps its signs and its text. A half-typed guess that isn't blank stays open. That changing your ties back gives the same tablets is only tested.
- **A guess is set aside just when its signs aren't exactly one group,** and no key erases or rewords it meanwhile. That it doesn't show, spread, draw a warning or find a group in a gap is only tested.

### Quitting
- **With no file, Ctrl-Q asks first** in an unfinished game that has a guess, even one that's set aside or half-typed, a tie, a group pressed in or text in a gap. Only the decision to ask is proved. Ctrl-C never asks.
- **With a file, Ctrl-Q asks just when you're typing other words over your ink.** Here too only the decision is proved, and that it changes nothing else.
- **The step before the last save leaves all your ink as it was,** and in its order. It inks a half-typed guess that's over a draft or nothing. That every way of stopping takes this step, and that the file then has the result, are only tested.

## What's checked as it runs

Each time a box is made, the program checks that every missing group is on an intact tablet, and that every word that it writes has a spelling. It's proved that no box skips the first check. Each time Ctrl-O takes back a change, it checks that the earlier guesses still fit the tablets. That none of these checks ever fails is only tested.

## What's only tested

The tests try each of these on chosen or random input, but no proof covers them.

- The notes are true, the word order is the same on every tablet, and each sign is drawn where it belongs. The tests read the signs and the notes off the screen, and check each sentence against its tablet.
- A box's number gives the same box in every release. The first thousand boxes and 200 others are pinned, with their notes, and so is one saved game.
- The evidence is enough. A simulated player who sees only the tablets and the notes works out every word and wins, in the first thousand boxes and in random others. Another finds where the words end from the signs alone, in random boxes. She's told how the words are built, which you'd have to notice.
- Until you win, nothing on the screen or in the save depends on the answer. The tests type the same keys into two games that differ only in their missing text and meanings.
- Until you win an unspaced game, nothing on the screen or in the save depends on where the scribes' words end. The tests type the same keys into two games that have the same signs, divided differently. Both do give the box's number, so you could look by opening it as an ordinary game.
- Long unspaced games follow a plain model of ties, guesses, pressed signs and Ctrl-O, and the tray and Ctrl-G show every group whole at 80 by 24.
- The warnings give nothing away. Their code is given only the tablets, the notes and the player's work, and never the language. Right guesses that are taken as they were meant draw none, apart from a total whose word for "less" is still unread.
- Two guesses that differ only in case, question marks, extra spaces or an accent's encoding don't disagree, and each finds the other from a gap.
- The curator knows every word in the table above. What the game says it has taken a guess to mean is what the warnings use, and it's in full view at 80 by 24.
- The drafts, the sums in the margin, the ticks and the marks on the screen follow your reading, right or wrong.
- The tray finds a group by each guess that's in ink, from the start of a word, and by none that you've erased or typed over. The tests check its order, and what Space would do, against a plain list of your ink.
- With 16 colors, signs and ink have a contrast of at least 4.5 to 1 in xterm's usual palette, and the lit group, drafts and warnings stand out. The tests read the colors that the game sends.
- The rest of the screen and the keys work as this page says. The tests play a whole game, and the first guesses above.
- A game is saved and comes back. The tests try Ctrl-Z on any page, a kill, a full or failing disk, a file that's removed or replaced, and two sittings with one file. Whatever keys you've pressed, you come back to the tablets that you left, less any guess that was half-typed over ink.
