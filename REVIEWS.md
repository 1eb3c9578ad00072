# Reviews

## 2027-01-09, at 371f7fd
I drove the built program on a terminal, with samples/sounds.txt as the table unless a case needed another. I tried:
- **Text:** capitals, quotes, dots, numbers, ʿ, separators, mistyped headings, notes, and README.md's doubtful patterns with their remedies.
- **Reloading:** from each screen, with lists that grow, shrink and empty, and with files that were emptied, cut short, removed, relinked or replaced by a pipe. 3,000 random keys among edits and changes of size gave no panic.
- **Size:** 100,000 ghazals reloaded ten times (about 9 s each, and 1.7 GB at most), 30,000 files, 300,000 mistakes, and a poem of 100,000 couplets.

### Bugs
Both need uncommon input.

**1. Two different rhymes are listed as one.** With samples/sounds.txt, load:

    poet: A
    ye fatḥ hai
    vo sat̤ḥ hai

    poet: B
    ye rath hai
    vo path hai

- Right: *hai* has two rhymes, with one poem each. By the table, A's is a, t, h and B's is a, th. The program itself flags *rath* as "doesn't rhyme" in A's poem, and *fatḥ* in B's. README.md said that a poem is under its own rhyme "and under no others".
- Seen: one rhyme, *-ath*, with 2 poems and all four words, and no warning. *subḥ / qubḥ* and *shubh / chubh* share *-ubh* in the same way.
- Also, A's page shows "Rhyme -ath", but stating just that, as `rhyme: -ath`, flags both of its lines.

**2. `r` hangs the program if poems were typed or pasted in at the terminal.** Run `radif samples/sounds.txt samples/ghazals.txt /dev/stdin`, or name /dev/tty. Type "poet: A", "hua ab" and "dava ab", and then Ctrl-D. The index shows the new poem. Press `r`.

- Right: the program goes on answering keys. What was typed can't be read again, so I'd expect the reload to be refused, as a pipe's is.
- Seen: the screen froze with no message, and was the same a minute later. `q`, Ctrl-C, Ctrl-D, Ctrl-Z and Ctrl-\ did nothing. It took a SIGTERM from another terminal to end it.

### For the owner to decide
These follow the rules as written, but could hurt an editor.
- **A reload can skip a flagged line.** A poem *huā hai / dil hai* has no rhyme, so both lines are flagged. Select the second in the list, mend it to *davā hai*, and press `r`. Both flags go and the position stays, so the next poem's flagged line is passed over. The ticket asks both that the position is kept and that the next line comes up.
- **A wrong pattern can hide slips, with no warning.** *bar nahīñ ātī / nazar nahīñ ātī / bar nahīñ ātī / magar kahīñ ātī / idhar yahīñ ātī* gets the refrain *ātī* and no flag, so nothing leads the editor to it. README.md's four doubtful patterns behave as it says, and its notes mend them. Should doubtful poems be listed?
- **A space before the colon turns a heading or a note into verse.** One such line is refused, as having no partner. But `poet : B` with `refrain : hai` under it makes a couplet, so B's poem joins the one above, under the wrong poet. The sign is a flag on the line `refrain : hai`.
- **Stating only the rhyme can flag a faultless poem.** *dekhā yār / pāyā yār / ā'ī bahār* with `rhyme: -ār` keeps the refrain *yār*, and all three lines are flagged. It needs `refrain: -` too.
- **A file that's been emptied reloads without complaint,** if another file has poems. Only the count in "Reloaded 1 poem" shows it. An empty table is taken too.
- **A tall flagged line passes its scrolling on.** On a screen of 10 rows, scroll down a flagged line that's taller than the list, mend it and press `r`. The next line, if it's tall too, comes up with its poet, file and number scrolled out of sight.
