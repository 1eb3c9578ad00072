# Reviews

## 2027-01-09, at 371f7fd
I drove the built program on a terminal, with samples/sounds.txt as the table unless a case needed another. I tried:
- **Text:** capitals, quotes, dots, numbers, ʿ, separators, mistyped headings, notes, and README.md's doubtful patterns with their remedies.
- **Reloading:** from each screen, with lists that grow, shrink and empty, and with files that were emptied, cut short, removed, relinked or replaced by a pipe. 3,000 random keys among edits and changes of size gave no panic.
- **Size:** 100,000 ghazals reloaded ten times (about 9 s each, and 1.7 GB at most), 30,000 files, 300,000 mistakes, and a poem of 100,000 couplets.

### Bugs
Both need uncommon input.

**1. Two different rhymes are listed as one.** With samples/sounds.txt, load:

    poet: A
    ye fatḥ hai
    vo sat̤ḥ hai

    poet: B
    ye rath hai
    vo path hai

- Right: *hai* has two rhymes, with one poem each. By the table, A's is a, t, h and B's is a, th. The program itself flags *rath* as "doesn't rhyme" in A's poem, and *fatḥ* in B's. README.md said that a poem is under its own rhyme "and under no others".
- Seen: one rhyme, *-ath*, with 2 poems and all four words, and no warning. *subḥ / qubḥ* and *shubh / chubh* share *-ubh* in the same way.
- Also, A's page shows "Rhyme -ath", but stating just that, as `rhyme: -ath`, flags both of its lines.

**2. `r` hangs the program if poems were typed or pasted in at the terminal.** Run `radif samples/sounds.txt samples/ghazals.txt /dev/stdin`, or name /dev/tty. Type "poet: A", "hua ab" and "dava ab", and then Ctrl-D. The index shows the new poem. Press `r`.

- Right: the program goes on answering keys. What was typed can't be read again, so I'd expect the reload to be refused, as a pipe's is.
- Seen: the screen froze with no message, and was the same a minute later. `q`, Ctrl-C, Ctrl-D, Ctrl-Z and Ctrl-\ did nothing. It took a SIGTERM from another terminal to end it.

### For the owner to decide
These follow the rules as written, but could hurt an editor.
- **A reload can skip a flagged line.** A poem *huā hai / dil hai* has no rhyme, so both lines are flagged. Select the second in the list, mend it to *davā hai*, and press `r`. Both flags go and the position stays, so the next poem's flagged line is passed over. The ticket asks both that the position is kept and that the next line comes up.
- **A wrong pattern can hide slips, with no warning.** *bar nahīñ ātī / nazar nahīñ ātī / bar nahīñ ātī / magar kahīñ ātī / idhar yahīñ ātī* gets the refrain *ātī* and no flag, so nothing leads the editor to it. README.md's four doubtful patterns behave as it says, and its notes mend them. Should doubtful poems be listed?
- **A space before the colon turns a heading or a note into verse.** One such line is refused, as having no partner. But `poet : B` with `refrain : hai` under it makes a couplet, so B's poem joins the one above, under the wrong poet. The sign is a flag on the line `refrain : hai`.
- **Stating only the rhyme can flag a faultless poem.** *dekhā yār / pāyā yār / ā'ī bahār* with `rhyme: -ār` keeps the refrain *yār*, and all three lines are flagged. It needs `refrain: -` too.
- **A file that's been emptied reloads without complaint,** if another file has poems. Only the count in "Reloaded 1 poem" shows it. An empty table is taken too.
- **A tall flagged line passes its scrolling on.** On a screen of 10 rows, scroll down a flagged line that's taller than the list, mend it and press `r`. The next line, if it's tall too, comes up with its poet, file and number scrolled out of sight.

## 2027-01-09, a second review, at 19f0edf
The code is the same as above, so I looked where that review didn't. I drove the built program on a terminal, and tried:
- **Real ghazals:** lines from 25 that aren't in the samples. Each got its right refrain and rhyme, with no flag, except that one refrain took in the *-e-* before it, as README.md warns.
- **Text:** poets' names, other tables, doubled vowels, kinds of apostrophe and space, Urdu script, wide and control characters, titles, and missing or swapped lines.
- **Keys:** 75 runs of 30 random keys gave the same screen whether typed slowly or all at once. I also tried `/`, and paged and scrolled through each list of verse at widths from 30 to 120.
- **The terminal:** Ctrl-Z and `fg`, Ctrl-C, closing it, redirected input and output, and odd file names.
- **Size:** with 100,000 different poets and refrains, the start took under 3 s and each key about 0.01 s. A table of 50,000 rows and 10,000 presses of Enter were quick too.

### Bugs
One, and it's small.

**1. One poet counts as two if the spaces between initials differ.** With samples/sounds.txt, load these and open *davā*:

    poet: N. M. Rāshid
    huā hai
    davā hai

    poet: N.M. Rāshid
    burā hai
    davā hai

- Right: "2 couplets by 1 poet". NOTES.md says that names "that differ only in capitals or spacing are one poet's".
- Seen: "davā: 2 couplets by 2 poets". A space that's doubled is ignored, but one that's left out isn't.

**More on the first review's bug 1, which is still there.** It can also join rhymes whose vowels differ. Write the table's row `ā aa -a` as `-a ā aa`. Then *ye yār hai / vo pār hai* and *ye ghar hai / vo sar hai*, which don't rhyme with each other, are listed under one rhyme, *-ar*, with 2 poems.

### For the owner to decide
- **A refrain that's spelled in two ways can be taken for the rhyme, with no flag.** The rhyming lines *pe e'tibār kiyā / kā intizār kiyaa / ne e'tibār kiyā* get no refrain and the rhyme *-iyā*, on the "two words" *kiyā* and *kiyaa*. So it is with the lone couplet *bar nahīñ ātī / nazar nahīñ aatii*. This follows the rules for choosing a pattern, but NOTES.md also says that "a refrain that's spelled differently in one line is flagged there". Should two spellings with the same sounds be enough to make a rhyme?
- **With the sample table, *gaii* doesn't rhyme on *-ī*.** In *kabhii hai / abhii hai / gaii hai*, the last line is flagged, since its word is read as *ai*, *i*. With *gaī* or *ga.ii* it passes. *gaii / naii* is listed under *-ai.i*, apart from *ga'ī / naī*. README.md says that the longer spelling wins, but not what happens when two of one length overlap.
- **An apostrophe at the end of a word is dropped, even if the table lists it as a sound.** With a row `'` added, *vidā' hai / ḳhudā hai* rhymes on *-ā* with no flag, and *sham'* is indexed as *sham*. Some Roman spellings write a final ʿain that way.
- **Apostrophes that look alike aren't always one.** *Ja'far* and *Ja’far* are two poets, though in verse those two marks are the same. In verse, ʼ (U+02BC) is a letter, so *kare koʼī* is flagged under the refrain *kare ko'ī*, with hardly a difference to see.
- **Page Down can pass over a line of a poem on a narrow screen.** Repeat the samples' couplet *ye na thī hamārī qismat…* ten times in one poem, and begin its lines with (1) to (20). Open it at 40 columns by 20 rows, and press Page Down three times. One screen ends at (11), and the next has only the last two words of (12). Down reaches every line, and at 80 columns I saw a skip only among lines that wrap.
- **Poems can't be piped in.** `cat samples/ghazals.txt | radif samples/sounds.txt /dev/stdin` exits with "can't use the terminal: the path or the operation is invalid", which doesn't say what to change. So does any start whose input is redirected. README.md's "A pipe can't be reloaded" suggests that one can be loaded, and `<(cat …)` can.
