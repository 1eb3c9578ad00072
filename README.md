# radif: a rhyme and refrain finder

In an Urdu ghazal, both opening lines and the second line of each later couplet share a rhyme (*qāfiya*), which is usually followed by a repeated refrain (*radīf*). This terminal program works out both for each poem in a collection, and lets you browse the poems by refrain, then rhyme, then rhyming word. It's meant for the editor of a poetry site, so it also flags the lines that break their poem's pattern, which may have been miscopied.

## Try it
Build the program, and run it on the samples. The first file is a table of the spellings that sound alike, and one or more files of poems follow it. The program never changes them.

    stet release -o out/radif
    out/radif samples/sounds.txt samples/ghazals.txt

The screen has three columns, for refrains, rhymes and rhyming words, with the selected poems below them.

1. Type `/kya` and press Enter, to select the refrain *kyā hai*. The lower panel says "3 poems: kyā hai".
2. Press Enter twice, to go to its rhyme *-ā* and on to that rhyme's words.
3. Type `/vafa` and press Enter twice, to select the word *vafā* and open it. You see each couplet that rhymes on it, whatever its refrain:

       ╭ vafā: 2 couplets by 2 poets ─────────────╮
       │ Ġhālib                                   │
       │   ham ko un se vafā kī hai ummīd         │
       │   jo nahīñ jānte vafā kyā hai            │
       │                                          │
       │ Mīr                                      │
       │   jo tujh bin na jīne ko kahte the ham   │
       │   so is ahd ko ab vafā kar chale         │

4. Press Esc to go back, and then `f`, to list the two lines that the samples miscopy on purpose:

       ╭ 2 flagged lines ─────────────────────────╮
       │ Ġhālib                                   │
       │ samples/ghazals.txt:135                  │
       │ Rhyme -ar   Refrain nahīñ ātī            │
       │ ! nīñd kyūñ sārī rāt nahīñ ātī           │
       │   └ doesn't rhyme                        │

5. Press `q` to quit.

## Keys
| Key | What it does |
|-|-|
| Up, Down, Page Up, Page Down, Home, End | Move in a list. A line or a couplet that's taller than the list scrolls first, and paging passes over nothing |
| Right | Go from a refrain to its rhymes, or from a rhyme to its words |
| Enter | The same, or open the selected word or poem. In a poem, it opens the line's rhyming word |
| Left, Esc | Go back |
| Tab | Go to the poems that share the selected refrain, rhyme or word, and back |
| / | Find an entry in the current column by its first letters, with no need for accents |
| f | From the index, list the flagged lines, each with its file and line number |
| a | From the index, list the accepted lines in the same way |
| r | Read the table and the files of poems again. While typing after `/`, it's a letter |
| q | Quit |

## The files
Both kinds are UTF-8 text, in which a line that begins with `#` is a comment. A file of poems is loaded once, however often it's named, by any path or link, but a copy is another file. The table is skipped if it's named again among the poems, as in `radif sounds.txt *.txt`.

A poem begins with its poet. Its lines follow in pairs, and blank lines may come between couplets.

    poet: Ġhālib
    ibn-e-maryam huā kare ko'ī
    mere dukh kī davā kare ko'ī

    jab tavaqqo hī uṭh ga'ī Ġhālib
    kyūñ kisī kā gila kare ko'ī

Spaces or tabs before the colon are ignored, in a heading and in the notes below. Any other line with a colon is verse.

A number such as (1), [12] or 3. is shown with its line, but is no part of the verse. A digit that's joined to letters belongs to its word, as in *du3ā*. A line that holds only a number still counts as a line of its couplet.

The table has a row for each sound, with the spellings that rhyme with each other. Spaces, commas or `=` go between them.

    ā aa -a
    z ż ẓ
    ai
    kh

- A sound is shown by its first spelling that has no hyphen, if it has one. With this table, that poem's rhyme is *-ā* and its refrain is *kare ko'ī*.
- A spelling with a hyphen counts only at the end of a word, which is how *gila* rhymes with *davā*.
- A letter on no row is a sound by itself. So list every sound that takes several letters, such as `ai` and `kh`. Where two spellings fit, the longer wins.
- A capital counts as a small letter, unless the table lists it, as in `ṭ T`.

Wherever a rhyme is shown, a dot goes between two vowels, and between sounds that would otherwise be read as others. So with the sample table, *fatḥ* (t, then h) is under *-at.h*, and *rath* (the one sound th) is under *-ath*. With that table, a rhyme can be stated just as it's shown.

## Notes
You can overrule the program with three kinds of note in a file of poems, one to a line. A note is no part of a couplet, and is never shown as a line.

    poet: Ġhālib
    refrain: yād āyā
    rhyme: -ar
    phir mujhe dīda-e-tar yād āyā
    dil jigar tishna-e-fariyād āyā
    accept: fariyād

- `refrain: WORDS` states the refrain, and `refrain: -` states that there's none. If the rhyme isn't stated too, it's sought just before that refrain, and there may be none.
- `rhyme: ENDING` states the rhyme, as one word that begins at a vowel, with or without a hyphen. The table reads it, so `-ānī` and `aanii` are one rhyme. It doesn't change which refrain is found.
- `accept: WORD` goes directly under a line that should rhyme, comments aside, and gives one of its words as the index would spell it. If the line has that word twice, the last is meant. A line that would be flagged is accepted instead: it's shown with `~`, and that word lists the poem and gathers the couplet. If the line keeps the pattern, the note does nothing.

A refrain and a rhyme go between the poet and the first line, once each and in either order. What's stated stands even if no line keeps it, and is shown with "(stated)". A bad note is reported with its file and line, and stops loading.

## Reloading
Mend a line or add a note in another window, save the file and press `r`. The screen says how many poems there are until the next key, and you keep your place:

- The list of flagged or accepted lines stays open. A poem's or a word's page closes.
- The keys go to the same column, or to its poems. The selected refrain, rhyme and word each stay selected if their column still has that name.
- Any other selection keeps its position, or moves to the last entry if its list is now too short. So mending a flagged line brings up the next one.

If a file can't be read or has a mistake, or no poems are left, nothing is reloaded and a page lists every problem. Mend them and press `r` again, or go back to the collection as it was with Esc.

## Limits
### Patterns
The text alone can't always settle a pattern, and the program doesn't say when one is doubtful. The remedy is a note. These examples give only the lines that should rhyme, and NOTES.md says how a pattern is chosen when they disagree.

- A poem with very few rhyming words may get a wrong refrain. In *bar nahīñ ātī / kahīñ ātī / nazar nahīñ ātī*, the second line is miscopied. But the poem gets the refrain *ātī* in place of *nahīñ ātī*, and no flag. With `refrain: nahīñ ātī`, that line is flagged.
- Such a poem may also get a false flag. *kī vafā hai / ye du'ā hai / terī vafā hai* is faultless. But it gets the refrain *vafā hai*, and its second line is flagged. With `refrain: hai`, it has the rhyme *-ā* and no flag.
- A slip that itself rhymes may shorten the pattern and go unflagged. *kahānī hai / zabānī hai / kabhī hai* gets the rhyme *-ī* in place of *-ānī*, so *kabhī* passes. With `rhyme: -ānī`, that line is flagged.
- A refrain that's spelled in two ways can be taken for the rhyme, with no flag. *pe e'tibār kiyā / kā intizār kiyaa / ne e'tibār kiyā* gets no refrain, and the rhyme *-iyā*. With `refrain: kiyā` and `rhyme: -ār`, the line with *kiyaa* is flagged.
- Stating only the rhyme keeps a wrong refrain. *dekhā yār / pāyā yār / ā'ī bahār* with `rhyme: -ār` has the refrain *yār*, and all three lines are flagged. With `refrain: -` too, none is.
- The end of a compound may be taken for a refrain. *ārzū-e-dil / justujū-e-dil* gets the refrain *e dil*. With `refrain: -` and `rhyme: il`, it rhymes on *dil*.
- A poet's licence is flagged as a slip is, like Ġhālib's *tishna-e-fariyād āyā*, above. With `accept: fariyād`, it's accepted.

### Spelling
- Where two spellings of one length overlap, the first wins. The sample table reads the end of *gaii* as *ai* and *i*, so it's flagged beside *kabhii* and *abhii*. Write *ga.ii* or *gaī*, and all three rhyme on *-ī*.
- An apostrophe at the end of a word is dropped, so *sham'* is listed as *sham*, though its line is shown as written. To keep the two apart, write *shamʿ*, since ʿ is a letter.
- In verse, ' and ’ are the same mark, but ʼ (U+02BC) is a letter. So *kare koʼī* is flagged under the refrain *kare ko'ī*, until you change it to one of the other two.
- In a poet's name, each kind of apostrophe is different, so *Ja'far* and *Ja’far* are two poets. Use one kind throughout.

### Running it
- Poems can't be piped to standard input, since the keys are read from there, and the program says that it "can't use the terminal". Name a file, or use your shell's `<(…)`, as in `out/radif samples/sounds.txt <(cat samples/ghazals.txt)`.
- A pipe, such as that one, or a terminal can't be read again, so `r` is refused if one is named. Save the text in a file if you want to reload it.
- A reload keeps your position in the list of flagged lines, so a mend that also clears an earlier flag can skip a line. Press Up to see it.
- 100,000 ghazals of eight couplets took about 3 seconds and 280 MB to load, and 8 seconds and 340 MB with every rhyming line accepted. A reload takes about as long, and keys wait for it. After the first, the program takes about three times the memory, and further reloads don't add to that.

## What's proved, and what's only tested
The compiler proves these of what the program works out, for any input:

- **Nothing is lost.** If the files load, every poem is in the index, with each of its lines unchanged, in order, under the right poet and with the right line number. Each note stays with its poem or its line.
- **The right lines are flagged.** A line that should rhyme is flagged just when it breaks its poem's pattern and has no `accept:`. No other line is flagged, and an accept changes no pattern and no other line.
- **What you state stands.** A stated refrain or rhyme is the poem's, whatever its lines are.
- **A pattern that's found is one that most lines keep.** With nothing stated, a rhyme is found just when more than half of the rhyming lines have the same ending before the same refrain. That ending has to begin at a vowel, and be in two different words. One stray line can't shorten such a poem's refrain, unless it's in the opening couplet and the others have only two rhyming words.
- **The index is right.** Each poem is under its own refrain, rhyme and rhyming words, and no others, and poems share a rhyme's heading only if their rhymes are the same sounds. A word gathers each couplet that rhymes on it, once. The lists of flagged and accepted lines have all such lines, and no others.
- **A reload is all or nothing.** It either replaces the index with what a fresh start would load, or leaves it as it was. Your new place is worked out by the three rules above.

It isn't proved that a pattern is the one that the poet meant, or that a stray line is flagged. The refrain may come out too long, one stray may shorten the rhyme, and two may shorten the refrain, unless you state both. The proofs also don't rule out a panic, a hang or running out of memory.

The rest is only tested, on examples and on generated input:

- The proofs take the reading of text as given. That covers the table, telling comments, headings and notes from verse, dividing lines into words and sounds, ignoring numbers, and spelling a heading. Tests check those, and that good files load and each mistake is reported with its line.
- Tests check which names lead to one file or to a pipe, and which names are one poet's.
- The choice among patterns that would all do is compared with a slow search, and tried on real ghazals.
- Tests cover all that's on the screen: the order of the lists, their counts, the reason for a flag, drawing each line as it was written, paging, and what each key does. One script types into the built program with 56,000 ghazals loaded.

To check it all, run `stet prove --thorough` and `stet test --thorough --scripts`. AGENTS.md has a map of the code, and NOTES.md has the rules that this page leaves out.
