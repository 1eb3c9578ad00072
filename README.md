# radif: a rhyme and refrain finder

Works out the refrain (*radīf*) and rhyme (*qāfiya*) of each ghazal in a collection, and lists the poems by refrain, then rhyme, then rhyming word. Opening a word gathers the couplets in which different poets rhyme on it. Lines that break their poem's pattern are flagged, and shown as they were written. The editor can overrule the program with notes in the files.

    stet release -o out/radif
    out/radif samples/sounds.txt samples/ghazals.txt

The first file is the table of sounds, and any number of files of poems may follow it. They're only read. A file of poems is loaded once, however often it's named, by any path or link. A copy is another file, and is loaded too. The table is skipped if it's named again among the poems, as in `radif sounds.txt *.txt`. 100,000 ghazals of eight couplets took about 3 seconds and 280 MB to load, and 8 seconds and 340 MB with every rhyming line accepted.

| Key | What it does |
|-|-|
| Up, Down, Page Up, Page Down, Home, End | Move in a list. A line or a couplet that's taller than the list scrolls first, and paging passes over nothing |
| Right | Go from a refrain to its rhymes, or from a rhyme to its words |
| Enter | The same, or open the selected word or poem. In a poem, it opens the line's rhyming word |
| Left, Esc | Go back |
| Tab | Go to the poems that share the selected refrain, rhyme or word, and back |
| / | Find an entry in the current column by its first letters, with no need for accents |
| f | From the index, list the flagged lines, each with its file and line number |
| a | From the index, list the accepted lines in the same way |
| r | Read the table and the files of poems again. While typing after `/`, it's a letter |
| q | Quit |

## Reloading
Mend a line or add a note in another window, save the file and press `r`. The screen says how many poems there are until the next key, and you keep your place:

- The list of flagged or accepted lines stays open. A poem's or a word's page closes.
- The keys go to the same column, or to its poems. The selected refrain, rhyme and word each stay selected if their column still has that name.
- Any other selection keeps its position, or moves to the last entry if its list is now too short. So mending a flagged line brings up the next one.

If a file can't be read or has a mistake, or no poems are left, nothing is reloaded and a page lists every problem. Mend them and press `r` again, or go back to the collection as it was with Esc. A pipe or a terminal, such as /dev/stdin, can't be read again, so a reload is refused if one is named as the table or among the poems.

A reload takes about as long as the start, and keys wait for it. Once it has reloaded, the program takes about three times the memory, and further reloads don't add to that.

## The files
Both kinds are UTF-8 text, in which a line that begins with `#` is a comment.

A poem begins with its poet. Its lines follow in pairs, and blank lines may come between couplets.

    poet: Ġhālib
    ibn-e-maryam huā kare ko'ī
    mere dukh kī davā kare ko'ī

    jab tavaqqo hī uṭh ga'ī Ġhālib
    kyūñ kisī kā gila kare ko'ī

Spaces or tabs before the colon are ignored, in a heading and in the notes below. Any other line with a colon is verse.

A number such as (1), [12] or 3. is shown with its line, but is no part of the verse. A digit that's joined to letters belongs to its word, as in *du3ā*. A line that holds only a number still counts as a line of its couplet.

The table has a row for each sound, with the spellings that rhyme with each other. Spaces, commas or `=` go between them.

    ā aa -a
    z ż ẓ
    ai
    kh

- A sound is shown by its first spelling that has no hyphen, if it has one. With this table, that poem's rhyme is *-ā* and its refrain is *kare ko'ī*.
- A spelling with a hyphen counts only at the end of a word, which is how *gila* rhymes with *davā*.
- A letter on no row is a sound by itself. So list every sound that takes several letters, such as `ai` and `kh`. Where two spellings fit, the longer wins.
- A capital counts as a small letter, unless the table lists it, as in `ṭ T`.

Wherever a rhyme is shown, a dot goes between two vowels, and between sounds that would otherwise be read as others. So with the sample table, *fatḥ* (t, then h) is under *-at.h*, and *rath* (the one sound th) is under *-ath*. With that table, a rhyme can be stated just as it's shown.

## Notes
A file of poems may hold three kinds of note, one to a line. A note is no part of a couplet, and is never shown as a line.

    poet: Ġhālib
    refrain: yād āyā
    rhyme: -ar
    phir mujhe dīda-e-tar yād āyā
    dil jigar tishna-e-fariyād āyā
    accept: fariyād

- `refrain: WORDS` states the refrain, and `refrain: -` states that there's none. If the rhyme isn't stated too, it's sought just before that refrain, and there may be none.
- `rhyme: ENDING` states the rhyme, as one word that begins at a vowel, with or without a hyphen. The table reads it, so `-ānī` and `aanii` are one rhyme. It doesn't change which refrain is found.
- `accept: WORD` goes directly under a line that should rhyme, comments aside, and gives one of its words as the index would spell it. If the line has that word twice, the last is meant. A line that would be flagged is accepted instead: it's shown with `~`, and that word lists the poem and gathers the couplet. If the line keeps the pattern, the note does nothing.

A refrain and a rhyme go between the poet and the first line, once each and in either order. What's stated stands even if no line keeps it, and is shown with "(stated)". A bad note is reported with its file and line, and stops loading.

## When to check a pattern yourself
The text alone can't always settle a pattern, and the program doesn't say when one is doubtful. A note is the remedy in each case. These examples give only the lines that should rhyme.

- A poem with very few rhyming words may get a wrong refrain. In *bar nahīñ ātī / kahīñ ātī / nazar nahīñ ātī*, the second line is miscopied. But the poem gets the refrain *ātī* in place of *nahīñ ātī*, and no flag. With `refrain: nahīñ ātī`, that line is flagged.
- Such a poem may also get a false flag. *kī vafā hai / ye du'ā hai / terī vafā hai* is faultless. But it gets the refrain *vafā hai*, and its second line is flagged. With `refrain: hai`, it has the rhyme *-ā* and no flag.
- A slip that itself rhymes may shorten the pattern and go unflagged. *kahānī hai / zabānī hai / kabhī hai* gets the rhyme *-ī* in place of *-ānī*, so *kabhī* passes. With `rhyme: -ānī`, that line is flagged.
- The end of a compound may be taken for a refrain. *ārzū-e-dil / justujū-e-dil* gets the refrain *e dil*. With `refrain: -` and `rhyme: il`, it rhymes on *dil*.
- A poet's licence is flagged as a slip is, like Ġhālib's *tishna-e-fariyād āyā*, above. With `accept: fariyād`, it's accepted.

NOTES.md says how a pattern is chosen when the lines disagree.

## What's proved
The proofs cover what the program works out. How that's drawn on the screen, and what each key does, is only tested.

**Loading**
- If a file loads, its poems have all of its lines but the comments and blanks, unchanged, in order, under the right poet and with the right line numbers. Each note stays with its poem, and each accept with the line above it.
- A file of poems that's named several times is kept once, under its first name, and the table is left out of the poems. Telling which names lead to one file is only tested.
- If loading succeeds, every poem of every file is in the index. Putting them in order loses, repeats and changes none.

**A poem's pattern**
- Working it out doesn't drop, move or change a line, or change its poet. Dividing a line to color its rhyming word loses nothing.
- A stated refrain or rhyme is the poem's, whatever its lines are. With only a rhyme stated, the refrain is the one that's found without it. With only a refrain stated, a rhyme is found just when there's one before that refrain, in the sense given below.
- The first line of a later couplet is never flagged or accepted. Any other line keeps the pattern exactly when it ends with the whole refrain, word for word, with the poem's rhyme at the end of the word just before it. If the poem has no rhyme, no line keeps it.
- A line that should keep the pattern and doesn't is accepted if it has an `accept:` note, and flagged if it hasn't.
- In a line that keeps the pattern, the rhyming word is the word just before the refrain, or its last word if there's no refrain. In an accepted line, it's the note's word, at its last use in the line.
- An accept has no say in the pattern, or in what becomes of any other line.

**A pattern with nothing stated**
- A rhyme is found just when the poem has one. That's an ending that begins at a vowel, that two different words have, and that more than half of the rhyming lines have before the same refrain. So more lines keep the chosen pattern than break it.
- With no rhyme, the refrain is the longest that more than half of the rhyming lines have.
- If all of the rhyming lines but one keep such a pattern, that stray line can't shorten the refrain. There's one exception, which gives the wrong refrain *ātī*, above. It takes a stray in the opening couplet, only two rhyming words in the other lines, and an opening couplet that rhymes by two sounds or more before a shorter refrain.

It isn't proved that the pattern is the one that the poet meant, or that a stray line is flagged. The refrain may come out too long, one stray may shorten the rhyme, and two may shorten the refrain. Stating the refrain and the rhyme settles all of these.

**The index**
- Every poem is under its own refrain, its own rhyme and each of its rhyming words, and under no others. No two headings in a column have the same name.
- With any table, two poems share a rhyme's heading only if their rhymes are the same sounds.
- A word gathers every couplet in which it's a line's rhyming word, once, and no others. A flagged line has no rhyming word.
- The list of flagged lines has every flagged line, and no others. So it is with the accepted lines.

**Reloading**
- A reload loads the files that were named at the start, by the same code. If they all load and there's a poem in them, they replace the whole index. Otherwise, or if one is found to be a pipe or a terminal, the index stays as it was, and listing the problems moves no selection.
- Your new place is worked out by the three rules for keeping your place, above. If the index hasn't changed, the same refrain, rhyme and word are selected. It's the position in the list of flagged lines that's kept, so a mend that also clears an earlier flag can skip a line.

The proofs are about calls that return, so they don't rule out a panic, a hang, or running out of memory. Indexes and arithmetic that the compiler can't prove safe are checked as the program runs.

## What's only tested
- What the proofs take as given: which lines are comments, blanks, headings or notes, reading the table of sounds, reading a stated refrain or rhyme, dividing lines into words and words into sounds, which sounds are vowels, which capitals and invisible characters are ignored, and how a refrain or a rhyme is spelled in its heading.
- That stating a rhyme as it's shown gives that rhyme, with the sample table. Every short rhyme of several sets of letters is tried.
- That a number changes nothing in a poem. Numbers in several scripts are put before, between and after the words of generated poems.
- Which names lead to the same file. Generated command lines mix paths, symbolic links, hard links and copies, and each file has to be loaded or reported once.
- That a good file loads, and that each mistake in a bad one is reported with its line. Both kinds of file are tried with every kind of line break, with an invisible character at each place, and with bytes that aren't UTF-8, whose first line has to be reported. Headings and notes are generated with spaces and tabs on both sides of the colon. Short files of good and bad notes, in every order, have to give one message for each bad note.
- Which pattern is chosen when several would do, beyond what's said above, and the reason that's given for a flag. The search is tried on real ghazals, and compared with a slow one on generated poems. In the exception for a stray opening line, tests show that a miscopied word of the refrain is still flagged.
- Which names are one poet's. Generated names have any capitals and spacing, and each poet has to count once, with their poems together.
- The order of the lists, their counts of poems and poets, finding an entry, and that no heading lists a poem twice and no line is in `f` or `a` twice.
- Reloading, from the key to the screen. After generated moves and changes to the poems, the index has to be a fresh start's and the place has to follow the rules, so that unchanged files move nothing. The message and the list of problems are tried on examples. Each name is made to lead to a pipe, a terminal and other devices, and then nothing may be read and the keys have to go on working.
- The screens and keys, with "(stated)" and `~`. Generated lines are checked to be drawn as they were written in each place that shows verse, and a flagged line that's taller than the screen is read to its end wherever it's shown. The key help is tried at every width from 6 to 100. Each kind of list is paged from end to end, down and up, on screens of many sizes, and all of its text has to be seen. A word's page is checked to show each couplet under its own poet, and a flagged line to show its file and number however long the path. test/run.stet types into the built program with 56,000 ghazals loaded, and reloads them. It also presses `r` after typing a poem at the terminal.
