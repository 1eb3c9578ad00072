# radif: a rhyme and refrain finder

Works out the refrain (*radīf*) and rhyme (*qāfiya*) of each ghazal in a collection, and lists the poems by refrain, then rhyme, then rhyming word. Opening a word gathers the couplets in which different poets rhyme on it. Lines that break their poem's pattern are flagged, and shown as they were written.

    stet release -o out/radif
    out/radif samples/sounds.txt samples/ghazals.txt

The first file is the table of sounds, and any number of files of poems may follow it. They're only read. 100,000 ghazals of eight couplets took about 8 seconds and 500 MB to load.

| Key | What it does |
|-|-|
| Up, Down, Page Up, Page Down, Home, End | Move in a list. A line or a couplet that's taller than the list scrolls first |
| Right | Go from a refrain to its rhymes, or from a rhyme to its words |
| Enter | The same, or open the selected word or poem. In a poem, it opens the line's rhyming word |
| Left, Esc | Go back |
| Tab | Go to the poems that share the selected refrain, rhyme or word, and back |
| / | Find an entry in the current column by its first letters, with no need for accents |
| f | From the index, list the flagged lines, each with its file and line number |
| q | Quit |

## The files
Both kinds are UTF-8 text, in which a line that begins with `#` is a comment.

A poem begins with its poet. Its lines follow in pairs, and blank lines may come between couplets.

    poet: Ġhālib
    ibn-e-maryam huā kare ko'ī
    mere dukh kī davā kare ko'ī

    jab tavaqqo hī uṭh ga'ī Ġhālib
    kyūñ kisī kā gila kare ko'ī

The table has a row for each sound, with the spellings that rhyme with each other. Spaces, commas or `=` go between them.

    ā aa -a
    z ż ẓ
    ai
    kh

- The first spelling names the sound. With this table, that poem's rhyme is *-ā* and its refrain is *kare ko'ī*.
- A spelling with a hyphen counts only at the end of a word, which is how *gila* rhymes with *davā*.
- A letter on no row is a sound by itself. So list every sound that takes several letters, such as `ai` and `kh`. Where two spellings fit, the longer wins.
- A capital counts as a small letter, unless the table lists it, as in `ṭ T`.

NOTES.md says how a pattern is chosen when the lines disagree.

## What's proved
- Working out a poem's pattern doesn't drop, move or change a line, or change its poet. Dividing a line to color its rhyming word loses nothing.
- The first line of a later couplet is never flagged. Any other line is flagged exactly when it doesn't end with the whole refrain, word for word, with the poem's rhyme at the end of the word just before it. If the poem has no rhyme, all of those lines are flagged.
- The list of flagged lines has every flagged line, and no others.
- The search never picks a rhyme unless more than half of the lines that it was given keep both that rhyme and the refrain. It checks this of each rhyme that it considers.

## What's only tested
- Reading the files, and dividing lines into words and words into sounds. The proofs take those words and sounds as given.
- That the search finds the right pattern, or finds one at all. It's tried on real ghazals, and compared with a slow search on generated ones.
- That every poem is in the index, and that a word gathers each of its couplets once, under the right poet.
- The screens and keys, including that a line is drawn as it was written. test/run.stet types into the built program with 52,000 ghazals loaded.
