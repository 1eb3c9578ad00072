# Notes

## Open questions about the spec
None.

## Rules that must always hold
1. Every line is shown exactly as it was written, flagged or not.
2. A line that should rhyme and breaks its poem's pattern is accepted if the editor has said so, and flagged if not. No other line is flagged or accepted, and accepting a line changes no pattern and no other line.
3. A refrain is whole words, and the rhyme is the end of the word just before it.
4. Where nothing is stated, a poem's pattern is one that more than half of its rhyming lines keep, so a stray line can't rob it of its refrain.
5. A poem is always listed under what's stated for it, and its lines are judged by that.
6. A number that stands apart from the words never changes a poem's refrain, rhyme, rhyming words or flags.
7. No poem is lost: each is in the index, with or without a refrain, or else loading stops and says where the trouble is.
8. Naming a file of poems again, or the table among them, changes nothing.
9. Two poems share a rhyme's heading only if their rhymes are the same sounds.
10. Opening a word shows every couplet that rhymes on it, once. There and everywhere else, a couplet is under the poet whose heading is above it in the file.
11. After a reload, the headings, poems, counts and flags are those that a fresh start would give. If the files haven't changed, no selection moves in the index, or in the list of flagged or accepted lines.
12. A reload that would stop a fresh start is refused. A refused reload keeps the old collection whole, and lists the problems. Refused or not, the program goes on answering keys.
13. The files are only read, and only at the start and at `r`.

## Other rules
README.md gives the keys, the form of the files and the limits. These are the rest.

### Files
- Lines end in LF or CR LF. Any other line break, such as a lone CR, is a mistake in a heading, a note or a row of sounds, and a `#` line that has one inside it isn't a comment. So a file that ends its lines that way is refused.
- Characters that can't be seen, such as soft hyphens, direction marks and byte-order marks, are ignored in reading both kinds of file. They don't divide a word.
- Any kind of space is ignored before the colon of a heading or a note, even a no-break space.
- If any file can't be read or has a mistake at the start, nothing is shown. Every mistake is printed with its file and line, and the exit code is 1. A file that isn't UTF-8 gets just one message, for its first such line, even if that's a comment.
- An empty table is no mistake, and nor is a file with no poems, so long as another file has one.
- A file that's named more than once keeps the name and the place that it was first given, and its mistakes are reported once. A name that leads to no file is reported once for each way that it's spelled. A copy of the table is read as poems, and refused.

### Words
- A word is a run of letters or digits, with perhaps an apostrophe or a dot between two of them. Other punctuation is ignored. So each part of a hyphenated compound is a word, and *kū-e-yār* rhymes on *yār*.
- A word needs a letter. What has only digits, in any script, or an accent with no letter under it, is ignored as punctuation is.
- A dot joins a digit to a word too. So *hai.1* and *1.dil* are each one word, like *hai1*, and *kyā hai.1* breaks a refrain. *hai. 1* and *hai.[1]* don't.
- The table decides what rhymes, and doesn't make two spellings one word or one refrain. So *sadā* and *ṣadā* rhyme but stay two words. A line that spells the refrain differently is flagged, unless the two spellings are taken for the poem's rhyme, as README.md warns.

### Choosing a pattern
- A rhyme begins at a vowel and lies within one word. Unless it's stated, it has to be kept by at least two different words. A vowel is a sound whose first spelling begins with a, e, i, o or u, with any accent.
- A rhyme that isn't stated is as long as the lines allow. A longer one that would flag more lines is taken only if both opening lines and three different words have it.
- A refrain that isn't stated is any run of words that more than half of the rhyming lines end with, or none. If several have a rhyme before them, the one with the most different rhyming words wins, and then the longest. A shorter one takes that tie only if the opening couplet rhymes two different words before it, its rhyme has more sounds, and an opening line lacks the longer one's rhyme in its place.
- That tie is all that tells a stray opening line from a faultless one. So *pe e'tibār kiyā / kā intizār kiyā / ne e'tibār kiyā* is read as faultless, and *kī vafā hai / ye du'ā hai / terī vafā hai* as having a stray.
- If no rhyme is found, the refrain is the stated one, or else the longest such run. All of the poem's rhyming lines are then flagged, unless they're accepted.

### The editor's notes
- Punctuation or a number around a stated rhyme or an accepted word is ignored, as it is in a line. So `rhyme: -ānī?` and `accept: rāt (1)` each give one word, while `rhyme: ā-e` and `accept: kū-e-yār` are mistakes.
- A bad note gets one message, even if several things are wrong with it. A second refrain or rhyme is a mistake even if the first was one too. A blank line or another note between a line and its `accept:` is a mistake.
- If the table is refused, two mistakes in notes only show once it's mended: a rhyme that doesn't begin at a vowel, and an accepted word that its line lacks.

### The index
- Lists are alphabetical, ignoring accents, capitals, apostrophes and marks such as ʿ, with "no refrain" and "no rhyme" last. Poems that share a rhyme are in order of poet, and then as they were loaded.
- Poets' names that differ only in capitals or spacing are one poet's, even where a space is left out. Where a list goes by poet, that poet's poems stay together, and each shows the name as it was written. They take their alphabetical place from the name on the first.
- A sound whose spellings all have a hyphen is shown by the first, without its hyphen.
- If a table spells two of a collection's rhymes alike, as one that has the dot as a sound may, all but one get a number, as in *-a.i (2)*. Stating a rhyme ignores that number, as it does any other.
- A word gathers only its uses as a rhyming word, under every refrain. A use in a flagged line or in the first line of a later couplet isn't one, and nor is one in the middle of a line, unless the editor accepted that word.
- The number beside a refrain, rhyme or word counts the poems under it there. Opening the word may show more, from other refrains.

### The screen
- A line that's wider than the screen wraps. A tab in it is drawn as spaces, and any other control character as `?`. Invisible formatting characters take no room, and Unicode's line and paragraph separators start a new row.
- An accepted word is colored as a rhyming word is, but what follows it isn't colored as a refrain, since it may not be one.
- In a list of verse or of problems, Page Down selects the last item on the screen, or the next if that one is selected already, and puts it at the top. Page Up does the reverse, and comes to an item that's taller than the list at its end.
- In the key help, a key stays on one row with its label, if the screen is wide enough for the pair.
- A path that's wider than the screen is shown without its start, so that the file's name and the line number can be read.

### Reloading
- A reload follows each name afresh, so it sees a file that was replaced or a link that now leads elsewhere. It's refused if a name then leads to a pipe, or to any device that's read as a terminal is, other than /dev/null.
- Each column of the index looks for its selected name by itself. So a rhyme or a word stays selected even if its refrain is gone, so long as the refrain that takes its place has it too. "(no refrain)", "(no rhyme)" and "(no word)" count as names.
- A selection that keeps its position also keeps how far it was scrolled. So a tall flagged line that takes the place of a mended one may come up with its top out of sight.
