# Syllables Under the Notes

A terminal editor that lines typed syllables up with a melody's notes, for long ornamented syllables and several verses under one tune.

       1    2
       │ D4 │ G4   F4 G4 A4 G4 F4 Ed4 F4 G4 F4 Ed4 D4 Ed4 ✓ r │
       │ 8  │ 4    8  16 16 16 16 16  16 16 16 16  16 8     8 │
    1. │ ya │ lei-___________________________________ li      │
    2. │ ya │ ʾa-____________________________________ mar     │

Build it with `stet build`, and then:

    tmp/main songs/layali.melody songs/layali.words                      # edit
    tmp/main songs/layali.melody songs/layali.words --print --width 100  # the finished sheet

The melody is only read. The words file is saved as you type, and your first edit makes it if it's missing.

On the sheet, `✓` is a breath, `r` a rest, `[]` an unfilled note, and `[+2]` says that two syllables or holds are left over there. Leftovers are listed below the music until they have notes. The editor marks a pin with `▸`. A refrain's words are in the row `R.`, which is for all verses.

## The melody

    # A comment
    title: Ya Leili
    time: 3/4
    D4:8 | G4:4. F4:8 Ed4:4 / D4:2 r:4

- A note is `A` to `G`, or `Do` to `Si`. It may have `b`, `#`, `d` (half flat) or `+` (half sharp), and then an octave. `r` is a rest.
- Its length is `:1`, `:2`, `:4` and so on to `:64`, with `.` if it's dotted or `t` in a triplet. Leave it out to repeat the last length.
- `|` is a bar line. After a `time:` line, a full bar ends by itself, so you need `|` only for a short one, such as a pickup. `time: free` turns that off.
- A `|` may close a short bar only if that bar began at a `|`, a `time:` line or the song's start. Otherwise the bar before it probably has too many beats, so the melody is refused, with the line and the short bar's number. A miscount is noticed only where a `|` is written.
- `/` is a breath for every verse. There's also one before each rest.

## The keys

| Key | What it does |
|-|-|
| letters | Add a syllable at the cursor. Later ones shift along, as far as the next pin. Apostrophes and digits count as letters. |
| `-`, Space | End the syllable, or the word. A word processor's hyphens (U+2010 and U+2011) and en dash are taken as `-`. |
| `_` | Hold the syllable over one more note, as in `lei-___li`. |
| `/` | Add or remove this verse's breath just before the cursor. |
| `,` `.` `;` `:` `!` `?` `…` `،` `؛` `؟` | These are the stops, and no syllable begins with one. It goes on the end of the syllable before, ahead of its hyphen, so `li__,` is `li,` with two holds. |
| Enter | Retype the syllable at the cursor. Enter again or Esc closes it. |
| Backspace | Take back a letter, a hold or a breath. |
| Delete | Remove a hold, or a syllable with its holds and their breaths. |
| Ctrl-T | Join the syllable at the cursor with the next, on one note. Later ones move back, as far as the next pin. |
| Ctrl-P | Pin or unpin this note, in this verse. |
| Ctrl-R | Start marking a refrain, make the marked one, or dissolve the one at the cursor. |
| Arrows, Home, End | Move among the notes, verses and leftovers. |
| Tab | Go to the next unfilled notes or leftovers. |
| Ctrl-N, Ctrl-K | Add or remove a verse. |
| Ctrl-Z, Ctrl-Y | Undo or redo. |
| Ctrl-Q | Quit. |

To place leftovers, remove a syllable or a hold before them, join two syllables, or unpin the note after them.

Ctrl-T makes `ya a-mān` into `ya‿a-mān`, and `ḥa-bī-bi` into `ḥabī-bi`. The joined syllable has the second one's hyphen, holds and breaths, and `‿` is one of its letters. It works on leftovers, and on a syllable that you're still typing. It's refused if the first has a hold or a breath of its own after it, or if a pin or the edge of a refrain comes between the two.

You can also paste words, up to 10,000 characters (code points) at a time, or write the words file by hand, with the same marks and stops. `[verse]` starts a verse there, and `[3.1]` pins bar 3's first note, counting rests.

## Refrains

       1                2              3
       │ C   D    E  F  │ G  A   B ✓ r │ C   D   E  F  │
       │ 4   4    4  4  │ 4  4   4   4 │ 4   4   4  4  │
    R. │                │ a- mān__     │               │
    1. │ ya  lei- li ya │              │ ḥa- bī- bi___ │
    2. │ fil lei- li___ │              │ []  []  [] [] │

**To make one,** press Ctrl-R on one end, move to the other, and press it again. In between you can only move or quit, and Esc cancels. The refrain gets the words of the cursor's verse, and every verse's pins there, except on its held notes. A song may have several, and they may touch. One is refused if:
- either end isn't a note, it overlaps a refrain, or it would leave the verses no notes of their own;
- some verse has a hold on its first note, or on the next sung note after it;
- some verse has leftovers after one of its notes;
- another verse has something else on one of its notes, even just a hyphen or a breath.

**You can edit it from any verse.** Refrains cut a verse's own notes into stretches. Each refrain and each stretch fills from its own first note, which needs no pin, and its extra words are left over after its last. A new verse shares the refrains, and removing a verse leaves them whole.

**To dissolve it,** press Ctrl-R in it. Every verse gets its own copy, with its pins and leftovers. Each also gets a pin on its first note, and on the next sung note after it, unless that's in a refrain.

**In the words file,** refrains come before the first `[verse]`, in order, each under its first and last note. A verse's words begin in its first stretch, and `[next]` or a pin goes on to another.

    [refrain 2.1 2.3] a-mān _
    [verse] ya lei-li ya [next] ḥa-bī-bi _
    [verse] fil lei-li _

## What's proved

A proof covers every input, but doesn't rule out a panic.

**Notes and syllables**
- Every verse has as many notes as its melody has sung ones. Lining it up gives each exactly one syllable or hold, in order, or marks it unfilled. A rest gets none, and a hold always has a syllable before it.
- Adding or removing a syllable changes nothing on an earlier note, or from the next pin on. Adding, pinning and unpinning lose and reorder nothing, and removing takes only the hold, or the syllable with its holds and their breaths. Whatever has no note is among the verse's leftovers.

**Refrains**
- Every verse has the same words, pins and leftovers in a refrain. No two refrains overlap, and the verses always have a note of their own.
- Typing, pasting, Backspace, Delete, joining, pinning and unpinning take no syllable or hold into or out of a refrain.
- Making or dissolving a refrain takes no syllable, hold, hyphen or breath from any verse. Each stays on its note, or left over after the same one, and a pinned syllable stays pinned.
- Given two notes, a refrain is refused for just the reasons above. Otherwise it has the words and pins that are described there, and nothing changes on another note. Dissolving one adds just the pins that are described.
- While you're marking, a key that would edit changes nothing but the notice.
- Only tested: which notes and which verse Ctrl-R takes, when marking starts and ends, and the wording of a refusal.

**The editor's commands**
- Typing or pasting adds just its letters at the cursor, and changes no earlier syllable's letters, except to put stops on the end of the last one. The later lyrics keep their order, holds, hyphens and breaths, except that closing a syllable whose letters were all erased may take its holds.
- Typing, pasting, Enter, Backspace, Delete, pinning and moving about lose and reorder no syllable, apart from the open one, which Backspace may shorten or erase, and the one at the cursor, which Delete takes.
- None of those changes another verse's own words, moves a syllable that's before the cursor, or changes a note from the next pin on. Nor does one unpin or move a pinned syllable, unless it's the one that's being retyped, deleted or unpinned.
- Typing a stop moves no syllable, hold, hyphen, breath or pin. That no syllable begins with a stop is checked whenever one is typed, pasted or read.
- A paste of more than 10,000 characters is refused before any of it is typed.
- Delete on a hold takes just that hold, and keeps any breath after it.
- Adding or removing a verse leaves the others and the refrains alone, apart from closing a blank syllable. A command that's refused changes nothing but the notice, though a refrain that's refused also ends the marking.
- Only tested: which characters are stops, that a fair command isn't refused, that the pin key pins or unpins, how much Backspace erases, where a newly typed syllable ends, where a typed hyphen, hold or breath goes, that typing keeps the holds and breaths before the cursor, that erasing a syllable, Backspace and pinning keep the other holds and breaths, where the cursor moves, and what an undo step covers, apart from a join's.

**Joining**
- A join loses and reorders no letter, stop, hold or breath. The joined syllable is spelled and ends as described above, and is closed, with the cursor on it. Every other lyric is as it was, and in the same order.
- It changes no pin, no other verse's own words, nothing on an earlier note, and nothing from the next pin on.
- It's refused for just the reasons above, or if there's no syllable at the cursor or none after it, if the one at the cursor is blank while it's retyped, or if you're marking. Then it gives a notice, and changes nothing else.
- One undo straight after a join gives back the song as it was just before it.
- That the two make a spelling that's allowed is checked on every join. Only tested: which reason a refusal gives, and that Ctrl-T and Ctrl-Z give these commands.

**What's left to do**
- The counts are the number of unfilled notes, and of lyrics that have no note, with a refrain's counted once. "All placed" means that every note of every verse is filled, and nothing else has been typed. A syllable that's blank while it's retyped still counts.
- Tab finds the next place where a phrase's unfilled notes or leftovers start, or else the song's first, and finds none only when all is placed. It takes a refrain's in just one verse. That those come first, and putting all this in the header and on the screen, are only tested.

**The layout**
- The lines have every note once and in order. A line ends at a bar line unless that bar is too wide for it.
- In a line's rows, each note's length, and its syllable, hold or `[]` in every verse, or once in the refrain's row, start in the column of its name. No row has a syllable anywhere else, and a line has just the rows of words that it should. No two pieces of a row overlap.
- Those rows fit the page, by the width of the text that's in them, unless the line is a single note. So does its row of bar numbers.
- On the printed sheet, a row of the title or the legend fits the page, unless it's a single word, or a sign with its word.
- The list of leftovers has every lyric that has no note.
- Only tested: the rows' labels, that a refrain's leftovers are listed only once, that the margin and the notes take no more room than they need, the `[+2]` sign's number, which notes get a breath, a bar line or a hold's line, the leftovers' order, headings and breaths, that the title and the legend are whole and have as much on each row as fits, and turning the rows into the printed page or the screen, with its scrolling. A letter's width is taken from Stet's Unicode tables.

**Saving**
- The text that's saved for a song reads back, under the same melody, as exactly that song: its verses, refrains, syllables, stops, holds, hyphens, breaths, pins and leftovers. The verse always has the letters that are being typed, so that text has them too.
- A save skips the write only if every verse equals the copy that was kept at the last save or load.
- Only tested: keeping that copy, when a save is tried, and that the text reaches the disk whole. The limits in package.stet keep the program from writing any file but WORDS, apart from the lock and the temporary file that a save puts beside it.

## How the rest is tested

- Random keys and pastes, every three editing keys in a row, and marking, making and dissolving refrains are compared with a plain model of the editor.
- Without that model, random keys also check that a new syllable that's erased leaves no trace, that a paste acts as typing does, and that undo takes back the latest change and nothing from before its syllable.
- Generated songs of up to twelve verses, with wide letters and refrains, are printed and read back column by column. They're also drawn on screens of up to 90 columns and 24 rows, while the cursor visits every note and leftover of a verse.
- Saving is tried on a failing disk, with two editors at once, and after a kill.
- The built editor is sent a paste of over 16 MB, and takes none of it.
- Each editing key is sent in the ways that common terminals send it.
- Random phrases in a words file are compared with the same text in the plain model of the editor.
- Melodies with random beats, bar lines and times are compared with a count of their beats, for which are refused.
- The rest of reading the melody, and reading pins, verses and refrains that were written by hand, have examples.
