# Syllables Under the Notes

A terminal editor that lines typed syllables up with a melody's notes, for long ornamented syllables and several verses under one tune.

       1    2
       │ D4 │ G4   F4 G4 A4 G4 F4 Ed4 F4 G4 F4 Ed4 D4 Ed4 ✓ r │
       │ 8  │ 4    8  16 16 16 16 16  16 16 16 16  16 8     8 │
    1. │ ya │ lei-___________________________________ li      │
    2. │ ya │ ʾa-____________________________________ mar     │

Build it with `stet build`, and then:

    tmp/main songs/layali.melody songs/layali.words                      # edit
    tmp/main songs/layali.melody songs/layali.words --print --width 100  # the finished sheet

The melody is only read. The words file is saved as you type, and your first edit makes it if it's missing.

If you've edited, the words file is checked again when the editor ends. If it's missing, it's made again. If another program has changed it, it's left alone, your words are printed and the exit status is 1, as after any save that fails. An editor that's stopped by a signal still ends by that signal. If you've only looked, nothing is written.

On the sheet, `✓` is a breath, `r` a rest, `[]` an unfilled note, and `[+2]` says that two syllables or holds are left over there. Leftovers are listed below the music until they have notes. The editor marks a pin with `▸`. A refrain's words are in the row `R.`, which is for all verses.

## The melody

    # A comment
    title: Ya Leili
    time: 3/4
    D4:8 | G4:4. F4:8 Ed4:4 / D4:2 r:4

- A note is `A` to `G`, or `Do` to `Si`. It may have `b`, `#`, `d` (half flat) or `+` (half sharp), and then an octave. `r` is a rest.
- Its length is `:1`, `:2`, `:4` and so on to `:64`, with `.` if it's dotted or `t` in a triplet. Leave it out to repeat the last length.
- `|` is a bar line. After a `time:` line, a full bar ends by itself, so you need `|` only for a short one, such as a pickup. `time: free` turns that off.
- A `|` or a `time:` line may close a short bar only if that bar began at a `|`, a `time:` line or the song's start. Otherwise the bar before it probably has too many beats, so the melody is refused, with the line and the short bar's number. A miscount is noticed only at those two, so the song's last bar may be short if nothing closes it.
- `/` is a breath for every verse. There's also one before each rest.

## The keys

| Key | What it does |
|-|-|
| letters | Add a syllable at the cursor. Later ones shift along, as far as the next pin. Apostrophes and digits count as letters. |
| `-`, Space | End the syllable, or the word. A word processor's hyphens (U+2010 and U+2011) and en dash are taken as `-`. |
| `_` | Hold the syllable over one more note, as in `lei-___li`. |
| `/` | Add or remove this verse's breath just before the cursor. |
| `,` `.` `;` `:` `!` `?` `…` `،` `؛` `؟` | These are the stops, and no syllable begins with one. It goes on the end of the syllable before, ahead of its hyphen, so `li__,` is `li,` with two holds. |
| Enter | Retype the syllable at the cursor. Enter again or Esc closes it. |
| Backspace | Take back a letter, a hold or a breath. |
| Delete | Remove a hold, or a syllable with its holds and their breaths. |
| Ctrl-T | Join the syllable at the cursor with the next, on one note. Later ones move back, as far as the next pin. |
| Ctrl-P | Pin or unpin this note, in this verse. |
| Ctrl-R | Start marking a refrain, make the marked one, or dissolve the one at the cursor. |
| Arrows, Home, End | Move among the notes, verses and leftovers. |
| Tab | Go to the next unfilled notes or leftovers. |
| Ctrl-N, Ctrl-K | Add or remove a verse. In a new one, the cursor starts on the first note that isn't in a refrain. |
| Ctrl-Z, Ctrl-Y | Undo or redo. |
| Ctrl-Q | Quit. This removes a syllable that you've left blank while retyping it. However else the editor ends, that syllable keeps its old spelling, its holds and its breaths. |

To place leftovers, remove a syllable or a hold before them, join two syllables, or unpin the note after them.

Ctrl-T makes `ya a-mān` into `ya‿a-mān`, and `ḥa-bī-bi` into `ḥabī-bi`. The joined syllable has the second one's hyphen, holds and breaths, and `‿` is one of its letters. It works on leftovers, and on a syllable that you're still typing. It's refused if the first has a hold or a breath of its own after it, or if a pin or the edge of a refrain comes between the two.

You can also paste words, up to 10,000 characters (code points) at a time, or write the words file by hand, with the same marks and stops. A paste is an undo step of its own, though its last syllable stays open. In the file, `[verse]` starts a verse, and `[3.1]` pins bar 3's first note, counting rests.

## Refrains

       1                2              3
       │ C   D    E  F  │ G  A   B ✓ r │ C   D   E  F  │
       │ 4   4    4  4  │ 4  4   4   4 │ 4   4   4  4  │
    R. │                │ a- mān__     │               │
    1. │ ya  lei- li ya │              │ ḥa- bī- bi___ │
    2. │ fil lei- li___ │              │ []  []  [] [] │

**To make one,** press Ctrl-R on one end, move to the other, and press it again. In between you can only move or quit, and Esc cancels. The refrain gets the words of the cursor's verse, and every verse's pins there, except on its held notes. A song may have several, and they may touch. One is refused if:
- either end isn't a note, it overlaps a refrain, or it would leave the verses no notes of their own;
- some verse has a hold on its first note, or on the next sung note after it;
- some verse has leftovers after one of its notes;
- another verse has something else on one of its notes, even just a hyphen or a breath.

**You can edit it from any verse.** Refrains cut a verse's own notes into stretches. Each refrain and each stretch fills from its own first note, which needs no pin, and its extra words are left over after its last. A new verse shares the refrains, and removing a verse leaves them whole.

**To dissolve it,** press Ctrl-R in it. Every verse gets its own copy, with its pins and leftovers. Each also gets a pin on its first note, and on the next sung note after it, unless that's in a refrain.

**In the words file,** refrains come before the first `[verse]`, in order, each under its first and last note. A verse's words begin in its first stretch, and `[next]` or a pin goes on to another.

    [refrain 2.1 2.3] a-mān _
    [verse] ya lei-li ya [next] ḥa-bī-bi _
    [verse] fil lei-li _

## Limits

- A change to the melody isn't noticed, so check the pins and refrains after one.
- Quotes, parentheses and em dashes are letters, so a closing one goes before the holds, as in `(a-mān)__`.
- A paste is taken as typing, so `//` gives no breath. An invisible mark, such as U+200F, gets it refused.
- Letters that look alike but are encoded differently are different words.
- The words file has no comments, and a save lays it out anew.
- A blank pinned syllable that can't be removed gets its old spelling back, with a notice, and the key that closed it still acts.

## What's proved

A proof covers every input, but doesn't rule out a panic. The proofs start from a melody that has been read, and from the editor's commands. Reading the melody and its bars, reading words that were written by hand, and which key gives which command are only tested.

Below, a *lyric* is a syllable or a hold. A syllable is *open* while you type or retype it, and *blank* if you've erased all its letters while retyping it.

**Notes and syllables**
- In every verse, each sung note has exactly one lyric, in order, or is marked unfilled. A rest has none, and a hold always has a syllable before it.
- Adding or removing a lyric changes nothing on an earlier note, or from the next pin on. Adding, pinning and unpinning lose and reorder nothing, and removing takes only the hold, or the syllable with its holds and their breaths. Whatever has no note is among the verse's leftovers.
- That's proved of each change to a verse. One key may make several changes, and the next list says what's proved of them together.

**The editor's commands**
- Typing or pasting adds just its letters at the cursor, and changes no earlier syllable's letters, except to put stops on the end of the last one. The later syllables keep their order. They keep their holds, hyphens and breaths too, but that's only tested if the open syllable was blank.
- Typing, pasting, Enter, Backspace, Delete, pinning and moving about lose and reorder no syllable, apart from the open one, which Backspace may shorten or erase, and the one at the cursor, which Delete takes.
- None of those changes another verse's own words, moves a syllable off a note before the cursor, or changes a note from the next pin on. Nor does one unpin or move a pinned syllable, unless it's the one that's being retyped, deleted or unpinned.
- Typing a stop moves no syllable, hold, hyphen, breath or pin. That no syllable begins with a stop is checked whenever one is typed, pasted or read.
- A paste of more than 10,000 characters is refused before any of it is typed.
- If a paste changes the words, one undo straight after it takes back just the paste. If the next command changes them too, one undo then takes back just that change, unless you're marking a refrain.
- Delete on a hold takes just that hold, and keeps any breath after it.
- Adding or removing a verse leaves the others and the refrains alone, apart from closing a blank syllable, which removes it. Adding one puts the cursor on its first sung note that isn't in a refrain.
- A command that's refused changes nothing but the notice, though a refrain that's refused also ends the marking.
- Only tested:
  - that typing keeps the holds, hyphens and breaths before the cursor, and that Backspace, pinning, and deleting or erasing a syllable keep the other syllables';
  - where a typed hyphen, hold or breath goes, where a new syllable ends, and which characters are stops;
  - how much Backspace erases, that the pin key pins or unpins, and where the cursor moves, except to a new verse;
  - that no command is refused without cause, and how much one undo takes back, except as said here of a join and of a paste.

**Joining**
- A join loses and reorders no letter, stop, hold or breath. The joined syllable is spelled and ends as described above, and is closed, with the cursor on it. Every other lyric is as it was, and in the same order.
- It changes no pin, no other verse's own words, nothing on an earlier note, and nothing from the next pin on.
- It's refused for just the reasons above, or if there's no syllable at the cursor or none after it, if the one at the cursor is blank, or if you're marking a refrain. Then it gives a notice, and changes nothing else.
- One undo straight after a join gives back the song as it was just before it.
- That the two make a spelling that's allowed is checked on every join. Which reason a refusal gives is only tested.

**Refrains**
- Every verse has the same words, pins and leftovers in a refrain. No two refrains overlap, and the verses always have a note of their own.
- Typing, pasting, Backspace, Delete, joining, pinning and unpinning take no lyric into or out of a refrain.
- Making or dissolving a refrain takes no syllable, hold, hyphen or breath from any verse. Each stays on its note, or left over after the same one, and a pinned syllable stays pinned.
- A refrain between two notes is refused for just the reasons above. Otherwise it has the words and pins that are described there, and nothing changes on another note. Dissolving one adds just the pins that are described.
- While you're marking, a command that would edit changes nothing but the notice.
- Only tested: which notes and which verse Ctrl-R takes, when marking starts and ends, and the wording of a refusal.

**Unfilled notes and leftovers**
- The counts of unfilled notes and of leftovers are exact, with a refrain's counted once. "All placed" means that every note of every verse is filled, and nothing is left over. A blank syllable still fills its note.
- Tab finds the next place where unfilled notes or leftovers start, and after the last it finds the first. It finds none only when all is placed, and finds a refrain's just once.
- Only tested: that Tab visits the refrains before the verses, and that the header shows these counts.

**The layout**
- The sheet's lines have every note once and in order. A line ends at a bar line unless that bar is too wide for it.
- Each note's length, and its syllable, hold or `[]`, start in the same column as its name. That holds in every verse's row, or for a refrain's note, in the row `R.` alone. No row has a syllable anywhere else, and nothing in a row overlaps.
- A line fits the page, with its bar numbers, unless it's a single note. Letters are measured by Stet's Unicode tables, which a terminal or a font may not follow.
- On the printed sheet, a row of the title or the legend fits the page, unless it's a single word, or a sign with its word.
- The list of leftovers has every lyric that has no note.
- Only tested:
  - turning those lines and that list into the printed page or the screen, with its scrolling;
  - which notes get a breath, a bar line or a hold's line, the rows' labels, and the number in `[+2]`;
  - the leftovers' order, headings and breaths, and that a refrain's are listed only once;
  - that the title and the legend are whole, and that no room is wasted.

**Saving**
- The text that's saved for a song reads back as exactly that song, if the melody hasn't changed: its verses, refrains, syllables, stops, holds, hyphens, breaths, pins and leftovers. That includes the letters of an open syllable.
- A save skips the write only if every verse equals the copy that was kept at the last save or load.
- The limits in package.stet keep the program from writing any file but the words file, and the lock and the temporary file that a save puts beside it. They also let only the module that reads the keys give the editor a command.
- Only tested: that the kept copy is right, when a save is tried, that the file is checked again at the end, that the text reaches the disk whole, and that another program's changes aren't overwritten.

## How the rest is tested

- Random keys and pastes, every three editing keys in a row, and marking, making and dissolving refrains are compared with a plain model of the editor.
- Without that model, random keys also check that a new syllable that's erased leaves no trace, that a paste acts as typing does, that undo takes back the latest change and nothing from before its syllable, and that it takes back a paste by itself, whatever came after.
- Generated songs of up to twelve verses, with wide letters and refrains, are printed and read back column by column. They're also drawn on screens of up to 90 columns and 24 rows, while the cursor visits every note and leftover of a verse.
- Saving is tried on a failing disk, with two editors at once, after a kill, and with a signal during the last save. Every three edits, pauses and changes by another program are tried before Ctrl-Q, Ctrl-C, SIGTERM, SIGHUP and the end of the input.
- The built editor is sent a paste of over 16 MB, and takes none of it. Its terminal is closed while a syllable is blank.
- Each editing key is sent in the ways that common terminals send it.
- Random phrases in a words file are compared with the same text in the plain model of the editor.
- Melodies with random beats, bar lines and times are compared with a count of their beats, for which are refused.
- The rest of reading the melody, and reading pins, verses and refrains that were written by hand, have examples.
