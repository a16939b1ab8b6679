# Syllables Under the Notes

A terminal editor that lines typed syllables up with a melody's notes, for long ornamented syllables and several verses under one tune.

       1    2
       │ D4 │ G4   F4 G4 A4 G4 F4 Ed4 F4 G4 F4 Ed4 D4 Ed4 ✓ r │
       │ 8  │ 4    8  16 16 16 16 16  16 16 16 16  16 8     8 │
    1. │ ya │ lei-___________________________________ li      │
    2. │ ya │ ʾa-____________________________________ mar     │

Build it with `stet build`, and then:

    tmp/main songs/layali.melody songs/layali.words                      # edit
    tmp/main songs/layali.melody songs/layali.words --print --width 100  # the finished sheet

The melody is only read. The words file is made if it's missing, and saved as you type.

On the sheet, `✓` is a breath, `r` a rest, `[]` an unfilled note, and `[+2]` says that two syllables or holds are left over there. Leftovers are listed below the music until they have notes. The editor marks a pin with `▸`.

## The melody

    # A comment
    title: Ya Leili
    time: 3/4
    D4:8 | G4:4. F4:8 Ed4:4 / D4:2 r:4

- A note is `A` to `G`, or `Do` to `Si`. It may have `b`, `#`, `d` (half flat) or `+` (half sharp), and then an octave. `r` is a rest.
- Its length is `:1`, `:2`, `:4` and so on to `:64`, with `.` if it's dotted or `t` in a triplet. Leave it out to repeat the last length.
- `|` is a bar line. After a `time:` line, a full bar ends by itself, so you need `|` only for a short one, such as a pickup. `time: free` turns that off.
- `/` is a breath for every verse. There's also one before each rest.

## The keys

| Key | What it does |
|-|-|
| letters | Add a syllable at the cursor. Later ones shift along, as far as the next pin. Apostrophes and digits count as letters. |
| `-`, Space | End the syllable, or the word. |
| `_` | Hold the syllable over one more note, as in `lei-___li`. |
| `/` | Add or remove this verse's breath just before the cursor. |
| Enter | Retype the syllable at the cursor. Enter again or Esc closes it. |
| Backspace | Take back a letter, a hold or a breath. |
| Delete | Remove a hold, or a syllable with its holds. |
| Ctrl-P | Pin or unpin this note, in this verse. |
| Arrows, Home, End | Move among the notes, verses and leftovers. |
| Tab | Go to the next unfilled notes or leftovers. |
| Ctrl-N, Ctrl-K | Add or remove a verse. |
| Ctrl-Z, Ctrl-Y | Undo or redo. |
| Ctrl-Q | Quit. |

To place leftovers, remove a syllable or a hold before them, or unpin the note after them.

You can also paste words, or write the words file by hand. `[verse]` starts a verse there, and `[3.1]` pins bar 3's first note, counting rests.

## What's proved

- Lining a verse up gives each sung note exactly one syllable or hold, in order, or marks it unfilled. A rest gets none, and a hold always has a syllable before it.
- Adding or removing a syllable changes nothing on an earlier note, or from the next pin on. Adding never disturbs a pinned syllable.
- Adding, pinning and unpinning lose and reorder nothing, and removing takes only the hold, or the syllable and its holds. Whatever has no note is among the verse's leftovers.
- Given each note's width, the lines have every note once and in order. A line ends at a bar line unless that bar is too wide for it, and fits the page unless it's a single note.

## What's only tested

Reading the two files, saving, what each key does, undo, measuring the columns, and drawing the sheet and its leftovers. Generated songs are printed and compared with a plain model, and saving is tried on a failing disk. That a verse has as many notes as its melody, and that the pieces of a row don't overlap, are checked as the program runs.
