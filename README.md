# Syllables Under the Notes

This program makes song sheets for singers. You give it a melody and type the words in a terminal, and it puts each syllable beneath its note. One syllable can be held over many notes, and several verses can share one tune.

## Your first song

Build the program, write a melody of two bars, and open the editor:

    stet build
    printf 'title: Ya Leili\ntime: 4/4\nC:4 D E F | G A B r\n' > tmp/leili.melody
    tmp/main tmp/leili.melody tmp/leili.words

1. Type `ya lei-li_ a-man_`. A hyphen or a space ends a syllable, and `_` holds it over one more note.
2. Press Ctrl-N to add a second verse, and type `ya ha-bi-bi/ ya`. The `/` is a breath.
3. Press Ctrl-Q to quit. Your words are now in tmp/leili.words.

Then print the sheet:

    tmp/main tmp/leili.melody tmp/leili.words --print

It looks like this:

    Ya Leili

       1                  2
       │ C  D    E   F    │ G  A   B  ✓ r │
       │ 4  4    4   4    │ 4  4   4    4 │
    1. │ ya lei- li____   │ a- man___     │
    2. │ ya ha-  bi- bi ✓ │ ya []  []     │

    ✓ breathe   __ hold   r rest   [] unfilled

The rows are the bar numbers, the notes, their lengths and then the verses. The second verse still has two unfilled notes. If a verse has too many words instead, a sign such as `[+2]` says how many syllables or holds are left over, and they're listed below the music.

The sheet wraps at bar lines to fit 80 columns, or the number that you give with `--width`. There's a longer song in songs/:

    tmp/main songs/layali.melody songs/layali.words --print --width 100

## The melody

A melody is a text file, which the program only reads.

    # A comment
    title: Ya Leili
    time: 3/4
    D4:8 | G4:4. F4:8 Ed4:4 / D4:2 r:4

- A note is `A` to `G`, or `Do` to `Si`. It may have `b`, `#`, `d` (half flat) or `+` (half sharp), and then an octave. `r` is a rest.
- Its length is `:1`, `:2`, `:4` and so on to `:64`, with `.` if it's dotted or `t` in a triplet. Leave it out to repeat the last length.
- `|` is a bar line. After a `time:` line, a full bar ends by itself, so you need `|` only for a short one, such as a pickup. `time: free` turns that off.
- Every `time:` line closes the bar before it, as a `|` does. Either may close a short bar only if that bar began at a `|`, a `time:` line or the song's start. Otherwise the bar before it probably has too many beats, so the melody is refused, with the line and the short bar's number. A miscount is noticed only at those two, so the song's last bar may be short if nothing closes it.
- `/` is a breath for every verse. There's also one before each rest.

## The keys

A *pin* keeps a syllable on its note while you change the words before it. A *leftover* is a syllable or a hold that has no note yet. A key that's refused says why, and changes no words.

| Key | What it does |
|-|-|
| letters | Add a syllable at the cursor. Later ones shift along, as far as the next pin. Apostrophes and digits count as letters. |
| `-`, Space | End the syllable, or the word. A word processor's hyphens (U+2010 and U+2011) and en dash are taken as `-`. |
| `_` | Hold the syllable over one more note, as in `lei-___li`. |
| `/` | Add or remove this verse's breath just before the cursor. It moves with the words. |
| `,` `.` `;` `:` `!` `?` `…` `،` `؛` `؟` | These are the *stops*, and no syllable begins with one. A stop goes on the end of the syllable before, ahead of its hyphen, so `li__,` is `li,` with two holds. |
| Enter | Retype the syllable at the cursor. Enter again or Esc closes it. |
| Backspace | Take back a letter, a hold or a breath. |
| Delete | Remove a hold, or a syllable with its holds and their breaths. |
| Ctrl-T | Join the syllable at the cursor with the next, on one note. Later ones move back, as far as the next pin. |
| Ctrl-P | Pin or unpin this note, in this verse. The editor shows a pin as `▸`. |
| Ctrl-R | Start marking a refrain, make the marked one, or dissolve the one at the cursor. |
| Arrows, Home, End | Move among the notes, verses and leftovers. |
| Tab | Go to the next unfilled notes or leftovers, and after the last, to the first. |
| Ctrl-N, Ctrl-K | Add a verse, or remove one once you've pressed `y`. In a new one, the cursor starts on the first note that isn't in a refrain. |
| Ctrl-Z, Ctrl-Y | Undo or redo. |
| Ctrl-Q | Quit. |

To place leftovers, remove a syllable or a hold before them, join two syllables, or unpin the note after them.

Ctrl-T makes `ya a-mān` into `ya‿a-mān`, and `ḥa-bī-bi` into `ḥabī-bi`. The joined syllable has the second one's hyphen, holds and breaths, and `‿` is one of its letters. It works on leftovers, and on a syllable that you're still typing. It's refused if the first has a hold or a breath of its own after it, or if a pin or the edge of a refrain comes between the two.

You can paste words too, up to 10,000 characters (code points) at a time, with the same hyphens, holds, breaths and stops. A paste is taken whole or refused whole. It's an undo step of its own, though you can go on typing its last syllable.

## Refrains

A *refrain* is a run of notes where every verse has the same words and pins. It's printed once, in the row `R.`.

       1                2              3
       │ C   D    E  F  │ G  A   B ✓ r │ C   D   E  F  │
       │ 4   4    4  4  │ 4  4   4   4 │ 4   4   4  4  │
    R. │                │ a- mān__     │               │
    1. │ ya  lei- li ya │              │ ḥa- bī- bi___ │
    2. │ fil lei- li___ │              │ []  []  [] [] │

**To make one,** press Ctrl-R on one end, move to the other, and press it again. In between you can only move or quit, and Esc cancels. The refrain gets the words of the cursor's verse, and every verse's pins there, except on its held notes. A song may have several, and they may touch. One is refused if:
- either end isn't a note, it overlaps a refrain, or it would leave the verses no notes of their own;
- some verse has a hold on its first note, or on the next sung note after it;
- some verse has leftovers after one of its notes;
- another verse has something else on one of its notes, even just a hyphen or a breath.

**You can edit it from any verse.** Refrains cut a verse's own notes into *stretches*. Each refrain and each stretch fills from its own first note, which needs no pin, and its extra words are left over after its last. A new verse shares the refrains, and removing a verse leaves them whole.

**To dissolve it,** press Ctrl-R in it. Every verse gets its own copy, with its pins and leftovers. Each also gets a pin on its first note, and on the next sung note after it, unless that's in a refrain.

## The words file

The editor saves the words as you type, and your first edit makes the file if it's missing. You can also write it by hand, with the same hyphens, holds, breaths and stops:

    [refrain 2.1 2.3] a-mān _
    [verse] ya lei-li ya [next] ḥa-bī-bi _
    [verse] fil [1.2] lei-li _

`[verse]` starts a verse, and `[1.2]` pins bar 1's second note, counting rests. Refrains come before the first verse, in order, each under its first and last note. A verse's words begin in its first stretch, and `[next]` or a pin goes on to another. A file that has a mistake is refused with its line, and is left as it is.

If you erase all of a syllable's letters while retyping it and then press Ctrl-Q, the syllable is removed. However else the editor ends, it keeps its old spelling, its holds and its breaths.

The editor won't overwrite what another program has put in the file. If that or anything else keeps it from saving, it warns you. If it still can't save when it ends, it prints your words and exits with 1, or by the signal that ended it.

After any edit, even one that you undid, the file is checked again when the editor ends, and is made again if it's missing. If you've only looked, nothing is written.

## Limits

- A change to the melody isn't noticed, so check the pins and refrains after one.
- Quotes, parentheses and em dashes are letters, so a closing one goes before the holds, as in `(a-mān)__`.
- A paste is taken as typing, so `//` gives no breath. An invisible mark, such as U+200F, gets it refused.
- Letters that look alike but are encoded differently are different words.
- The words file has no comments, and a save lays it out anew.
- If you erase all of a pinned syllable's letters and it can't be removed, it gets its old spelling back, with a notice. The key that closed it still acts.
- There's no rescue file, so words that can't be saved are lost if the terminal is closed.
- Columns are measured by Stet's Unicode tables, which a terminal or a font may not follow.

## What's proved, and what's only tested

`stet prove` proves these for every song and every editing command, though it doesn't rule out a crash:

- In every verse, each sung note has exactly one syllable or hold, or is unfilled, and a rest has none. Whatever has no note is in the list of leftovers.
- Typing, pasting, erasing and pinning lose and reorder no syllable, apart from the one that you erase. A join loses no letter, hold or breath.
- Those edits move no syllable off a note before the cursor, and change nothing from the next pin on. They change another verse only in a refrain.
- Every verse has the same words in a refrain. Making or dissolving one takes no word from any verse, and moves none off its note.
- If a join or a paste changes the words, one undo straight after it takes back just that.
- The sheet is laid out with every note once and in order, and each syllable starts in its note's column. A line ends at a bar line, unless that bar is too wide for the page.
- The text that's saved reads back as exactly the same song, if the melody hasn't changed.

`stet test --scripts` tests the rest, with examples, generated songs and keys, and a failing disk. These are only tested:

- reading a melody, or words that were written by hand;
- which key gives which command, most of the cursor's moves, and the rest of undo;
- where a typed hyphen, hold or breath goes, and that an edit keeps all the others;
- turning the layout into the screen or the printed page;
- getting the saved text onto the disk, without overwriting another program's.
