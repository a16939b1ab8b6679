# Reviews

## 2027-01-07, after Ctrl-T (cb18aad)
One small bug. The examples use the melody `time: 4/4` and then `C:4 D E F | G A B r`, unless they give another.

### Bug: a terminal that closes takes a blank syllable, with its holds and its breath
- **Input.** The words file is `[verse] ya lēl _ _ / a-mān`. Press Right, Enter and Backspace three times, so that `lēl` is blank, ready to be retyped. Then close the terminal, or send SIGTERM, as a shutdown does.
- **Right answer.** The file still has `lēl _ _ /`. NOTES.md says that a blank syllable is saved with its old spelling until it's closed, "so a crash can't take its holds", and the arranger pressed no key to close it. After SIGKILL the file is whole.
- **What it did.** It saved `ya a-mān`. The syllable, both holds and the breath were gone, `a-mān` was three notes early, and there's no undo in the next run. Ctrl-Q does the same, but there the arranger chose to quit, and a test asks for it.

### For the owner to decide
Each of these follows README.md or NOTES.md, but could hurt.
1. **A new bar in the melody puts pinned words under other notes.** Pins are saved by bar and note. With `[verse] ya lēl _ _ [2.1] a-mān _`, adding the pickup `G:4 |` moves `a-mān` from G A B to C D E. Leftovers appear, but nothing says that the melody has changed.
2. **Words that can't be saved go with the terminal.** Once another program has changed the words file, all that's typed afterwards is lost if the terminal closes. The screen does warn "Not saved".
3. **A closing quote, a closing parenthesis or an em dash can take a note,** as a comma once did. Typing `“ya lēl__” ya — (a-mān_)` gives `”`, `—` and `)` a note each, so the later syllables are late. Should they be stops?
4. **A miscount just before a change of time isn't noticed unless a `|` is written there.** The lines `time: 4/4`, `| C:4 D E F G`, `time: 3/4` and `A B C |` give bars of 4, 1 and 3 notes, with no warning, though they're between two written bar lines (rule 8).
5. **A pasted `//` gives no breath.** In a paste of `ya lēl // a-mān`, the second mark removes the first, as it does in typing. The same text in the words file has a breath.
6. **An invisible character gets a whole paste refused,** and the notice doesn't say which or where. Text copied from an Arabic document may have the right-to-left mark, U+200F, and a soft hyphen does the same.

### What else was tried, with nothing found
- Joins on screen: on notes, leftovers, holds and blank syllables, at a refrain's edge, and with undo.
- About 2,700 runs of the built editor, with random keys, wide and combining letters, tiny screens and resizes. None panicked, and every saved file printed. Where everything was then undone, the first words came back.
- Ending in the middle of a syllable, by Ctrl-C, by four signals and by closing the terminal. Keys and pastes while it asks about removing a verse.
- A words file behind a link or a dangling link, with a 255-byte name, in a missing folder, and replaced while in use. Byte order marks, CR LF, pipes, the melody given as the words, and the sheet piped back in.
- Printing at widths of 1 and 2^56, with holds across rests and leftovers in a refrain.
- Pastes of 10,000 characters into ten verses. They took at most 1.6 s under 2,000 notes, and 4.3 s under 10,000.
