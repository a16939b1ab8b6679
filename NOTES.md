# Notes

## Open questions
None.

## Rules that must always hold
1. In each verse, every sung note has exactly one syllable, new or held, or is shown as unfilled. A rest has none. A stop never has a note of its own, and adding one moves no syllable.
2. Adding, removing or joining syllables moves only the later ones before the next pinned note, and a pinned syllable stays on its note until I unpin it. Every verse sings the same words on a refrain's notes, and no typing, deleting, joining or unpinning moves a syllable into or out of a refrain or a stretch.
3. No syllable that I typed is lost or reordered, and only a key that I press removes one. One that has no note stays visible as left over until it gets one. A join loses and reorders no letter, stop, hold or breath. Making or dissolving a refrain takes no syllable, hold or breath from any verse, and moves none off its note.
4. The sheet has every note once, in order, and its lines break at bar lines. Each syllable is printed beneath its own note, in every verse, or once for all of them in a refrain.
5. When I quit after editing, my words are in the file, or they're printed and the exit status isn't 0. When I open the song again, my words, stops, pins, breaths and refrains are as I left them, and my melody file is untouched.
6. A miscounted bar that comes before a written bar line or a `time:` line never silently becomes a full bar and a short one.
7. One Ctrl-Z after a join gives back the words as they were just before it, and one never takes back both a paste and a change that I made after it.

## Other rules

**Pins**
- Words fill the notes from a pin, or from the start of a refrain or a stretch, with no gaps. So a syllable that's typed after an unfilled note pins its own note, and unpinning lets words flow back into any gap. Typing never runs on past a pin, even one whose note is unfilled.
- A syllable may be added on a pinned note only while that note is unfilled. A pinned syllable can be retyped, or joined to the next, but can be removed only if no syllable follows it before the next pin. A held note can't be pinned.
- On a pinned note, or the first of a refrain or a stretch, a hyphen, a stop or a breath goes to the words before, even if they're a refrain's. A hold is refused there, and Backspace only moves the cursor. In the words file, a hyphen, a stop, a breath or a hold is refused straight after a pin, `[next]` or a refrain's heading.

**Typing and erasing**
- A syllable can't contain a hyphen, `_`, `/`, `[`, `]`, `✓` or a space.
- A stop that would begin a syllable is refused wherever a hyphen would be. One that goes on the syllable before is an undo step of its own. It's then one of that syllable's letters, so Backspace reaches it only after any holds.
- A hold may carry on after a rest. A breath after a hold stays when that hold is removed.
- Erasing a syllable while it's first being typed, or just after it's pasted, at once puts the verse back as it was, including any pin that it made. Once it has been closed, erasing it takes the holds after it too.
- A syllable that's blank while it's retyped is counted and saved with its old spelling until it's closed, so the header may say "All placed". A stop or a join is refused meanwhile. A join that's refused leaves an open syllable open.
- Undo goes back 200 steps, within one run. While the editor asks about removing a verse, Ctrl-Z keeps the verse.

**Refrains**
- A refrain may be a single note, and may have rests inside it. A line that has only those rests has the verses' rows, and no `R.` row.
- Ctrl-R on a verse's leftover, or past its last note, is refused at once. On a refrain's, it dissolves that refrain.
- While I'm marking, Tab moves as the arrows do, and undo and redo are refused. A refrain that's refused ends the marking.
- A refrain is refused if another verse is filled where the cursor's verse isn't. Of several reasons, a hold is named first, then leftovers, and then a difference.
- Up and Down keep the cursor's verse on leaving a refrain. Coming from a verse's row to a refrain on another line, they take the first verse going down and the last going up, as on any line.
- A refrain's unfilled notes and leftovers are counted and listed once. Tab visits them ahead of the first verse's, and the cursor keeps its verse there.

**The screen and the page**
- The header says "All placed" only if every note of every verse is filled and nothing is left over.
- Leftovers take up to half of the editor's screen. If there are more, the list says so and scrolls with the cursor. In a terminal of under eight rows there's no room to say so, and the cursor's row comes first.
- A bar that's wider than the page wraps between two of its notes. A bar's number is left out if it would touch the one before or stick out of the page, which takes at least 1,000 bars.
- In print, the title, the legend and a heading of leftovers break at plain spaces, with as much on each line as fits. The editor doesn't wrap them. A printed line is wider than the page only if it's a single word, note or indented leftover, or one of the legend's signs with its word, since those two stay together.

**The words file**
- A pin has to be a sung note of the melody, and a refrain's heading has to be on one line. A file with refrains and no `[verse]` has one verse, with no words of its own.
- A save puts a lock and a temporary file beside the words file, and the program writes nothing else.
