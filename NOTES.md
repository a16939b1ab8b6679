# Notes

## Open questions
None.

## Rules that must always hold
1. In each verse, every sung note has exactly one syllable, new or held, or is shown as unfilled. A rest has none.
2. Adding, removing or joining syllables moves only the later ones before the next pinned note, within its own refrain or stretch. A pinned syllable stays on its note until I unpin it.
3. No syllable that I typed is lost or reordered. One that has no note stays visible as left over until it gets one.
4. Each syllable is printed beneath its own note, in every verse, or once for all of them in a refrain.
5. The sheet has every note once, in order, and its lines break at bar lines.
6. When I open a song again, my words, stops, pins, breaths and refrains are as I left them, and my melody file is untouched.
7. A stop never has a note of its own, and adding one moves no syllable.
8. A miscounted bar that comes before a written bar line or a `time:` line never silently becomes a full bar and a short one.
9. Every verse sings the same words on a refrain's notes, and no typing, deleting, joining or unpinning moves a syllable into or out of a refrain.
10. Making or dissolving a refrain takes no syllable, hold or breath from any verse, and moves none off its note.
11. A join loses and reorders no letter, stop, hold or breath.
12. One Ctrl-Z after a join gives back the words as they were just before it.
13. When I quit after editing, my words are in the file, or they're printed and the exit status isn't 0.
14. Only a key that I press removes a syllable.
15. One Ctrl-Z never takes back both a paste and a change that I made after it.

## Other rules
- A pin belongs to one verse, or in a refrain to all of them.
- A syllable may be added on a pinned note only while that note is unfilled. Otherwise it's refused, since it would push the pinned syllable off its note.
- Everyone breathes at a rest, and where the melody marks a breath. A verse can add its own breaths, which move with its words.
- A bar that's wider than the page wraps between two of its notes. No other bar is split.
- A syllable that's blank while it's retyped is counted and saved with its old spelling until it's closed, so a crash can't take its holds. The header may say "All placed" meanwhile.
- Words fill a phrase from its start, with no gaps. So a syllable that's typed after an unfilled note pins its own note, and unpinning lets words flow back into any gap.
- Typing never runs on past a pin, even one whose note is unfilled, or past the end of a refrain or a stretch. The extra syllables are left over.
- A held note can't be pinned. A pinned syllable can be retyped, but can be removed only if no syllable follows it before the next pin.
- Erasing a syllable while it's first being typed, or just after it's pasted, at once puts the verse back as it was, including any pin that it made. Once it has been closed, erasing it takes the holds after it too.
- A hyphen, a stop or a breath that's typed on a pinned note goes to the words before the pin. Backspace there only moves the cursor. In the words file, one that comes straight after a pin is refused.
- A hyphen, stop, breath, hold or Backspace on the first note of a refrain or a stretch acts as on a pinned note. So it can change a refrain from the note after it. In the words file, one straight after `[next]` or a refrain's heading is refused.
- A stop that would begin a syllable is refused wherever a hyphen would be, and also while a syllable that's being retyped is blank.
- A stop that goes on the syllable before is an undo step of its own. It's then one of that syllable's letters, so Backspace reaches it only after any holds.
- A breath after a hold stays when that hold is removed.
- A hold may carry on after a rest.
- A syllable can't contain a hyphen, `_`, `/`, `[`, `]`, `✓` or a space. A paste is taken whole or refused whole.
- A join never reaches across a pin, or the edge of a refrain, even from a leftover. The first of the two may be pinned, and then the joined syllable is.
- A join is refused while a syllable that's being retyped is blank. One that's refused leaves an open syllable open.
- Up and Down keep the cursor's verse on leaving a refrain. Coming from a verse's row to a refrain on another line, they take the first verse going down and the last going up, as on any line.
- Tab visits the refrains' unfilled notes and leftovers ahead of the first verse's, as their row comes first, and the cursor keeps its verse there.
- Ctrl-R on a verse's leftover, or past its last note, is refused at once. On a refrain's, it dissolves that refrain.
- While I'm marking, the arrows, Home, End and Tab move. Undo and redo are refused like any edit.
- A refrain may be a single note, and may have rests inside it. A line that has only those rests has the verses' rows, and no `R.` row.
- A refrain is refused if another verse is filled where the cursor's verse isn't. Of several reasons, a hold is named first, then leftovers, and then a difference.
- A refrain's heading in the words file is on one line. A file with refrains and no `[verse]` has one verse, with no words of its own.
- Leftovers take up to half of the editor's screen. If there are more, the list says so and scrolls with the cursor. In a terminal of under eight rows there's no room to say so, and the cursor's row comes first.
- Undo goes back 200 steps, within one run. While the editor asks about removing a verse, Ctrl-Z keeps the verse.
- On the printed sheet, the title, the legend and a heading of leftovers break at plain spaces, with as much on each line as fits. Each of the legend's signs stays with its word. The editor doesn't wrap them.
- A printed line is wider than the page only if it has a single piece: a word, a sign with its word, a note, or an indented leftover.
- A bar's number is left out if it would touch the one before or stick out of the page, which takes at least 1,000 bars.
- A `time:` line closes the bar before it even if the time stays the same, or no note follows. So a miscount there is refused too.
- A words file whose pin isn't a sung note of the melody is refused, with the line, and left as it is.
- Older melodies and words files are read by today's rules, even where that refuses them or moves their syllables. A file that's refused is left as it is.
- If another program changes the words file, the editor won't overwrite it. It says so, and prints the unsaved words when it quits, as it does after any save that fails.
- After any edit, even one that was undone before it was saved, the words file is checked again when the editor ends.
- There's no rescue file. Words that can't be saved are lost if the terminal is then closed.
