# Notes

## Open questions
- **Does a pin belong to one verse or to all of them?** To one verse, since verses rarely have the same number of syllables in a phrase.
- **May a syllable be added on a pinned note itself?** Only while that note is unfilled. Otherwise it's refused, since it would push the pinned syllable off its note.
- **Who says where the breaths fall?** Everyone breathes at a rest, and where the melody marks a breath. A verse can add its own, which move with its words.
- **How does a bar wrap when it's wider than the page?** Between two of its notes. No other bar is split.

## Rules that must always hold
1. In each verse, every sung note has exactly one syllable, new or held, or is shown as unfilled. A rest has none.
2. Adding or removing a syllable moves only the later ones before the next pinned note. A pinned syllable stays on its note until I unpin it.
3. No syllable that I typed is lost or reordered. One that has no note stays visible as left over until it gets one.
4. Each syllable is printed beneath its own note, in every verse.
5. The sheet has every note once, in order, and its lines break at bar lines.
6. When I open a song again, my words, pins and breaths are as I left them, and my melody file is untouched.
