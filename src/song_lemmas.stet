// The lemmas behind a song's claims.
part of song

proof fn loose_end_is_shared(song: Song, end: Place, verse: Size) {
  require song.is_loose_end(end) and verse < song.verses.size
  claim song.is_visited(song.place_in(verse, end), verse)
}
