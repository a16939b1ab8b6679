// A song that's being edited, and what the arranger can do to it. This knows nothing of keys or of
// the terminal.
part editor_rules, editor_lemmas

import unicode
import ./command { Command, UndoStep, kind_of }
import ./history { History, Version }
import ./lyric { Lyric, Spelling, Syllable }
import ./refrain { Refrain }
import ./sheet { Direction, Sheet }
import ./song { Place, Song, is_cursor }
import ./verse { Phrase, Spot, Verse }

// In code points. A paste's time grows with the square of its length.
const max_paste_size = 10_000

table Refusal       | message: Str {
  not_a_letter      | "A syllable can't have that character there."
  no_syllable       | "There's no syllable on this note."
  nothing_before    | "There's no syllable just before this note."
  join_blank        | "This syllable has no letters to join."
  paste_too_long    | "A paste can have at most {max_paste_size.with_commas()} characters."
  leftover_unpinned | "Only a note can be pinned. Make room, or unpin the next note."
  no_loose_ends     | "Every note is filled, and nothing is left over."
  only_verse        | "A song needs at least one verse."
  end_not_a_note    | "A refrain has to start and end on a note."
  marking           | "While you're marking, you can only move, press Ctrl-R or cancel with Esc."
  nothing_to_undo   | "There's nothing to undo."
  nothing_to_redo   | "There's nothing to redo."
}

Refusal is Shown {
  fn text(self) -> Text { @message }
}

// The syllable at the cursor, while it's being typed. The verse gets each letter as it comes, so
// none is waiting to be saved. A new syllable goes with its last letter. One that's being retyped
// may have no letters for now, and then the verse has the `original`.
type Draft {
  letters: Text,
  original: Spelling,
  // Erasing a syllable that has just been typed goes back to this. Removing it in the usual way
  // would also take any holds that it had landed in front of, and leave any pin that it made.
  before_adding: Frozen<Version>? = none,
}

pub type Editor {
  pub readonly song: Song,
  pub readonly cursor: Place = Place { verse: 0, spot: Spot { phrase: 0, offset: 0 } },
  pub readonly notice: Text = "",
  pub readonly marking_start: Size? = none,  // the note where marking began, until it ends
  draft: Draft? = none,
  history: History = History.new(),
}
  claim is_cursor(@song, @cursor)
  claim if @draft is some(draft) { is_open(draft, @song, @cursor) }

pub fn Editor.new(take song: Song) -> Editor { Editor { song } }

// Returns none unless the syllable at the cursor is open.
pub fn Editor.typed_letters(self) -> Str? { (try @draft).letters }

fn Editor.is_erased(self) -> Bool { @draft is some(draft) and draft.letters.is_empty() }

pub fn Editor.is_marking(self) -> Bool { @marking_start is not none }

// Returns whether there has been an edit, even one that has since been undone.
pub fn Editor.has_edited(self) -> Bool { not @history.is_empty() }

pub fn Editor.verse(self) -> read Verse { @song.verses[@cursor.verse].value }

fn Editor.phrase(self) -> read Phrase { @verse().phrases[@cursor.spot.phrase] }

// Returns none unless the cursor is in a refrain, or among its leftovers.
pub fn Editor.refrain(self) -> Refrain? { @song.refrain_at(@cursor) }

// Returns the cursor's note, or the last one of its phrase if it's past that.
pub fn Editor.nearest_note(self) -> Size { @verse().note_at(@cursor.spot) else @phrase().end - 1 }

// Returns whether the cursor is past all of its phrase's notes and leftovers.
pub fn Editor.is_past_end(self) -> Bool {
  @verse().note_at(@cursor.spot) is none and @verse().lyric_at(@cursor.spot) is none
}

fn Editor.lyric_at(self, spot: Spot) -> Lyric {
  @verse().lyric_at(spot) else panic("there's no lyric to change")
}

// Changes the hyphen or the breath of a lyric that's before the cursor.
fn Editor.change_marks(edit self, spot: Spot, take changed: Lyric) {
  proved require @draft is none and spot < @cursor.spot
  proved require @verse().lyric_at(spot) is some(lyric)
    and spelling_of(changed) == spelling_of(lyric)
  claim @cursor == old @cursor
    and @draft is none
    and has_typed_no_letter(old self, self)
    and keeps_syllables(old self, @song)
  claim @verse().lyric_at(spot) == changed
    and @verse().spot_before(@cursor.spot) == (old self).verse().spot_before(@cursor.spot)
  claim verse.is_spliced(@verse(), (old self).verse(), spot, 1, [changed])

  @song.replace(Place { ..@cursor, spot }, changed)
  spec was = (old self).verse()
  proof verse.earlier_in_words(was, @verse(), spot, @cursor.spot)
  proof marks_change_no_spelling(
    was.words(),
    @verse().words(),
    was.index_of(spot),
    old changed,
    @index(),
  )
}

fn Editor.set_hyphen(edit self, spot: Spot, has_hyphen: Bool) {
  proved require @draft is none and spot < @cursor.spot

  var changed = @lyric_at(spot)
  changed.set_hyphen(has_hyphen)
  @change_marks(spot, changed)
}

// Adds a lyric at the cursor. Words fill a phrase from its start, so only a pin can keep a syllable
// on a note that comes after an unfilled one.
fn Editor.insert(edit self, added: Lyric) {
  proved require @draft is none
  claim @draft is none
  claim if succeeds {
    only_lacks(old @song, old @cursor, @song, @cursor)
      and @verse().lyric_at(@cursor.spot) == added
      and stays_put(old self, @song, Leeway { moves_from: @note() })
      and (old self).first_free() == @note()
      and (@cursor.spot.offset > 0 or not added.is_hold())
  }

  if @cursor.spot.offset > @phrase().lyrics.size {
    if added.is_hold() { fail verse.Refusal.nothing_to_hold }
    @toggle_pin()
    @notice = "This note is now pinned, since the one before it is unfilled."
  }

  spec pinned = @verse()
  spec edited = pinned.refrains.on(@end() - 1)
  prove @end() == (old self).end() and keeps_edges((old self).verse(), pinned, edited)
  @song.insert(@cursor, added)
  prove keeps_edges(pinned, @verse(), edited)
  prove keeps_edges((old self).verse(), @verse(), edited)
    and keeps_edges(@verse(), (old self).verse(), edited)
}

// Removes the hold at the cursor, or the syllable there with its holds, and any breath on them. A
// syllable that has only just been typed is taken back instead, as if it never had been.
fn Editor.remove_lyric(edit self) {
  claim @draft is none and @cursor.verse == (old @cursor).verse
  claim if fails { @song == old @song and @cursor == old @cursor }
  claim if succeeds
      and (old self).verse().lyric_at((old @cursor).spot) is some(lyric)
      and lyric.is_hold() {
    keeps_syllables(old self, @song)
      and @ahead() == (old self).verse().words()[(old self).index() + 1..]
      and @cursor == old @cursor
      and 0 < @cursor.spot.offset <= @phrase().lyrics.size
  }

  claim if succeeds {
    stays_put(old self, @song, Leeway {
      moves_from: (old self).note(),
      unpins: (old self).own_pin(),
    })
      and @note() == (old self).note()
      and @end() == (old self).end()
      and @behind() == (old self).behind()
      and (old self).index() < (old self).verse().words().size
      and spellings(@ahead()) == spellings((old self).verse().words()[(old self).index() + 1..])
  }

  if @draft.take()?.before_adding is some(version) { return @restore(version) }

  if @verse().lyric_at(@cursor.spot) is none { fail Refusal.no_syllable }
  spec words = @verse().words()
  @song.remove(@cursor)
  spec kept_from = @index() + words.size - @verse().words().size
  proof holds_have_no_spelling(words, @index() + 1, kept_from)
  proof if words[@index()].is_hold() { removing_holds_keeps_spellings(words, @index(), kept_from) }
}

// A breath after a hold ends the whole syllable, so it outlasts that hold.
fn Editor.delete(edit self) {
  claim if succeeds { has_deleted(old self, self) }

  deleted = @verse().lyric_at(@cursor.spot) else fail Refusal.no_syllable
  @remove_lyric()
  if deleted.is_hold() and deleted.has_breath_after {
    spot = Spot { ..@cursor.spot, offset: @cursor.spot.offset - 1 }
    @change_marks(spot, Lyric { ..@lyric_at(spot), has_breath_after: true })
  }
}

// Closing a blank syllable would remove it, and the next two would be joined in its place.
fn Editor.join(edit self) {
  proved require @marking_start is none
  claim succeeds == (old self).can_join()
  claim if succeeds { has_joined(old self, self) }

  if @is_erased() { fail Refusal.join_blank }
  if @verse().lyric_at(@cursor.spot)?.syllable is none { fail Refusal.no_syllable }
  @draft = none
  @song.join(@cursor)
}

fn Editor.toggle_pin(edit self) {
  proved require @draft is none
  claim @draft is none and @cursor.verse == (old @cursor).verse
  claim if succeeds {
    stays_put(old self, @song, Leeway { moves_from: (old self).note(), unpins: (old self).note() })
      and @verse().words() == (old self).verse().words()
  }

  // A new pin moves nothing.
  claim if succeeds and not (old self).verse().is_pin((old @cursor).spot) {
    @verse().is_pin(@cursor.spot)
      and @note() == (old self).note()
      and @end() == (old self).end()
      and @index() == (old self).index()
      and (every note in 0..@verse().note_count {
        @verse().lyric_on(note) == (old self).verse().lyric_on(note)
      })
      and keeps_pins(@verse(), (old self).verse(), apart_from: @note())
  }

  spot = @cursor.spot
  note = @verse().note_at(spot) else fail Refusal.leftover_unpinned
  if @verse().is_pin(spot) {
    @song.unpin(@cursor.verse, spot.phrase)
  } else {
    @song.pin(@cursor.verse, note)
  }

  @cursor = @song.place_of(@cursor.verse, note)
}

fn Editor.open_syllable(edit self) {
  syllable = @verse().lyric_at(@cursor.spot)?.syllable else fail Refusal.no_syllable
  @draft = Draft { letters: syllable.spelling, original: syllable.spelling }
}

// Closes any open syllable, and removes it if its letters have all been erased. Returns whether
// one was open and is still there.
fn Editor.close_syllable(edit self) -> Bool {
  claim @draft is none and result == (old @draft is not none and not (old self).is_erased())
  claim if (old self).is_erased() {
    has_typed_no_letter(old self, self)
      and keeps_syllables(old self, @song)
      and @note() == (old self).note()
  } else {
    @song == old @song and @cursor == old @cursor
  }

  if @draft is none { return false }
  is_erased = @is_erased()
  if is_erased {
    @remove_lyric() catch refusal { @notice = "{refusal}" }
  }

  @draft = none
  not is_erased
}

// The cursor stays in its phrase, so that typing on into a pin makes leftovers.
fn Editor.close_and_advance(edit self) -> Bool {
  claim @draft is none and has_typed_no_letter(old self, self) and keeps_syllables(old self, @song)
  claim if result { (old @cursor).spot < @cursor.spot }

  is_closed = @close_syllable()
  if is_closed { @cursor.spot.offset += 1 }
  is_closed
}

fn Editor.set_letters(edit self, take letters: Text) {
  proved require not letters.is_empty() or @draft?.before_adding is none
  claim if succeeds {
    @cursor == old @cursor
      and @draft is not none
      and @letters() == letters.bytes
      and @behind() == (old self).behind()
      and @ahead() == (old self).ahead()
      and @note() == (old self).note()
      and @end() == (old self).end()
      and stays_put(old self, @song, Leeway { moves_from: @note() })
  }

  draft = @draft else panic("no syllable is open")
  spelling = if letters.is_empty() {
    draft.original
  } else {
    Spelling.of(letters) else fail Refusal.not_a_letter
  }

  var changed = @lyric_at(@cursor.spot)
  changed.respell(spelling)
  @song.replace(@cursor, changed)
  @draft = Draft { ..draft, letters }
}

fn Editor.type_letter(edit self, letter: Char) {
  claim if succeeds {
    has_typed(old self, self, "{letter}", may_add_stops: false) and not @is_erased()
  }

  if @draft is some(draft) { return @set_letters("{draft.letters}{letter}") }

  spelling = Spelling.of("{letter}") else fail Refusal.not_a_letter
  before_adding = @version()
  @insert(Lyric.of(spelling))
  @draft = Draft { letters: spelling, original: spelling, before_adding }
}

fn Editor.end_syllable(edit self, has_hyphen: Bool) {
  claim @draft is none and has_typed_no_letter(old self, self)

  spot = @cursor.spot
  if @close_and_advance() { @set_hyphen(spot, has_hyphen) }
}

// A hyphen or a stop that's typed after a syllable's holds still belongs to that syllable.
fn Editor.previous_syllable(self) -> Spot {
  claim if @follows_filled_note() { succeeds }
  claim if succeeds {
    result < @cursor.spot
      and @verse().lyric_at(result)?.syllable is not none
      and every i in @verse().index_of(result) + 1..@index() { @verse().words()[i].is_hold() }
  }

  spot = @verse().spot_before(@cursor.spot) else fail Refusal.nothing_before
  lyrics = @verse().phrases[spot.phrase].lyrics
  earlier = lyrics.slice(0, spot.offset + 1) else fail Refusal.nothing_before
  offset = earlier.find_last_where(each => not each.is_hold()) else fail Refusal.nothing_before
  Spot { ..spot, offset }
}

fn Editor.hyphenate_previous(edit self) {
  proved require @draft is none
  claim if (old self).follows_filled_note() { succeeds }
  claim @cursor == old @cursor
    and @draft is none
    and has_typed_no_letter(old self, self)
    and keeps_syllables(old self, @song)

  @set_hyphen(@previous_syllable(), true)
}

fn Editor.punctuate_previous(edit self, stop: Char) {
  proved require @draft is none and lyric.is_stop(stop)
  claim if (old self).follows_filled_note() { succeeds }
  claim if succeeds {
    @draft is none
      and has_typed(old self, self, "{stop}", may_add_stops: true)
      and moves_nothing(old self, self)
  }

  spot = @previous_syllable()
  changed = @lyric_at(spot).with_stops("{stop}") else panic("a syllable can't take a stop")
  @song.replace(Place { ..@cursor, spot }, changed)
  spec was = (old self).verse()
  proof verse.earlier_in_words(was, @verse(), spot, @cursor.spot)
  spec at = was.index_of(spot)
  proof stop_keeps_spelling(was.words()[at], @verse().words()[at], stop)
  proof stop_is_typed_last(was.words(), @verse().words(), at, @index(), stop)
}

fn Editor.toggle_breath(edit self) {
  proved require @draft is none
  claim if (old self).follows_filled_note() { succeeds }
  claim @cursor == old @cursor
    and @draft is none
    and has_typed_no_letter(old self, self)
    and keeps_syllables(old self, @song)

  spot = @verse().spot_before(@cursor.spot) else fail Refusal.nothing_before
  previous = @verse().lyric_at(spot) else fail Refusal.nothing_before
  @change_marks(spot, Lyric { ..previous, has_breath_after: not previous.has_breath_after })
}

fn Editor.add_hold(edit self) {
  proved require @draft is none
  claim if succeeds { @draft is none and has_typed_no_letter(old self, self) }

  @insert(Lyric.hold())
  @cursor.spot.offset += 1
}

fn Editor.type_char(edit self, char: Char) {
  claim if succeeds {
    has_typed(old self, self, letter_of(char), may_add_stops: lyric.is_stop(char))
      and not @is_erased()
  }

  // A stop takes no note.
  claim if succeeds and lyric.is_stop(char) { moves_nothing(old self, self) }

  // A hyphen, a breath or a stop can always be put after a filled note.
  claim if (lyric.is_hyphen(char) or char == '/' or lyric.is_stop(char))
      and old @draft is none
      and (old self).follows_filled_note() {
    succeeds
  }

  if char.is_space() {
    @end_syllable(false)
  } else if lyric.is_hyphen(char) {
    if @draft is none { @hyphenate_previous() } else { @end_syllable(true) }
  } else if char == lyric.hold_mark {
    _ = @close_and_advance()
    @add_hold()
  } else if char == lyric.breath_mark {
    _ = @close_and_advance()
    @toggle_breath()
  } else if lyric.is_stop(char) and @draft is none {
    @punctuate_previous(char)
  } else {
    @type_letter(char)
  }
}

fn Editor.paste(edit self, text: Str) {
  spec may_add_stops = text.char_list().any(lyric.is_stop)
  claim if succeeds {
    has_typed(old self, self, text.char_list().flat_map(letter_of), may_add_stops)
  }

  // A long paste is refused before any of it is typed, so it can't freeze the editor.
  claim if text.char_count() > 10_000 { fails and Editor.type_char never called }

  if text.char_count() > max_paste_size { fail Refusal.paste_too_long }
  chars = text.char_list()
  for at, char in chars {
    invariant has_typed(old self, self, chars[..at].flat_map(letter_of), may_add_stops)

    // Only the first character can come to a blank syllable, which it fills or closes.
    invariant self == old self or not @is_erased()

    spec before = self
    @type_char(char)
    proof typing_adds_up(
      old self,
      before,
      self,
      chars[..at].flat_map(letter_of),
      char,
      may_add_stops,
    )
  }
}

// Takes back what would have been typed last.
fn Editor.backspace(edit self) {
  claim if succeeds { has_backspaced(old self, self) }

  if @draft is some(draft) and not draft.letters.is_empty() {
    kept = draft.letters[..unicode.grapheme_start(draft.letters, draft.letters.size - 1)]
    if kept.is_empty() and draft.before_adding is not none { return @remove_lyric() }
    return @set_letters(kept)
  }

  _ = @close_syllable()
  spec closed = self
  @take_back_mark()
  prove closed.end() == (old self).end() and closed.verse().refrains == (old self).verse().refrains
  prove keeps_edges(
    (old self).verse(),
    @song.verses[closed.cursor.verse].value,
    closed.verse().refrains.on(closed.end() - 1),
  )
}

// Takes back a breath, a hold, or the space or hyphen that closed a syllable. It erases nothing on
// the far side of a pin.
fn Editor.take_back_mark(edit self) {
  proved require @draft is none
  claim if succeeds {
    keeps_syllables(old self, @song)
      and stays_put(old self, @song, Leeway { moves_from: (old self).first_free() })
  }

  spot = @verse().spot_before(@cursor.spot) else return
  previous = if spot.phrase == @cursor.spot.phrase { @verse().lyric_at(spot) } else { none }
  if previous?.has_breath_after == true { return @toggle_breath() }

  if previous?.syllable is not none { @set_hyphen(spot, false) }
  @cursor.spot = spot
  if (previous else return).is_hold() { @remove_lyric() } else { @open_syllable() }
}

// Returns the nearest place in the row of words above or below, or the cursor if there's no such
// row. A refrain has just one row, so from there the cursor keeps its verse and changes its line.
fn Editor.place_beside(self, direction: Direction, page_width: Size) -> Place {
  claim is_cursor(@song, result)

  verse = @cursor.verse + if @refrain() is none { direction.step } else { 0 }
  if verse != @cursor.verse and 0 <= verse < @song.verses.size {
    return @song.place_of(verse, @nearest_note())
  }

  page = Sheet.new(@song, page_width)
  note = page.note_beyond(@nearest_note(), direction) else return @cursor
  @song.place_of(verse.floor_mod(@song.verses.size), note)
}

fn Editor.verse_end(self) -> Spot {
  phrase = @verse().phrases.size - 1
  Spot { phrase, offset: @verse().phrases[phrase].lyrics.size }
}

// The new verse goes below the cursor's.
fn Editor.add_verse(edit self) {
  proved require @draft is none
  claim @song.melody == old @song.melody and @song.verses.size == (old @song.verses).size + 1
  claim @song.verses.without((old @cursor).verse + 1) == old @song.verses
  claim @cursor.verse == (old @cursor).verse + 1 and @is_on_first_own_note()

  @song.add_verse(@cursor.verse + 1)
  @cursor = @song.place_of(@cursor.verse + 1, @song.refrains().first_own_note())
}

fn Editor.remove_verse(edit self) {
  proved require @draft is none

  if @song.verses.size == 1 { fail Refusal.only_verse }
  note = @nearest_note()
  @song.remove_verse(@cursor.verse)
  @cursor = @song.place_of(min(@cursor.verse, @song.verses.size - 1), note)
}

// Returns the notes from where marking began to the cursor, or none if no refrain is being marked.
pub fn Editor.marked_notes(self) -> Refrain? {
  (first, note) = (try @marking_start, @nearest_note())
  Refrain { start: min(first, note), end: max(first, note) + 1 }
}

// The marking ends even if the refrain is refused.
fn Editor.make_refrain(edit self, marked: Refrain) {
  proved require @draft is none

  @marking_start = none
  note = @verse().note_at(@cursor.spot) else {
    @notice = Refusal.end_not_a_note.message
    return
  }

  @song.make_refrain(@cursor.verse, marked) catch refusal {
    @notice = "That can't be a refrain: {refusal}."
    return
  }

  @cursor = @song.place_of(@cursor.verse, note)
}

fn Editor.toggle_refrain(edit self) {
  proved require @draft is none

  if @marked_notes() is some(marked) {
    @make_refrain(marked)
  } else if @refrain() is some(refrain) {
    @song.dissolve(refrain)
  } else {
    @marking_start = @verse().note_at(@cursor.spot) else fail Refusal.end_not_a_note
  }
}

fn Editor.version(self) -> Frozen<Version> { Frozen.of(Version.new(@song, @cursor)) }

fn Editor.restore(edit self, version: Frozen<Version>) {
  (@song, @cursor, @draft) = (version.song, version.cursor, none)
}

fn Editor.undo(edit self) {
  version = @history.undo(@version()) else fail Refusal.nothing_to_undo
  @restore(version)
}

fn Editor.redo(edit self) {
  version = @history.redo(@version()) else fail Refusal.nothing_to_redo
  @restore(version)
}

// Erasing a retyped syllable's only letter is an edit, though the verse still has it.
fn Editor.is_edited_since(self, was: Editor) -> Bool {
  @song.verses != was.song.verses or (@is_erased() and not was.is_erased())
}

// Puts what a command has changed since `was` in an undo step. A step stays open only while its
// syllable is being typed, so a paste's is closed even though its last syllable isn't.
fn Editor.record_step(edit self, was: Editor, step: UndoStep) {
  match step {
    :with_syllable => {
      if not @history.is_step_open and @is_edited_since(was) { @history.open_step(was.version()) }
      if @draft is none { @history.close_step() }
    }
    :by_itself => {
      if @is_edited_since(was) { @history.open_step(was.version()) }
      @history.close_step()
    }
    :no_step => @history.close_step()
  }
}

fn Editor.run(edit self, command: Command) {
  claim if succeeds { has_obeyed(old self, self, command) }
  claim if old @marking_start is not none and not kind_of(command).works_while_marking { fails }

  kind = kind_of(command)
  if @is_marking() and not kind.works_while_marking { fail Refusal.marking }
  if kind.closes_first { _ = @close_syllable() }

  match command {
    :type_char(char) => @type_char(char)
    :paste(text) => @paste(text)
    :retype => if @draft is none { @open_syllable() } else { _ = @close_and_advance() }
    :close => @marking_start = none
    :backspace => @backspace()
    :delete => @delete()
    :join => @join()
    :toggle_pin => @toggle_pin()
    :left => @cursor.spot = @verse().spot_before(@cursor.spot) else @cursor.spot
    :right => @cursor.spot = @verse().spot_after(@cursor.spot) else @cursor.spot
    :step(direction, page_width) => @cursor = @place_beside(direction, page_width)
    :verse_start => @cursor = @song.place_of(@cursor.verse, 0)
    :verse_end => @cursor.spot = @verse_end()
    :next_loose_end => @cursor = @song.loose_end_after(@cursor) else fail Refusal.no_loose_ends
    :add_verse => @add_verse()
    :remove_verse => @remove_verse()
    :refrain => @toggle_refrain()
    :undo => @undo()
    :redo => @redo()
  }
}

// A command that's refused changes nothing but the notice.
pub fn Editor.apply(edit self, command: Command) {
  claim has_obeyed(old self, self, command)
    or (self == Editor { ..old self, notice: @notice } and not @notice.is_empty())

  // While a refrain is being marked, a key that would edit is refused.
  claim if old @marking_start is not none
      and command is :type_char(_)
        | :paste(_)
        | :retype
        | :backspace
        | :delete
        | :join
        | :toggle_pin
        | :add_verse
        | :remove_verse
        | :undo
        | :redo {
    self == Editor { ..old self, notice: @notice }
  }

  // A join is refused only if it has to be, and is an undo step of its own.
  claim if command is :join {
    if (old self).can_join() {
      has_joined(old self, self)
        and @history.past.last()?.song == old @song
        and @marking_start is none
    } else {
      self == Editor { ..old self, notice: @notice } and not @notice.is_empty()
    }
  }

  // A paste starts an undo step and ends it, so the next change starts another.
  claim if command is :paste(_) and @song != old @song {
    @history.past.last()?.song == old @song and not @history.is_step_open and @marking_start is none
  }

  claim if not old @history.is_step_open and command is not :undo | :redo and @song != old @song {
    @history.past.last()?.song == old @song
  }

  // Undo is refused only while marking, or if there's no step to take back.
  claim if command is :undo
      and old @marking_start is none
      and (old @history.past).last() is some(version) {
    @song == version.song
  }

  // A pinned syllable stays on its note, unless it's the one that's being edited.
  claim if must_keep_pins(command) { keeps_pinned(old self, @song, command) }

  var next = Editor { ..self, notice: "" }
  next.run(command) catch refusal {
    @notice = "{refusal}"
    return
  }

  proof pinned_syllables_stay(self, next, command)
  next.record_step(self, kind_of(command).undo_step)
  self = next
}

// One undo after a join gives back the song as it was just before it, even if a syllable was open.
pub fn undo_takes_back_join(was: Editor) -> ProofOnly<Bool> {
  claim result

  var editor = copy was
  editor.apply(:join)
  editor.apply(:undo)
  proof_only(not was.can_join() or editor.song == was.song)
}

// One undo after a paste takes back just the paste. After the next change, it takes back just that,
// unless it's refused because a refrain is being marked.
pub fn paste_is_its_own_step(was: Editor, text: Str, command: Command) -> ProofOnly<Bool> {
  claim result

  var editor = copy was
  editor.apply(:paste(text))
  pasted = editor.song
  if pasted == was.song { return proof_only(true) }

  var undone = copy editor
  undone.apply(:undo)
  if undone.song != was.song { return proof_only(false) }

  editor.apply(command)
  if command is :undo | :redo or editor.song == pasted { return proof_only(true) }

  editor.apply(:undo)
  proof_only(editor.marking_start is not none or editor.song == pasted)
}
