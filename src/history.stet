// The versions of a song that undo and redo bring back. An undo step is kept as the version from
// just before it.
import ./song { Place, Song, is_cursor }

// Each step keeps a copy of the verse that it changed.
pub const max_undo_steps = 200

pub type Version { pub readonly song: Song, pub readonly cursor: Place }
  claim is_cursor(@song, @cursor)

pub fn Version.new(take song: Song, cursor: Place) -> Version {
  proved require is_cursor(song, cursor)

  Version { song, cursor }
}

pub type History {
  pub readonly past: List<Frozen<Version>> = [],
  pub readonly undone: List<Frozen<Version>> = [],
  pub readonly is_step_open: Bool = false,  // More changes may still go in the latest step.
}

pub fn History.new() -> History { History {} }

pub fn History.is_empty(self) -> Bool { @past.is_empty() and @undone.is_empty() }

pub fn History.open_step(edit self, take before: Frozen<Version>) {
  // The last step may have come to nothing, as when a letter is typed and erased.
  if @past.last()?.song.verses == before.song.verses { _ = @past.pop() }
  if @past.size == max_undo_steps { _ = @past.remove(0) }
  @past.push(before)
  @undone.clear()
  @is_step_open = true
}

pub fn History.close_step(edit self) { @is_step_open = false }

// Returns the version to go back to, or none if there's nothing to undo.
pub fn History.undo(edit self, take current: Frozen<Version>) -> Frozen<Version>? {
  version = try @past.pop()
  @undone.push(current)
  version
}

// Returns the version to go on to, or none if there's nothing to redo.
pub fn History.redo(edit self, take current: Frozen<Version>) -> Frozen<Version>? {
  version = try @undone.pop()
  @past.push(current)
  version
}
