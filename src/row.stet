// Text that has been placed on a page, ready to be printed or drawn.
import unicode
import ./song { Place }

pub type Kind = guide | pitch | length | breath | lyric | unfilled | leftover

// `place` is where the cursor has to be to edit this piece.
pub data Piece { column: Size, text: Text, kind: Kind, place: Place? = none }

pub fn Piece.end(self) -> Size { @column + unicode.display_width(@text) }

// The pieces are in order from left to right, and don't overlap.
pub type Row { pub readonly pieces: List<Piece> = [], pub readonly width: Size = 0 }

pub fn Row.new() -> Row { Row {} }

pub fn Row.put(edit self, column: Size, take text: Text, kind: Kind, place: Place? = none) {
  require column >= @width

  piece = Piece { column, text, kind, place }
  @width = piece.end()
  @pieces.push(piece)
}

pub fn Row.plain_text(self) -> Text {
  var text = "", width = 0
  for piece in @pieces {
    text.add("{" ".repeat(piece.column - width)}{piece.text}")
    width = piece.end()
  }

  text
}
