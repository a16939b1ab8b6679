// Text that has been placed on a page, ready to be printed or drawn.
import unicode
import ./song { Place }

pub type Kind = guide | pitch | length | breath | lyric | unfilled | leftover

pub data Piece {
  column: Size,
  text: Text,
  kind: Kind,
  place: Place? = none,  // where the cursor has to be to edit this piece
  line_width: Size = 0,  // of the line that follows a held syllable
}

pub fn Piece.end(self) -> Size { @column + unicode.display_width(@text) + @line_width }

pub fn Piece.drawn(self) -> Text { @text + "_".repeat(@line_width) }

pub spec fn end_of(piece: Piece) -> Int {
  piece.column + unicode.display_width(piece.text) + piece.line_width
}

pub type Row { pub readonly pieces: List<Piece> = [], pub readonly width: Size = 0 }
  // The pieces are in order from left to right, and don't overlap.
  claim every i in 1..@pieces.size { end_of(@pieces[i - 1]) <= @pieces[i].column }

  // The row is as wide as what's drawn on it.
  claim @width == if @pieces.last() is some(last) { end_of(last) } else { 0 }

pub fn Row.new() -> Row { Row {} }

pub fn Row.put(edit self, take piece: Piece) {
  proved require piece.column >= @width
  claim @pieces == old @pieces + [piece] and @width == end_of(piece)

  @width = piece.end()
  @pieces.push(piece)
}

pub fn Row.plain_text(self) -> Text {
  var text = "", width = 0
  for piece in @pieces {
    text.add("{" ".repeat(piece.column - width)}{piece.text}{"_".repeat(piece.line_width)}")
    width = piece.end()
  }

  text
}

// Sets the words out `gap` columns apart, with as many on each row as fit. An empty word only
// widens a gap, so text that's split at each space keeps its spacing within a row.
pub fn wrapped(words: [Str], gap: Size, page_width: Size) -> List<Row> {
  // A row fits the page, unless it's a single word.
  claim every row in result { row.width <= page_width or row.pieces.size == 1 }

  var rows = List<Row>(), column = 0
  for word in words {
    width = unicode.display_width(word)
    if not word.is_empty() {
      if rows.is_empty() or column + width > page_width {
        rows.push(Row.new())
        column = 0
      }

      rows[rows.size - 1].put(Piece { column, text: word, kind: :guide })
    }

    column += width + gap
  }

  rows
}
