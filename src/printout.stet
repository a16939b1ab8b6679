// The finished sheet, as plain text for the singers.
import printf
import ./row { Row }
import ./sheet { Sheet }
import ./song { Song }
import ./tray

const legend: [Str] = [
  "{sheet.breath_sign} breathe",
  "__ hold",
  "r rest",
  "{sheet.unfilled_sign} unfilled",
]

const refrain_legend: [Str] = ["{sheet.refrain_label} all verses"]

const legend_gap = 3

fn paragraph(rows: [Row]) -> Text { rows.map(row => "{row.plain_text()}\n").join("") }

pub fn text(song: Song, page_width: Size) -> Text {
  var paragraphs = List<Text>()
  title = printf.replace_control_chars(song.melody.title)
  if not title.is_empty() {
    paragraphs.push(paragraph(row.wrapped(title.split(' ').list(), 1, page_width)))
  }

  page = Sheet.new(song, page_width)
  for line in page.lines { paragraphs.push(paragraph(page.rows_of(line))) }

  leftovers = tray.rows(song, page_width, wraps_headings: true)
  if not leftovers.is_empty() { paragraphs.push(paragraph(leftovers)) }
  signs: List<Str> = if song.refrains().is_empty() { legend } else { legend + refrain_legend }
  paragraphs.push(paragraph(row.wrapped(signs, legend_gap, page_width)))
  paragraphs.join("\n")
}
