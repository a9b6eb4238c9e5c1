// Joins what's typeset into one text, for the tests.
import ./control { Format }
import ./spool { Document }
import ./typeset { typeset }

pub const form_feed = '\u{c}'

pub fn plain_documents(texts: [Str]) -> List<Document> {
  texts.map(text => Document { format: :plain, contents: copy text.bytes })
}

// Returns the file's sheets, with a form feed between them.
pub fn typeset_whole(contents: [u8], format: Format) -> Text {
  var whole = ""
  typeset([Document { format, contents }], (piece, starts_sheet) => {
    expect 0 < piece.size <= 16_384 and (starts_sheet or not whole.is_empty())
    if starts_sheet and not whole.is_empty() { whole.push_char(form_feed) }
    whole.add(piece)
  })

  whole
}
