// Reads a request's body as the flat list of entries that the browser sent.

// One name and its content, as they were sent.
pub data Entry { name: Text, content: Content }

// Text stays as bytes, so that a value that isn't UTF-8 is an error of one input, and not of the
// whole body.
pub type Content = text(List<u8>)

// Why a body can't be read at all. A browser never sends such a body for a UTF-8 page.
pub type BadBody = unsupported_type | malformed(Text)

BadBody is Shown {
  fn text(self) -> Text {
    match self {
      :unsupported_type => "the content type isn't that of a form"
      :malformed(why) => "the form is malformed: {why}"
    }
  }
}

// Returns the body's entries in the order that they were sent.
pub fn read_entries(content_type: Str, body: [u8]) -> List<Entry> {
  media_type = content_type.cut(';').0.trim()
  if media_type.equals_no_case_ascii("application/x-www-form-urlencoded") {
    return read_url_encoded(body)
  }

  fail BadBody.unsupported_type
}

fn read_url_encoded(body: [u8]) -> List<Entry> {
  var entries = List<Entry>()
  for pair in body.split('&') {
    if pair.is_empty() { continue }
    (escaped_name, escaped_value) = pair.cut('=')
    name = unescape(escaped_name).into_text() else fail BadBody.malformed("a name isn't UTF-8")
    entries.push(Entry { name, content: :text(unescape(escaped_value else [])) })
  }

  entries
}

// Parsers disagree about a stray %. Some keep it and some drop the pair, so it's refused.
fn unescape(escaped: [u8]) -> List<u8> {
  escaped.percent_decode(plus_is_space: true)
    else fail BadBody.malformed("a % isn't followed by two hex digits")
}
