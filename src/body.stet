// Reads a request's body as the flat list of entries that the browser sent.

import error
import multipart
import streams

// One name and its content, as they were sent.
pub data Entry { name: Text, content: Content }

// Text stays as bytes, so that a value that isn't UTF-8 is an error of one input, and not of the
// whole body.
pub type Content = text(List<u8>) | file(File)

// The client chooses `name` and `content_type`, so neither can be trusted.
pub data File { name: FileName, content_type: Text, bytes: List<u8> }

// A server may write a file's name to its log.
pub type FileName = Text where not it.has_controls()

// Why a body can't be read at all. A browser never sends such a body for a UTF-8 page.
pub type BadBody = unsupported_type | malformed(Text)

// Returns the body's entries in the order that they were sent.
pub fn read_entries(content_type: Str, body: [u8]) -> List<Entry> {
  media_type = content_type.cut(';').0.trim()
  if media_type.equals_no_case_ascii("application/x-www-form-urlencoded") {
    return read_url_encoded(body)
  }

  if not multipart.is_form(content_type) { fail BadBody.unsupported_type }
  read_multipart(content_type, body) catch error.Error(e) {
    fail BadBody.malformed(e.public_message())
  }
}

fn read_url_encoded(body: [u8]) -> List<Entry> {
  var entries = List<Entry>()
  for pair in body.split('&') {
    if pair.is_empty() { continue }
    (escaped_name, escaped_value) = pair.cut('=')
    name = unescape(escaped_name).into_text() else fail BadBody.malformed("a name isn't UTF-8")
    entries.push(Entry { name, content: :text(unescape(escaped_value else [])) })
  }

  entries
}

// Parsers disagree about a stray %. Some keep it and some drop the pair, so it's refused.
fn unescape(escaped: [u8]) -> List<u8> {
  escaped.percent_decode(plus_is_space: true)
    else fail BadBody.malformed("a % isn't followed by two hex digits")
}

fn read_multipart(content_type: Str, body: [u8]) -> List<Entry> {
  // The server has already limited the body's size. The reader's own limits are lifted, so that a
  // large form doesn't start to fail when its page gains a file input.
  var reader = multipart.form(content_type, max_files: body.size)
  reader.max_parts = body.size
  reader.max_header_bytes = body.size
  reader.max_total_field_bytes = 2 * body.size  // Latin-1 text may double when it's converted.

  // The reader holds the texts back until the end, so each file is noted with how many came first.
  var entries = List<(Int, Entry)>(), at: Size = 0
  while reader.next_file(() => streams.next_from(body, edit at)) is some(header) {
    texts_before = reader.field_count()
    file = File {
      name: replace_controls(header.client_file_name),
      content_type: header.client_content_type,
      bytes: reader.whole_file(body, edit at),
    }

    entries.push((texts_before, Entry { name: header.field_name, content: :file(file) }))
  }

  for texts_before, (name, value) in take reader.finish_as_bytes() {
    entries.push((texts_before, Entry { name, content: :text(value) }))
  }

  // The sort is stable, so a file stays ahead of the text that followed it.
  entries.sort_by_int(((texts_before, _)) => texts_before)
  var in_order = List<Entry>()
  for (_, entry) in take entries { in_order.push(entry) }
  in_order
}

// The multipart reader lets a tab and U+0080 to U+009F through. `printf.replace_control_chars`
// wouldn't do, since it also replaces the direction marks that a name in Arabic or Hebrew may have.
fn replace_controls(name: Str) -> FileName {
  if not name.has_controls() { return name }

  var replaced = ""
  for char in name.chars {
    replaced.push_char(
      if char is '\0'..='\u{1f}' | '\u{7f}'..='\u{9f}' { '\u{fffd}' } else { char }
    )
  }

  replaced
}
