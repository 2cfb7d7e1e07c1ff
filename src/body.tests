const url_encoded = "application/x-www-form-urlencoded"

fn text(name: Str, value: [u8]) -> Entry { Entry { name, content: :text(value) } }

test "a URL-encoded body keeps its order and its repeats" {
  expect read_entries(url_encoded, "b=1&a%5B0%5D=caf%C3%A9+au+lait&b=2")
    == [text("b", "1"), text("a[0]", "café au lait"), text("b", "2")]
}

test "only & separates pairs, and only the first = ends a name" {
  expect read_entries(url_encoded, "&a&&=b&c=d=e;f=g&")
    == [text("a", ""), text("", "b"), text("c", "d=e;f=g")]
  expect read_entries(url_encoded, "").is_empty()
}

test "a value needn't be UTF-8, but a name must" {
  expect read_entries(url_encoded, "a=%FF") == [text("a", [0xff])]
  expect read_entries(url_encoded, "%FF=a") fails BadBody.malformed(_)
}

test "a stray % is refused" {
  expect read_entries(url_encoded, each("a=100%", "a=%4", "%zz=1")) fails BadBody.malformed(_)
}

test "the content type's case and parameters don't matter" {
  expect read_entries("Application/X-WWW-Form-URLEncoded ; charset=UTF-8", "a=1").size == 1
}

test "other content types are refused" {
  content_type = each("", "application/json", "text/plain", "{url_encoded}x")
  expect read_entries(content_type, "a=1") fails BadBody.unsupported_type
}

test "any URL-encoded entries read back" (pairs: List<(Text, List<u8>)>) {
  body = pairs.map(((name, value)) => "{name.percent_encode()}={value.percent_encode()}").join("&")
  expect read_entries(url_encoded, body) == pairs.map(((name, value)) => text(name, value))
}

const multipart_type = "multipart/form-data; boundary=XyZ"

fn text_part(name: Str, value: Str) -> Text {
  "--XyZ\r\nContent-Disposition: form-data; name=\"{name}\"\r\n\r\n{value}\r\n"
}

fn file_part(name: Str, file_name: Str, bytes: Str) -> Text {
  "--XyZ\r\nContent-Disposition: form-data; name=\"{name}\"; filename=\"{file_name}\"\r\n"
    + "Content-Type: image/png\r\n\r\n{bytes}\r\n"
}

fn read_parts(parts: [Text]) -> List<Entry> {
  read_entries(multipart_type, parts.join("") + "--XyZ--\r\n")
}

fn file(name: Str, file_name: Str, bytes: [u8]) -> Entry {
  Entry { name, content: :file(File { name: file_name, content_type: "image/png", bytes }) }
}

test "texts and files keep their order" (are_files: List<Bool>) {
  var parts = List<Text>(), expected = List<Entry>()
  for i, is_file in are_files {
    (name, value) = ("a[{i}]", "1+1\r\n%20{i}")
    parts.push(if is_file { file_part(name, "p.png", value) } else { text_part(name, value) })
    expected.push(if is_file { file(name, "p.png", value) } else { text(name, value) })
  }

  expect read_parts(parts) == expected
}

test "a file input that was left empty isn't an entry, but an empty file is" {
  expect read_parts([file_part("a", "", ""), file_part("b", "p.png", "")])
    == [file("b", "p.png", "")]
}

test "a multipart body may have many parts, long names and large values" {
  expect read_parts(List.filled(1001, text_part("a", "1"))).size == 1001
  expect read_parts([text_part("a[{"9".repeat(9000)}]", "x".repeat(1_100_000))]).size == 1
}

test "a multipart body that's cut short or has no boundary is refused" {
  expect read_entries(multipart_type, text_part("a", "1")) fails BadBody.malformed(_)
  expect read_entries(multipart_type, file_part("a", "p.png", "1")) fails BadBody.malformed(_)
  expect read_entries(multipart_type, "") fails BadBody.malformed(_)
  expect read_entries("multipart/form-data", "--XyZ--\r\n") fails BadBody.malformed(_)
}

test "a part needs a name, though a URL-encoded pair doesn't" {
  expect read_parts([
    each(text_part("", "1"), file_part("", "p.png", "1")),
  ]) fails BadBody.malformed(_)
}

data Upload { name: Text, is_file: Bool, bytes: List<u8> }

test "any multipart entries read back, whatever their bytes" (uploads: List<Upload>) {
  var body = List<u8>(), expected = List<Entry>()
  for upload in uploads {
    name = "a[{upload.name.percent_encode().replace("%", "é")}]"
    part = if upload.is_file { file_part(name, "p.png", "") } else { text_part(name, "") }
    body += concat([file_part("unused", "", ""), part.trim_suffix("\r\n"), upload.bytes, "\r\n"])
    expected.push(
      if upload.is_file { file(name, "p.png", upload.bytes) } else { text(name, upload.bytes) }
    )
  }

  // A sender has to choose a boundary that its data doesn't hold.
  if uploads.any(upload => upload.bytes.contains("--XyZ")) { return }
  expect read_entries(multipart_type, concat([body, "--XyZ--\r\n"])) == expected
}

test "a part with content but no file name is a text" {
  expect read_parts([file_part("a", "", "xyz")]) == [text("a", "xyz")]
}

test "a part's name is unescaped as browsers escape it" {
  expect read_parts([text_part("a%22%0D%0A%41+", "")]) == [text("a\"\r\n%41+", "")]
}

test "a part is refused if parsers could disagree on where its name ends" {
  expect read_parts([text_part(`a\";b`, "")]) fails BadBody.malformed(_)
  expect read_parts([file_part("a%22;b", `p\";.png`, "1")]) == [file(`a";b`, `p";.png`, "1")]
}

test "a part that says it's Latin-1 is converted to UTF-8" {
  header = "--XyZ\r\nContent-Disposition: form-data; name=\"a\"\r\n"
    + "Content-Type: text/plain; charset=iso-8859-1\r\n\r\n"
  body = concat([header, List.filled(1000, u8(0xe9)), "\r\n--XyZ--\r\n"])
  expect read_entries(multipart_type, body) == [text("a", "é".repeat(1000))]
}

fn labeled_part(header: Str, value: [u8]) -> List<u8> {
  concat([
    "--XyZ\r\nContent-Disposition: form-data; name=\"a\"\r\n{header}\r\n\r\n",
    value,
    "\r\n--XyZ--\r\n",
  ])
}

test "a part that says it's UTF-8 keeps its bytes, even if it isn't" {
  body = labeled_part("Content-Type: text/plain; charset=utf-8", [0xe9])
  expect read_entries(multipart_type, body) == [text("a", [0xe9])]
}

test "a part is refused if its label leaves its text in doubt" {
  header = each(
    "Content-Type: text/plain; charset=iso-8859-1",
    "Content-Type: text/plain; charset=windows-1252",
    "Content-Type: text/plain; charset=utf-16",
    "Content-Transfer-Encoding: base64",
  )

  expect read_entries(multipart_type, labeled_part(header, "é")) fails BadBody.malformed(_)
}

test "a _charset_ field has to agree with how the parts are read" {
  expect read_parts([text_part("_charset_", "UTF-8"), text_part("a", "é")]).size == 2
  expect read_parts([
    text_part("_charset_", "windows-1252"),
    text_part("a", "é"),
  ]) fails BadBody.malformed(_)
}

test "a part is refused if parsers could disagree on what its name is" {
  expect read_parts([text_part(each(`a\\b`, "=?a", "a\u{fffd}"), "")]) fails BadBody.malformed(_)
}

test "a file's name keeps its folders, but not its control characters" {
  expect read_parts([file_part("a", "../p\u{1}.png", "")]) == [file("a", "../p\u{fffd}.png", "")]
}

test "each control character in a file's name is one U+FFFD, and nothing else changes" {
  for code in 1..0x2100 {
    middle = Char.of(u32(code)) else panic("these are all characters")
    if middle is '\r' | '\n' | '"' { continue }
    kept = if code < 0x20 or 0x7f <= code <= 0x9f { '\u{fffd}' } else { middle }
    expect read_parts([file_part("a", "{middle}é{middle}b", "")])
      == [file("a", "{kept}é{kept}b", "")]
  }
}

test "a raw NUL, CR or LF in a file's name fails the body, unless it folds the header" {
  name = "a{each("\0", "\r", "\n", "\r\n")}b"
  expect read_parts([file_part("a", name, "")]) fails BadBody.malformed(_)
  expect read_parts([file_part("a", "a\r\n b", "")]) == [file("a", "a b", "")]
}
