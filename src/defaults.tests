import ./options { Options }

test "content is its default just if both read as the same value" {
  texts: List<Text> = [
    "", " ", "1", "01", " 1", "1.0", "1.5", "0", "ON", "2027-01-31", "2027-01-31 ",
  ]
  kind = each(Kind.text, :integer, :decimal(2), :date, :choice(Options(["1", "01"])), :checkbox)
  for default in texts[2..] {
    value = read_text(kind, default) catch _ { continue }
    for text in texts {
      is_same = (read_text(kind, text) == value) catch _ { false }
      expect is_default(kind, default, :text(text.bytes)) == is_same
      expect not is_default(kind, "", :text(text.bytes))
    }
  }
}

// Returns every text of up to `size` characters, each of which is a letter, a CR or an LF.
fn short_texts(size: Int) -> List<Text> {
  if size <= 0 { return [""] }
  [""]
    + short_texts(size - 1).flat_map(rest => ["a{rest}", "é{rest}", "\r{rest}", "\n{rest}"].list())
}

fn lines_of(text: Str) -> List<Text> {
  text.split_text("\r\n")
    .list()
    .flat_map(piece => piece.split_in(ascii_set("\r\n")).map(line => copy line))
}

test "a text is its default just if both have the same lines, but a choice has to be exact" {
  texts = short_texts(4)
  for default in texts.filter(text => not text.is_blank()) {
    for text in texts {
      expect is_default(:text, default, :text(text.bytes)) == (lines_of(text) == lines_of(default))
      expect is_default(:choice(Options([text, default])), default, :text(text.bytes))
        == (text == default)
    }
  }
}
