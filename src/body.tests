const url_encoded = "application/x-www-form-urlencoded"

fn text(name: Str, value: [u8]) -> Entry { Entry { name, content: :text(value) } }

test "a URL-encoded body keeps its order and its repeats" {
  expect read_entries(url_encoded, "b=1&a%5B0%5D=caf%C3%A9+au+lait&b=2")
    == [text("b", "1"), text("a[0]", "café au lait"), text("b", "2")]
}

test "only & separates pairs, and only the first = ends a name" {
  expect read_entries(url_encoded, "&a&&=b&c=d=e;f=g&")
    == [text("a", ""), text("", "b"), text("c", "d=e;f=g")]
  expect read_entries(url_encoded, "").is_empty()
}

test "a value needn't be UTF-8, but a name must" {
  expect read_entries(url_encoded, "a=%FF") == [text("a", [0xff])]
  expect read_entries(url_encoded, "%FF=a") fails BadBody.malformed(_)
}

test "a stray % is refused" {
  expect read_entries(url_encoded, each("a=100%", "a=%4", "%zz=1")) fails BadBody.malformed(_)
}

test "the content type's case and parameters don't matter" {
  expect read_entries("Application/X-WWW-Form-URLEncoded ; charset=UTF-8", "a=1").size == 1
}

test "other content types are refused" {
  content_type = each("", "application/json", "text/plain", "{url_encoded}x")
  expect read_entries(content_type, "a=1") fails BadBody.unsupported_type
}

test "any URL-encoded entries read back" (pairs: List<(Text, List<u8>)>) {
  body = pairs.map(((name, value)) => "{name.percent_encode()}={value.percent_encode()}").join("&")
  expect read_entries(url_encoded, body) == pairs.map(((name, value)) => text(name, value))
}
