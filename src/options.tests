import json

test "options are read in any order, and may repeat" (all: List<Text>, other: Text) {
  options = json.decode_strict<Options>(json.encode(all + all))
  expect all.all(option => options.has(option))
  expect options.has(other) == all.has(other)
}
