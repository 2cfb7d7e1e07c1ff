// Holds a choice's options. Each entry may look for one, so they're sorted for a binary search, and
// private so that no other code can go through them one by one.

pub type Options { all: List<Text> }
  claim @all.is_sorted()

pub fn Options.new(take all: List<Text>) -> Options {
  claim every text: Str { result.offers(text) == (old all).has(text) }

  all.sort()
  Options { all }
}

pub Options is StandIn {
  fn stand_in(self) -> List<Text> { copy @all }
  fn from_stand_in(take all: List<Text>) -> Options? { Options(all) }
}

pub spec fn Options.offers(self, text: Str) -> Bool { @all.has(text) }

pub fn Options.has(self, text: Str) -> Bool {
  claim result == @offers(text)

  @all.get(@all.partition_point(option => option < text)) == text
}
