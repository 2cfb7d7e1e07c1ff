// Holds a choice's options. They're private, so that no other code can search them one by one.

import cost

pub type Options { all: List<Text> }

pub fn Options.new(take all: List<Text>) -> Options {
  claim every text: Str { result.offers(text) == (old all).has(text) }

  Options { all }
}

pub Options is StandIn {
  fn stand_in(self) -> List<Text> { copy @all }
  fn from_stand_in(take all: List<Text>) -> Options? { Options(all) }
}

pub spec fn Options.offers(self, text: Str) -> Bool { @all.has(text) }

pub fn Options.has(self, text: Str) -> Bool {
  claim result == @offers(text)

  // Each entry may ask, so the work mustn't grow with the options.
  claim cost.steps() <= 100 * (text.size + 2)

  @all.any(option => option == text)
}
