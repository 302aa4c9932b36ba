// Turns a test's generated numbers into choices.

pub fn one_of<T: Copy>(choices: [T], pick: Int) -> T { choices[pick % choices.size] }

// Strings together the pieces that `picks` choose.
pub fn text_of(pieces: [Text], picks: [u8]) -> Text {
  picks.map(pick => one_of(pieces, pick)).join("")
}
