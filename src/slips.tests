// Helpers for the tests that mistype a word.

pub const alphabet = "ABCDEFGHIJKLMNOPQRSTUVWXYZ0123456789+-/ #="

// Returns each way of leaving out, replacing or adding one character.
pub fn slips_of(word: Str) -> List<Text> {
  var slips = List<Text>()
  for at in 0..=word.size {
    (before, rest, after) = (word[..at], word[at..], word[min(at + 1, word.size)..])
    slips.push("{before}{after}")
    for char in alphabet.chars {
      slips.extend(["{before}{char}{after}", "{before}{char}{rest}"])
    }
  }

  slips
}

// Returns the word with 0 for each digit.
pub fn form_of(word: Str) -> Text {
  word.bytes.map(byte => if byte.is_digit() { '0' } else { byte }).utf8_lossy()
}
