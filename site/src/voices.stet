// A voice is an answer's place in the order of the knocks. Each has a letter, and style.css gives
// each a color.

const letters = "ABCDEFGH"
pub const voice_count = 8

pub fn letter_of(voice: Size) -> Text {
  require voice < voice_count
  claim never panics
  claim result.size == 1 and 'A' <= result[0] <= 'Z'

  letters[voice..voice + 1]
}

pub proof fn letters_differ(one: Size, other: Size) {
  require one < other < voice_count
  claim letter_of(one) != letter_of(other)
}
