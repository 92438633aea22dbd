// Helpers that several files of tests share.
import random { Rng }
import ./pictures { Picture }
import ./source { Refusal }

pub fn read_pictures(text: Str) -> List<Picture> { pictures.read_all("f", text) }

pub fn read_or_none(text: Str) -> List<Picture>? {
  read_pictures(text) catch _ { return none }
}

// Returns the line and the reason for which `reader` refuses the text, or else "accepted".
pub fn refusal<T: Owned>(reader: fn(Str) -> T fails Refusal, text: Str) -> Text {
  _ = reader(text) catch refused { return "{refused.line}: {refused.reason}" }
  "accepted"
}

pub fn pick<T: Copy>(choices: [T], edit rng: Rng) -> T { choices[rng.below(choices.size)] }

// Spreads the words over `height` lines, in order. Each other line gets one of the fillers.
pub fn spread(words: [Text], height: Int, fillers: [Text], edit rng: Rng) -> List<Text> {
  var lines = copy words
  while lines.size < height {
    lines.insert(rng.below(lines.size + 1), pick(fillers, edit rng))
  }

  lines
}
