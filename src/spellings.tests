// The ways to type a name. They're written out, so that they share nothing with src/names.
import random { Rng }
import unicode

// No two of these are the same name, though they differ only in an accent or a gap between words.
pub const names: List<Text> = [
  "jose", "josé", "josè", "amla pur", "amlapur", "am lapur", "việt", "viêt", "ऩगर", "नगर",
]

// Each way to type one of their letters, as one character or several. Capitals are left to `upper`.
fn forms_of(letter: Char) -> List<Text> {
  match letter {
    'é' => ["\u{e9}", "e\u{301}"]
    'è' => ["\u{e8}", "e\u{300}"]
    'ê' => ["\u{ea}", "e\u{302}"]
    'ệ' => ["\u{1ec7}", "\u{1eb9}\u{302}", "\u{ea}\u{323}", "e\u{323}\u{302}", "e\u{302}\u{323}"]
    'ऩ' => ["\u{929}", "\u{928}\u{93c}"]
    else => ["{letter}"]
  }
}

const spaces: List<Text> = [" ", " ", "\u{a0}", "\u{2003}", "\u{3000}"]

pub const invisibles: List<Text> = [
  "\u{ad}",
  "\u{34f}",
  "\u{200b}",
  "\u{200c}",
  "\u{200d}",
  "\u{2060}",
  "\u{3164}",
  "\u{fe0f}",
  "\u{feff}",
  "\u{e0041}",
]

fn one_of(edit rng: Rng, choices: [Text]) -> Text { choices[rng.below(choices.size)] }

// The same name, with each letter in any case and any of its forms.
pub fn retyped(edit rng: Rng, name: Str) -> Text {
  var typed = ""
  for letter in name.chars {
    form = one_of(edit rng, forms_of(letter))
    typed.add(if rng.below(3) == 0 { unicode.upper(form) } else { form })
  }

  typed
}

// From `least` to two more spaces, of any kind.
fn gap(edit rng: Rng, least: Int) -> Text {
  List.filled_by(least + rng.below(3), _ => one_of(edit rng, spaces)).join("")
}

// The same text, with more whitespace at its ends and between its words, and invisible characters
// anywhere, even between a letter and its accent.
pub fn padded(edit rng: Rng, text: Str) -> Text {
  spaced = gap(edit rng, 0) + text.replace(" ", gap(edit rng, 1)) + gap(edit rng, 0)
  var typed = ""
  for c in spaced.chars {
    if rng.below(4) == 0 { typed.add(one_of(edit rng, invisibles)) }
    typed.push_char(c)
  }

  typed
}
