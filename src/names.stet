import error
import json
import unicode

// The name of a person or a village, or another short phrase on one line. A stored one may be all
// invisible characters, which an earlier build accepted.
pub type Name = Text where is_name(it), "must be 1 to 100 characters on one line, and not blank"

// A name that a caller sends. An invisible one is refused in the same words as a blank one, and
// they're repeated because a `where` can't take its message from a constant.
pub type NewName = Name
  where is_visible(it), "must be 1 to 100 characters on one line, and not blank"

// A change is both sent and stored, so its names are read as Names. This reads one that was sent
// again, as a NewName, which then refuses it as it would in any other route.
pub fn check_new(name: Name, field: Str) {
  _ = json.decode<NewName>(json.quote(name)) catch e {
    fail error.with_field(error.bad_request(e.reason_as_sentence()), field)
  }
}

fn is_name(text: Str) -> Bool { is_phrase(text, 100) }

fn is_phrase(text: Str, max_chars: Int) -> Bool {
  text.char_count() <= max_chars
    and not unicode.trim(text).is_empty()
    and not text.char_list().any(c => c.is_unsafe_to_print())
}

fn is_visible(text: Str) -> Bool {
  text.char_list().any(c => not c.is_space() and not unicode.is_default_ignorable(c))
}

// The evidence for bringing a file back. No build has stored any that's invisible.
pub type Grounds = Text
  where is_phrase(it, 500) and is_visible(it),
    "must be 1 to 500 characters on one line, and not blank"

// Two names look alike if they have the same key. README.md says which differences it leaves out.
pub fn key(name: Str) -> Text {
  // Invisible characters go first, since one can come between a letter and its accent.
  var visible = ""
  for c in name.chars {
    if not unicode.is_default_ignorable(c) { visible.push_char(c) }
  }

  unicode.name_key(unicode.words(visible).join(" "))
}

// Most names that look alike were typed alike, which is much quicker to see.
pub fn look_alike(a: Str, b: Str) -> Bool { a == b or key(a) == key(b) }

expect is_name("Asha Devi") and is_name("आशा देवी") and is_name("é".repeat(100))
expect not is_name(each("", " \u{a0}", "Asha\nDevi", "Asha\u{0}", "a".repeat(101)))
