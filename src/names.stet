// Decides what a color or a stock paint can be called, and when two names are the same.
import unicode

pub type Name = Text where is_name(it), "can't be blank or have control characters"

fn is_name(text: Str) -> Bool {
  not as_read(text).is_blank() and not text.char_list().any(c => c < ' ' or c.is_unsafe_to_print())
}

// This prints as a space, though Unicode doesn't count it as one.
const blank_braille = '\u{2800}'

// Two names are the same if this is. It leaves out what a reader of the plan can't see: invisible
// characters, the spacing around words and how an accent was typed. Case can be seen, so this isn't
// `unicode.name_key`.
pub fn as_read(name: Str) -> Text {
  var visible = ""
  for c in name.chars {
    if unicode.is_default_ignorable(c) { continue }
    visible.push_char(if c == blank_braille { ' ' } else { c })
  }

  unicode.nfc(unicode.words(visible).join(" "))
}
