// Compares answers as a person reads them, and not by their bytes.
import unicode

// A page shows any run of spaces as one, and an accent the same however it was typed.
pub fn as_shown(text: Str) -> Text {
  var visible = ""
  for char in text.chars {
    if not unicode.is_default_ignorable(char) { visible.push_char(char) }
  }

  unicode.nfc(unicode.words(visible).join(" "))
}

pub fn is_blank(text: Str) -> Bool { as_shown(text).is_empty() }

// Whether someone who typed these words may well have meant that option. Capitals don't count.
pub fn repeats(words: Str, option: Str) -> Bool {
  unicode.name_key(as_shown(words)) == unicode.name_key(as_shown(option))
}
