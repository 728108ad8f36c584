// The text that people write, and its limits. A form shows the message that follows each `where`.

pub const max_options = 6

pub type Line = Text
  where not it.is_blank() and it.char_count() <= 200, "Enter some text, of up to 200 characters."

pub type Remark = Text where it.char_count() <= 2_000, "Keep this to 2,000 characters."

pub type Message = Text
  where not it.is_blank() and it.char_count() <= 2_000, "Enter a comment of up to 2,000 characters."

pub type Options = List<Line> where 2 <= it.size <= max_options, "Give two to six possible answers."

pub data Wording { title: Line, context: Remark, options: Options }

// Options are shown as A, B, C and so on. The client can add any number, so AA follows Z.
pub fn letter(option: Int) -> Text {
  require option >= 0

  var letters = "", rest = option
  while rest >= 0 {
    letters = "{"ABCDEFGHIJKLMNOPQRSTUVWXYZ"[rest % 26..rest % 26 + 1]}{letters}"
    rest = rest / 26 - 1
  }

  letters
}

expect [0, 6, 25, 26, 27, 701, 702].map(letter) == ["A", "G", "Z", "AA", "AB", "ZZ", "AAA"]
