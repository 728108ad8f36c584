import server/scenarios
import ../share/wording { Line, Wording }
import ./answers
import ./helpers { Cast, cast }
import ./main { play }
import ./questions

// What a keyboard or a paste can do to some words, without changing how they look.
type Slip = padded | double_space | no_break_space | line_break | zero_width | split_accent

fn retyped(text: Str, slips: [Slip]) -> Text {
  var typed = Text(text)
  for slip in slips {
    typed = match slip {
      :padded => " {typed}\t"
      :double_space => typed.replace(" ", "  ")
      :no_break_space => typed.replace(" ", "\u{a0}")
      :line_break => typed.replace(" ", "\n")
      :zero_width => typed.replace("a", "a\u{200b}")
      :split_accent => typed.replace("é", "e\u{301}")
    }
  }

  typed
}

fn line(text: Str) -> Line { Line.of(Text(text)) else panic("that fits on a line") }

fn with_options(first: Str, second: Str) -> Wording {
  Wording { title: "Color?", context: "", options: [line(first), line(second)] }
}

test "however an option is typed again, it's never taken for a different answer" (
  slips: [Slip; 3],
  is_shouted: Bool,
) with scenarios {
  play(() => {
    Cast { id, dev, carol, .. } = cast()
    twin = retyped("Café au lait", slips)
    expect dev.send(Server.questions.ask(id, with_options("Café au lait", twin), 0, "")) fails e
      and e.message == "Two of the possible answers are the same."

    number = dev.send(Server.questions.ask(id, with_options("Red", "Café au lait"), 0, ""))
    (seen, words) =
      (helpers.as_shown(carol, id, number), if is_shouted { unicode.upper(twin) } else { twin })
    expect carol.send(Server.answers.give(id, seen, :other(line(words)), "")) fails e
      and e.message.contains("That's answer B.")
  })
}

test "a question can be about capitals, and the client is pointed to the option that they typed"
    with scenarios {
  play(() => {
    Cast { id, dev, carol, .. } = cast()
    number = dev.send(Server.questions.ask(id, with_options("Sign In", "Sign in"), 0, ""))
    seen = helpers.as_shown(carol, id, number)
    expect carol.send(Server.answers.give(id, seen, :other("Sign in"), "")) fails e
      and e.message.contains("That's answer B.")
    carol.send(Server.answers.give(id, seen, :other("SIGN IN, in capitals"), ""))
  })
}

test "words that read differently aren't repeats" {
  expect not repeats(each("Cafe au lait", "Caféau lait", "Café au lait?", "Café"), "Café au lait")
}
