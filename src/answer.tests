import ./question { Line }
import ./samples { form_of }

const anything = Question { id: "q", wording: "Q?" }

test "text is trimmed, and its limits count characters" {
  name = Question { ..anything, min: 2, max: 3 }
  expect parse(name, "  Zoë ") == Value.text("Zoë")
  expect parse(name, each("Z", "Zoës", "", "a\tb")) is none
  expect parse(name, ['a', 0xff]) is none
  expect hint(name) == "text, 2 to 3 characters"
}

const password = Question { ..anything, is_secret: true }

test "the spaces at a secret text's ends count toward its limits, and a carriage return doesn't" {
  question = Question { ..password, min: 3, max: 4 }
  ending = each("", "\r")
  for kept in [" a ", "a   ", "\u{a0}ab\u{3000}"] {
    expect parse(question, "{kept}{ending}") == Value.text(kept)
  }

  for refused in [" a", " abcd", "abcd "] { expect parse(question, "{refused}{ending}") is none }
}

test "a line of spaces is blank, even for a secret text" {
  line = each("", "   ", "   \r", "\u{a0}", "\t")
  expect parse(password, line) is none
  expect parse(Question { ..password, is_optional: true }, line) == Value.skipped
}

test "a control character at a secret text's end is refused, and isn't trimmed away" {
  expect parse(password, each("\tpass", "pass\t", "\rpass", "pass\r\r")) is none
}

test "every answer but a secret text is trimmed" {
  cases: List<(Question, Str)> = [
    (anything, "a b"),
    (Question { ..anything, kind: :digits }, "007"),
    (Question { ..anything, kind: :number }, "-7"),
    (Question { ..anything, kind: :date }, "2024-02-29"),
    (Question { ..anything, kind: :yes_no }, "yes"),
    (Question { ..anything, kind: :choice, choices: ["a", "b"] }, "b"),
  ]

  for (ordinary, typed) in cases {
    line = " \t{typed}\u{a0} \r"
    expect parse(ordinary, line)?.describe() == typed
    if ordinary.kind is not :text {
      expect parse(Question { ..ordinary, is_secret: true }, line)?.describe() == typed
    }
  }
}

test "digits keep their leading zeros" {
  pin = Question { ..anything, kind: :digits, min: 4, max: 4 }
  expect parse(pin, "0042") == Value.text("0042")
  expect parse(pin, each("042", "-042", "abcd")) is none
  expect hint(pin) == "digits, 4 of them"
}

test "a number has to be whole and in range" {
  amount = Question { ..anything, kind: :number, min: -5, max: 5 }
  expect parse(amount, "-5") == Value.number(-5) and parse(amount, "5") == Value.number(5)
  expect parse(amount, each("-6", "6", "1.5", "99999999999999999999")) is none
}

test "a date has to be on the calendar" {
  born = Question { ..anything, kind: :date }
  expect parse(born, "2024-02-29")?.describe() == "2024-02-29"
  expect parse(born, each("2023-02-29", "29/02/2024", "2024-02-29 at noon")) is none
}

test "yes and no can be shortened" {
  question = Question { ..anything, kind: :yes_no }
  expect parse(question, each("Y", "yes")) == Value.yes_no(true)
  expect parse(question, each("n", "NO")) == Value.yes_no(false)
  expect parse(question, "maybe") is none
}

test "a choice is picked by its name or its position" {
  work = Question { ..anything, kind: :choice, choices: ["Employed", "Retired"] }
  expect parse(work, each("2", "retired")) == Value.choice("Retired")
  expect parse(work, each("0", "3", "-9223372036854775808", "ret")) is none
  expect hint(work) == "1 Employed / 2 Retired"
}

test "choices that are numbers aren't picked by position" {
  children = Question { ..anything, kind: :choice, choices: ["0", "1", "more"] }
  expect parse(children, "1") == Value.choice("1")
  expect parse(children, "3") is none
  expect hint(children) == "0 / 1 / more"
}

test "typing 1 doesn't pick 0.5 when 1.0 is offered" {
  rate = Question { ..anything, kind: :choice, choices: ["0.5", "1.0", "2.0"] }
  expect parse(rate, "1") is none
  expect parse(rate, "1.0") == Value.choice("1.0")
  expect hint(rate) == "0.5 / 1.0 / 2.0"
}

test "typing the number that a choice begins with never picks another choice" {
  number = each(1..=3)
  numeric: Text =
    each("", " ", "+", "-") + "{number}" + each("", ".0", ",000", "-5", "+", "%", " years")
  question = Question { ..anything, kind: :choice, choices: ["none", "few", "many", numeric] }
  picked = parse(question, "{number}")
  expect picked is none or picked == Value.choice(numeric)
  expect parse(question, numeric) == Value.choice(numeric)
}

test "a digit anywhere in any choice takes the numbers off the list" (before: Line, after: Line) {
  numeric: Line = "{each("", before)}{each(0..=9)}{each("", after)}"
  var choices: List<Line> = ["none", "few"]
  choices.insert(each(0..=2), numeric)
  question = Question { ..anything, kind: :choice, choices }
  expect hint(question) == choices.join(" / ")
  expect parse(question, numeric) == Value.choice(numeric)
}

test "a digit later in a choice turns positions off, but only one from 0 to 9" {
  document = Question { ..anything, kind: :choice, choices: ["P60", "W-2", "-"] }
  expect parse(document, "1") is none
  share = Question { ..anything, kind: :choice, choices: ["half", "¼", "٣", "-"] }
  expect parse(share, "1") == Value.choice("half")
}

test "an empty line skips only an optional question" (question: Question) {
  expect (parse(question, " ") == Value.skipped) == question.is_optional
}

test "an answer reads back from how it's shown" (question: Question, typed: Text) {
  // No customer is offered both "A" and "a", since the form is refused.
  _ = form_of([Question { ..question, conditions: [] }]) catch e {
    if e is :mistake(_, :repeated_choice) { return }
  }

  if parse(question, typed) is some(value) and value is not :skipped {
    expect parse(question, value.describe()) == value
  }
}

test "whatever a saved value holds, showing it can't drive the terminal" (value: Value) {
  expect not value.describe().chars.any(char => char.is_unsafe_to_print())
}
