fn with_questions(questions: Str) -> Form {
  parse(`{"id": "f", "title": "F", "questions": [` + questions + "]}")
}

// Reads a form whose last question, q, has these fields.
fn with_last(fields: Str) -> Form {
  earlier = `{"id": "pin", "ask": "PIN?", "type": "yes_no", "secret": true},`
    + `{"id": "work", "ask": "Work?", "type": "choice", "choices": ["a", "b"]},`
    + `{"id": "pay", "ask": "Pay?", "type": "number"},`
    + `{"id": "name", "ask": "Name?"},`
  with_questions(earlier + `{"id": "q", "ask": "Q?", ` + fields + "}")
}

test "a form can branch on a choice and a number" {
  form =
    with_last(`"when": [{"question": "work", "is": ["a"]}, {"question": "pay", "at_least": 5}]`)
  expect form.questions.map(question => question.id) == ["pin", "work", "pay", "name", "q"]
  expect form.questions[4].conditions
    == [Condition { question: "work", one_of: ["a"] }, Condition { question: "pay", at_least: 5 }]
}

test "each mistake in a question is named" {
  cases: List<(Str, Mistake)> = [
    (`"type": "choice", "choices": ["a"]`, :too_few_choices),
    (`"choices": ["a", "b"]`, :stray_choices),
    (`"type": "choice", "choices": ["a", "A"]`, :repeated_choice),
    (`"type": "date", "min": 1`, :stray_limits),
    (`"type": "number", "min": 2, "max": 1`, :impossible_limits),
    (`"max": 0`, :impossible_limits),
    (`"type": "file", "secret": true`, :secret_file),
    (`"when": [{"question": "q", "is": ["a"]}]`, :not_earlier),
    (`"when": [{"question": "nobody", "is": ["a"]}]`, :not_earlier),
    (`"when": [{"question": "pin", "is": ["yes"]}]`, :depends_on_secret),
    (`"when": [{"question": "work"}]`, :unsuitable_condition),
    (`"when": [{"question": "work", "is": ["a"], "at_most": 1}]`, :unsuitable_condition),
    (`"when": [{"question": "pay", "at_least": 2, "at_most": 1}]`, :unsuitable_condition),
    (`"when": [{"question": "name", "is": ["Ann"]}]`, :unsuitable_condition),
    (`"when": [{"question": "work", "is": ["c"]}]`, :unknown_option),
  ]

  for (fields, expected) in cases {
    _ = with_last(fields) catch e {
      expect e == Invalid.mistake("q", expected)
      continue
    }

    panic("accepted {fields}")
  }
}

expect with_questions(`{"id": "a", "ask": "A?"}, {"id": "a", "ask": "B?"}`) fails Invalid.mistake(
  "a",
  :repeated_id,
)

test "a misspelled or repeated field doesn't turn a secret into an ordinary answer" {
  expect with_last(`"secert": true`) fails Invalid.unreadable(_)
  expect with_last(`"secret": true, "secret": false`) fails Invalid.unreadable(_)
}

test "an id can't name another folder, and wording can't drive the terminal" {
  expect with_questions(`{"id": "../a", "ask": "A?"}`) fails Invalid.unreadable(_)
  expect with_questions(`{"id": "a", "ask": "\u001b[2J"}`) fails Invalid.unreadable(_)
}

fn with_edition(edition: Str) -> Form {
  parse(`{"id": "f", "title": "F", "questions": [], "edition": ` + edition + "}")
}

test "an edition is a whole number of 1 or more, and is 1 if it's left out" {
  expect with_questions("").edition == 1
  expect with_edition("1").edition == 1 and with_edition("20270108").edition == 20270108
  expect with_edition(
    each("0", "-1", "1.5", `"2"`, "null", "true", "[2]")
  ) fails Invalid.unreadable(_)
}
