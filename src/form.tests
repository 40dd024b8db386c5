import ./answer
import ./assessment

fn with_questions(questions: Str) -> Form {
  parse(`{"id": "f", "title": "F", "questions": [` + questions + "]}")
}

// Reads a form whose last question, q, has these fields.
fn with_last(fields: Str) -> Form {
  earlier = `{"id": "pin", "ask": "PIN?", "type": "yes_no", "secret": true},`
    + `{"id": "work", "ask": "Work?", "type": "choice", "choices": ["a", "b"]},`
    + `{"id": "pay", "ask": "Pay?", "type": "number"},`
    + `{"id": "name", "ask": "Name?"},`
  with_questions(earlier + `{"id": "q", "ask": "Q?", ` + fields + "}")
}

test "a form can branch on a choice and a number" {
  form =
    with_last(`"when": [{"question": "work", "is": ["a"]}, {"question": "pay", "at_least": 5}]`)
  expect form.questions.map(question => question.id) == ["pin", "work", "pay", "name", "q"]
  expect form.questions[4].conditions
    == [Condition { question: "work", one_of: ["a"] }, Condition { question: "pay", at_least: 5 }]
}

test "each mistake in a question is named" {
  cases: List<(Str, Mistake)> = [
    (`"type": "choice", "choices": ["a"]`, :too_few_choices),
    (`"choices": ["a", "b"]`, :stray_choices),
    (`"type": "choice", "choices": ["a", "A"]`, :repeated_choice),
    (`"type": "date", "min": 1`, :stray_limits),
    (`"type": "number", "min": 2, "max": 1`, :impossible_limits),
    (`"max": 0`, :impossible_limits),
    (`"type": "file", "secret": true`, :secret_file),
    (`"when": [{"question": "q", "is": ["a"]}]`, :not_earlier),
    (`"when": [{"question": "nobody", "is": ["a"]}]`, :not_earlier),
    (`"when": [{"question": "pin", "is": ["yes"]}]`, :depends_on_secret),
    (`"when": [{"question": "work"}]`, :unsuitable_condition),
    (`"when": [{"question": "work", "is": ["a"], "at_most": 1}]`, :unsuitable_condition),
    (`"when": [{"question": "pay", "at_least": 2, "at_most": 1}]`, :unsuitable_condition),
    (`"when": [{"question": "name", "is": ["Ann"]}]`, :unsuitable_condition),
    (`"when": [{"question": "work", "is": ["c"]}]`, :unknown_option),
  ]

  for (fields, expected) in cases {
    _ = with_last(fields) catch e {
      expect e == Invalid.mistake("q", expected)
      continue
    }

    panic("accepted {fields}")
  }
}

expect with_questions(`{"id": "a", "ask": "A?"}, {"id": "a", "ask": "B?"}`) fails Invalid.mistake(
  "a",
  :repeated_id,
)

test "a misspelled or repeated field doesn't turn a secret into an ordinary answer" {
  expect with_last(`"secert": true`) fails Invalid.unreadable(_)
  expect with_last(`"secret": true, "secret": false`) fails Invalid.unreadable(_)
}

test "a misspelled or repeated field is named" {
  expect with_last(`"secert": true`) fails Invalid.unreadable(
    `"questions[4].secert": isn't allowed here. Did you mean secret?`
  )
  expect with_last(`"secret": true, "secret": false`) fails Invalid.unreadable(
    `"questions[4].secret": appears twice`
  )
}

test "an id can't name another folder, and wording can't drive the terminal" {
  expect with_questions(`{"id": "../a", "ask": "A?"}`) fails Invalid.unreadable(_)
  expect with_questions(`{"id": "a", "ask": "\u001b[2J"}`) fails Invalid.unreadable(_)
}

fn with_edition(edition: Str) -> Form {
  parse(`{"id": "f", "title": "F", "questions": [], "edition": ` + edition + "}")
}

test "an edition is a whole number of 1 or more, and is 1 if it's left out" {
  expect with_questions("").edition == 1
  expect with_edition("1").edition == 1 and with_edition("20270108").edition == 20270108
  expect with_edition(
    each("0", "-1", "1.5", `"2"`, "null", "true", "[2]")
  ) fails Invalid.unreadable(_)
}

const can_add = `"ask": "Another?", "max": 2`
const one_member = `{"id": "a", "ask": "A?"}`

// Reads a form in which the group g has these fields and members, and stands between two questions.
fn with_group(fields: Str, members: Str = one_member, last: Str = `"id": "last"`) -> Form {
  with_questions(
    `{"id": "paid", "ask": "Paid?", "type": "yes_no"},`
      + `{"id": "g", "type": "group", `
      + fields
      + `, "questions": [`
      + members
      + "]},"
      + `{"ask": "Last?", `
      + last
      + "}"
  )
}

fn when(id: Str) -> Text { `"when": [{"question": "` + id + `", "is": ["yes"]}]` }

fn yes_no(id: Str, fields: Str = `"optional": false`) -> Text {
  `{"id": "` + id + `", "ask": "Q?", "type": "yes_no", ` + fields + "}"
}

// Lists each question, with those that its conditions name.
fn outline(form: Form) -> List<Text> {
  form.questions.map(question => {
    "{question.id}({question.conditions.map(condition => Text(condition.question)).join(" ")})"
  })
}

test "a group is laid out in its place, and each entry's conditions name its own questions" {
  members = "{yes_no("a", when("paid"))}, {yes_no("b", when("a"))}"
  form = with_group(`"ask": "Another?", "min": 1, "max": 3`, members)
  expect form.items.size == 3
  expect outline(form) == [
    "paid()",
    "g.1.a(paid)", "g.1.b(g.1.a)",
    "g.2()", "g.2.a(g.2 paid)", "g.2.b(g.2 g.2.a)",
    "g.3(g.2)", "g.3.a(g.3 paid)", "g.3.b(g.3 g.3.a)",
    "last()",
  ]
}

test "a group's own conditions cover its yes or no too" {
  expect outline(with_group(`"ask": "Another?", "max": 1, ` + when("paid")))
    == ["paid()", "g.1(paid)", "g.1.a(paid g.1)", "last()"]
}

test "a group may have from 1 to 50 entries, and require none or all of them" {
  (min, max) = each((0, 1), (1, 1), (0, 50), (50, 50))
  form = with_group("\"ask\": \"Another?\", \"min\": {min}, \"max\": {max}")
  expect form.questions.size == 2 + max + (max - min)
}

fn mistake_with_group(
  fields: Str,
  members: Str = one_member,
  last: Str = `"id": "last"`,
) -> (Text, Mistake)? {
  _ = with_group(fields, members, last) catch e {
    :mistake(id, mistake) = e else panic("{e.message()}")
    return (id, mistake)
  }

  none
}

test "each mistake in a group is named" {
  expect mistake_with_group(can_add, "") == ("g", :empty_group)
  expect mistake_with_group(`"max": 2`) == ("g", :unclear_ending)
  expect mistake_with_group(can_add + `, "min": ` + each("-1", "3")) == ("g", :impossible_min)
  expect mistake_with_group(can_add, yes_no("a", `"min": 1`)) == ("a", :stray_limits)
  expect mistake_with_group(can_add, `{"id": "a", "ask": "A?", "type": "file", "secret": true}`)
    == ("a", :secret_file)
}

test "an id is unique across the whole form, and can't look like an entry's name" {
  id = each("paid", "g", "a")
  expect mistake_with_group(can_add, "{one_member}, {yes_no(id)}") == (id, :repeated_id)
  expect mistake_with_group(can_add, last: "\"id\": \"{id}\"") == (id, :repeated_id)
  expect mistake_with_group(can_add, last: `"id": "g.3"`) == ("g.3", :dotted_id)
  expect mistake_with_group(can_add, yes_no("a.b")) == ("a.b", :dotted_id)
}

test "no condition names a group, or reaches into one from outside" {
  condition = when(each("g", "a", "g.1", "g.1.a"))
  expect mistake_with_group(can_add, yes_no("a"), `"id": "last", ` + condition)
    == ("last", :names_group)
  expect mistake_with_group("{can_add}, {condition}", yes_no("a")) == ("g", :names_group)

  other = `{"id": "h", "type": "group", ` + can_add + `, "questions": [` + yes_no("b", condition)
  expect with_questions(
    `{"id": "g", "type": "group", ` + can_add + `, "questions": [` + yes_no("a") + "]}, {other}]\}"
  ) fails Invalid.mistake("b", :names_group)
}

test "a condition in a group names only what's earlier, and isn't secret" {
  expect mistake_with_group(can_add, "{yes_no("a", when(each("a", "b", "last")))}, {yes_no("b")}")
    == ("a", :not_earlier)
  expect mistake_with_group(can_add, "{yes_no("a")}, {yes_no("b", when(each("g", "g.1.a")))}")
    == ("b", :names_group)
  expect mistake_with_group(can_add, "{yes_no("a", `"secret": true`)}, {yes_no("b", when("a"))}")
    == ("b", :depends_on_secret)
  expect mistake_with_group("{can_add}, {when("last")}") == ("g", :not_earlier)
}

test "a group has only its own fields, and no group inside it" {
  expect with_group(
    `"ask": "Another?"` + each("", `, "max": 0`, `, "max": 51`)
  ) fails Invalid.unreadable(_)
  expect with_group(
    can_add + each(`, "secret": true`, `, "optional": true`, `, "valid_days": 1`)
  ) fails Invalid.unreadable(_)
  expect with_group(
    can_add,
    `{"id": "h", "type": "group", ` + can_add + `, "questions": [` + one_member + "]}",
  ) fails Invalid.unreadable(_)
}

test "an ordinary question can't have a group's fields, or claim a place in one" {
  expect with_last(
    each(`"questions": []`, `"place": {"group": "g", "number": 1}`)
  ) fails Invalid.unreadable(_)
}

const until_a = `"max": 2, "until": {"question": "a", "at_least": 1}`

fn number(fields: Str = `"min": 0`) -> Text {
  `{"id": "a", "ask": "A?", "type": "number", ` + fields + "}"
}

test "a total is of a number in the group that every entry saves" {
  expect mistake_with_group(until_a, number()) is none
  unsuitable = each(
    one_member,
    number().replace(`"a"`, `"b"`),
    number(`"secret": true`),
    number(`"optional": true`),
    number(when("paid")),
  )
  expect mistake_with_group(until_a.replace("2", each("1", "2")), unsuitable)
    == ("g", :unsuitable_until)
}

test "a group with a total has a target of 1 or more, and no yes or no" {
  expect mistake_with_group(until_a + `, "ask": "Another?"`, number()) == ("g", :unclear_ending)
  expect mistake_with_group(until_a + `, "min": ` + each("0", "1"), number()) == ("g", :stray_min)
  expect with_group(
    until_a.replace("1", each("0", "-1", `1, "at_most": 2`)),
    number(),
  ) fails Invalid.unreadable(_)
}

expect with_last(
  `"when": [{"question": "pay", "at_least": 1, "added": ["pay"]}]`
) fails Invalid.unreadable(_)

// Each of these conditions is fine by itself.
const paid_and_unpaid =
  `"when": [{"question": "paid", "is": ["yes"]}, {"question": "paid", "is": ["no"]}]`

test "of several mistakes, names come first, then the group, its questions and an impossible when" {
  (impossible, stray) = (yes_no("a", paid_and_unpaid), yes_no("b", `"min": 1`))
  expect mistake_with_group(`"max": 2`, "{impossible}, {stray}, {yes_no("paid")}")
    == ("paid", :repeated_id)
  expect mistake_with_group(`"max": 2`, "{impossible}, {stray}") == ("g", :unclear_ending)
  expect mistake_with_group(can_add, "{impossible}, {stray}") == ("b", :stray_limits)

  // All of those come before any mistake in what follows the group.
  expect mistake_with_group(can_add, impossible, `"id": "paid"`) == ("a", :impossible_when)
}

type Bound = Int where -2 <= it <= 2

// A condition on one of four questions, which some answer meets.
type Demand =
  | work(has_a: Bool, has_b: Bool, has_c: Bool)
  | paid(has_yes: Bool, has_no: Bool)
  | at_least(is_pay: Bool, Bound)
  | at_most(is_pay: Bool, Bound)
  | between(is_pay: Bool, Bound, Bound)

type Demands = List<Demand> where it.size <= 5

fn one_of(question: Name, options: [(Bool, Str)]) -> Condition {
  named = options.filter(option => option.0).map(option => Text(option.1))
  Condition { question, one_of: if named.is_empty() { [options[0].1] } else { named } }
}

fn in_range(is_pay: Bool, at_least: Int?, at_most: Int?) -> Condition {
  Condition { question: if is_pay { "pay" } else { "age" }, at_least, at_most }
}

fn Demand.condition(self) -> Condition {
  match self {
    :work(a, b, c) => one_of("work", [(a, "a"), (b, "b"), (c, "c")])
    :paid(yes, no) => one_of("paid", [(yes, "yes"), (no, "no")])
    :at_least(is_pay, least) => in_range(is_pay, least, none)
    :at_most(is_pay, most) => in_range(is_pay, none, most)
    :between(is_pay, one, other) => in_range(is_pay, min(one, other), max(one, other))
  }
}

const tested: List<Question> = [
  Question { id: "work", wording: "Work?", kind: :choice, choices: ["a", "b", "c"] },
  Question { id: "paid", wording: "Paid?", kind: :yes_no },
  Question { id: "pay", wording: "Pay?", kind: :number },
  Question { id: "age", wording: "Age?", kind: :number },
]

// Tries every answer to each question, by the rule that decides what a customer is asked.
fn can_be_met(conditions: [Condition]) -> Bool {
  tested.all(question => {
    ["a", "b", "c", "yes", "no", "-2", "-1", "0", "1", "2"].any(typed => {
      value = answer.parse(question, typed) else return false
      conditions.all(condition => {
        condition.question != question.id or assessment.holds(condition, value, Map())
      })
    })
  })
}

fn group_of(id: Id, members: [Question], conditions: [Condition] = []) -> Item {
  :group(Group { id, max: 2, wording: "Another?", conditions, members })
}

test "wherever a when stands, it's a mistake just if no answers could meet it" (demands: Demands) {
  conditions = demands.map(demand => demand.condition())
  earlier = tested.map(question => Item.question(question))
  last = Question { id: "q", wording: "Q?", conditions }
  items: List<Item> = match each("question", "group", "member", "member that names its siblings") {
    "question" => earlier + [Item.question(last)]
    "group" => earlier + [group_of("q", [Question { id: "a", wording: "A?" }], conditions)]
    "member" => earlier + [group_of("g", [last])]
    else => [group_of("g", tested + [last])]
  }

  if can_be_met(conditions) {
    expect Form.new("f", "F", items) succeeds
  } else {
    expect Form.new("f", "F", items) fails Invalid.mistake("q", :impossible_when)
  }
}

test "a question that's unreachable for another reason isn't a mistake" {
  unpaid = when("paid").replace("yes", "no")
  expect mistake_with_group("{can_add}, {when("paid")}", yes_no("a", unpaid)) is none
  above_its_max = yes_no("b", `"when": [{"question": "a", "at_least": 10}]`)
  expect mistake_with_group(until_a, "{number(`"max": 9`)}, {above_its_max}") is none
}
