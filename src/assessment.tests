import uuid
import ./form { Form }
import ./group { Target, Until }
import ./samples { form_of }

const start = Moment.from_seconds(1_800_000_000)

const work = Question {
  id: "work",
  wording: "Work?",
  kind: :choice,
  choices: ["employed", "retired"],
  valid_days: 30,
}

const pay = Question {
  id: "pay",
  wording: "Pay?",
  kind: :number,
  is_optional: true,
  conditions: [Condition { question: "work", one_of: ["employed"] }],
}

const source = Question {
  id: "source",
  wording: "Source?",
  conditions: [Condition { question: "pay", at_least: 100, at_most: 200 }],
}

const pin = Question { id: "pin", wording: "PIN?", is_secret: true }

fn answered() -> Draft {
  var draft = Draft.new(form_of([pin, work, pay, source]), uuid.nil)
  draft.record(work, :choice("employed"), start)
  draft.record(pay, :number(100), start)
  draft.record(source, :text("wages"), start)
  draft
}

fn next(draft: Draft, now: Moment = start) -> (Text, Need)? {
  (question, need) = try next_question(draft, now)
  (question.id, need)
}

fn after_edit(questions: [Question]) -> (Text, Need)? {
  next(Draft.resume(form_of(questions), uuid.nil, answered().answers))
}

test "a secret isn't asked for the draft" {
  expect next(Draft.new(answered().form, uuid.nil)) == ("work", :unanswered)
  expect next(answered()) is none
}

test "an abandoned branch doesn't count at any depth, and comes back with its answers" {
  var draft = answered()
  draft.record(work, :choice("retired"), start)
  expect answers_in_force(draft, start).keys() == ["work"]
  draft.record(work, :choice("employed"), start)
  expect answers_in_force(draft, start).keys() == ["work", "pay", "source"]
}

test "a range includes its ends, and a skipped answer opens no branch" {
  var draft = answered()
  (value, is_open) = each(
    (Value.number(99), false),
    (Value.number(100), true),
    (Value.number(200), true),
    (Value.number(201), false),
    (Value.skipped, false),
  )
  draft.record(pay, value, start)
  expect answers_in_force(draft, start).has("source") == is_open
}

test "an answer expires on the stroke of its last day, or if the clock was wrong" {
  expect next(answered(), start + 24h * 30 - 1ms) is none
  expect next(answered(), start + 24h * each(30, 365_000)) == ("work", :expired)
  expect next(answered(), start - 1s) == ("work", :expired)
}

test "renewing an expired answer doesn't repeat the questions below it" {
  var draft = answered()
  later = start + 24h * 31
  expect answers_in_force(draft, later).is_empty()
  draft.record(work, :choice("employed"), later)
  expect next(draft, later) is none
}

test "new wording, options, type or limits are asked again" {
  expect after_edit([Question { ..work, wording: "Job?" }]) == ("work", :changed)
  expect after_edit([Question { ..work, choices: ["employed", "retired", "student"] }])
    == ("work", :changed)
  expect after_edit([work, Question { ..pay, kind: :text }]) == ("pay", :changed)
  expect after_edit([work, Question { ..pay, max: 99 }]) == ("pay", :changed)
}

test "an edit that leaves an answer good asks nothing" {
  expect after_edit([Question { ..work, choices: ["retired", "employed"] }]) is none
  expect after_edit([work, Question { ..pay, max: 100, is_optional: false }]) is none
  expect after_edit([Question { ..source, conditions: [] }, work]) is none
}

// Returns how many of these entries apply, in a list that goes on until they total the target.
fn count_entries(amounts: [Int], target: Target) -> Int {
  months = Question { id: "months", wording: "Months?", kind: :number }
  until = Until { question: "months", at_least: target }
  form = Form.new("f", "F", [:group(Group { id: "homes", max: 5, until, members: [months] })])
  var draft = Draft.new(form, uuid.nil)
  for at, amount in amounts { draft.record(form.questions[at], :number(amount), start) }
  in_force = answers_in_force(draft, start)
  form.questions.count(question => applies(question, in_force))
}

test "entries go on until the total is first reached, or to the max" {
  expect count_entries([], 36) == 1
  expect count_entries([12, 23], 36) == 3
  expect count_entries([12, 24], 36) == 2
  expect count_entries([36, -10, 1], 36) == 1
  expect count_entries([0, 0, 0, 0, 0], 1) == 5
}

test "a total may be beyond what an Int holds" {
  (lowest, highest) = (Int.min_value(), Int.max_value())
  expect count_entries([highest - 1, highest, 1], highest) == 2
  expect count_entries([lowest, lowest, highest, highest], 1) == 5
}
