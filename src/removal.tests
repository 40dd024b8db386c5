// Compares any history of a group with a plain model, which keeps a list of entries and knows
// nothing of how a group is laid out.
import uuid
import ./answer { Value }
import ./assessment { applies, next_question }
import ./form { Form }
import ./group { Group, Until }
import ./overview
import ./question { Condition, Question }
import ./submission { Submission }

type Small = Int where 0 <= it <= 3
type Ending = ask(min: Small) | until(target: Small)

fn form_with(ending: Ending, max: Int) -> Form {
  members = [
    Question { id: "size", wording: "Size?", kind: :number, valid_days: 2 },
    Question {
      id: "note",
      wording: "Note?",
      conditions: [Condition { question: "size", at_least: 2 }],
    },
    Question { id: "code", wording: "Code?", is_secret: true },
  ]

  conditions: List<Condition> = [Condition { question: "open", one_of: ["yes"] }]
  group = match ending {
    :ask(min) => Group { id: "g", max, wording: "More?", min, conditions, members }
    :until(target) => {
      until = Until { question: "size", at_least: 2 * target + 1 }
      Group { id: "g", max, until, conditions, members }
    }
  }

  Form.new("f", "F", [
    :question(Question { id: "open", wording: "Open?", kind: :yes_no }),
    :group(group),
  ])
}

data Entry { is_wanted: Bool? = none, size: Int? = none, age: Int = 0, note: Text? = none }

// The model has an Entry, which may be blank, for each number up to the max.
data Model { ending: Ending, is_open: Bool = true, entries: List<Entry> }

type Standing = taken | waiting | cut_off

fn Model.min(self) -> Int {
  if @ending is :ask(min) { min } else { 0 }
}

fn Model.asks_for(self, at: Int) -> Bool { @ending is :ask(min) and at >= min }

fn Entry.current_size(self) -> Int? {
  if @age < 2 { @size } else { none }
}

// Returns the standing of the entry with this index. Index -1 is the start of the list.
fn Model.standing(self, last: Int) -> Standing {
  if not @is_open { return :cut_off }

  var total = 0
  for at in 0..=last {
    if @asks_for(at) and not (@entries[at].is_wanted else return :waiting) { return :cut_off }
    if @ending is :until(target) and at > 0 {
      total += @entries[at - 1].current_size() else return :waiting
      if total >= 2 * target + 1 { return :cut_off }
    }
  }

  :taken
}

fn yes_or_no(is_yes: Bool) -> Text {
  if is_yes { "yes" } else { "no" }
}

// What status says of one question, if it lists it.
fn line(standing: Standing, saved: Text?) -> Text? {
  match standing {
    :taken => saved else "(needed)"
    :waiting => saved.map(_ => Text("(depends on an earlier answer)"))
    :cut_off => saved.map(_ => Text("(no longer applies, and won't be submitted)"))
  }
}

fn Model.lines(self) -> List<(Text, Text)> {
  var lines: List<(Text, Text?)> = [("open", yes_or_no(@is_open))]
  for at, entry in @entries {
    (name, standing) = ("g.{at + 1}", @standing(at))
    if @asks_for(at) {
      lines.push((name, line(@standing(at - 1), entry.is_wanted.map(is_yes => yes_or_no(is_yes)))))
    }

    size = entry.size.map(size => {
      if entry.age < 2 { "{size}" } else { "(needed again: the answer has expired)" }
    })

    note: Text? = match (standing, entry.current_size()) {
      (:taken, none) => "(depends on an earlier answer)"
      (:taken, some(0..=1)) => line(:cut_off, entry.note)
      else => line(standing, entry.note)
    }

    lines.push(("{name}.size", line(standing, size)))
    lines.push(("{name}.note", note))
    if standing is :taken {
      lines.push(("{name}.code", "(secret, asked when you submit)"))
    }
  }

  lines.filter_map(((name, shown)) => shown.map(text => (name, text)))
}

// Returns false if the entry has to stay.
fn Model.remove(edit self, at: Int) -> Bool {
  taken = List.filled_by(@entries.size, index => @standing(index)).count(each => each is :taken)
  if at >= taken or taken <= @min() { return false }

  _ = @entries.remove(at)
  @entries.push(Entry {})
  for index in 0..@min() { @entries[index].is_wanted = none }
  true
}

// Notes an answer to the question with this name, and returns its value.
fn Model.answer(edit self, name: Str, choice: Small, note: Str) -> Value {
  parts = name.split('.').list()
  if parts.size == 1 {
    @is_open = choice > 0
    return :yes_no(choice > 0)
  }

  edit entry = @entries[(parts[1].to_int() else panic("entries are numbered")) - 1]
  match parts.get(2) {
    none => {
      entry.is_wanted = choice > 0
      :yes_no(choice > 0)
    }
    some("size") => {
      (entry.size, entry.age) = (choice, 0)
      :number(choice)
    }
    some(_) => {
      entry.note = note
      :text(note)
    }
  }
}

type Step = fill(List<Small>) | change(question: u8, Small) | remove(at: Small) | wait_a_day

data Visit { draft: Draft, model: Model, now: Moment = Moment.epoch(), answer_count: Int = 0 }

fn Visit.answer(edit self, question: Question, choice: Small) {
  @answer_count += 1
  @draft.record(question, @model.answer(question.id, choice, "note {@answer_count}"), @now)
  @check()
}

fn Visit.take_step(edit self, step: Step) {
  match step {
    :fill(choices) => for choice in choices {
      (question, _) = next_question(@draft, @now) else break
      @answer(question, choice)
    }
    :change(pick, choice) => {
      in_force = answers_in_force(@draft, @now)
      open = @draft.form.questions.filter(each => not each.is_secret and applies(each, in_force))
      @answer(open[pick % open.size], choice)
    }
    :remove(at) => {
      if @model.remove(at) {
        @draft = @draft.without_entry(choose_entry(@draft, "g.{at + 1}", @now))
      } else {
        expect choose_entry(@draft, "g.{at + 1}", @now) fails :off_branch | :too_few
      }
    }
    :wait_a_day => {
      @now += 24h
      for edit entry in @model.entries { entry.age += 1 }
    }
  }

  @check()
}

fn Visit.check(self) {
  lines = @model.lines()
  expect overview.describe(@draft, @now)
    == "F\n" + lines.map(((name, shown)) => "  {name}: {shown}\n").join("")

  needed = lines.first_where(((_, shown)) => shown.starts_with("(needed"))
  expect next_question(@draft, @now).map(((question, _)) => Text(question.id)) == needed?.0

  application = Submission.of(@draft, @now).map(made => made.application())
  expect (application is none) == (needed is not none)
  if application is some(submitted) {
    expect submitted.answers.map((name, given) => (Text(name), given.value.describe()))
      == lines.filter(((_, shown)) => not shown.starts_with("("))
    expect submitted.secret_questions
      == lines.map(((name, _)) => name).filter(name => name.ends_with(".code"))
  }
}

test "any history of a group shows, asks, removes and submits what a plain model does" (
  ending: Ending,
  room: Small,
  steps: List<Step>,
) {
  count = max(room + 1, if ending is :ask(min) { min } else { 0 })
  var visit = Visit {
    draft: Draft.new(form_with(ending, count), uuid.nil),
    model: Model { ending, entries: List.filled(count, Entry {}) },
  }

  // A full list to begin with gives the steps something to move and to cut off.
  visit.take_step(:fill([1, 1, 2, 1, 1, 1, 1, 2, 1, 1, 1]))
  for step in steps { visit.take_step(step) }
}
