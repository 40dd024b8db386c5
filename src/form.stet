// A form's definition, and the checks that it has to pass before anyone is asked anything.
import json { Json }
import unicode
import ./question { Condition, Id, Line, Question }

// The bank numbers each edit of a form higher than the last.
pub type Edition = Int where it >= 1

pub type Form {
  pub readonly id: Id,
  pub readonly edition: Edition,
  pub readonly title: Line,
  pub readonly questions: List<Question>,
}
  // An id names just one question.
  claim every i in 0..@questions.size {
    every j in 0..i { @questions[j].id != @questions[i].id }
  }

  // A branch depends only on earlier answers, and never on a secret one.
  claim every i in 0..@questions.size {
    every condition in @questions[i].conditions {
      any j in 0..i {
        @questions[j].id == condition.question and not @questions[j].is_secret
      }
    }
  }

data Definition is Json { id: Id, edition: Edition = 1, title: Line, questions: List<Question> }

pub table Mistake      | message: Str {
  repeated_id          | "another question has this id"
  too_few_choices      | "a choice needs at least two \"choices\""
  stray_choices        | "only a choice can have \"choices\""
  repeated_choice      | "two choices differ only by case or spacing"
  stray_limits         | "this type can't have \"min\" or \"max\""
  impossible_limits    | "no answer could meet \"min\" and \"max\""
  secret_file          | "a file can't be secret, because attachments are saved in the draft"
  not_earlier          | "\"when\" has to name an earlier question"
  depends_on_secret    | "\"when\" can't name a secret question, as the draft would give it away"
  unsuitable_condition | "\"when\" needs \"is\" for a choice or a yes_no, or a range for a number"
  unknown_option       | "\"when\" names an answer that isn't offered"
}

pub type Invalid = unreadable(Text) | mistake(question: Text, Mistake)

pub fn Invalid.message(self) -> Text {
  match self {
    :unreadable(reason) => reason
    :mistake(id, mistake) => "question {id}: {mistake.message}"
  }
}

// Unknown fields are refused, since a misspelled "secret" would put a secret in the draft.
pub fn parse(source: [u8]) -> Form {
  claim if succeeds {
    last json.decode_strict<Definition> returned written
      and result.id == written.id
      and result.edition == written.edition
      and result.questions == written.questions
  }

  definition = json.decode_strict<Definition>(source) catch e { fail Invalid.unreadable("{e}") }
  Form.new(definition.id, definition.title, definition.questions, definition.edition)
}

pub fn Form.new(id: Id, title: Line, questions: [Question], edition: Edition = 1) -> Form {
  claim if succeeds {
    result.id == id and result.edition == edition and result.questions == questions
  }

  for at, question in questions {
    if mistake_in(question, questions[..at]) is some(mistake) {
      fail Invalid.mistake(question.id, mistake)
    }
  }

  Form { id, edition, title, questions }
}

pub fn Form.find(self, id: Str) -> read Question? {
  @questions.first_where(question => question.id == id)
}

fn mistake_in(question: Question, earlier: [Question]) -> Mistake? {
  if earlier.any(other => other.id == question.id) { return :repeated_id }
  if question.is_secret and question.kind is :file { return :secret_file }

  for condition in question.conditions {
    tested = earlier.first_where(other => other.id == condition.question) else return :not_earlier
    if mistake_in_condition(condition, tested) is some(mistake) { return mistake }
  }

  mistake_in_choices(question) else mistake_in_limits(question)
}

fn mistake_in_condition(condition: Condition, tested: Question) -> Mistake? {
  if tested.is_secret { return :depends_on_secret }

  has_options = not condition.one_of.is_empty()
  has_range = condition.at_least is not none or condition.at_most is not none
  is_suitable = match tested.kind {
    :choice | :yes_no => has_options and not has_range
    :number => has_range and not has_options and is_ordered(condition.at_least, condition.at_most)
    :text | :digits | :date | :file => false
  }

  if not is_suitable { return :unsuitable_condition }
  offered = tested.options()
  if condition.one_of.all(option => offered.has(option)) { none } else { :unknown_option }
}

fn mistake_in_choices(question: Question) -> Mistake? {
  choices = question.choices
  if question.kind is not :choice {
    return if choices.is_empty() { none } else { :stray_choices }
  }

  if choices.size < 2 { return :too_few_choices }
  distinct = Set.of(choices.map(choice => unicode.name_key(choice)))
  if distinct.size < choices.size { :repeated_choice } else { none }
}

fn mistake_in_limits(question: Question) -> Mistake? {
  if question.min is none and question.max is none { return none }

  leaves_room = match question.kind {
    :number => true
    :text | :digits | :file => is_ordered(1, question.max)
    :date | :yes_no | :choice => return :stray_limits
  }

  if leaves_room and is_ordered(question.min, question.max) { none } else { :impossible_limits }
}

fn is_ordered(low: Int?, high: Int?) -> Bool {
  if low is some(least) and high is some(most) { least <= most } else { true }
}
