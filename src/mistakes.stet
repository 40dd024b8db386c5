// Finds the mistakes in a form's definition. Each `mistake_in_…` returns the first that it finds,
// or none. `earlier` is the form as far as it has been accepted.
import unicode
import ./form { Declaration, Form, Item }
import ./group { Group }
import ./question { Condition, Question }

pub table Mistake      | message: Str {
  repeated_id          | "another question has this id"
  dotted_id            | "an id can't have a dot"
  too_few_choices      | "a choice needs at least two \"choices\""
  stray_choices        | "only a choice can have \"choices\""
  repeated_choice      | "two choices differ only by case or spacing"
  stray_limits         | "this type can't have \"min\" or \"max\""
  impossible_limits    | "no answer could meet \"min\" and \"max\""
  secret_file          | "a file can't be secret, because attachments are saved in the draft"
  not_earlier          | "\"when\" has to name an earlier question"
  depends_on_secret    | "\"when\" can't name a secret question, as the draft would give it away"
  unsuitable_condition | "\"when\" needs \"is\" for a choice or a yes_no, or a range for a number"
  unknown_option       | "\"when\" names an answer that isn't offered"
  impossible_when      | "no answer could meet all that \"when\" asks of one question"
  names_group          | "\"when\" can't name a group, or reach into one"
  empty_group          | "a group needs at least one question"
  unclear_ending       | "a group needs either \"ask\" or \"until\", and not both"
  stray_min            | "a group with \"until\" can't have \"min\""
  unsuitable_until     | "\"until\" needs a required number of its group, not secret, with no \"when\""
  impossible_min       | "a group's \"min\" has to be from 0 to its \"max\""
}

pub fn mistake_in_names(declared: Declaration, earlier_ids: Set<Text>, items: [Item]) -> Mistake? {
  // Only an entry's names have dots, so no author's id can be mistaken for one.
  if declared.id.has('.') { return :dotted_id }
  if earlier_ids.has(declared.id) { return :repeated_id }

  for condition in declared.conditions {
    if declared.siblings.any(sibling => sibling.id == condition.question) { continue }
    if leads_into_group(condition.question, items) { return :names_group }
  }

  none
}

fn leads_into_group(name: Str, items: [Item]) -> Bool {
  name.has('.') or items.any(item => {
    item is :group(group) and (group.id == name or group.members.any(member => member.id == name))
  })
}

pub fn mistake_in_group(group: Group, earlier: Form) -> Mistake? {
  if group.members.is_empty() { return :empty_group }
  if (group.wording is none) == (group.until is none) { return :unclear_ending }
  if group.until is some(until) {
    if group.min is not none { return :stray_min }
    if not group.members.any(member => member.id == until.question and can_be_totaled(member)) {
      return :unsuitable_until
    }
  }

  if not (0 <= group.min_entries() <= group.max) { return :impossible_min }
  mistake_in_conditions(group.conditions, earlier)
}

fn can_be_totaled(member: Question) -> Bool {
  member.kind is :number
    and member.conditions.is_empty()
    and not member.is_secret
    and not member.is_optional
}

pub fn mistake_in_question(question: Question, earlier: Form) -> Mistake? {
  if question.is_secret and question.kind is :file { return :secret_file }

  mistake_in_conditions(question.conditions, earlier)
    else mistake_in_choices(question)
    else mistake_in_limits(question)
}

fn mistake_in_conditions(conditions: [Condition], earlier: Form) -> Mistake? {
  for condition in conditions {
    tested = earlier.find(condition.question) else return :not_earlier
    if mistake_in_condition(condition, tested) is some(mistake) { return mistake }
    if not condition.added.all(name => earlier.find(name)?.is_secret == false) {
      return :not_earlier
    }
  }

  none
}

fn mistake_in_condition(condition: Condition, tested: Question) -> Mistake? {
  if tested.is_secret { return :depends_on_secret }

  has_options = not condition.one_of.is_empty()
  has_range = condition.at_least is not none or condition.at_most is not none
  is_suitable = match tested.kind {
    :choice | :yes_no => has_options and not has_range
    :number => has_range and not has_options and is_ordered(condition.at_least, condition.at_most)
    :text | :digits | :date | :file => false
  }

  if not is_suitable { return :unsuitable_condition }
  offered = tested.options()
  if condition.one_of.all(option => offered.has(option)) { none } else { :unknown_option }
}

fn mistake_in_choices(question: Question) -> Mistake? {
  choices = question.choices
  if question.kind is not :choice {
    return if choices.is_empty() { none } else { :stray_choices }
  }

  if choices.size < 2 { return :too_few_choices }
  distinct = Set.of(choices.map(choice => unicode.name_key(choice)))
  if distinct.size < choices.size { :repeated_choice } else { none }
}

fn mistake_in_limits(question: Question) -> Mistake? {
  if question.min is none and question.max is none { return none }

  leaves_room = match question.kind {
    :number => true
    :text | :digits | :file => is_ordered(1, question.max)
    :date | :yes_no | :choice => return :stray_limits
  }

  if leaves_room and is_ordered(question.min, question.max) { none } else { :impossible_limits }
}

// Conditions that are each fine may still contradict one another.
pub fn mistake_in_when(conditions: [Condition]) -> Mistake? {
  for _, on_one in conditions.group_by(condition => Text(condition.question)) {
    if not share_an_option(on_one) and not share_a_number(on_one) { return :impossible_when }
  }

  none
}

fn share_an_option(conditions: [Condition]) -> Bool {
  conditions.first() is some(first)
    and first.one_of.any(option => conditions.all(condition => condition.one_of.has(option)))
}

fn share_a_number(conditions: [Condition]) -> Bool {
  least = conditions.filter_map(condition => condition.at_least).max()
  most = conditions.filter_map(condition => condition.at_most).min()
  conditions.all(condition => condition.one_of.is_empty()) and is_ordered(least, most)
}

fn is_ordered(low: Int?, high: Int?) -> Bool {
  if low is some(least) and high is some(most) { least <= most } else { true }
}
