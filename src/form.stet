// A form's definition, and the checks that it has to pass before anyone is asked anything.
import json { Json }
import unicode
import ./entries { is_laid_out }
import ./group { Group }
import ./question { Condition, Id, Line, Name, Question }

// The bank numbers each edit of a form higher than the last.
pub type Edition = Int where it >= 1

// One of a form's "questions", as its author writes it.
pub type Item = question(Question) | group(Group)

fn Item.lay_out(self) -> List<Question> {
  match self {
    :question(question) => [question]
    :group(group) => group.lay_out()
  }
}

pub type Form {
  pub readonly id: Id,
  pub readonly edition: Edition,
  pub readonly title: Line,
  pub readonly items: List<Item> = [],
  // All that could be asked, in order, with each group laid out in its place.
  pub readonly questions: List<Question> = [],
  // Groups can make thousands of questions, so they're looked up by name.
  positions: Map<Text, Size> = Map(),
}
  claim every i, question in @questions { @positions.get(question.id) == i }
  claim every id, i in @positions { i < @questions.size and @questions[i].id == id }

  // An id names just one question.
  claim every i in 0..@questions.size {
    every j in 0..i { @questions[j].id != @questions[i].id }
  }

  // A branch depends only on earlier answers, and never on a secret one.
  claim every i in 0..@questions.size {
    every condition in @questions[i].conditions {
      is_public(@questions, i, condition.question)
        and every name in condition.added { is_public(@questions, i, name) }
    }
  }

  // All that the author wrote is there to be asked.
  claim every item in @items { is_among(item, @questions) }

spec fn is_among(item: Item, questions: [Question]) -> Bool {
  match item {
    :question(question) => questions.has(question)
    :group(group) => is_laid_out(group, questions)
  }
}

// One of the first `count` questions has this name, and isn't secret.
spec fn is_public(questions: [Question], count: Int, name: Str) -> Bool {
  any j in 0..min(count, questions.size) { questions[j].id == name and not questions[j].is_secret }
}

data Definition is Json { id: Id, edition: Edition = 1, title: Line, questions: List<json.RawJson> }

pub table Mistake      | message: Str {
  repeated_id          | "another question has this id"
  dotted_id            | "an id can't have a dot"
  too_few_choices      | "a choice needs at least two \"choices\""
  stray_choices        | "only a choice can have \"choices\""
  repeated_choice      | "two choices differ only by case or spacing"
  stray_limits         | "this type can't have \"min\" or \"max\""
  impossible_limits    | "no answer could meet \"min\" and \"max\""
  secret_file          | "a file can't be secret, because attachments are saved in the draft"
  not_earlier          | "\"when\" has to name an earlier question"
  depends_on_secret    | "\"when\" can't name a secret question, as the draft would give it away"
  unsuitable_condition | "\"when\" needs \"is\" for a choice or a yes_no, or a range for a number"
  unknown_option       | "\"when\" names an answer that isn't offered"
  impossible_when      | "no answer could meet all that \"when\" asks of one question"
  names_group          | "\"when\" can't name a group, or reach into one"
  empty_group          | "a group needs at least one question"
  unclear_ending       | "a group needs either \"ask\" or \"until\", and not both"
  stray_min            | "a group with \"until\" can't have \"min\""
  unsuitable_until     | "\"until\" needs a required number of its group, not secret, with no \"when\""
  impossible_min       | "a group's \"min\" has to be from 0 to its \"max\""
}

pub type Invalid = unreadable(Text) | mistake(question: Text, Mistake)

pub fn Invalid.message(self) -> Text {
  match self {
    :unreadable(reason) => reason
    :mistake(id, mistake) => "question {id}: {mistake.message}"
  }
}

// Unknown fields are refused, since a misspelled "secret" would put a secret in the draft.
pub fn parse(source: [u8]) -> Form {
  claim if succeeds {
    last json.decode_strict<Definition> returned written
      and result.id == written.id
      and result.edition == written.edition
      and last read_items returned items
      and result.items == items
  }

  items = read_items(source) catch e { fail Invalid.unreadable(explain(e)) }
  definition = json.decode_strict<Definition>(source) catch e { fail Invalid.unreadable("{e}") }
  Form.new(definition.id, definition.title, items, definition.edition)
}

// A question's "type" may be left out, so it can't be declared as the tag of an Item. This leaves
// the rest of the form to Definition, and a repeated field to the reader that can say where it is.
fn read_items(source: [u8]) -> List<Item> {
  claim if succeeds {
    every read_item returned item { result.has(item) }
  }

  document = json.parse_with(source, json.Options { allow_duplicates: true })
  var items = List<Item>()
  for node in document.at("questions").as_list() else json.no_items { items.push(read_item(node)) }
  items
}

fn read_item(node: json.Node) -> Item {
  claim if succeeds {
    match result {
      :question(question) =>
        last json.Node.decode_strict<Question> returned written and written == question
      :group(group) => last json.Node.decode_strict<Group> returned written and written == group
    }
  }

  if node.at("type").as_text() == "group" {
    :group(node.decode_strict<Group>())
  } else {
    :question(node.decode_strict<Question>())
  }
}

// A Node's error hides the name of an unknown field when it's shown, but the author needs it.
fn explain(error: json.Error) -> Text {
  if error.path.is_empty() { "{error}" } else { "\"{error.path}\": {error.reason}" }
}

pub fn Form.new(id: Id, title: Line, items: [Item], edition: Edition = 1) -> Form {
  claim if succeeds {
    result.id == id and result.edition == edition and result.items == items
  }

  // Nothing else is asked, and each item's questions stand in its place.
  claim if succeeds { result.questions == items.flat_map(item => item.lay_out()) }

  var form = Form { id, edition, title }, ids = Set<Text>()
  for item in items {
    check_names(item, items, edit ids)
    form.add_item(item)
    check_each_when(item)
  }

  form
}

fn check_names(item: Item, items: [Item], edit ids: Set<Text>) {
  match item {
    :question(question) => check_name(question.id, question.conditions, [], items, edit ids)
    :group(group) => {
      check_name(group.id, group.conditions, [], items, edit ids)
      for member in group.members {
        check_name(member.id, member.conditions, group.members, items, edit ids)
      }
    }
  }
}

fn check_name(
  id: Str,
  conditions: [Condition],
  siblings: [Question],
  items: [Item],
  edit ids: Set<Text>,
) {
  // Only an entry's names have dots, so no author's id can be mistaken for one.
  if id.has('.') { fail Invalid.mistake(id, :dotted_id) }
  if not ids.add(id) { fail Invalid.mistake(id, :repeated_id) }

  for condition in conditions {
    if siblings.any(sibling => sibling.id == condition.question) { continue }
    if leads_into_group(condition.question, items) { fail Invalid.mistake(id, :names_group) }
  }
}

fn leads_into_group(name: Str, items: [Item]) -> Bool {
  name.has('.') or items.any(item => {
    item is :group(group) and (group.id == name or group.members.any(member => member.id == name))
  })
}

// This takes each `when` as it was written, since an entry's questions also have their group's.
fn check_each_when(item: Item) {
  match item {
    :question(question) => check_when(question.id, question.conditions)
    :group(group) => {
      check_when(group.id, group.conditions)
      for member in group.members { check_when(member.id, member.conditions) }
    }
  }
}

fn check_when(id: Str, conditions: [Condition]) {
  for _, on_one in conditions.group_by(condition => Text(condition.question)) {
    if not can_all_hold(on_one) { fail Invalid.mistake(id, :impossible_when) }
  }
}

// The conditions are on one question, so either all of them list options or none does.
fn can_all_hold(conditions: [Condition]) -> Bool {
  options = conditions[0].one_of
  if not options.is_empty() {
    return options.any(option => conditions.all(condition => condition.one_of.has(option)))
  }

  is_ordered(
    conditions.filter_map(condition => condition.at_least).max(),
    conditions.filter_map(condition => condition.at_most).min(),
  )
}

fn Form.add_item(edit self, item: Item) {
  claim @id == old @id and @edition == old @edition
  claim if succeeds {
    @items == old @items + [item] and @questions == old @questions + item.lay_out()
  }

  if item is :group(group) and mistake_in_group(group, self) is some(mistake) {
    fail Invalid.mistake(group.id, mistake)
  }

  for question in item.lay_out() { @add(question) }

  @items.push(item)
}

fn Form.add(edit self, question: Question) {
  claim @id == old @id and @edition == old @edition and @items == old @items
  claim if succeeds { @questions == old @questions + [question] }

  if mistake_in(question, self) is some(mistake) {
    fail Invalid.mistake(question.place?.member else question.id, mistake)
  }

  @positions[question.id] = @questions.size
  @questions.push(question)
}

pub fn Form.find(self, id: Str) -> read Question? { @questions[try @positions.get(id)] }

pub fn Form.find_group(self, id: Str) -> read Group? {
  for item in @items {
    if item is :group(group) and group.id == id { return group }
  }

  none
}

fn mistake_in_group(group: Group, earlier: Form) -> Mistake? {
  if group.members.is_empty() { return :empty_group }
  if (group.wording is none) == (group.until is none) { return :unclear_ending }
  if group.until is some(until) {
    if group.min is not none { return :stray_min }
    if not group.members.any(member => member.id == until.question and can_be_totaled(member)) {
      return :unsuitable_until
    }
  }

  if not (0 <= group.min_entries() <= group.max) { return :impossible_min }
  mistake_in_conditions(group.conditions, earlier)
}

fn can_be_totaled(member: Question) -> Bool {
  member.kind is :number
    and member.conditions.is_empty()
    and not member.is_secret
    and not member.is_optional
}

fn mistake_in(question: Question, earlier: Form) -> Mistake? {
  if earlier.find(question.id) is not none { return :repeated_id }
  if question.is_secret and question.kind is :file { return :secret_file }

  mistake_in_conditions(question.conditions, earlier)
    else mistake_in_choices(question)
    else mistake_in_limits(question)
}

fn mistake_in_conditions(conditions: [Condition], earlier: Form) -> Mistake? {
  for condition in conditions {
    tested = earlier.find(condition.question) else return :not_earlier
    if mistake_in_condition(condition, tested) is some(mistake) { return mistake }
    if not condition.added.all(name => earlier.find(name)?.is_secret == false) {
      return :not_earlier
    }
  }

  none
}

fn mistake_in_condition(condition: Condition, tested: Question) -> Mistake? {
  if tested.is_secret { return :depends_on_secret }

  has_options = not condition.one_of.is_empty()
  has_range = condition.at_least is not none or condition.at_most is not none
  is_suitable = match tested.kind {
    :choice | :yes_no => has_options and not has_range
    :number => has_range and not has_options and is_ordered(condition.at_least, condition.at_most)
    :text | :digits | :date | :file => false
  }

  if not is_suitable { return :unsuitable_condition }
  offered = tested.options()
  if condition.one_of.all(option => offered.has(option)) { none } else { :unknown_option }
}

fn mistake_in_choices(question: Question) -> Mistake? {
  choices = question.choices
  if question.kind is not :choice {
    return if choices.is_empty() { none } else { :stray_choices }
  }

  if choices.size < 2 { return :too_few_choices }
  distinct = Set.of(choices.map(choice => unicode.name_key(choice)))
  if distinct.size < choices.size { :repeated_choice } else { none }
}

fn mistake_in_limits(question: Question) -> Mistake? {
  if question.min is none and question.max is none { return none }

  leaves_room = match question.kind {
    :number => true
    :text | :digits | :file => is_ordered(1, question.max)
    :date | :yes_no | :choice => return :stray_limits
  }

  if leaves_room and is_ordered(question.min, question.max) { none } else { :impossible_limits }
}

fn is_ordered(low: Int?, high: Int?) -> Bool {
  if low is some(least) and high is some(most) { least <= most } else { true }
}
