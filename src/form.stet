// A form's definition. One that has a mistake is refused before anyone is asked anything.
import json { Json }
import ./entries { is_laid_out }
import ./group { Group }
import ./mistakes {
  Mistake, mistake_in_group, mistake_in_names, mistake_in_question, mistake_in_when,
}
import ./question { Condition, Id, Line, Name, Question }

// The bank numbers each edit of a form higher than the last.
pub type Edition = Int where it >= 1

// One of a form's "questions", as its author writes it.
pub type Item = question(Question) | group(Group)

fn Item.lay_out(self) -> List<Question> {
  match self {
    :question(question) => [question]
    :group(group) => group.lay_out()
  }
}

// An id and its `when`, as the author wrote them. The questions that a group lays out differ, since
// they have an entry's names, and their group's conditions too.
pub data Declaration { id: Str, conditions: [Condition], siblings: [Question] = [] }

fn Item.declarations(self) -> List<Declaration> {
  match self {
    :question(question) => [Declaration { id: question.id, conditions: question.conditions }]
    :group(group) => {
      members = group.members.map(member => {
        Declaration { id: member.id, conditions: member.conditions, siblings: group.members }
      })

      [Declaration { id: group.id, conditions: group.conditions }] + members
    }
  }
}

pub type Form {
  pub readonly id: Id,
  pub readonly edition: Edition,
  pub readonly title: Line,
  pub readonly items: List<Item> = [],
  // All that could be asked, in order, with each group laid out in its place.
  pub readonly questions: List<Question> = [],
  // Groups can make thousands of questions, so they're looked up by name.
  positions: Map<Text, Size> = Map(),
}
  claim every i, question in @questions { @positions.get(question.id) == i }
  claim every id, i in @positions { i < @questions.size and @questions[i].id == id }

  // An id names just one question.
  claim every i in 0..@questions.size {
    every j in 0..i { @questions[j].id != @questions[i].id }
  }

  // A branch depends only on earlier answers, and never on a secret one.
  claim every i in 0..@questions.size {
    every condition in @questions[i].conditions {
      is_public(@questions, i, condition.question)
        and every name in condition.added { is_public(@questions, i, name) }
    }
  }

  // All that the author wrote is there to be asked.
  claim every item in @items { is_among(item, @questions) }

spec fn is_among(item: Item, questions: [Question]) -> Bool {
  match item {
    :question(question) => questions.has(question)
    :group(group) => is_laid_out(group, questions)
  }
}

// One of the first `count` questions has this name, and isn't secret.
spec fn is_public(questions: [Question], count: Int, name: Str) -> Bool {
  any j in 0..min(count, questions.size) { questions[j].id == name and not questions[j].is_secret }
}

data Definition is Json { id: Id, edition: Edition = 1, title: Line, questions: List<json.RawJson> }

pub type Invalid = unreadable(Text) | mistake(question: Text, Mistake)

pub fn Invalid.message(self) -> Text {
  match self {
    :unreadable(reason) => reason
    :mistake(id, mistake) => "question {id}: {mistake.message}"
  }
}

// Unknown fields are refused, since a misspelled "secret" would put a secret in the draft.
pub fn parse(source: [u8]) -> Form {
  claim if succeeds {
    last json.decode_strict<Definition> returned written
      and result.id == written.id
      and result.edition == written.edition
      and last read_items returned items
      and result.items == items
  }

  items = read_items(source) catch e { fail Invalid.unreadable(explain(e)) }
  definition = json.decode_strict<Definition>(source) catch e { fail Invalid.unreadable("{e}") }
  Form.new(definition.id, definition.title, items, definition.edition)
}

// A question's "type" may be left out, so it can't be declared as the tag of an Item. This leaves
// the rest of the form to Definition, and a repeated field to the reader that can say where it is.
fn read_items(source: [u8]) -> List<Item> {
  claim if succeeds {
    every read_item returned item { result.has(item) }
  }

  document = json.parse_with(source, json.Options { allow_duplicates: true })
  var items = List<Item>()
  for node in document.at("questions").as_list() else json.no_items { items.push(read_item(node)) }
  items
}

fn read_item(node: json.Node) -> Item {
  claim if succeeds {
    match result {
      :question(question) =>
        last json.Node.decode_strict<Question> returned written and written == question
      :group(group) => last json.Node.decode_strict<Group> returned written and written == group
    }
  }

  if node.at("type").as_text() == "group" {
    :group(node.decode_strict<Group>())
  } else {
    :question(node.decode_strict<Question>())
  }
}

// A Node's error hides the name of an unknown field when it's shown, but the author needs it.
fn explain(error: json.Error) -> Text {
  if error.path.is_empty() { "{error}" } else { "\"{error.path}\": {error.reason}" }
}

pub fn Form.new(id: Id, title: Line, items: [Item], edition: Edition = 1) -> Form {
  claim if succeeds {
    result.id == id and result.edition == edition and result.items == items
  }

  // Nothing else is asked, and each item's questions stand in its place.
  claim if succeeds { result.questions == items.flat_map(item => item.lay_out()) }

  var form = Form { id, edition, title }, ids = Set<Text>()
  for item in items {
    // Only the first mistake is reported, so this order decides which one an author sees.
    declarations = item.declarations()
    for declared in declarations {
      refuse_any(declared.id, mistake_in_names(declared, ids, items))
      ids.add(declared.id)
    }

    form.add_item(item)
    for declared in declarations {
      refuse_any(declared.id, mistake_in_when(declared.conditions))
    }
  }

  form
}

fn Form.add_item(edit self, item: Item) {
  claim @id == old @id and @edition == old @edition
  claim if succeeds {
    @items == old @items + [item] and @questions == old @questions + item.lay_out()
  }

  if item is :group(group) { refuse_any(group.id, mistake_in_group(group, self)) }
  for question in item.lay_out() { @add(question) }

  @items.push(item)
}

fn Form.add(edit self, question: Question) {
  // The ids that were written are unique and have no dots, so no two laid-out names are the same.
  require not @positions.has(question.id)

  claim @id == old @id and @edition == old @edition and @items == old @items
  claim if succeeds { @questions == old @questions + [question] }

  refuse_any(question.place?.member else question.id, mistake_in_question(question, self))
  @positions[question.id] = @questions.size
  @questions.push(question)
}

fn refuse_any(id: Str, found: Mistake?) {
  if found is some(mistake) { fail Invalid.mistake(id, mistake) }
}

pub fn Form.find(self, id: Str) -> read Question? { @questions[try @positions.get(id)] }

pub fn Form.find_group(self, id: Str) -> read Group? {
  for item in @items {
    if item is :group(group) and group.id == id { return group }
  }

  none
}
