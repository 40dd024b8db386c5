// Questions that repeat. A group is laid out as ordinary questions, with a copy of its own for each
// entry that it could have, so that every rule about a question holds for an entry's too.
import json { Json }
import ./answer { Answer }
import ./assessment { all_met, amount }
import ./entries {
  has_entry, has_opening, is_copy, is_in_entry, is_opening, is_reached, name_in, total_before,
}
import ./question { Condition, Id, Line, Name, Place, Question }

pub type EntryCount = Int where 1 <= it <= 50

pub type Tag = group

pub type Target = Int where it >= 1

// Entries go on until their answers to this question total at least this much.
pub data Until { question: Id, at_least: Target }

// A group as its author writes it.
pub data Group {
  id: Id,
  tag: Tag = :group,
  max: EntryCount,
  // Each entry after the first `min` begins with this, as a yes-or-no question.
  wording: Line? = none,
  min: Int? = none,
  until: Until? = none,
  conditions: List<Condition> = [],
  members: List<Question>,
}

pub Group is Json {
  tag as "type"
  wording as "ask"
  conditions as "when"
  members as "questions"
}

pub fn Group.min_entries(self) -> Int { @min else 0 }

// Returns the questions of all of its entries, in the order that they're asked.
pub fn Group.lay_out(self) -> List<Question> {
  claim every number in 1..=@max { has_entry(result, self, number) }
  claim every question in result {
    any number in 1..=@max { is_in_entry(question, self, number) }
  }

  var questions = List<Question>()
  for number in 1..=@max { questions.append(@entry(number)) }

  questions
}

fn Group.entry(self, number: EntryCount) -> List<Question> {
  claim has_entry(result, self, number)
  claim every question in result { is_in_entry(question, self, number) }

  copies = @members.map(member => @copy_of(member, number))
  if @opening(number) is some(opening) { [opening] + copies } else { copies }
}

// Returns the conditions under which an entry applies. They look back only as far as they have to,
// since an answer counts only while its own question applies.
pub fn Group.conditions_of(self, number: Int) -> List<Condition> {
  claim every answers: Map<Text, Answer> {
    all_met(result, answers) == is_reached(self, number, answers)
  }

  if @wording is not none and number > @min_entries() {
    return @conditions + [Condition { question: @place(number).name(), one_of: ["yes"] }]
  }

  if @until is some(until) and number > 1 { return @conditions + [@shortfall(until, number - 1)] }
  @conditions
}

// Returns the condition that the entries up to `last` total less than the target.
fn Group.shortfall(self, until: Until, last: Int) -> Condition {
  claim every answers: Map<Text, Answer> {
    result.added.sum(name => amount(answers, name))
      == total_before(@id, last, until.question, answers)
  }

  Condition {
    question: @place(last, until.question).name(),
    at_most: until.at_least - 1,
    added: List.filled_by(last - 1, at => @place(at + 1, until.question).name()),
  }
}

fn Group.place(self, number: Int, member: Name? = none) -> Place {
  Place { group: @id, number, member }
}

// Returns the yes or no that an entry begins with, if it has one.
fn Group.opening(self, number: Int) -> Question? {
  claim (result is not none) == has_opening(self, number)
  claim if result is some(question) { is_opening(question, self, number) }

  wording = try @wording
  if number <= @min_entries() { return none }

  place = @place(number)
  Question {
    id: place.name(),
    wording,
    kind: :yes_no,
    conditions: @conditions_of(number - 1),
    place,
  }
}

fn Group.copy_of(self, member: Question, number: Int) -> Question {
  claim is_copy(result, self, number, member)

  place = @place(number, member.id)
  own = member.conditions.map(condition => {
    Condition { ..condition, question: @resolve(condition.question, number) }
  })

  Question { ..member, id: place.name(), conditions: @conditions_of(number) + own, place }
}

// Inside an entry, a member's id means that entry's copy of it.
fn Group.resolve(self, id: Name, number: Int) -> Name {
  claim result == name_in(self, number, id)

  if @members.any(member => member.id == id) { @place(number, id).name() } else { id }
}
