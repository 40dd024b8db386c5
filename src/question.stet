// One question of a form, as its author writes it or as a group repeats it.
import json { Json }

// An id also names an attachment in a submission, so it has to be safe as a file name.
pub type Id = Text
  where 1 <= it.size <= 64 and it.bytes.all(byte => byte is 'a'..='z' | '0'..='9' | '_' | '-'),
    "must be 1 to 64 lower-case letters, digits, _ or -"

// What a question is called: its id, or in an entry of a group a name such as jobs.2.slip. Only
// authors see this message, and they write only ids.
pub type Name = Text
  where it.split('.').all(part => Id.of(part) is not none),
    "must be 1 to 64 lower-case letters, digits, _ or -"

// Where a repeated question stands. The yes or no that begins an entry has no member.
pub data Place { group: Id, number: Int, member: Name? = none }

pub fn Place.name(self) -> Name {
  claim result == name_at(self, @number)

  if @member is some(id) { "{@group}.{@number}.{id}" } else { "{@group}.{@number}" }
}

// Text that can be shown on one line of a terminal.
pub type Line = Text where is_line(it), "must be one line of printable text"

pub fn is_line(text: Str) -> Bool {
  not text.is_blank() and text.chars.all(char => not char.is_unsafe_to_print())
}

pub type Kind = text | digits | number | date | yes_no | choice | file

// The upper limit is a thousand years, which keeps the arithmetic on times in range.
pub type Days = Int where 1 <= it <= 365_000

// A test of an earlier question's answer.
pub data Condition {
  question: Name,
  one_of: List<Text> = [],
  at_least: Int? = none,
  at_most: Int? = none,
  // The answers to these are added to a number before it's tested. Only a group's total has any.
  added: List<Name> = [],
}

pub data Question {
  id: Name,
  wording: Line,
  kind: Kind = :text,
  choices: List<Line> = [],
  // These limit a number's value, the characters in a text or in digits, or a file's bytes.
  min: Int? = none,
  max: Int? = none,
  is_optional: Bool = false,
  is_secret: Bool = false,
  valid_days: Days? = none,
  // The question is asked only if all of these hold.
  conditions: List<Condition> = [],
  place: Place? = none,
}

pub Condition is Json {
  one_of as "is"
  skip added
}

pub Question is Json {
  wording as "ask"
  kind as "type"
  is_optional as "optional"
  is_secret as "secret"
  conditions as "when"
  skip place
}

// Returns the answers that a condition can name, which are none unless they can be listed.
pub fn Question.options(self) -> List<Text> {
  claim every option in result { offers(self, option) }
  claim every option: Text {
    if offers(self, option) { result.has(option) }
  }

  if @kind is :yes_no { ["yes", "no"] } else { @choices.map(choice => Text(choice)) }
}

pub spec fn offers(question: Question, option: Str) -> Bool {
  if question.kind is :yes_no {
    option == "yes" or option == "no"
  } else {
    any choice in question.choices { choice == option }
  }
}

pub spec fn entry_name(group: Str, number: Int) -> [u8] {
  group.bytes + ['.'] + signed_decimal(number)
}

pub spec fn member_name(group: Str, number: Int, id: Str) -> [u8] {
  entry_name(group, number) + ['.'] + id.bytes
}

// The name of the question that has the same place in the entry with this number.
pub spec fn name_at(place: Place, number: Int) -> [u8] {
  if place.member is some(id) {
    member_name(place.group, number, id)
  } else {
    entry_name(place.group, number)
  }
}
