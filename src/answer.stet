// Answers: reading one from what was typed, and telling whether a question accepts it.
import json { Json }
import printf
import time
import unicode
import ./digest { Digest }
import ./question { Question, is_line }

pub type Value =
  | text(Text)
  | number(Int)
  | date(time.Date)
  | yes_no(Bool)
  | choice(Text)
  | file(Attachment)
  | skipped

// The draft has its own copy of the file, which the digest names.
pub data Attachment { name: Text, size: Size, sha256: Digest }

// An answer keeps what the customer was shown, so that a later change to the question is noticed.
pub data Answer { wording: Text, options: List<Text> = [], value: Value, given: Moment }

pub Value is Json
pub Answer is Json

// Returns one line that's safe to print, whatever a file's name or a saved value holds.
pub fn Value.describe(self) -> Text {
  description: Text = match self {
    :text(text) | :choice(text) => text
    :number(number) => "{number}"
    :date(date) => "{date}"
    :yes_no(is_yes) => if is_yes { "yes" } else { "no" }
    :file(attachment) => "{attachment.name} ({attachment.size.with_noun("byte", "bytes")})"
    :skipped => "(skipped)"
  }

  printf.replace_control_chars(description)
}

// Returns true if this value answers the question as it now stands.
pub fn accepts(question: Question, value: Value) -> Bool {
  claim result == is_valid_answer(question, value)

  match value {
    :text(text) => {
      is_right_kind = question.kind is :text or (question.kind is :digits and is_digits(text))
      is_right_kind and is_line(text) and is_within_limits(question, text.char_count())
    }
    :number(number) => question.kind is :number and is_within_limits(question, number)
    :date(_) => question.kind is :date
    :yes_no(_) => question.kind is :yes_no
    :choice(choice) => question.kind is :choice and question.choices.any(each => each == choice)
    :file(attachment) => accepts_file(question, attachment.size)
    :skipped => question.is_optional
  }
}

// Refusing empty files also refuses those in /proc, which can show this program's own memory.
pub fn accepts_file(question: Question, size: Size) -> Bool {
  question.kind is :file and size > 0 and is_within_limits(question, size)
}

// Returns true if Enter keeps this earlier answer. The bank wants a fresh attachment each time.
pub fn can_keep(question: Question, earlier: Value) -> Bool {
  earlier is not :file(_) and accepts(question, earlier)
}

fn is_digits(text: Str) -> Bool { text.bytes.all(byte => byte.is_digit()) }

fn is_within_limits(question: Question, amount: Int) -> Bool {
  (question.min else amount) <= amount <= (question.max else amount)
}

// Returns the answer that was typed, or none if the question doesn't accept it. A file's path
// isn't an answer until the file has been copied.
pub fn parse(question: Question, typed: [u8]) -> Value? {
  claim if result is some(value) { is_valid_answer(question, value) }

  // A secret text is what was typed, less the carriage return of a CR LF.
  claim if question.is_secret and question.kind is :text and result is some(:text(secret)) {
    typed == secret.bytes or typed == secret.bytes + ['\r']
  }

  // If a number could be read as part of any choice, a choice is picked only by typing its name.
  claim if result is some(:choice(picked)) and shows_a_digit(question) {
    typed.utf8() is some(name) and unicode.name_key(picked) == unicode.name_key(unicode.trim(name))
  }

  line = try typed.utf8()
  trimmed = unicode.trim(line)
  text = if question.is_secret and question.kind is :text {
    line.trim_suffix("\r")
  } else {
    trimmed
  }

  value = if trimmed.is_empty() { Value.skipped } else { try parse_by_kind(question, text) }
  if accepts(question, value) { value } else { none }
}

fn parse_by_kind(question: Question, text: Str) -> Value? {
  match question.kind {
    :text | :digits => :text(text)
    :number => :number(try text.to_int())
    :date => :date(try time.Date.parse(text))
    :yes_no => :yes_no(try parse_yes_no(text))
    :choice => :choice(try parse_choice(question, text))
    :file => none
  }
}

pub fn parse_yes_no(text: Str) -> Bool? {
  claim (result == true) == (text.lower_ascii() is "y" | "yes")

  match text.lower_ascii() {
    "y" | "yes" => true
    "n" | "no" => false
    else => none
  }
}

fn parse_choice(question: Question, text: Str) -> Text? {
  if has_numbered_choices(question) and text.to_int() is some(number) and number >= 1 {
    return Text(try question.choices.get(number - 1))
  }

  key = unicode.name_key(text)
  Text(try question.choices.first_where(choice => unicode.name_key(choice) == key))
}

// Choices can be picked by position, unless that could be confused with one such as £5 or Under 2.
fn has_numbered_choices(question: Question) -> Bool {
  not question.choices.any(choice => choice.bytes.any(byte => byte.is_digit()))
}

// Says what the question accepts, as in "a whole number, at least 0".
pub fn hint(question: Question, earlier: Value? = none) -> Text {
  kind = match question.kind {
    :text => "text{describe_limits(question, " characters")}"
    :digits => "digits{describe_limits(question, " of them")}"
    :number => "a whole number{describe_limits(question, "")}"
    :date => "a date, as YYYY-MM-DD"
    :yes_no => "yes or no"
    :choice => describe_choices(question)
    :file => "the path of a file that isn't empty{describe_limits(question, " bytes")}"
  }

  keep = if earlier is some(value) and can_keep(question, value) { "; Enter to keep" } else { "" }
  skip_key = if earlier is none { "Enter" } else { "-" }
  if question.is_optional { "{kind}{keep}; {skip_key} to skip" } else { "{kind}{keep}" }
}

fn describe_limits(question: Question, unit: Str) -> Text {
  match (question.min, question.max) {
    (some(least), some(most)) if least == most => ", {least}{unit}"
    (some(least), some(most)) => ", {least} to {most}{unit}"
    (some(least), none) => ", at least {least}{unit}"
    (none, some(most)) => ", at most {most}{unit}"
    (none, none) => ""
  }
}

fn describe_choices(question: Question) -> Text {
  if not has_numbered_choices(question) { return question.options().join(" / ") }

  var numbered = List<Text>()
  for at, choice in question.choices { numbered.push("{at + 1} {choice}") }
  numbered.join(" / ")
}

// The rest defines the terms that the claims use. It follows README.md's table of fields, and calls
// none of the code above, so that a slip there can't change the claims too.

pub spec fn is_valid_answer(question: Question, value: Value) -> Bool {
  if value is :skipped { return question.is_optional }

  match question.kind {
    :text => value is :text(text) and is_valid_text(question, text)
    :digits => {
      value is :text(text)
        and is_valid_text(question, text)
        and every byte in text.bytes { '0' <= byte <= '9' }
    }
    :number => value is :number(number) and meets_limits(question, number)
    :date => value is :date(_)
    :yes_no => value is :yes_no(_)
    :choice => value is :choice(choice) and any offered in question.choices { offered == choice }
    :file => value is :file(file) and file.size >= 1 and meets_limits(question, file.size)
  }
}

spec fn shows_a_digit(question: Question) -> Bool {
  any choice in question.choices {
    any byte in choice.bytes { '0' <= byte <= '9' }
  }
}

spec fn is_valid_text(question: Question, text: Str) -> Bool {
  not text.is_blank()
    and (every char in text.chars { not char.is_unsafe_to_print() })
    and meets_limits(question, text.char_count())
}

spec fn meets_limits(question: Question, amount: Int) -> Bool {
  (if question.min is some(least) { amount >= least })
    and (if question.max is some(most) { amount <= most })
}
