// Says which of a group's entries apply, in README.md's terms, and proves that a submission has
// just those. Only claims use this. It calls none of the code that lays a group out.
import ./answer { Answer, Value, is_valid_answer }
import ./assessment { all_met, amount, answer_to, is_on_branch, meets }
import ./draft { Draft }
import ./form { Form }
import ./group { Group }
import ./question { Name, Question, entry_name, member_name }
import ./submission { Submission }

// An entry applies only if every step up to it has been taken, so those that apply have no gaps.
pub spec fn is_taken(group: Group, number: Int, answers: Map<Text, Answer>) -> Bool {
  1 <= number <= group.max
    and all_met(group.conditions, answers)
    and every step in 1..=number { goes_on_to(group, step, answers) }
}

spec fn goes_on_to(group: Group, number: Int, answers: Map<Text, Answer>) -> Bool {
  if has_opening(group, number) {
    answer_to(answers, entry_name(group.id, number)) is some(answer)
      and answer.value is :yes_no(true)
  } else {
    is_total_short(group, number, answers)
  }
}

pub spec fn has_opening(group: Group, number: Int) -> Bool {
  group.wording is not none and number > (group.min else 0)
}

// If the group has a total, the entry before this one has its number, and hasn't reached it.
spec fn is_total_short(group: Group, number: Int, answers: Map<Text, Answer>) -> Bool {
  if group.until is some(until) and number > 1 {
    answer_to(answers, member_name(group.id, number - 1, until.question)) is some(answer)
      and answer.value is :number(_)
      and total_before(group.id, number, until.question, answers) < until.at_least
  }
}

pub spec fn total_before(group: Str, number: Int, id: Str, answers: Map<Text, Answer>) -> Int {
  range_list(1, number).sum(earlier => amount(answers, member_name(group, earlier, id)))
}

// A member's own conditions hold, with each id of its group read as this entry's answer.
spec fn meets_own(group: Group, number: Int, member: Question, answers: Map<Text, Answer>) -> Bool {
  every condition in member.conditions {
    answer_to(answers, name_in(group, number, condition.question)) is some(answer)
      and meets(answer.value, condition, answers)
  }
}

pub spec fn name_in(group: Group, number: Int, id: Str) -> [u8] {
  if any member in group.members { member.id == id } {
    member_name(group.id, number, id)
  } else {
    id.bytes
  }
}

// A submission has all that's asked in the entries that apply, and nothing of the others.
pub proof fn has_its_entries(submission: Submission, group: Group, number: Int, member: Question) {
  require submission.form.items.has(:group(group))
  require 1 <= number <= group.max and group.members.has(member)

  spec answers = submission.answers
  spec name = member_name(group.id, number, member.id)
  spec is_asked = is_taken(group, number, answers) and meets_own(group, number, member, answers)
  claim (answer_to(answers, name) is not none) == (is_asked and not member.is_secret)
  claim submission.secret_questions().any(question => question.id == name)
    == (is_asked and member.is_secret)

  looks_back_far_enough(submission.form, group, number, answers)
}

// It has an entry's yes or no just when the entry before it applies, if there is one.
pub proof fn has_its_openings(submission: Submission, group: Group, number: Int) {
  require submission.form.items.has(:group(group))
  require 1 <= number <= group.max and has_opening(group, number)

  spec answers = submission.answers
  claim (answer_to(answers, entry_name(group.id, number)) is not none)
    == if number == 1 {
      all_met(group.conditions, answers)
    } else {
      is_taken(group, number - 1, answers)
    }

  if number > 1 {
    looks_back_far_enough(submission.form, group, number - 1, answers)
  }
}

pub proof fn has_no_entry_secrets(draft: Draft, group: Group, number: Int, member: Question) {
  require draft.form.items.has(:group(group))
  require 1 <= number <= group.max and group.members.has(member) and member.is_secret
  claim answer_to(draft.answers, member_name(group.id, number, member.id)) is none
}

// The rest says what it is for a group to be laid out rightly.

pub spec fn is_laid_out(group: Group, questions: [Question]) -> Bool {
  is_well_formed(group) and every number in 1..=group.max { has_entry(questions, group, number) }
}

spec fn is_well_formed(group: Group) -> Bool {
  if group.until is some(until) {
    group.wording is none and any member in group.members { member.id == until.question }
  } else {
    (group.min else 0) >= 0
  }
}

pub spec fn has_entry(questions: [Question], group: Group, number: Int) -> Bool {
  (if has_opening(group, number) {
    any question in questions { is_opening(question, group, number) }
  })
    and every member in group.members {
      any question in questions { is_copy(question, group, number, member) }
    }
}

pub spec fn is_opening(question: Question, group: Group, number: Int) -> Bool {
  opaque
  question.id == entry_name(group.id, number)
    and is_at(question, group, number, none)
    and question.wording == group.wording
    and question.kind is :yes_no
    and not question.is_optional
    and not question.is_secret
    and every answers: Map<Text, Answer> {
      is_on_branch(question, answers) == is_reached(group, number - 1, answers)
    }
}

pub spec fn is_copy(question: Question, group: Group, number: Int, member: Question) -> Bool {
  opaque
  question.id == member_name(group.id, number, member.id)
    and is_at(question, group, number, member.id)
    and question == Question {
      ..member,
      id: question.id,
      conditions: question.conditions,
      place: question.place,
    }
    and every answers: Map<Text, Answer> {
      is_on_branch(question, answers)
        == (is_reached(group, number, answers) and meets_own(group, number, member, answers))
    }
}

pub spec fn is_in_entry(question: Question, group: Group, number: Int) -> Bool {
  (has_opening(group, number) and is_opening(question, group, number))
    or any member in group.members { is_copy(question, group, number, member) }
}

spec fn is_at(question: Question, group: Group, number: Int, member: Name?) -> Bool {
  question.place is some(place)
    and place.group == group.id
    and place.number == number
    and place.member == member
}

// This is what the program tests, which is only the last step up to an entry.
pub spec fn is_reached(group: Group, number: Int, answers: Map<Text, Answer>) -> Bool {
  all_met(group.conditions, answers)
    and if has_opening(group, number) {
      answer_to(answers, entry_name(group.id, number)) is some(answer)
        and passes_for_yes(answer.value)
    } else {
      is_total_short(group, number, answers)
    }
}

// All the values that meet `"is": ["yes"]`, which has no range to rule a number out. An entry's yes
// or no accepts only the first, but claims about `is_reached` cover answers of the wrong type too.
spec fn passes_for_yes(value: Value) -> Bool {
  value is :yes_no(true) | :choice("yes") | :number(_)
}

// Each answer fits a question that the answers themselves lead to.
pub spec fn is_one_branch(form: Form, answers: Map<Text, Answer>) -> Bool {
  every question in form.questions {
    if answers.get(question.id) is some(answer) {
      is_on_branch(question, answers) and is_valid_answer(question, answer.value)
    }
  }
}

pub proof fn looks_back_far_enough(
  form: Form,
  group: Group,
  number: Int,
  answers: Map<Text, Answer>,
) {
  require form.items.has(:group(group)) and is_one_branch(form, answers)
  require 1 <= number <= group.max
  claim is_reached(group, number, answers) == is_taken(group, number, answers)

  if number > 1 { looks_back_far_enough(form, group, number - 1, answers) }
}
