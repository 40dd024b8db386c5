// Describes a draft for the customer, with a line for each question.
import ./answer { Answer }
import ./assessment { Need, answers_in_force, applies, entry_applies, holds, need_for }
import ./draft { Draft }
import ./form { Form }
import ./question { Question }

pub fn describe(draft: Draft, now: Moment) -> Text {
  in_force = answers_in_force(draft, now)
  var lines = "{draft.form.title}\n", abandoned = Set<Text>()
  for question in draft.form.questions {
    standing = if is_ruled_out(question, in_force, abandoned) {
      abandoned.add(question.id)
      if not draft.answers.has(question.id) { continue }
      "(no longer applies, and won't be submitted)"
    } else {
      if not draft.answers.has(question.id) and is_unreached(draft.form, question, in_force) {
        continue
      }

      describe_standing(draft, question, in_force, now)
    }

    lines.add("  {question.id}: {standing}\n")
  }

  lines
}

// A question that doesn't apply may be off the branch, or may only be waiting for an earlier
// answer.
fn is_ruled_out(question: Question, in_force: Map<Text, Answer>, abandoned: Set<Text>) -> Bool {
  question.conditions.any(condition => {
    abandoned.has(condition.question)
      or (in_force.get(condition.question) is some(answer)
        and not holds(condition, answer.value, in_force))
  })
}

// A group has room for many entries, so the blanks of those that don't apply yet aren't listed. An
// entry's yes or no applies before the entry does.
fn is_unreached(form: Form, question: Question, in_force: Map<Text, Answer>) -> Bool {
  place = question.place else return false
  group = form.find_group(place.group) else panic("a place is in one of the form's groups")
  not applies(question, in_force) and not entry_applies(group, place.number, in_force)
}

fn describe_standing(
  draft: Draft,
  question: Question,
  in_force: Map<Text, Answer>,
  now: Moment,
) -> Text {
  if in_force.get(question.id) is some(answer) { return answer.value.describe() }
  if not applies(question, in_force) { return "(depends on an earlier answer)" }
  if question.is_secret { return "(secret, asked when you submit)" }
  describe_need(
    need_for(draft, question, now) else panic("an answer that's not needed is in force")
  )
}

table describe_need(need: Need) -> Str {
  :unanswered => "(needed)"
  :changed    => "(needed again: the question has changed)"
  :expired    => "(needed again: the answer has expired)"
}
