// Describes a draft for the customer, with a line for each question.
import printf
import ./assessment { Assessment, Need, assess, holds, need_for }
import ./draft { Draft }
import ./question { Question }

pub fn describe(draft: Draft, now: Moment) -> Text {
  assessment = assess(draft, now)
  var lines = "{draft.form.title}\n", abandoned = Set<Text>()
  for question in draft.form.questions {
    standing = if is_ruled_out(question, assessment, abandoned) {
      abandoned.add(question.id)
      if not draft.answers.has(question.id) { continue }
      "(no longer applies, and won't be submitted)"
    } else {
      describe_standing(draft, question, assessment, now)
    }

    lines.add("  {question.id}: {printf.replace_control_chars(standing)}\n")
  }

  lines
}

// A question that doesn't apply may be off the branch, or may only be waiting for an earlier
// answer.
fn is_ruled_out(question: Question, assessment: Assessment, abandoned: Set<Text>) -> Bool {
  question.conditions.any(condition => {
    abandoned.has(condition.question)
      or (assessment.in_force.get(condition.question) is some(answer)
        and not holds(condition, answer.value))
  })
}

fn describe_standing(
  draft: Draft,
  question: Question,
  assessment: Assessment,
  now: Moment,
) -> Text {
  if assessment.in_force.get(question.id) is some(answer) { return answer.value.describe() }
  if not assessment.applies(question) { return "(depends on an earlier answer)" }
  if question.is_secret { return "(secret, asked when you submit)" }
  describe_need(
    need_for(draft, question, now) else panic("an answer that's not needed is in force")
  )
}

table describe_need(need: Need) -> Str {
  :unanswered => "(needed)"
  :changed    => "(needed again: the question has changed)"
  :expired    => "(needed again: the answer has expired)"
}
