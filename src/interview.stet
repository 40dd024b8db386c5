// Asks the questions whose answers go in the draft, and saves each answer before going on.
import ./answer { Value }
import ./assessment { Need }
import ./dialog { say }
import ./draft { Draft, may_save }
import ./question { Question }
import ./workspace { Workspace }

pub fn ask_what_is_needed(workspace: Workspace, edit draft: Draft) {
  while assessment.next_question(draft, Clock.now()) is some((question, need)) {
    ask(workspace, edit draft, question, remark_on(need))
  }
}

pub table Unchangeable | message: Str {
  unknown              | "the form has no question with that id"
  secret               | "that answer is secret, so it's asked only when you submit"
  off_branch           | "that question doesn't apply to your answers so far"
}

pub fn ask_again(workspace: Workspace, edit draft: Draft, id: Str) {
  question = draft.form.find(id) else fail Unchangeable.unknown
  if question.is_secret { fail Unchangeable.secret }
  if not assessment.assess(draft, Clock.now()).applies(question) { fail Unchangeable.off_branch }
  ask(workspace, edit draft, question, "Press Ctrl-D to keep your answer.")
}

table remark_on(need: Need) -> Str {
  :unanswered => ""
  :changed    => "This question has changed."
  :expired    => "Your answer to this has expired."
}

fn ask(workspace: Workspace, edit draft: Draft, question: Question, remark: Str) {
  proved require not question.is_secret and may_save(draft.form, question.id)

  say("\n{question.wording} ({answer.hint(question)})")
  if draft.answers.get(question.id) is some(earlier) {
    say("{remark} You had said: {earlier.value.describe()}")
  }

  value = read_value(question)
  draft.record(question, value, Clock.now())
  workspace.save(draft)
}

fn read_value(question: Question) -> Value {
  loop {
    if answer.parse(question, dialog.read_line()) is some(value) { return value }
    say("Please give {answer.hint(question)}.")
  }
}
