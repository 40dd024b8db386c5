// Asks the questions whose answers go in the draft, and saves each answer before going on.
import file_details
import system
import unicode
import ./answer { Value, is_valid_answer }
import ./assessment { Need, answers_in_force, is_current, is_needed }
import ./dialog { say }
import ./draft { Draft, may_save }
import ./keyboard
import ./question { Question }
import ./workspace { Workspace }

// What comes before the questions that are needed: a welcome, or one question to answer again.
pub type Start = welcome | question(id: Str)

pub fn conduct(workspace: Workspace, edit draft: Draft, start: Start) {
  // One hold covers every question, or Linux could cut a paste that arrives between two of them.
  claim keyboard.hold.calls.size <= 1

  _hold = keyboard.hold()
  match start {
    :welcome =>
      say("{draft.form.title}\nEach answer is saved as you go. Press Ctrl-D to stop for now.")
    :question(id) => ask_again(workspace, edit draft, id)
  }

  ask_what_is_needed(workspace, edit draft)
  say("\nYour draft is complete, and ready to submit.")
}

fn ask_what_is_needed(workspace: Workspace, edit draft: Draft) {
  // It asks only what's needed at that moment, and ends only when nothing is.
  claim before ask(_, current, question, _) {
    last Clock.now returned now
      and is_needed(current, question, answers_in_force(current, now), now)
  }

  claim if succeeds {
    last Clock.now returned now and every question in draft.form.questions {
      not is_needed(draft, question, answers_in_force(draft, now), now)
    }
  }

  while assessment.next_question(draft, Clock.now()) is some((question, need)) {
    ask(workspace, edit draft, question, remark_on(need))
  }
}

pub table Unchangeable | message: Str {
  unknown              | "the form has no question with that id"
  secret               | "that answer is secret, so it's asked only when you submit"
  off_branch           | "that question doesn't apply to your answers so far"
}

fn ask_again(workspace: Workspace, edit draft: Draft, id: Str) {
  question = draft.form.find(id) else fail Unchangeable.unknown
  if question.is_secret { fail Unchangeable.secret }
  in_force = answers_in_force(draft, Clock.now())
  if not assessment.applies(question, in_force) { fail Unchangeable.off_branch }
  ask(workspace, edit draft, question, "Press Ctrl-D to keep your answer.")
}

table remark_on(need: Need) -> Str {
  :unanswered => ""
  :changed    => "This question has changed."
  :expired    => "Your answer to this has expired."
}

fn ask(workspace: Workspace, edit draft: Draft, question: Question, remark: Str) {
  proved require not question.is_secret and may_save(draft.form, question.id)

  // The draft was saved with the new answer in it.
  claim if succeeds {
    last Workspace.save(_, saved) returned _ and identical(saved, draft)
  }

  claim if succeeds {
    last read_value returned given and draft.answers.get(question.id)?.value == given
  }

  // The new answer counts, so the customer isn't asked for it again at once.
  claim if succeeds {
    last Clock.now returned now
      and draft.answers.get(question.id) is some(given)
      and is_current(question, given, now)
  }

  // Enter never erases the earlier answer.
  claim if succeeds and (old draft).answers.get(question.id) is some(had) {
    last dialog.read_line returned typed
      and draft.answers.get(question.id) is some(given)
      and may_replace(had.value, given.value, typed)
  }

  // The answer that Enter would keep is the one that's been described.
  claim before dialog.read_line() {
    if (old draft).answers.get(question.id) is some(had) {
      last Value.describe(had.value) returned _
    }
  }

  // The answer's days start when it's given or kept, and nothing is saved before then.
  claim if succeeds {
    last Clock.now returned now and draft.answers.get(question.id)?.given == now
  }

  claim before Clock.now() { read_value returned _ }
  claim before Workspace.save(_, _) { read_value returned _ }

  // No other answer is lost or changed, even if this fails.
  claim every id: Text {
    id == question.id or draft.answers.get(id) == (old draft).answers.get(id)
  }

  earlier = draft.answers.get(question.id)?.value
  say(dialog.heading(question, earlier))
  if earlier is some(shown) { say("{remark} You had said: {shown.describe()}") }

  value = read_value(workspace, question, earlier)
  draft.record(question, value, Clock.now())
  workspace.save(draft)
}

fn read_value(workspace: Workspace, question: Question, earlier: Value?) -> Value {
  claim if succeeds { is_valid_answer(question, result) }

  claim if succeeds and earlier is some(had) {
    last dialog.read_line returned typed and may_replace(had, result, typed)
  }

  // Enter is never refused if the question still accepts the earlier answer, unless that's a file.
  claim before dialog.read_line() {
    if earlier is some(had) and had is not :file(_) and is_valid_answer(question, had) {
      every dialog.read_line() returned typed { not is_enter(typed) }
    }
  }

  loop {
    typed = dialog.read_line()
    if interpret(workspace, question, earlier, typed) is some(accepted) { return accepted }
    say(dialog.correction(question, earlier))
  }
}

// Returns the answer that a line stands for, or none if the customer has to try again.
fn interpret(workspace: Workspace, question: Question, earlier: Value?, typed: [u8]) -> Value? {
  if earlier is some(shown) and typed.utf8() is some(line) {
    trimmed = unicode.trim(line)
    if trimmed.is_empty() {
      return if answer.can_keep(question, shown) { shown } else { none }
    }

    if trimmed == "-" and question.is_optional { return :skipped }
  }

  answer.parse(question, typed) else attach(workspace, question, typed)
}

// Copies the named file into the draft, or returns none if the question doesn't accept it.
fn attach(workspace: Workspace, question: Question, typed: [u8]) -> Value? {
  path = system.decode_file_name(typed.trim())
  if question.kind is not :file or path.is_empty() { return none }

  source = file_details.open_regular_file(customers_path(path)) catch e {
    say(e.unquoted())
    return none
  }

  // The size that a file reports can spare a copy, but only the copy's own size can be trusted.
  if not answer.accepts_file(question, source.size()) { return none }
  (before_slash, after_slash) = path.cut_last('/')
  name = after_slash else before_slash
  value = Value.file(keyboard.let_interrupt(() => workspace.store_attachment(source, name)))
  if answer.accepts(question, value) { value } else { none }
}

// Customers may attach any file that they can read. No shell is there to expand ~ for them.
fn customers_path(typed: Str) -> Path {
  if typed.strip_prefix("~/") is some(rest) and Env.get("HOME") is some(home) {
    return system.any_path("{home}/{rest}")
  }

  system.any_path(typed)
}

// The rest defines the terms that the claims use.

// Enter gives only the earlier answer, and never an attachment. Only a dash clears an answer.
spec fn may_replace(earlier: Value, given: Value, typed: [u8]) -> Bool {
  if is_enter(typed) {
    given == earlier and earlier is not :file(_)
  } else {
    given is not :skipped or is_dash(typed)
  }
}

spec fn is_enter(typed: [u8]) -> Bool { typed.utf8() is some(line) and unicode.trim(line) == "" }
spec fn is_dash(typed: [u8]) -> Bool { typed.utf8() is some(line) and unicode.trim(line) == "-" }
