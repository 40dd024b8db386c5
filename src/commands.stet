// What each command does.
import io
import ./dialog { say }
import ./form { Form }
import ./interview
import ./overview
import ./workspace { Refusal }

pub fn check(form: Form) {
  io.write_stdout("{form.title}: {form.questions.size.with_noun("question", "questions")}\n")
}

pub fn fill(form: Form, folder: Path) {
  opened = workspace.open_or_create(folder)
  var draft = opened.resume(form)
  say("{form.title}\nEach answer is saved as you go. Press Ctrl-D to stop for now.")
  interview.ask_what_is_needed(opened, edit draft)
  say("\nYour draft is complete, and ready to submit.")
}

pub fn change(form: Form, folder: Path, id: Str) {
  opened = workspace.open(folder)
  var draft = opened.resume(form)
  interview.ask_again(opened, edit draft, id)
  interview.ask_what_is_needed(opened, edit draft)
  say("\nYour draft is complete, and ready to submit.")
}

pub fn status(form: Form, folder: Path) {
  opened = workspace.open(folder)
  draft = opened.read_draft(form) else fail Refusal.no_application
  io.write_stdout(overview.describe(draft, Clock.now()))
}
