// What each command does.
import io
import ./dialog { Stopped, say }
import ./draft { Draft }
import ./form { Form }
import ./interview
import ./keyboard
import ./overview
import ./removal
import ./sealed
import ./secrets
import ./submission { Submission }
import ./workspace { Refusal, Workspace }

pub data Incomplete {}

// A save can fail after it has taken effect, and the entry's name is then the next entry's.
pub data UncertainRemoval { cause: io.Error }

pub fn UncertainRemoval.message(self) -> Text {
  "{@cause.unquoted()}. The entry may have been removed, so look at status before you try again"
}

pub fn check(form: Form) {
  io.write_stdout("{form.title}: {form.items.size.with_noun("question", "questions")}\n")
}

pub fn fill(form: Form, folder: Path) {
  // It asks what's needed, and nothing else.
  claim never uses Stdin except [interview.ask_what_is_needed, interview.ask_again]
  claim interview.ask_again never called
  claim if succeeds { interview.ask_what_is_needed returned _ }

  opened = workspace.open_or_create(folder)
  var draft = opened.resume(form)
  interview.conduct(opened, edit draft, :welcome)
}

pub fn change(form: Form, folder: Path, id: Str) {
  opened = workspace.open(folder)
  var draft = opened.resume(form)
  interview.conduct(opened, edit draft, :question(id))
}

pub fn remove(form: Form, folder: Path, name: Str) {
  claim never uses Stdin
  claim never uses Stdout

  // Once the draft is open, all that's saved is that draft without the whole of the named entry.
  claim before Workspace.save(_, saved) {
    if Workspace.resume returned _ { is_removal(saved, name) }
  }

  claim if succeeds {
    last Workspace.save(_, saved) returned _ and is_removal(saved, name)
  }

  opened = workspace.open(folder)
  draft = opened.resume(form)
  entry = removal.choose_entry(draft, name, Clock.now())
  opened.save(draft.without_entry(entry)) catch cause { fail UncertainRemoval { cause } }
  say("Removed {name}. Any later entries have moved down one number.")
}

spec fn is_removal(saved: Draft, name: Str) -> Bool {
  last Workspace.resume returned draft
    and last Clock.now returned now
    and removal.choose_entry(draft, name, now) returns entry
    and identical(saved, draft.without_entry(entry))
}

pub fn status(form: Form, folder: Path) {
  // A look at the draft with a later edition of the form mustn't drop an answer, or raise the
  // draft's edition.
  claim never uses Workspace.save

  // What it reports is this form's draft, or this form's submission.
  claim never uses Stdout except [io.write_stdout]
  claim before io.write_stdout(_) {
    (last Workspace.read_draft returned found and found?.form.id == form.id)
      or (last sealed.verify returned contents and contents.application.form == form.id)
  }

  opened = workspace.open(folder)
  if opened.is_submitted() {
    reference = opened.read_submission(form).application.reference
    return io.write_stdout("Submitted, with reference {reference}\n")
  }

  draft = opened.read_draft(form) else fail Refusal.no_application
  io.write_stdout(overview.describe(draft, Clock.now()))
}

// Running this again only prints the same receipt, so it's always safe after a kill.
pub fn submit(form: Form, folder: Path) {
  // The run that reads secrets records no answers. If it asked a question that had just expired, a
  // secret that was piped in or typed ahead could be taken as the answer and saved.
  claim never uses Draft.record

  // All that it prints as a result is the receipt of an intact submission of this form.
  // dialog.read_hidden_line and keyboard.echo claim that their own writes go only to a terminal.
  claim never uses Stdout except [io.write_stdout, dialog.read_hidden_line, keyboard.echo]
  claim before io.write_stdout(printed) {
    last sealed.verify returned contents
      and contents.application.form == form.id
      and printed == contents.receipt.bytes
  }

  opened = workspace.open(folder)
  was_submitted = opened.is_submitted()
  if not was_submitted { review_and_submit(opened, opened.resume(form)) }

  receipt = opened.read_submission(form).receipt
  if was_submitted { say("This application has already been submitted.") }
  io.write_stdout(receipt)
}

fn review_and_submit(opened: Workspace, draft: Draft) {
  claim before Workspace.submit(_, _, _) { last dialog.confirm returned true }

  // What's submitted is this draft, as it stands by the clock after the customer's yes.
  claim before Workspace.submit(_, submitted, _) {
    last Clock.now returned now and identical(Submission.of(draft, now), submitted)
  }

  claim before Workspace.submit(_, _, _) {
    after dialog.confirm returned _ { Clock.now called }
  }

  claim if succeeds { Workspace.submit returned _ }

  now = Clock.now()
  say(overview.describe(draft, now).trim_end())
  reviewed = Submission.of(draft, now) else fail Incomplete {}
  questions = reviewed.secret_questions()
  encrypted = if questions.is_empty() { none } else { secrets.ask(questions, draft.reference) }
  if not dialog.confirm("Submit this application?") { fail Stopped {} }

  // An answer may have expired while the customer was deciding.
  confirmed = Submission.of(draft, Clock.now()) else fail Incomplete {}
  opened.submit(confirmed, encrypted)
}

pub fn verify(path: Path) {
  io.write_stdout(sealed.verify(io.Folder.open_to_read(path)).receipt)
}

pub fn reveal_secrets(path: Path) {
  sealed_folder = io.Folder.open_to_read(path)
  application = sealed.verify(sealed_folder).application
  if application.secret_questions.is_empty() { return }
  io.write_stdout(secrets.reveal_all(sealed.read_ciphertext(sealed_folder), application.reference))
}
