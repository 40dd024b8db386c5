// The command line, and how each failure is reported.
import cli
import file_details
import io
import keys
import system
import terminal
import unix { ProcessControl }
import ./commands
import ./dialog
import ./draft
import ./form { Form }
import ./interview
import ./keyboard
import ./removal
import ./sealed
import ./secrets
import ./workspace

// Secrets are in memory only by way of these two, whose claims say how they're protected.
claim never uses keys except [secrets.ask, secrets.reveal_all]
claim never uses terminal.read_secret except [secrets.ask]
claim never uses ProcessControl.set_resource_limit except [secrets.keep_memory_off_disk]

// A secret is read only while something is ready to turn the echo off again.
claim before terminal.read_secret(_, _) inside keyboard.keep_hidden { true }

// Any other line is read by one of these two, once it has taken hold of the keyboard.
claim before dialog.read_line() inside interview.conduct, dialog.confirm {
  keyboard.hold returned _
}

// Nothing is submitted without the confirmation that this one claims.
claim never uses workspace.Workspace.submit except [commands.review_and_submit]

// The draft is removed only by way of these two, which claim that it has been submitted.
claim never uses workspace.Workspace.remove_draft except [
  workspace.Workspace.remove_leftovers_of_submit,
  workspace.Workspace.submit,
]

// A name can come to mean another folder at any moment. So a run opens one folder to change, and
// changes nothing except through that.
claim before io.Folder.open_to_edit(_) { not io.Folder.open_to_edit called }
claim before io.make_folders(_, _) { not io.Folder.open_to_edit called }

claim never uses files except [
  files.read,
  io.make_folders,
  io.Folder.open_to_edit,
  io.Folder.lock,
  io.Folder.make_folders,
  io.Folder.save,
  io.Folder.save_with,
  io.Folder.rename,
  io.Folder.rename_new,
  io.Folder.remove_tree,
  io.Folder.sync,
  io.Folder.sync_tree,
  file_details.set_metadata,
]

// Nothing is asked, and the draft isn't touched, until it's known to open with the form that's
// given.
claim before workspace.Workspace.save(_, _) { has_read_draft() }
claim before workspace.Workspace.store_attachment(_, _, _) { has_read_draft() }
claim before workspace.Workspace.submit(_, _, _) { has_read_draft() }
claim before workspace.Workspace.remove_temporaries(_) { has_read_draft() }
claim before dialog.read_line() { has_read_draft() }
claim before secrets.ask(_, _) { has_read_draft() }

spec fn has_read_draft() -> Bool { workspace.Workspace.read_draft returned _ }

// A run never waits for another, and never shares its lock.
claim before io.Folder.lock(_, wait, is_shared) { wait == 0s and not is_shared }

// Fills in a branching application form, over as many visits as it takes.
data Options { command: Command }

type Command =
  | fill(form: cli.File, folder: cli.File)  // start an application, or pick it up again
  | change(form: cli.File, folder: cli.File, question: Text)  // answer one question again
  | remove(form: cli.File, folder: cli.File, entry: Text)  // remove one entry, such as jobs.2
  | status(form: cli.File, folder: cli.File)  // show the answers, and what's still needed
  | submit(form: cli.File, folder: cli.File)  // ask the secrets, seal it and print the receipt
  | verify(sealed: cli.File)  // check a sealed folder, and print its receipt
  | reveal_secrets(sealed: cli.File)  // for the bank: print a sealed folder's secret answers
  | check(form: cli.File)  // look for mistakes in a form's definition

Options is cli.Cli { command as "COMMAND" }

fn load_form(file: cli.File) -> Form { form.parse(io.read(file.path())) }

fn run(command: Command) {
  match command {
    :fill(file, folder) => commands.fill(load_form(file), folder.path())
    :change(file, folder, id) => commands.change(load_form(file), folder.path(), id)
    :remove(file, folder, name) => commands.remove(load_form(file), folder.path(), name)
    :status(file, folder) => commands.status(load_form(file), folder.path())
    :submit(file, folder) => commands.submit(load_form(file), folder.path())
    :verify(folder) => commands.verify(folder.path())
    :reveal_secrets(folder) => commands.reveal_secrets(folder.path())
    :check(file) => commands.check(load_form(file))
  }
}

fn report(exit_code: u8, message: Str) -> u8 {
  io.report(exit_code, "pickup: {system.unquoted_line(message)}")
}

fn main() -> u8 {
  system.private_file_modes()
  options = cli.read<Options>("pickup") catch e { return cli.report(e) }
  run(options.command) catch failure {
    return match failure {
      form.Invalid(invalid) => report(2, "the form is invalid: {invalid.message()}")
      draft.Unusable(unusable) => report(1, unusable.message())
      workspace.Refusal(refusal) => report(1, refusal.message)
      workspace.OtherForm(other) => report(1, other.message())
      interview.Unchangeable(reason) => report(1, reason.message)
      removal.Unremovable(reason) => report(1, reason.message)
      commands.UncertainRemoval(uncertain) => report(1, uncertain.message())
      dialog.Stopped(_) => report(3, "stopped. Your draft is saved, so pick it up when you like.")
      commands.Incomplete(_) => report(3, "some answers are needed first, so run fill")
      sealed.Broken(broken) => report(1, broken.message())
      sealed.DamagedAttachment(damaged) => report(1, damaged.message())
      secrets.Problem(problem) => report(1, problem.message)
      keys.CheckError(error) => report(1, "the key couldn't be used: {error}")
      system.FsError(_) | terminal.NoTerminal(_) =>
        report(1, "the secret couldn't be read from the terminal")
      io.Error(error) => report(1, error.unquoted())
    }
  }

  0
}
