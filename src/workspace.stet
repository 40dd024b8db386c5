// The folder that holds one application. Only one run can have it open.
//
//     .pickup               marks the folder as this program's
//     draft/answers.json    replaced whole at each answer
//     draft/attachments/    copies of the attached files, each named by its digest
//     sealing/              a submission that's being written, and doesn't count yet
//     submitted/            the sealed folder
//
// The application is submitted at the instant that sealing/ is renamed to submitted/. Each run
// begins by removing the side that lost, in case the last run was killed before it could.
import file_changes
import file_details
import io
import uuid
import ./answer { Attachment }
import ./digest { Digest }
import ./draft { Draft }
import ./form { Form }
import ./sealed
import ./secrets { Encrypted }
import ./submission { Submission }

pub type Workspace { path: Path, lock: io.Lock }

pub table Refusal | message: Str {
  no_application  | "no application has been started in that folder"
  not_ours        | "that folder has other files in it, so choose a new or empty one"
  in_use          | "the application is open in another run"
  submitted       | "the application has already been submitted"
  in_the_way      | "\"submitted\" isn't this draft's intact submission, so move it out of the folder"
}

pub data OtherForm { id: Text }

pub fn OtherForm.message(self) -> Text { "this application belongs to another form, {@id}" }

const marker = "This folder holds one application, and is managed by pickup."

pub fn open_or_create(path: Path) -> Workspace {
  io.make_folders(path)
  claim_and_lock(path)
}

pub fn open(path: Path) -> Workspace {
  if not io.exists("{path}/.pickup") { fail Refusal.no_application }
  claim_and_lock(path)
}

// The program removes files in its folder, so it mustn't adopt one that holds someone else's.
fn claim_and_lock(path: Path) -> Workspace {
  // Only the side that lost is removed.
  claim before Workspace.remove_draft(opened) {
    io.exists(opened.submitted_folder()) returned true and io.sync(path) returned _
  }

  // A draft's answers go only if an intact sealed folder has that draft's reference.
  claim before Workspace.remove_draft(opened) {
    io.read(opened.answers_file()) failed io.Error { reason: :missing, .. }
      or (last draft.decode_reference returned reference
        and last sealed.verify(folder) returned contents
        and folder == opened.submitted_folder()
        and contents.application.reference == reference)
  }

  // No receipt is given for a submission that a power cut could still undo.
  claim if succeeds {
    io.sync(path) returned _ or sealed.remove_unfinished returned _
  }

  lock = io.lock("{path}/", wait: 0s) catch io.Error { reason: :busy, .. } { fail Refusal.in_use }
  file_changes.claim_folder(path, ".pickup", marker) catch io.Error { reason: :not_empty, .. } {
    fail Refusal.not_ours
  }

  opened = Workspace { path, lock }
  if opened.is_submitted() {
    if opened.has_unsubmitted_draft() { fail Refusal.in_the_way }

    // A killed run may have renamed the folder without syncing.
    io.sync(path)
    opened.remove_draft()
  } else {
    sealed.remove_unfinished(opened.sealing_folder())
  }

  opened
}

fn Workspace.draft_folder(self) -> Path { "{@path}/draft" }
fn Workspace.answers_file(self) -> Path { "{@draft_folder()}/answers.json" }
fn Workspace.attachments_folder(self) -> Path { "{@draft_folder()}/attachments" }
fn Workspace.attachment_file(self, sha256: Digest) -> Path { "{@attachments_folder()}/{sha256}" }
fn Workspace.sealing_folder(self) -> Path { "{@path}/sealing" }
fn Workspace.submitted_folder(self) -> Path { "{@path}/submitted" }

pub fn Workspace.is_submitted(self) -> Bool { io.exists(@submitted_folder()) }

pub fn Workspace.read_submission(self, form: Form) -> sealed.Contents {
  contents = sealed.verify(@submitted_folder())
  if contents.application.form != form.id { fail OtherForm { id: contents.application.form } }
  contents
}

// The name alone shows nothing, since a shell's > or a copy can make something called submitted.
fn Workspace.has_unsubmitted_draft(self) -> Bool {
  saved = io.read(@answers_file()) catch io.Error { reason: :missing, .. } { return false }
  reference = draft.decode_reference(saved)
  contents = sealed.verify(@submitted_folder()) catch e {
    match e {
      sealed.Broken(_) => return true
      io.Error(error) => {
        if error.reason is :missing | :not_folder | :is_folder | :not_file { return true }
        fail error
      }
    }
  }

  contents.application.reference != reference
}

// Returns the draft as the form now allows it, or none if there isn't one. It saves nothing.
pub fn Workspace.read_draft(self, form: Form) -> Draft? {
  claim never uses files except [files.read]

  // Only a file that isn't there counts as no draft.
  claim if succeeds and result is none {
    io.read(@answers_file()) failed io.Error { reason: :missing, .. }
  }

  claim before draft.decode(current, source) {
    identical(current, form)
      and last io.read(path, _) returned contents
      and path == @answers_file()
      and source == contents
  }

  claim before Draft.forget(_, _) { last Workspace.is_intact returned false }

  // An answer is left out only if it's an attachment whose own copy is damaged.
  claim if succeeds and result is some(kept) {
    last draft.decode returned decoded and every id, answer in decoded.answers {
      kept.answers.get(id) == answer
        or (answer.value is :file(file) and Workspace.is_intact(_, file.sha256) returned false)
    }
  }

  saved = io.read(@answers_file()) catch io.Error { reason: :missing, .. } { return none }
  var found = draft.decode(form, saved)
  for id, answer in copy found.answers {
    if answer.value is :file(attachment) and not @is_intact(attachment.sha256) {
      Log.line("the file that was attached for {id} is missing or damaged")
      found.forget(id)
    }
  }

  found
}

fn Workspace.is_intact(self, sha256: Digest) -> Bool {
  file = @attachment_file(sha256)
  file_details.metadata(file, follow: false)?.kind == :file and digest.of_file(file) == sha256
}

// Resumes the draft, or begins one. It's saved at once, so that an answer that has become secret
// leaves the disk even if the customer answers nothing more.
pub fn Workspace.resume(self, form: Form) -> Draft {
  claim if succeeds {
    last Workspace.save(_, saved) returned _ and identical(saved, result)
  }

  claim if succeeds { identical(result.form, form) }

  // A new draft never takes the place of one that's there, or that couldn't be read.
  claim before Workspace.save(_, saved) {
    last Workspace.read_draft returned found and (found is none or identical(found, saved))
  }

  // A killed save may have left a temporary that holds such an answer.
  claim if succeeds { file_changes.remove_temps(@draft_folder()) returned _ }

  if @is_submitted() { fail Refusal.submitted }
  resumed = @read_draft(form) else Draft.new(form, uuid.v4(Random.bytes(16)))
  io.make_folders(@attachments_folder())
  _ = file_changes.remove_temps(@draft_folder())
  @save(resumed)

  // A killed run may have deleted a copy without syncing, and a power cut would bring it back.
  io.sync(@attachments_folder())
  resumed
}

// A file is stored before the answer that names it, and removed only after that answer has gone.
pub fn Workspace.save(self, changed: Draft) {
  claim never uses files except [files.read, io.save, Workspace.remove_copy]
  claim before io.save(path, contents, durable) {
    path == @answers_file() and contents == changed.encode().bytes and durable
  }

  claim if succeeds { io.save returned _ }
  claim before io.remove_tree(_, _) { io.save returned _ }

  // A copy stays for as long as an answer names it.
  claim before Workspace.remove_copy(_, name) {
    every _, answer in changed.answers {
      if answer.value is :file(file) { file.sha256 != name }
    }
  }

  io.save(@answers_file(), changed.encode())

  for name in io.list_names(@attachments_folder()) {
    is_attached =
      changed.answers.any((_, answer) => answer.value is :file(file) and file.sha256 == name)
    if not is_attached { @remove_copy(name) }
  }
}

fn Workspace.remove_copy(self, name: Str) { io.remove_tree("{@attachments_folder()}/{name}") }

pub fn Workspace.store_attachment(self, source: io.File, name: Str) -> Attachment {
  // The copy is on the disk for good, under its digest, before an answer can name it.
  claim if succeeds {
    last digest.copy_file(_, copied) returned sha256
      and result.sha256 == sha256
      and last io.rename(from, to, durable) returned _
      and from == copied
      and to == @attachment_file(sha256)
      and durable
  }

  incoming: Path = "{@attachments_folder()}/incoming"
  sha256 = digest.copy_file(source, incoming)
  size = io.open(incoming).size()
  io.rename(incoming, @attachment_file(sha256))
  Attachment { name, size, sha256 }
}

pub fn Workspace.submit(self, submission: Submission, secrets: Encrypted?) {
  require (secrets?.questions else []) == submission.application().secret_questions

  // The folder takes its name only when it's whole, and the draft goes only after that.
  claim before io.rename_new(from, to, durable) {
    sealed.write(from) returned _ and to == @submitted_folder() and durable
  }

  claim before Workspace.remove_draft(_) { io.rename_new returned _ }
  claim if succeeds { io.rename_new returned _ }

  // That folder is written once, from this submission, and nothing else touches it.
  claim never uses files except [sealed.write, io.rename_new, Workspace.remove_draft]
  claim sealed.write.calls.size <= 1
  claim before sealed.write(folder, written, encrypted, stored) {
    folder == @sealing_folder()
      and identical(written, submission)
      and identical(encrypted, secrets)
      and stored == @attachments_folder()
  }

  sealed.write(@sealing_folder(), submission, secrets, @attachments_folder())
  io.rename_new(@sealing_folder(), @submitted_folder())
  @remove_draft()
}

fn Workspace.remove_draft(self) {
  // The customer is owed a receipt by now, and the next run tries this again.
  claim succeeds

  claim before io.remove_tree(folder, _) { folder == @draft_folder() }
  claim never uses files except [io.remove_tree]
  claim io.remove_tree called

  io.remove_tree(@draft_folder()) catch e {
    Log.line("submitted, but the draft couldn't be removed yet: {e}")
  }
}
