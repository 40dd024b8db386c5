// The folder that holds one application. Only one run can have it open.
//
//     .pickup               marks the folder as this program's
//     draft/answers.json    replaced whole at each answer
//     draft/attachments/    copies of the attached files, each named by its digest
//     sealing/              a submission that's being written, and doesn't count yet
//     submitted/            the sealed folder
//
// The application is submitted at the instant that sealing/ is renamed to submitted/. Each run
// begins by removing the side that lost, in case the last run was killed before it could.
//
// The folder is opened once, and isn't looked up by its name again. So a run follows its own folder
// if that's moved, and never reaches another that takes the name.
import file_trees
import io
import uuid
import ./answer { Attachment }
import ./digest { Digest }
import ./draft { Draft }
import ./form { Form }
import ./sealed
import ./secrets { Encrypted }
import ./submission { Submission }

pub type Workspace { folder: io.Folder, lock: io.Lock }

pub table Refusal | message: Str {
  no_application  | "no application has been started in that folder"
  not_ours        | "that folder has other files in it, so choose a new or empty one"
  in_use          | "the application is open in another run"
  submitted       | "the application has already been submitted"
  in_the_way      | "\"submitted\" isn't this draft's intact submission, so move it out of the folder"
}

pub data OtherForm { id: Text }

pub fn OtherForm.message(self) -> Text { "this application belongs to another form, {@id}" }

const marker = "This folder holds one application, and is managed by pickup."

const marker_file = ".pickup"
const draft_folder = "draft"
const answers_file = "draft/answers.json"
const attachments_folder = "draft/attachments"
const sealing_folder = "sealing"
const submitted_folder = "submitted"

fn attachment_file(name: Str) -> Text { "{attachments_folder}/{name}" }

pub fn open_or_create(path: Path) -> Workspace {
  io.make_folders(path)
  lock_and_recover(io.Folder.open_to_edit(path))
}

pub fn open(path: Path) -> Workspace {
  folder = io.Folder.open_to_edit(path) catch io.Error { reason: :missing | :not_folder, .. } {
    fail Refusal.no_application
  }

  if not folder.exists(marker_file) { fail Refusal.no_application }
  lock_and_recover(folder)
}

fn lock_and_recover(take folder: io.Folder) -> Workspace {
  // No receipt is given for a submission that a power cut could still undo.
  claim if succeeds {
    io.Folder.sync(result.folder, "") returned _ or sealed.remove_unfinished returned _
  }

  lock = folder.lock(wait: 0s) catch io.Error { reason: :busy, .. } { fail Refusal.in_use }
  mark_as_ours(folder)

  opened = Workspace { folder, lock }
  opened.remove_leftovers_of_submit()
  opened
}

// A killed submission leaves either the draft beside submitted/, or an unfinished sealing/.
fn Workspace.remove_leftovers_of_submit(self) {
  // Only the side that lost is removed.
  claim before Workspace.remove_draft(opened) {
    io.Folder.exists(opened.folder, submitted_folder) returned true
      and io.Folder.sync(opened.folder, "") returned _
  }

  // A draft's answers go only if an intact sealed folder has that draft's reference.
  claim before Workspace.remove_draft(opened) {
    io.Folder.read(opened.folder, answers_file) failed io.Error { reason: :missing, .. }
      or (last draft.decode_reference returned reference
        and last sealed.verify(verified) returned contents
        and opened.is_subfolder(verified, submitted_folder)
        and contents.application.reference == reference)
  }

  if not @is_submitted() { return sealed.remove_unfinished(@folder, sealing_folder) }
  if @has_unsubmitted_draft() { fail Refusal.in_the_way }

  // A killed run may have renamed the folder without syncing.
  @folder.sync()
  @remove_draft()
}

// The program removes files in its folder, so it mustn't adopt one that holds someone else's.
fn mark_as_ours(folder: io.Folder) {
  if folder.stat(marker_file) is some(found) {
    is_marker = found.kind is :file and found.size == marker.size
    if is_marker and folder.read(marker_file) == marker.bytes { return }
    fail Refusal.not_ours
  }

  // A new disk has lost+found, and a killed run may have left the marker's temporary.
  is_empty = folder.list_names().all(name => {
    name == "lost+found" or (name.starts_with(".{marker_file}.") and file_trees.is_unfinished(name))
  })

  if not is_empty { fail Refusal.not_ours }
  folder.save(marker_file, marker)
}

pub fn Workspace.is_submitted(self) -> Bool { @folder.exists(submitted_folder) }

pub fn Workspace.read_submission(self, form: Form) -> sealed.Contents {
  contents = sealed.verify(@folder.subfolder(submitted_folder))
  if contents.application.form != form.id { fail OtherForm { id: contents.application.form } }
  contents
}

// The name alone shows nothing, since a shell's > or a copy can make something called submitted.
fn Workspace.has_unsubmitted_draft(self) -> Bool {
  saved = @folder.read(answers_file) catch io.Error { reason: :missing, .. } { return false }
  reference = draft.decode_reference(saved)
  contents = sealed.verify(@folder.subfolder(submitted_folder)) catch e {
    match e {
      sealed.Broken(_) => return true
      io.Error(error) => {
        if error.reason is :missing | :not_folder | :is_folder | :not_file | :link { return true }
        fail error
      }
    }
  }

  contents.application.reference != reference
}

// Returns the draft as the form now allows it, or none if there isn't one. It saves nothing.
pub fn Workspace.read_draft(self, form: Form) -> Draft? {
  claim never uses files except [files.read]

  // Only a file that isn't there counts as no draft.
  claim if succeeds and result is none {
    io.Folder.read(@folder, answers_file) failed io.Error { reason: :missing, .. }
  }

  claim before draft.decode(current, source) {
    identical(current, form)
      and last io.Folder.read(@folder, answers_file) returned contents
      and source == contents
  }

  claim before Draft.forget(_, _) { last Workspace.is_intact returned false }

  // An answer is left out only if it's an attachment whose own copy is damaged.
  claim if succeeds and result is some(kept) {
    last draft.decode returned decoded and every id, answer in decoded.answers {
      kept.answers.get(id) == answer
        or (answer.value is :file(file) and Workspace.is_intact(_, file.sha256) returned false)
    }
  }

  saved = @folder.read(answers_file) catch io.Error { reason: :missing, .. } { return none }
  var found = draft.decode(form, saved)
  for id, answer in copy found.answers {
    if answer.value is :file(attachment) and not @is_intact(attachment.sha256) {
      Log.line("the file that was attached for {id} is missing or damaged")
      found.forget(id)
    }
  }

  found
}

fn Workspace.is_intact(self, sha256: Digest) -> Bool {
  file = attachment_file(sha256)
  @folder.stat(file)?.kind == :file and digest.of_file(@folder.open(file)) == sha256
}

// Resumes the draft, or begins one. It's saved at once, so that an answer that has become secret
// leaves the disk even if the customer answers nothing more.
pub fn Workspace.resume(self, form: Form) -> Draft {
  claim if succeeds {
    last Workspace.save(_, saved) returned _ and identical(saved, result)
  }

  claim if succeeds { identical(result.form, form) }

  // A new draft never takes the place of one that's there, or that couldn't be read.
  claim before Workspace.save(_, saved) {
    last Workspace.read_draft returned found and (found is none or identical(found, saved))
  }

  // A killed save may have left a temporary that holds such an answer.
  claim if succeeds { Workspace.remove_temporaries returned _ }

  if @is_submitted() { fail Refusal.submitted }
  resumed = @read_draft(form) else Draft.new(form, uuid.v4(Random.bytes(16)))
  @folder.make_folders(attachments_folder)
  @remove_temporaries()
  @save(resumed)

  // A killed run may have deleted a copy without syncing, and a power cut would bring it back.
  @folder.sync(attachments_folder)
  resumed
}

fn Workspace.remove_temporaries(self) {
  claim if succeeds {
    last io.Folder.list_names(@folder, draft_folder) returned names and every name in names {
      not file_trees.is_unfinished(name)
        or io.Folder.remove_tree(@folder, in_draft(name)) returned _
    }
  }

  for name in @folder.list_names(draft_folder) {
    if file_trees.is_unfinished(name) { @folder.remove_tree(in_draft(name)) }
  }
}

fn in_draft(name: Str) -> Text { "{draft_folder}/{name}" }

// A file is stored before the answer that names it, and removed only after that answer has gone.
pub fn Workspace.save(self, changed: Draft) {
  claim never uses files except [files.read, io.Folder.save, Workspace.remove_copy]
  claim before io.Folder.save(folder, path, contents, _, durable) {
    identical(folder, @folder)
      and path == answers_file
      and contents == changed.encode().bytes
      and durable
  }

  claim if succeeds { io.Folder.save returned _ }
  claim before io.Folder.remove_tree(_, _) { io.Folder.save returned _ }

  // A copy stays for as long as an answer names it.
  claim before Workspace.remove_copy(_, name) {
    every _, answer in changed.answers {
      if answer.value is :file(file) { file.sha256 != name }
    }
  }

  @folder.save(answers_file, changed.encode())

  for name in @folder.list_names(attachments_folder) {
    is_attached =
      changed.answers.any((_, answer) => answer.value is :file(file) and file.sha256 == name)
    if not is_attached { @remove_copy(name) }
  }
}

fn Workspace.remove_copy(self, name: Str) { @folder.remove_tree(attachment_file(name)) }

pub fn Workspace.store_attachment(self, source: io.File, name: Str) -> Attachment {
  // The copy is on the disk for good, under its digest, before an answer can name it.
  claim if succeeds {
    last digest.copy_file(_, @folder, copied) returned sha256
      and result.sha256 == sha256
      and last io.Folder.rename(@folder, from, to, durable) returned _
      and from == copied
      and to == attachment_file(sha256)
      and durable
  }

  incoming = attachment_file("incoming")
  sha256 = digest.copy_file(source, @folder, incoming)
  size = @folder.open(incoming).size()
  @folder.rename(incoming, attachment_file(sha256))
  Attachment { name, size, sha256 }
}

pub fn Workspace.submit(self, submission: Submission, secrets: Encrypted?) {
  require (secrets?.questions else []) == submission.application().secret_questions

  // The folder takes its name only when it's whole, and the draft goes only after that.
  claim before io.Folder.rename_new(folder, from, to, durable) {
    sealed.write returned _
      and identical(folder, @folder)
      and from == sealing_folder
      and to == submitted_folder
      and durable
  }

  claim before Workspace.remove_draft(_) { io.Folder.rename_new returned _ }
  claim if succeeds { io.Folder.rename_new returned _ }

  // That folder is written once, from this submission, and nothing else touches it.
  claim never uses files except [
    files.read,
    Workspace.make_sealing_folder,
    sealed.write,
    io.Folder.rename_new,
    Workspace.remove_draft,
  ]
  claim sealed.write.calls.size <= 1
  claim before sealed.write(folder, written, encrypted, stored) {
    @is_subfolder(folder, sealing_folder)
      and identical(written, submission)
      and identical(encrypted, secrets)
      and @is_subfolder(stored, attachments_folder)
  }

  attachments = @folder.subfolder(attachments_folder)
  sealed.write(@make_sealing_folder(), submission, secrets, attachments)
  @folder.rename_new(sealing_folder, submitted_folder)
  @remove_draft()
}

fn Workspace.make_sealing_folder(self) -> io.Folder {
  claim never uses files except [files.read, io.Folder.make_folders]
  claim before io.Folder.make_folders(_, made) { made == sealing_folder }

  @folder.make_folders(sealing_folder)
  @folder.subfolder(sealing_folder)
}

fn Workspace.remove_draft(self) {
  // The customer is owed a receipt by now, and the next run tries this again.
  claim succeeds

  claim before io.Folder.remove_tree(folder, path) {
    identical(folder, @folder) and path == draft_folder
  }

  claim never uses files except [io.Folder.remove_tree]
  claim io.Folder.remove_tree called

  @folder.remove_tree(draft_folder) catch e {
    Log.line("submitted, but the draft couldn't be removed yet: {e}")
  }
}

// It was opened by this name, from the application's own folder.
spec fn Workspace.is_subfolder(self, found: io.Folder, name: Str) -> Bool {
  any io.Folder.subfolder(parent, path) returned opened {
    identical(parent, @folder) and path == name and identical(opened, found)
  }
}
