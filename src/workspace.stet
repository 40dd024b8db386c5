// The folder that holds one application. Only one run can have it open.
//
//     .pickup               marks the folder as this program's
//     draft/answers.json    replaced whole at each answer
//     draft/attachments/    copies of the attached files, each named by its digest
import file_changes
import io
import uuid
import ./digest { Digest }
import ./draft { Draft }
import ./form { Form }

pub type Workspace { path: Path, lock: io.Lock }

pub table Refusal | message: Str {
  no_application  | "no application has been started in that folder"
  not_ours        | "that folder has other files in it, so choose a new or empty one"
  in_use          | "the application is open in another run"
}

const marker = "This folder holds one application, and is managed by pickup."

pub fn open_or_create(path: Path) -> Workspace {
  io.make_folders(path)
  claim_and_lock(path)
}

pub fn open(path: Path) -> Workspace {
  if not io.exists("{path}/.pickup") { fail Refusal.no_application }
  claim_and_lock(path)
}

// The program removes files in its folder, so it mustn't adopt one that holds someone else's.
fn claim_and_lock(path: Path) -> Workspace {
  lock = io.lock("{path}/", wait: 0s) catch io.Error { reason: :busy, .. } { fail Refusal.in_use }
  file_changes.claim_folder(path, ".pickup", marker) catch io.Error { reason: :not_empty, .. } {
    fail Refusal.not_ours
  }

  Workspace { path, lock }
}

fn Workspace.draft_folder(self) -> Path { "{@path}/draft" }
fn Workspace.answers_file(self) -> Path { "{@draft_folder()}/answers.json" }
fn Workspace.attachments_folder(self) -> Path { "{@draft_folder()}/attachments" }
fn Workspace.attachment_file(self, sha256: Digest) -> Path { "{@attachments_folder()}/{sha256}" }

// Returns the draft as the form now allows it, or none if there isn't one. It saves nothing.
pub fn Workspace.read_draft(self, form: Form) -> Draft? {
  saved = io.read(@answers_file()) catch io.Error { reason: :missing, .. } { return none }
  var found = draft.decode(form, saved)
  for id, answer in copy found.answers {
    if answer.value is :file(attachment) and not @is_intact(attachment.sha256) {
      Log.line("the file that was attached for {id} is missing or damaged")
      found.forget(id)
    }
  }

  found
}

fn Workspace.is_intact(self, sha256: Digest) -> Bool {
  (digest.of_file(@attachment_file(sha256)) == sha256) catch io.Error { reason: :missing, .. } {
    false
  }
}

// Resumes the draft, or begins one. It's saved at once, so that an answer that has become secret
// leaves the disk even if the customer answers nothing more.
pub fn Workspace.resume(self, form: Form) -> Draft {
  resumed = @read_draft(form) else Draft.new(form, uuid.v4(Random.bytes(16)))
  io.make_folders(@attachments_folder())
  _ = file_changes.remove_temps(@draft_folder())
  @save(resumed)
  resumed
}

// A file is stored before the answer that names it, and removed only after that answer has gone.
pub fn Workspace.save(self, changed: Draft) {
  io.save(@answers_file(), changed.encode())

  var attached = Set<Text>()
  for _, answer in changed.answers {
    if answer.value is :file(attachment) { attached.add(attachment.sha256) }
  }

  for name in io.list_names(@attachments_folder()) {
    if not attached.has(name) { io.remove("{@attachments_folder()}/{name}") }
  }
}

pub fn Workspace.store_attachment(self, source: io.File) -> Digest {
  incoming: Path = "{@attachments_folder()}/incoming"
  sha256 = digest.copy_file(source, incoming)
  io.rename(incoming, @attachment_file(sha256))
  sha256
}
