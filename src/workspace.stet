// The folder that holds one application. Only one run can have it open.
//
//     .pickup               marks the folder as this program's
//     draft/answers.json    replaced whole at each answer
import file_changes
import io
import uuid
import ./draft { Draft }
import ./form { Form }

pub type Workspace { path: Path, lock: io.Lock }

pub table Refusal | message: Str {
  no_application  | "no application has been started in that folder"
  not_ours        | "that folder has other files in it, so choose a new or empty one"
  in_use          | "the application is open in another run"
}

const marker = "This folder holds one application, and is managed by pickup."

pub fn open_or_create(path: Path) -> Workspace {
  io.make_folders(path)
  claim_and_lock(path)
}

pub fn open(path: Path) -> Workspace {
  if not io.exists("{path}/.pickup") { fail Refusal.no_application }
  claim_and_lock(path)
}

// The program removes files in its folder, so it mustn't adopt one that holds someone else's.
fn claim_and_lock(path: Path) -> Workspace {
  lock = io.lock("{path}/", wait: 0s) catch io.Error { reason: :busy, .. } { fail Refusal.in_use }
  file_changes.claim_folder(path, ".pickup", marker) catch io.Error { reason: :not_empty, .. } {
    fail Refusal.not_ours
  }

  Workspace { path, lock }
}

fn Workspace.draft_folder(self) -> Path { "{@path}/draft" }
fn Workspace.answers_file(self) -> Path { "{@draft_folder()}/answers.json" }

// Returns the draft as the form now allows it, or none if there isn't one. It saves nothing.
pub fn Workspace.read_draft(self, form: Form) -> Draft? {
  saved = io.read(@answers_file()) catch io.Error { reason: :missing, .. } { return none }
  draft.decode(form, saved)
}

// Resumes the draft, or begins one. It's saved at once, so that an answer that has become secret
// leaves the disk even if the customer answers nothing more.
pub fn Workspace.resume(self, form: Form) -> Draft {
  resumed = @read_draft(form) else Draft.new(form, uuid.v4(Random.bytes(16)))
  io.make_folders(@draft_folder())
  _ = file_changes.remove_temps(@draft_folder())
  @save(resumed)
  resumed
}

pub fn Workspace.save(self, changed: Draft) { io.save(@answers_file(), changed.encode()) }
