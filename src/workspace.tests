import file_details
import system { FakeDisk }
import ./question { Question }
import ./samples { form_of }

with Fs, Disk, FileInfo, FileControl = FakeDisk.new()

// Leaves the folder as a run does if it's killed between its rename and the sync that follows.
fn kill_just_after_rename() {
  opened = open_or_create("app")
  draft = opened.resume(form_of([]))
  submission = Submission.of(draft, Moment.epoch()) else panic("it has no questions")
  attachments = opened.folder.subfolder(attachments_folder)
  sealed.write(opened.make_sealing_folder(), submission, none, attachments)
  opened.folder.rename_new(sealing_folder, submitted_folder, durable: false)
}

test "a power cut in the run after a kill leaves the draft or the application" {
  kill_just_after_rename()
  Disk.power_loss_after = each(0..8)
  _ = open("app") catch _ {}
  Disk.restart(each(0..10))
  expect io.exists("app/draft/answers.json") or io.exists("app/submitted/receipt.txt")
}

test "nothing but its own intact submission takes a draft's place" {
  kill_just_after_rename()
  io.rename("app/submitted", "app/own")
  match each("file", "folder", "pipe", "dangling link", "damaged", "another draft's") {
    "file" => io.save("app/submitted", "")
    "folder" => io.make_folders("app/submitted")
    "pipe" => file_details.make_pipe("app/submitted", 0o600)
    "dangling link" => file_details.make_symlink("nowhere", "app/submitted")
    "damaged" => {
      Fs.files["app/own/application.json"] = []
      io.rename("app/own", "app/submitted")
    }
    else => {
      io.save("app/draft/answers.json", Draft.new(form_of([]), uuid.nil).encode())
      io.rename("app/own", "app/submitted")
    }
  }

  saved = io.read("app/draft/answers.json")
  expect open("app") fails Refusal.in_the_way
  expect io.read("app/draft/answers.json") == saved
}

// Moving a real submission away would let the customer make a second one.
test "a submission that can't be read just now isn't said to be in the way" {
  kill_just_after_rename()
  Fs.denied = ["app/submitted/SHA256SUMS"]
  expect open("app") fails io.Error { reason: :denied, .. }
  Fs.denied = []
  expect open("app").is_submitted() and not io.exists("app/draft")
}

test "each draft has a reference of its own, and keeps it" {
  form = form_of([])
  reference = open_or_create("ann").resume(form).reference
  expect open_or_create("bob").resume(form).reference != reference
  expect open("ann").resume(form).reference == reference
}

// Saves a draft with three attachments, each of which has its question's id as its contents.
fn attach_three(opened: Workspace) -> Draft {
  ids: List<question.Id> = ["a", "b", "c"]
  questions = ids.map(id => Question { id, wording: "File?", kind: :file })
  var saved = opened.resume(form_of(questions))
  for asked in questions {
    attachment = Attachment { name: "scan", size: 1, sha256: digest.of(asked.id) }
    opened.folder.save(attachment_file(attachment.sha256), asked.id)
    saved.record(asked, :file(attachment), Moment.epoch())
    opened.save(saved)
  }

  saved
}

test "whatever takes the place of one copy, resuming drops that attachment and no other" {
  opened = open_or_create("app")
  before = attach_three(opened)
  lost = each("a", "b", "c", "a stray entry")
  path: Path = "app/draft/attachments/{digest.of(lost)}"
  io.remove(path)
  match each("nothing", "other bytes", "empty file", "tree", "pipe", "dangling link", "loop") {
    "other bytes" => io.save(path, "z")
    "empty file" => io.save(path, "")
    "tree" => io.make_folders("{path}/inner")
    "pipe" => file_details.make_pipe(path, 0o600)
    "dangling link" => file_details.make_symlink("nowhere", path)
    "loop" => {
      file_details.make_symlink("loop", path)
      file_details.make_symlink("loop", "app/draft/attachments/loop")
    }
    else => {}
  }

  kept = before.answers.keys().filter(id => id != lost)
  expect opened.resume(before.form).answers.keys() == kept
  expect opened.folder.list_names(attachments_folder)
    == kept.map(id => Text(digest.of(id))).sorted()
}

test "a copy that can't be read just now isn't taken for a damaged one" {
  opened = open_or_create("app")
  before = attach_three(opened)
  Fs.denied = ["app/draft/attachments/{digest.of("b")}"]
  expect opened.resume(before.form) fails io.Error { reason: :denied, .. }
  Fs.denied = []
  expect opened.resume(before.form) == before
}

test "a folder is adopted only if it has nothing of anyone else's" {
  (name, is_adopted) = each(
    ("lost+found/file", true),
    ("..pickup.0123456789abcdef.saving~", true),
    (".letter.0123456789abcdef.saving~", false),
    (each("letter", ".pickup", ".pickup/letter", "..pickup.letter"), false),
  )

  Fs.files["app/{name}"] = concat(["x".repeat(marker.size)])
  before = copy Fs.files
  if is_adopted {
    _ = open_or_create("app")
    expect open("app") succeeds
  } else {
    expect open_or_create("app") fails Refusal.not_ours
    expect Fs.files == before
  }
}
