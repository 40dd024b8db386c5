import file_details
import system { FakeDisk }

with Fs, Disk, FileInfo, FileControl = FakeDisk.new()

// Leaves the folder as a run does if it's killed between its rename and the sync that follows.
fn kill_just_after_rename() {
  opened = open_or_create("app")
  draft = opened.resume(Form.new("f", "F", []))
  submission = Submission.of(draft, Moment.epoch()) else panic("it has no questions")
  sealed.write(opened.sealing_folder(), submission, none, opened.attachments_folder())
  io.rename_new(opened.sealing_folder(), opened.submitted_folder(), durable: false)
}

test "a power cut in the run after a kill leaves the draft or the application" {
  kill_just_after_rename()
  Disk.power_loss_after = each(0..8)
  _ = open("app") catch _ {}
  Disk.restart(each(0..10))
  expect io.exists("app/draft/answers.json") or io.exists("app/submitted/receipt.txt")
}

test "nothing but its own intact submission takes a draft's place" {
  kill_just_after_rename()
  io.rename("app/submitted", "app/own")
  match each("file", "folder", "pipe", "dangling link", "damaged", "another draft's") {
    "file" => io.save("app/submitted", "")
    "folder" => io.make_folders("app/submitted")
    "pipe" => file_details.make_pipe("app/submitted", 0o600)
    "dangling link" => file_details.make_symlink("nowhere", "app/submitted")
    "damaged" => {
      Fs.files["app/own/application.json"] = []
      io.rename("app/own", "app/submitted")
    }
    else => {
      io.save("app/draft/answers.json", Draft.new(Form.new("f", "F", []), uuid.nil).encode())
      io.rename("app/own", "app/submitted")
    }
  }

  saved = io.read("app/draft/answers.json")
  expect open("app") fails Refusal.in_the_way
  expect io.read("app/draft/answers.json") == saved
}
