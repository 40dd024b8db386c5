import system { FakeDisk }
import uuid
import ./answer { Attachment }
import ./draft { Draft }
import ./question { Question }
import ./samples { form_of }

with Fs, Disk, FileInfo, FileControl = FakeDisk.new()

fn out() -> io.Folder { io.Folder.open_or_create("out") }

fn write_out(draft: Draft) {
  submission = Submission.of(draft, Moment.epoch()) else panic("it's complete")
  write(out(), submission, none, io.Folder.open_or_create("stored"))
}

// Seals a draft whose attachment said "scan" when it was attached, and now has these contents.
fn seal(contents: Str = "scan") {
  question = Question { id: "id", wording: "ID?", kind: :file }
  attachment = Attachment { name: "me.png", size: 4, sha256: digest.of("scan") }
  var draft = Draft.new(form_of([question]), uuid.nil)
  draft.record(question, :file(attachment), Moment.epoch())
  io.Folder.open_or_create("stored").save(attachment.sha256, contents)
  write_out(draft)
}

fn sealed_path(name: Str) -> Path {
  folder: Path = "out"
  folder.inside(name) else panic("it's below the folder")
}

fn unlock() {
  for entry in io.walk(".", _ => true) { file_details.chmod(entry.path, 0o700) }
}

test "a sealed folder is read-only, and its receipt has the digest of its checksums" {
  seal()
  expect io.walk("out", _ => true).map(entry => entry.name)
    == ["SHA256SUMS", "application.json", "attachments", "attachments/id.png", "receipt.txt"]
  expect io.walk("out", _ => true).all(entry => {
    file_details.metadata(entry.path, follow: false) is some(found) and (found.mode & 0o277) == 0
  })

  expect verify(out()).receipt == """
    Receipt for: Form
    Reference:   00000000-0000-0000-0000-000000000000
    Submitted:   1970-01-01T00:00:00.000Z
    Seal:        {digest.of(io.read("out/SHA256SUMS"))}

    """
}

test "a change to any byte of any file breaks the seal" (position: u16, flip: u8) {
  seal()
  file = each("SHA256SUMS", "application.json", "attachments/id.png", "receipt.txt")
  edit bytes = Fs.files.get("out/{file}") else panic("it was written")
  bytes[Int(position) % bytes.size] ^= max(flip, 1)
  expect verify(out()) fails Broken { .. }
}

test "a file that's added or removed breaks the seal" {
  seal()
  unlock()
  io.save("out/attachments/extra", "x")
  expect verify(out()) fails Broken { file: "attachments/extra" }
  io.remove("out/attachments/extra")
  io.remove("out/attachments/id.png")
  expect verify(out()) fails Broken { file: "attachments/id.png" }
}

test "a link, a folder or a pipe that's added breaks the seal" {
  seal()
  unlock()
  name = each("extra", ".hidden", "attachments/extra", "attachments/receipt.txt")
  path = sealed_path(name)
  match each("link", "dangling link", "folder", "pipe", "empty file") {
    "link" => file_details.make_symlink("/here/out/receipt.txt", path)
    "dangling link" => file_details.make_symlink("nowhere", path)
    "folder" => io.make_folders(path)
    "pipe" => file_details.make_pipe(path, 0o600)
    else => io.save(path, "")
  }

  expect verify(out()) fails Broken { file: name }
}

test "an entry that's removed, or swapped for a pipe or a link to the same bytes, breaks the seal" {
  seal()
  unlock()
  name = each(io.walk("out", _ => true).map(entry => entry.name))
  path = sealed_path(name)
  io.rename(path, "moved")
  replacement = each("nothing", "link", "pipe")
  match replacement {
    "link" => file_details.make_symlink("/here/moved", path)
    "pipe" => file_details.make_pipe(path, 0o600)
    else => {}
  }

  // With no list of checksums, it may just be the wrong folder.
  match (name, replacement) {
    ("SHA256SUMS", "nothing") => expect verify(out()) fails io.Error { reason: :missing, .. }
    ("SHA256SUMS", "pipe") => expect verify(out()) fails io.Error { reason: :not_file, .. }
    else => expect verify(out()) fails Broken { .. }
  }
}

test "removing an empty folder of attachments breaks the seal" {
  draft = Draft.new(form_of([]), uuid.nil)
  write_out(draft)
  expect verify(out()) succeeds
  unlock()
  io.remove("out/attachments")
  expect verify(out()) fails Broken { file: "attachments" }
}

test "an attachment that has been damaged isn't sealed" {
  expect seal("scam") fails DamagedAttachment { question: "id" }
  remove_unfinished(io.Folder.open_to_edit("."), "out")
  expect not io.exists("out")
}

// Rewrites the application's title, with checksums and a receipt to match.
fn forge_title(title: Str) {
  genuine = verify(out()).receipt
  old_seal = digest.of(io.read("out/SHA256SUMS"))
  unlock()
  saved = io.read_text("out/application.json")
  io.save("out/application.json", saved.replace(`"Form"`, json.encode(Text(title))))
  sums = checksums(out()).map(sum => sum.line()).join("")
  io.save("out/SHA256SUMS", sums)
  io.save("out/receipt.txt", genuine.replace(old_seal, digest.of(sums)).replace("Form", title))
}

test "a rewritten folder can't show the genuine receipt and hide its own seal" {
  seal()
  conceal_the_rest = "\u{1b}[8m"
  forge_title(verify(out()).receipt.trim_prefix("Receipt for: ") + conceal_the_rest)
  expect verify(out()) fails Broken { file: "application.json" }
}

test "whatever a folder's title is, a receipt that verifies is four plain lines" (title: Text) {
  seal()
  forge_title(title)
  lines =
    (verify(out()) catch Broken { .. } { return }).receipt.trim_suffix("\n").split('\n').list()
  expect lines.size == 4
    and lines.all(line => not line.chars.any(char => char.is_unsafe_to_print()))
  expect lines[3] == "Seal:        {digest.of(io.read("out/SHA256SUMS"))}"
}
