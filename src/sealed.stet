// A sealed folder, which is read-only and holds one submission.
//
//     application.json    the answers
//     attachments/        their files
//     secrets.enc         the secret answers, encrypted, if there are any
//     SHA256SUMS          a checksum for each of the above. Its own digest is the seal.
//     receipt.txt         the reference, the time and the seal
import file_details
import io
import json
import ./digest { Digest }
import ./question { is_line }
import ./secrets { Encrypted }
import ./submission { Application, Enclosure, Submission }

pub data Broken { file: Text }

pub fn Broken.message(self) -> Text { "the seal is broken: {@file} isn't as it was submitted" }

pub data DamagedAttachment { question: Text }

pub fn DamagedAttachment.message(self) -> Text {
  "the file that was attached for {@question} is damaged, so run fill to attach it again"
}

pub data Contents { application: Application, receipt: Text }

// Writes a new folder, and makes it durable. `stored` has the draft's attachments.
pub fn write(folder: Path, submission: Submission, secrets: Encrypted?, stored: Path) {
  // The files are written, then made read-only, and then synced.
  claim if succeeds {
    io.sync_tree(folder) returned _ and make_read_only(folder) returned _
  }

  claim before io.save(_, _, _) { not make_read_only called }
  claim before digest.copy_file(_, _) { not make_read_only called }
  claim before make_read_only(_) { not io.sync_tree called }

  // Only the submission's own attachments are copied, and each copy has the digest that it lists.
  claim before digest.copy_file(_, target) {
    any enclosure in submission.enclosures() { target == attachment_path(folder, enclosure) }
  }

  claim if succeeds {
    every enclosure in submission.enclosures() {
      any digest.copy_file(_, target) returned copied {
        target == attachment_path(folder, enclosure) and copied == enclosure.sha256
      }
    }
  }

  claim if succeeds {
    any io.save(path, contents, _) returned _ {
      path == application_path(folder) and contents == encode(submission.application()).bytes
    }
  }

  application = submission.application()
  io.make_folders("{folder}/attachments")
  for enclosure in application.attachments {
    source = file_details.open_regular_file("{stored}/{enclosure.sha256}")
    copied = digest.copy_file(source, attachment_path(folder, enclosure))
    if copied != enclosure.sha256 { fail DamagedAttachment { question: enclosure.question } }
  }

  io.save(application_path(folder), encode(application))
  if secrets is some(encrypted) { io.save("{folder}/secrets.enc", encrypted.ciphertext + "\n") }
  sums = checksums(folder).map(sum => sum.line()).join("")
  io.save("{folder}/SHA256SUMS", sums)
  io.save("{folder}/receipt.txt", receipt(application, digest.of(sums)))
  make_read_only(folder)
  io.sync_tree(folder)
}

fn application_path(folder: Path) -> Path { "{folder}/application.json" }

fn attachment_path(folder: Path, enclosure: Enclosure) -> Path {
  "{folder}/attachments/{enclosure.file}"
}

fn encode(application: Application) -> Text {
  claim json.means_as_saved(result, application)

  json.pretty(json.encode(application)) + "\n"
}

// `verify` compares receipts with this, so a change of wording would break the earlier ones.
fn receipt(application: Application, seal: Digest) -> Text {
  """
    Receipt for: {application.title}
    Reference:   {application.reference}
    Submitted:   {application.submitted}
    Seal:        {seal}

    """
}

data Checksum { file: Text, sha256: Digest }

fn Checksum.line(self) -> Text { "{@sha256}  {@file}\n" }

fn checksums(folder: Path) -> List<Checksum> {
  var sums = List<Checksum>()
  for entry in io.walk(folder, _ => true) {
    if entry.name == "attachments" and entry.stat.kind is :folder { continue }
    if entry.stat.kind is not :file { fail Broken { file: entry.name } }
    if entry.name is "SHA256SUMS" | "receipt.txt" { continue }
    sums.push(Checksum { file: entry.name, sha256: digest.of_file(entry.path) })
  }

  sums
}

fn make_read_only(folder: Path) {
  claim before file_details.chmod(_, mode) { (mode & 0o222) == 0 }
  claim if succeeds { file_details.chmod(folder) returned _ }
  claim if succeeds {
    last io.walk(folder) returned entries
      and every entry in entries { file_details.chmod(entry.path) returned _ }
  }

  for entry in io.walk(folder, _ => true) {
    file_details.chmod(entry.path, if entry.stat.kind is :folder { 0o500 } else { 0o400 })
  }

  file_details.chmod(folder, 0o500)
}

// Removes what a `write` left, however far it got.
pub fn remove_unfinished(folder: Path) {
  if not io.exists(folder) { return }
  file_details.chmod(folder, 0o700)
  if io.exists("{folder}/attachments") { file_details.chmod("{folder}/attachments", 0o700) }
  io.remove_tree(folder)
}

// Checks that no file has been changed, added or removed since the folder was written.
pub fn verify(folder: Path) -> Contents {
  // A plain read would wait forever on a pipe that had taken its place.
  sums = file_details.open_regular_file("{folder}/SHA256SUMS").read_all()
  listed = sums.utf8_lossy().lines()
  found = checksums(folder)
  for sum in found {
    if not listed.has(sum.line().trim_suffix("\n")) { fail Broken { file: sum.file } }
  }

  for line in listed {
    (_, some(file)) = line.cut_text("  ") else fail Broken { file: "SHA256SUMS" }
    if not found.any(sum => sum.file == file) { fail Broken { file } }
  }

  // The checksums don't list these two.
  for name in ["attachments", "receipt.txt"] {
    if not io.exists("{folder}/{name}") { fail Broken { file: name } }
  }

  saved = io.read(application_path(folder))
  application = json.decode_saved<Application>(saved) catch _ {
    fail Broken { file: "application.json" }
  }

  // No form has such a title, and it could imitate or hide the receipt's other lines.
  if not is_line(application.title) { fail Broken { file: "application.json" } }

  expected = receipt(application, digest.of(sums))
  if io.read("{folder}/receipt.txt") != expected.bytes {
    fail Broken { file: "receipt.txt or SHA256SUMS" }
  }

  Contents { application, receipt: expected }
}

pub fn read_ciphertext(folder: Path) -> Text { io.read_text("{folder}/secrets.enc").trim() }
