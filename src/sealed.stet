// A sealed folder, which is read-only and holds one submission.
//
//     application.json    the answers
//     attachments/        their files
//     secrets.enc         the secret answers, encrypted, if there are any
//     SHA256SUMS          a checksum for each of the above. Its own digest is the seal.
//     receipt.txt         the reference, the time and the seal
import file_details
import io
import json
import ./digest { Digest }
import ./question { is_line }
import ./secrets { Encrypted }
import ./submission { Application, Enclosure, Submission }

const application_file = "application.json"
const attachments_folder = "attachments"
const secrets_file = "secrets.enc"
const checksums_file = "SHA256SUMS"
const receipt_file = "receipt.txt"

pub data Broken { file: Text }

pub fn Broken.message(self) -> Text { "the seal is broken: {@file} isn't as it was submitted" }

pub data DamagedAttachment { question: Text }

pub fn DamagedAttachment.message(self) -> Text {
  "the file that was attached for {@question} is damaged, so run fill to attach it again"
}

pub data Contents { application: Application, receipt: Text }

// Fills an empty folder, and makes it durable. `stored` has the draft's attachments.
pub fn write(folder: io.Folder, submission: Submission, secrets: Encrypted?, stored: io.Folder) {
  // The files are written, then made read-only, and then synced.
  claim if succeeds {
    io.Folder.sync_tree(folder, "") returned _ and make_read_only(folder) returned _
  }

  claim before io.Folder.save(_, _, _) { not make_read_only called }
  claim before digest.copy_file(_, _, _) { not make_read_only called }
  claim before make_read_only(_) { not io.Folder.sync_tree called }

  // Only the submission's own attachments are copied, and each copy has the digest that it lists.
  claim before digest.copy_file(_, into, target) {
    identical(into, folder)
      and any enclosure in submission.enclosures() { target == attachment_path(enclosure) }
  }

  claim if succeeds {
    every enclosure in submission.enclosures() {
      any digest.copy_file(_, _, target) returned copied {
        target == attachment_path(enclosure) and copied == enclosure.sha256
      }
    }
  }

  claim if succeeds {
    any io.Folder.save(into, path, contents) returned _ {
      identical(into, folder)
        and path == application_file
        and contents == encode(submission.application()).bytes
    }
  }

  application = submission.application()
  folder.make_folders(attachments_folder)
  for enclosure in application.attachments {
    copied = digest.copy_file(stored.open(enclosure.sha256), folder, attachment_path(enclosure))
    if copied != enclosure.sha256 { fail DamagedAttachment { question: enclosure.question } }
  }

  folder.save(application_file, encode(application))
  if secrets is some(encrypted) { folder.save(secrets_file, encrypted.ciphertext + "\n") }
  sums = checksums(folder).map(sum => sum.line()).join("")
  folder.save(checksums_file, sums)
  folder.save(receipt_file, receipt(application, digest.of(sums)))
  make_read_only(folder)
  folder.sync_tree()
}

fn attachment_path(enclosure: Enclosure) -> Text { "{attachments_folder}/{enclosure.file}" }

fn encode(application: Application) -> Text {
  claim json.means_as_saved(result, application)

  json.pretty(json.encode(application)) + "\n"
}

// `verify` compares receipts with this, so a change of wording would break the earlier ones.
fn receipt(application: Application, seal: Digest) -> Text {
  """
    Receipt for: {application.title}
    Reference:   {application.reference}
    Submitted:   {application.submitted}
    Seal:        {seal}

    """
}

data Checksum { file: Text, sha256: Digest }

fn Checksum.line(self) -> Text { "{@sha256}  {@file}\n" }

fn checksums(folder: io.Folder) -> List<Checksum> {
  var sums = List<Checksum>()
  for entry in folder.walk("", _ => true) {
    if entry.name == attachments_folder and entry.stat.kind is :folder { continue }
    if entry.stat.kind is not :file { fail Broken { file: entry.name } }
    if entry.name == checksums_file or entry.name == receipt_file { continue }
    sums.push(Checksum { file: entry.name, sha256: digest.of_file(folder.open(entry.name)) })
  }

  sums
}

fn make_read_only(folder: io.Folder) {
  claim before set_mode(within, _, mode) { identical(within, folder) and (mode & 0o222) == 0 }
  claim if succeeds { set_mode(_, "") returned _ }
  claim if succeeds {
    last io.Folder.walk(folder, "") returned entries
      and every entry in entries { set_mode(_, entry.name) returned _ }
  }

  for entry in folder.walk("", _ => true) {
    set_mode(folder, entry.name, if entry.stat.kind is :folder { 0o500 } else { 0o400 })
  }

  set_mode(folder, "", 0o500)
}

fn set_mode(folder: io.Folder, path: Str, mode: Int) {
  claim if succeeds {
    last file_details.set_metadata<io.Folder>(within, changed, given) returned _
      and identical(within, folder)
      and changed == path
      and given == mode
  }

  file_details.set_metadata(folder, path, mode: mode)
}

// Removes what a `write` left, however far it got.
pub fn remove_unfinished(parent: io.Folder, name: Str) {
  if not parent.exists(name) { return }
  set_mode(parent, name, 0o700)
  attachments = "{name}/{attachments_folder}"
  if parent.exists(attachments) { set_mode(parent, attachments, 0o700) }
  parent.remove_tree(name)
}

// Checks that no file has been changed, added or removed since the folder was written.
pub fn verify(folder: io.Folder) -> Contents {
  sums = folder.read(checksums_file) catch io.Error { reason: :link, .. } {
    fail Broken { file: checksums_file }
  }

  listed = sums.utf8_lossy().lines()
  found = checksums(folder)
  for sum in found {
    if not listed.has(sum.line().trim_suffix("\n")) { fail Broken { file: sum.file } }
  }

  for line in listed {
    (_, some(file)) = line.cut_text("  ") else fail Broken { file: checksums_file }
    if not found.any(sum => sum.file == file) { fail Broken { file } }
  }

  // The checksums don't list these two.
  for name in [attachments_folder, receipt_file] {
    if not folder.exists(name) { fail Broken { file: name } }
  }

  saved = folder.read(application_file)
  application = json.decode_saved<Application>(saved) catch _ {
    fail Broken { file: application_file }
  }

  // No form has such a title, and it could imitate or hide the receipt's other lines.
  if not is_line(application.title) { fail Broken { file: application_file } }

  expected = receipt(application, digest.of(sums))
  if folder.read(receipt_file) != expected.bytes {
    fail Broken { file: "{receipt_file} or {checksums_file}" }
  }

  Contents { application, receipt: expected }
}

pub fn read_ciphertext(folder: io.Folder) -> Text { folder.read_text(secrets_file).trim() }
