// SHA-256 digests, written as sha256sum writes them.
import codec
import io
import sha256

pub type Digest = Text where it.size == 64 and it.bytes.all(byte => byte is '0'..='9' | 'a'..='f')

pub fn of(bytes: [u8]) -> Digest { codec.hex(sha256.sha256(bytes)) }

pub fn of_file(file: io.File) -> Digest {
  pass_on(file, _ => {})
}

// Copies a file a piece at a time, and returns the digest of what was copied.
pub fn copy_file(source: io.File, folder: io.Folder, target: Str) -> Digest {
  var copied: Digest? = none
  folder.save_with(target, add => copied = pass_on(source, add))
  copied else panic("a save that succeeds has run its function")
}

fn pass_on<E>(source: io.File, add: fn([u8]) fails E) -> Digest {
  var hash = sha256.Sha256.new()
  source.fail_if_changed(() => source.read_with(max_bytes: source.size(), piece => {
    hash.add(piece)
    add(piece)
  }))

  codec.hex(hash.digest())
}
