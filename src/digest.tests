import system { FakeDisk }

with Fs, Disk, FileInfo, FileControl = FakeDisk.new()

test "a file that's still being written isn't taken for a whole one" {
  io.save("scan", "page 1")
  expect pass_on(io.open("scan"), _ => io.open_to_write("scan").add("page 2")) fails io.Error {
    reason: :changed,
    ..,
  }

  expect of_file(io.open("scan")) == of("page 1page 2")
}
