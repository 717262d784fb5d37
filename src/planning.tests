import system { FakeDisk }

test "a file that ends before its size says fails the plan"
    with Fs, Disk, FileInfo, FileControl = FakeDisk.new() {
  Fs.files["src/short"] = List.filled(4096, u8(1))
  Disk.read_at_yielding.answer_next(:ok(0))
  expect plan_folder("src", [Description("1MB")], "plan") fails io.Error { reason: :changed, .. }

  expect not Fs.files.has("plan")
}
