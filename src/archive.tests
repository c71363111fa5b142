import system { FakeDisk }

with Fs, Disk, FileInfo, FileControl = FakeDisk.new()

test "a poem isn't saved if the old reader gives another text" {
  folder = Archive.open("out")
  poem = Stored.new(["kia hai"], Map())
  expect folder.add("a", "kya hai", poem, may_replace: true) fails Refusal.misread
  expect io.list_names("out").is_empty()
}
