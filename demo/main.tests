import system { FakeDisk, FakeEnv, FakeLog, FakeStdout }

with Fs, Disk, FileInfo, FileControl = FakeDisk.new(), Log = FakeLog.new()
with Console = FakeStdout.new(), Env = FakeEnv { arguments: ["sizes.json"] }

test "the demo finds the strike, and grows only the channel that holds a revolution" {
  expect main() == 0
  expect Console.out.starts_with("revolution 23 was the roughest")
  expect Fs.files.get("sizes.json")?.utf8_lossy()
    == `{"samples":64,"strains":1199,"turns":1,"vibrations":1}`
}
