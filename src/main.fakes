// The machine that the command's tests run on.
import system { FakeDisk, FakeEnv, FakeLog, FakeStdout }

with Env = FakeEnv.new(),
  Fs, Disk = FakeDisk.new(),
  Log = FakeLog.new(),
  Stdout, Console = FakeStdout.new()
