// The fakes that either kind of worker runs on, for the tests that say `with reowning`.
import clock { FakeRandom }
import exec { FakeExec, FakeStreams, Scripts }
import net
import system { FakeDisk }
import unix { FakeProcess }

with Fs, Disk, FileInfo, FileControl = FakeDisk.new(),
  Exec, Scripts = FakeExec.new(),
  Net = FakeStreams.new(),
  Process = FakeProcess.new(),
  Random = FakeRandom.new()
