// A run that's stopped while it discards the journal will be run again, and by then nothing in the
// journal says that its work is done. So it first leaves a receipt in an extended attribute:
//
//   KEY REPORT  the job that's complete, and its report, which is one line
//
// A shift's is on the tree's top, and stays there, since a run can be stopped after its very last
// step. An undo's is on the journal's folder, and goes with it.
import codec
import io
import sha256
import system
import ./attributes
import ./journal { TreeId }
import ./mapping { Shift }

pub const attribute = "user.idshift.receipt"

pub type Job = shift(TreeId, Shift) | undo

// The mappings themselves could be too long for an attribute.
fn Job.key(self) -> Text {
  :shift(tree, Shift { users, groups }) = self else return "undo"
  mappings = "{users.from} {users.to} {groups.from} {groups.to}"
  codec.hex(sha256.sha256("{tree.inode} {tree.created else 0} {mappings}"))
}

fn read(folder: io.Folder) -> Text {
  attributes.read(folder.handle, attribute) catch cause { fail folder.error("", cause) }
}

// Returns the job's report, if the folder has a receipt for it. Its owner may have forged that.
pub fn find(folder: io.Folder, job: Job) -> Text? {
  "{system.unquoted_line(try read(folder).strip_prefix("{job.key()} "))}\n"
}

// Returns false if the folder can't have a receipt.
pub fn put(folder: io.Folder, job: Job, report: Str) -> Bool {
  attributes.keep(folder, attribute, "{job.key()} {report.trim_end()}")
}

pub fn take_off(folder: io.Folder) {
  if read(folder).is_empty() { return }
  attributes.write(folder, attribute, "")
  attributes.sync(folder)
}
