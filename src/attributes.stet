// Text that's kept in an extended attribute of a folder. std can't remove an attribute, so an empty
// one stands for none.
import io
import system
import unix

pub fn read(folder: system.OpenFile, name: Str) -> Text {
  match FileInfo.get_attribute(folder, name) {
    :ok(value) => value.utf8_lossy()
    :failed(:missing | :unsupported) => ""
    :failed(cause) => fail cause
  }
}

pub fn write(folder: io.Folder, name: Str, text: Str) {
  if FileControl.set_attribute(folder.handle, name, text) is :failed(cause) {
    fail folder.error("", cause)
  }
}

pub fn sync(folder: io.Folder) {
  match Disk.sync(folder.handle, whole: true) {
    :done | :failed(:invalid) => {}  // Some disks can't sync a folder.
    :failed(cause) => fail folder.error("", cause)
  }
}

// Writes the text durably. Returns false if this folder can't have it.
pub fn keep(folder: io.Folder, name: Str, text: Str) -> Bool {
  write(folder, name, text) catch e {
    if e.reason is :unsupported | :denied | :read_only | :full | :too_large { return false }
    fail e
  }

  sync(folder)
  true
}
