// Gives each file of the fake disk a creation time, which it doesn't report. It sets a file's
// access time just once, when it's made, so that will do for one.
import system
import unix

pub data WithCreationTimes {}

pub WithCreationTimes is FileInfo {
  fn id_of(self, f: system.OpenFile) -> FileInfo.id_of {
    match FileInfo.stat_of(f) {
      :ok(metadata) => :ok(unix.FileIdentity {
        mount: 1,
        created: metadata.accessed.subsecond_nanos + metadata.accessed.seconds * 1_000_000_000,
      })
      :failed(cause) => :failed(cause)
    }
  }

  forward stat,
    stat_of,
    open_parent,
    read_folder,
    read_names,
    read_link_in,
    disk_space,
    get_attribute,
    read_attributes,
    check_access,
    has_writer_in,
    real_path_of,
    take_cause,
    forget_causes,
    are_new_files_private
}
