// What can keep a file from being shifted or given back.
import system

// The survey says nothing about a file that was added or changed later, so that's left alone.
pub type Reason =
  | added
  | changed
  | gone(system.FsError)  // It was removed, or it or a folder above it is now of another kind.
  | would_lose_bit
  | lost_bit
  | not_synced
  | failed(system.FsError)

// Why a surveyed file couldn't be reached or shifted.
pub fn Reason.of(cause: system.FsError) -> Reason {
  if cause is :missing | :not_folder | :is_folder | :not_file | :link {
    :gone(cause)
  } else {
    :failed(cause)
  }
}

pub fn Reason.is_change(self) -> Bool { self is :added | :changed | :gone(_) }

pub Reason is Shown {
  fn text(self) -> Text {
    match self {
      :added => "added since the survey, so left alone"
      :changed => "changed since the survey, so left alone"
      :would_lose_bit => "its set-group-ID bit can't be kept without CAP_FSETID"
      :lost_bit => "the system didn't let it keep its set-ID bits"
      :not_synced => "the new owners couldn't be synced to disk"
      :gone(cause) | :failed(cause) => "{cause}"
    }
  }
}

pub data Problem { path: Text, reason: Reason }
