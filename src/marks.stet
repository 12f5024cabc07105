// While a tree's shift or undo is unfinished, its top has a mark, which keeps others off its files.
// Unlike the journal, the mark follows the tree when it's renamed. It's an extended attribute:
//
//   surveying            no owner has changed yet, so this tree's shift may begin afresh
//   shifting INODE PATH  owners may have changed, by the journal that has this inode and path
//   undoing INODE PATH   the same, for an undo
import error
import io
import system
import ./attributes

// Unlike the other namespaces, this one can be used without CAP_SYS_ADMIN.
const attribute = "user.idshift"

pub type Mark =
  | surveying
  | shifting(journal_inode: Int, journal_path: Text)
  | undoing(journal_inode: Int, journal_path: Text)

fn Mark.spelling(self) -> Text {
  match self {
    :surveying => "surveying"
    :shifting(inode, path) => "shifting {inode} {path}"
    :undoing(inode, path) => "undoing {inode} {path}"
  }
}

fn parse(text: Str) -> Mark? {
  if text == "surveying" { return :surveying }
  (word, rest) = text.cut(' ')
  (inode, path) = (try rest).cut(' ')
  match word {
    "shifting" => :shifting(try inode.to_int(), try path)
    "undoing" => :undoing(try inode.to_int(), try path)
    else => none
  }
}

pub fn find(folder: system.OpenFile) -> Mark? { parse(attributes.read(folder, attribute)) }

// Does nothing where no mark can be kept.
pub fn put(top: io.Folder, mark: Mark) { _ = attributes.keep(top, attribute, mark.spelling()) }

// Whose mark a run may take off. `:survey` is one that a survey left, before there was any plan.
// `:journal` is either that, or the mark of the shift or the undo whose journal has this inode.
pub type Holder = survey | journal(inode: Int)

pub fn is_held_by(top: io.Folder, holder: Holder) -> Bool {
  mark = find(top.handle) catch cause { fail top.error("", cause) }
  match mark {
    some(:surveying) => true
    some(:shifting(inode, _) | :undoing(inode, _)) => holder == :journal(inode)
    none => false
  }
}

pub fn take_off(top: io.Folder, holder: Holder) {
  if is_held_by(top, holder) { attributes.write(top, attribute, "") }
  attributes.sync(top)  // An earlier run may have been killed just before this.
}

// Why no other shift or undo may begin on the files of the tree at `path`.
pub fn Mark.refusal(self, path: Str) -> error.Error {
  advice = match self {
    :surveying => "Finish that first"
    :shifting(_, journal) | :undoing(_, journal) =>
      "Finish that first, with the journal that was at {journal}"
  }

  work = if self is :undoing(..) { "undo" } else { "shift" }
  error.other(system.unquoted_line("the {work} of {path} is unfinished. {advice}"))
}
