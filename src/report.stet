// What a run prints at its end. The files that it lists come from the journal, so the lists are
// whole whichever run did the work.
import system
import ./left_alone { LeftAlone }
import ./mapping { Owner, Shift }
import ./pool { Cause, Failure }
import ./survey { Record, Subtree }

// Escapes what could break a line or control a terminal, so that no two paths look alike.
pub fn shown_path(path: Str) -> Text {
  if path.is_empty() { "." } else { "./{system.unquoted_line(path.replace(`\`, `\\`))}" }
}

pub type Report {
  shift: Shift,
  roots: List<Text> = [],
  file_count: Size = 0,
  unmappable: List<Record> = [],
  left_alone: List<Text> = [],
}

pub fn Report.new(take shift: Shift) -> Report { Report { shift } }

// Takes the subtrees in the order of their numbers.
pub fn Report.add_subtree(edit self, subtree: Subtree) {
  claim @unmappable
    == old @unmappable + subtree.records.filter(record => {
      @shift.new_owner(record.owner) is none
        or (record.lists is some(lists) and lists.shifted(@shift) is none)
    })

  @roots.push(subtree.root)
  @file_count += subtree.records.size
  @unmappable.append(subtree.records.filter(record => record.is_unmappable(@shift)))
}

pub fn Report.add_left_alone(edit self, left: LeftAlone) {
  claim @left_alone == old @left_alone + left.paths.keys()

  @left_alone.append(left.paths.keys())
}

pub fn Report.has_unmappable(self) -> Bool { not @unmappable.is_empty() }

pub fn Report.has_left_alone(self) -> Bool { not @left_alone.is_empty() }

// For an unmappable file that has this owner.
fn unmappable_part(shift: Shift, owner: Owner) -> Text {
  var ids = List<Text>()
  if shift.users.new_id(owner.user) is none { ids.push("user {owner.user}") }
  if shift.groups.new_id(owner.group) is none { ids.push("group {owner.group}") }
  if ids.is_empty() { "access list" } else { ids.join(" and ") }
}

fn describe(cause: Cause) -> Text {
  match cause {
    :worker(:exited(code)) => "its worker exited with code {code}"
    :worker(:killed(signal)) => "its worker was killed by signal {signal}"
    :worker(:not_runnable) => "its worker couldn't be started"
    :worker(:failed(reason)) => "its worker couldn't be started: {reason}"
    :worker(:timed_out | :needs_terminal | :too_large | :canceled) => "its worker was stopped"
    :not_journaled(error) => "it couldn't be journaled: {error}"
  }
}

// All of an undo's report, and the end of a shift's. The last line has `count` after the files.
fn Report.ending(self, failures: [Failure], count: Str) -> Text {
  var text = ""
  for path in @left_alone.sorted() { text.add("left alone: {shown_path(path)}\n") }

  for failure in failures {
    text.add("failed subtree {shown_path(@roots[failure.number])}: {describe(failure.cause)}\n")
    for line in system.decode_file_name(failure.error_output).lines() {
      text.add("    {system.unquoted_line(line)}\n")
    }
  }

  files = "{@file_count.with_noun("file", "files")}, {count}"
  subtrees = "{@roots.size.with_noun("subtree", "subtrees")}, {failures.size.with_commas()} failed"
  text.add("{files}; {subtrees}\n")
  text
}

pub fn Report.text(self, failures: [Failure]) -> Text {
  var text = ""
  for record in @unmappable.sorted_by(record => record.path[..]) {
    text.add("unmappable {unmappable_part(@shift, record.owner)}: {shown_path(record.path)}\n")
  }

  text + @ending(failures, "{@unmappable.size.with_commas()} unmappable")
}

pub fn Report.undo_text(self, failures: [Failure]) -> Text {
  @ending(failures, "{@left_alone.size.with_commas()} left alone")
}
