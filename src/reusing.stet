// What `write` does about a stick that holds another drive. With `--reuse` it may clear that off,
// and every reason not to is here.
import error
import io
import system
import ./indexes { Index }
import ./refusals
import ./source
import ./volumes { Volume }

// Makes the drive `held` into this plan's unfinished folder, which a write begins by removing. So a
// half-cleared drive never has its name. `stick` was opened at `mount`.
pub fn put_aside(
  index: Index,
  held: Volume,
  stick: io.Folder,
  mount: Path,
  source_path: Path,
  may_reuse: Bool,
) {
  check_retired(index, held, may_reuse)
  check_as_written(held, stick)
  if source.contains("{mount}/{volumes.top_name}", source_path) {
    fail error.other("the source can't be inside the drive that's to be cleared")
  }

  draft = volumes.draft_name(index)
  stick.remove_tree(draft)
  stick.rename_new(volumes.top_name, draft)
}

// Fails unless the plan has retired the drive, and the user has asked for it to be cleared.
fn check_retired(index: Index, held: Volume, may_reuse: Bool) {
  // A number says nothing about a drive from outside the plan's line.
  fate = if index.descends_from(held.index) {
    index.plan.assignment.fates.get(held.drive)
  } else {
    none
  }

  holds: LogLine = "{held.name} already holds drive {held.drive + 1} of set {held.index.set_name()}"
  match (fate, may_reuse) {
    (:retired, true) => {}
    (:retired, false) => fail error.other("{holds} (retired): add --reuse to clear it off")
    (:kept, true) => fail error.other("{holds} (kept): use another stick")
    else => fail error.other(holds)
  }
}

// Fails after naming what the user may have edited or added.
fn check_as_written(held: Volume, stick: io.Folder) {
  changes = held.find_changes(stick)
  var reasons: List<LogLine> = changes.edited.map(path => {
    "{system.unquoted_line(path)} isn't as it was written: move it away"
  })

  if changes.added is some(path) {
    reasons.push("{system.unquoted_line(path)} isn't part of drive {held.drive + 1}: move it away")
  }

  refusals.refuse_for(reasons)
}
