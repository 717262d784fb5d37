part of plans

proof fn room_covers_bytes(assignment: Assignment, id: Int, drive: Int) {
  require 0 <= id < assignment.pieces.size and id < assignment.tree.entries.size
  require 0 <= drive < assignment.drives.size
  claim if id > 0 {
    bytes_on(assignment, id, drive) <= planned_room(assignment, id, drive)
  }

  claim if id == 0 and appears_on(assignment, 0, drive) {
    assignment.index_room <= planned_room(assignment, 0, drive)
  }
}

proof fn root_appears(plan: Plan, id: EntryId, drive: DriveId) {
  require appears_on(plan.assignment, id, drive)
  claim appears_on(plan.assignment, 0, drive)
  decreases id

  if id > 0 {
    root_appears(plan, plan.assignment.tree.entries[id].parent, drive)
  }
}
