// The drives that one `join` names. All are identified before any is taken, since one that can't be
// might have a newer plan than the rest.
import io
import ./drives { DriveId }
import ./indexes { Lineage }
import ./refusals
import ./volumes { Volume }

// `newest` is the first drive with the newest plan. It's taken first, so that the reassembly meets
// that plan before an older drive can add what's outdated, or finish the older tree.
pub data Lineup { newest: Volume, others: List<Member> }

// An index can be large, so a drive that waits for its turn isn't kept open.
pub data Member { mount: Path, name: Text, drive: DriveId, lineage: Lineage }

// The drive that's mounted here has been opened, which takes a sound index.
pub spec fn is_identified(mount: Path) -> Bool {
  any io.Folder.open_to_read(path) returned opened {
    path == mount and any volumes.open(stick) returned _ { stick.name == opened.name }
  }
}

// Fails after naming each drive that can't be identified, or is of another set.
pub fn identify(mounts: [Path]) -> Lineup {
  claim if succeeds {
    every mount in mounts { is_identified(mount) }
  }

  var members = List<Member>(), reasons = List<LogLine>(), newest: Volume? = none, first = 0
  for at, mount in mounts {
    invariant if reasons.is_empty() {
      every done in mounts[..at] { is_identified(done) }
    }

    volume = volumes.open(io.Folder.open_to_read(mount)) catch e {
      reasons.push("{e}")
      continue
    }

    members.push(Member {
      mount,
      name: volume.name,
      drive: volume.drive,
      lineage: volume.index.lineage(),
    })

    if newest is some(lead) and not volume.index.descends_from(lead.index) { continue }
    (newest, first) = (volume, members.size - 1)
  }

  for member in members {
    lead = members[first]
    if lead.lineage != member.lineage and not lead.lineage.descends_from(member.lineage) {
      reasons.push("{member.name} is from another set than {lead.name}")
    }
  }

  refusals.refuse_for(reasons)
  _ = members.remove(first)
  Lineup { newest: newest else panic("a drive was named"), others: members }
}
