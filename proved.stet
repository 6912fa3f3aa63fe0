// Rules about several calls, written as an app would make them.
import ./space { FileId, GroupId, Party, Plan, ProfileId, Request, Target, Volume }

// A plan that's carried out at once is never refused, and frees what it promised.
pub fn keeps_a_fresh_promise(edit volume: Volume, targets: [Target]) -> Bool {
  claim result

  plan = volume.plan_cleanup(targets) catch _ { return true }
  free_before = volume.free_blocks()
  _ = volume.clean_up(plan) catch _ { return false }
  volume.free_blocks() - free_before == plan.frees
}

// Makes a plan on the volume as it was, and carries it out on the volume as it is. They can be any
// two volumes, so these rules hold whatever happened in between.
pub fn confirm_later(then: Volume, targets: [Target], edit now: Volume) {
  proved require every target in targets { then.has_target(target) }
  spec files = then.plan_cleanup(targets).files

  // A file that no target covers any more is left alone.
  claim every file: FileId {
    now.keeps_file(old now, file) or (old now).is_covered(file, targets)
  }

  // Nobody loses a file unless it was theirs, and covered, when the plan was made.
  claim every file: FileId {
    now.keeps_file(old now, file)
      or (then.is_covered(file, targets) and then.owner_of(file) == (old now).owner_of(file))
  }

  // Nobody loses a file that has grown since.
  claim every file: FileId {
    now.keeps_file(old now, file) or (old now).blocks_of(file).size <= then.blocks_of(file).size
  }

  // It frees the very blocks that it would have freed at first, or it changes nothing.
  claim if succeeds {
    every block: Int {
      ((old now).is_in_use(block) and not now.is_in_use(block)) == then.is_only_in(files, block)
    }
  } else {
    identical(now, old now)
  }

  // Nothing else spoils a plan.
  claim succeeds
    == ((every file in files {
      (old now).owner_of(file) == then.owner_of(file)
        and (old now).blocks_of(file).size == then.blocks_of(file).size
        and (old now).is_covered(file, targets)
    })
      and every block: Int {
        (old now).is_only_in(files, block) == then.is_only_in(files, block)
      })

  _ = now.clean_up(then.plan_cleanup(targets))
}

// A download into an empty file goes ahead exactly when it's no more than the owner's room.
pub fn room_is_exact(edit volume: Volume, profile: ProfileId, file: FileId, blocks: Size) -> Bool {
  proved require volume.owner_of(file) == profile and volume.file_size(file) == 0
  claim result

  room = volume.room_for(profile) catch _ { return false }
  volume.download(file, blocks) catch _ { return blocks > room }
  blocks <= room
}

// A call goes ahead exactly when nothing is in its way. It's refused as over a limit exactly when
// something is, and for another reason exactly when the question is.
pub fn goes_as_foretold(edit volume: Volume, request: Request) -> Bool {
  claim result

  foretold: Outcome = outcome_of(volume.limits_broken_by(request).size) catch _ { :refused }
  make_call(edit volume, request) catch problem {
    return foretold == if problem == :over_limit { :over_limit } else { :refused }
  }

  foretold == :done
}

type Outcome = done | over_limit | refused

fn outcome_of(limits_broken: Size) -> Outcome {
  if limits_broken == 0 { :done } else { :over_limit }
}

fn make_call(edit volume: Volume, request: Request) {
  match request {
    :download(file, blocks) => volume.download(file, blocks)
    :share(file, source) => volume.share(file, source)
    :share_part(file, source, offset, blocks) => volume.share_part(file, source, offset, blocks)
    :join(group, profile) => volume.join(group, profile)
    :give_file(file, profile) => volume.give_file(file, profile)
  }
}

// A gift leaves the totals of any volume that's the same but for who owns that file, however that
// one came about. So they're what they would be if the file had always been its new owner's.
pub fn give_as_if_always(edit volume: Volume, file: FileId, profile: ProfileId, always: Volume) {
  proved require always.has_members_of(volume), always.has_given(volume, file, profile)
  claim if succeeds {
    every each: ProfileId {
      if volume.has_party(:profile(each)) and always.has_party(:profile(each)) {
        volume.profile_usage(each) == always.profile_usage(each)
      }
    }
  }

  claim if succeeds {
    every each: GroupId {
      if volume.has_party(:group(each)) and always.has_party(:group(each)) {
        volume.group_usage(each) == always.group_usage(each)
      }
    }
  }

  volume.give_file(file, profile)
  proof space.same_files_have_same_usage(volume, always)
}

// A cleanup leaves the total that was foretold, and is refused exactly when the question is.
pub fn leaves_what_was_foretold(edit volume: Volume, plan: Plan, party: Party) -> Bool {
  proved require volume.has_party(party)
  claim result

  foretold: Size? = volume.referenced_after(plan, party) catch _ { none }
  _ = volume.clean_up(plan) catch _ { return foretold is none }
  usage = match party {
    :profile(profile) => volume.profile_usage(profile) catch _ { return false }
    :group(group) => volume.group_usage(group) catch _ { return false }
  }

  foretold == usage.referenced
}
