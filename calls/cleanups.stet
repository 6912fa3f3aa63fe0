// The calls that plan a cleanup, ask what it would leave, and carry it out.
part of space

// Something to clean up: one file, a profile's whole folder, or the folders of a group's members.
pub type Target = file(FileId) | profile(ProfileId) | group(GroupId)

// A proposed cleanup: the files that it would delete, and how many blocks that would free.
pub type Plan {
  pub readonly files: List<FileId>,
  pub readonly frees: Size,

  // How things stood when it was made, for `clean_up` to check.
  states: List<FileState>,  // One for each file.
  targets: List<Target>,
  blocks: BlockSet,  // The ones that it would free.
}
  claim @files.all_distinct(file => file), @states.size == @files.size, @frees == @blocks.size

// A file only ever gains blocks, at its end, so one that's as long as it was has the same ones.
data FileState { owner: ProfileId, size: Size }

// Without this, only code in this project could compare plans or use them as keys.
Plan is Equal

// Says what deleting all of these together would free. The targets may overlap.
pub fn Volume.plan_cleanup(self, targets: [Target]) -> Plan fails Problem {
  claim succeeds == every target in targets { @has_target(target) }
  claim if succeeds {
    every file: FileId {
      result.files.has(file) == any target in targets { @is_in_target(file, target) }
    }
  }

  claim if succeeds { result.frees == @freed_by(result.files) }
  claim if succeeds {
    result.targets == targets
      and @are_in_states(result.files, result.states)
      and @frees_just(result.files, result.blocks)
  }

  // Exclusive space is what deleting all of a profile's or a group's files would free.
  claim if succeeds and targets is [:profile(profile)] {
    result.frees == @profile_usage(profile).exclusive
  }

  claim if succeeds and targets is [:group(group)] { result.frees == @group_usage(group).exclusive }

  var files = Set<FileId>(), owners = Set<ProfileId>()
  for done, target in targets {
    invariant every earlier in targets[..done] { earlier is :profile(_) or @has_target(earlier) }
    invariant every owner: ProfileId {
      owners.has(owner) == any earlier in targets[..done] { @names_owner(earlier, owner) }
    }

    invariant every file: FileId { files.has(file) == targets[..done].has(:file(file)) }

    match target {
      :file(file) => {
        @check_file(file)
        files.add(file)
      }
      :profile(profile) => owners.add(profile)
      :group(group) => {
        @check_group(group)
        owners.extend(@members(group))
      }
    }
  }

  // An unknown profile is refused only here, so after any unknown file or group.
  for owner in owners {
    invariant every who in owners { _rest.has(who) or @profiles.has(who) }
    invariant every file: FileId {
      files.has(file)
        == (targets.has(:file(file))
          or (@owner_of(file) is some(who) and owners.has(who) and not _rest.has(who)))
    }

    @check_profile(owner)
    files.extend(@profiles.at(owner).folder)
  }

  planned = files.into_list()
  blocks = @would_free(planned)
  proof if targets is [:profile(profile)] { folder_frees_exclusive(self, profile, planned) }
  proof if targets is [:group(group)] { folders_free_exclusive(self, group, planned) }
  Plan {
    files: planned,
    frees: blocks.size,
    states: planned.map(file => @files.at(file).state()),
    targets,
    blocks,
  }
}

// What a referenced total would be once a plan is carried out. Fails if the plan would be refused.
pub fn Volume.referenced_after(self, plan: Plan, party: Party) -> Size fails Problem {
  claim succeeds == (@has_party(party) and @accepts(plan))
  claim fails :stale_plan == (@has_party(party) and not @accepts(plan))
  claim if succeeds { result == @total_without(plan.files, party) }

  @check_party(party)
  @check_plan(plan)
  proof total_is_kept_or_lost(self, party, plan.files)
  @referenced(party) - @would_lose(party, plan.files)
}

// Deletes a plan's files, and returns how many blocks that freed, which is always `plan.frees`. It
// fails with :stale_plan if one of the files has gone, has another owner or length, or is no longer
// covered by a target, or if deleting them wouldn't free the very same blocks. It deletes no other
// file.
pub fn Volume.clean_up(edit self, plan: Plan) -> Size fails Problem {
  claim succeeds == (old self).accepts(plan)
  claim if succeeds { @free_blocks() == (old self).free_blocks() + result }
  claim if succeeds { result == plan.frees }
  claim if succeeds { @deletes_only(old self, plan.files) }
  claim if succeeds {
    every party: Party { @total(party) == (old self).total_without(plan.files, party) }
  }

  @check_plan(plan)
  freed = @delete_files(plan.files)
  proof deleting_leaves(old self, self, plan.files)
  freed
}
