// The checks that refuse a call.
part of space

fn Volume.check_profile(self, profile: ProfileId) {
  if not @profiles.has(profile) { fail Problem.unknown_profile }
}

fn Volume.check_group(self, group: GroupId) {
  if not @groups.has(group) { fail Problem.unknown_group }
}

fn Volume.check_party(self, party: Party) {
  match party {
    :profile(profile) => @check_profile(profile)
    :group(group) => @check_group(group)
  }
}

// Fails if there's any reason to refuse a call.
fn Volume.check_request(self, request: Request) {
  claim succeeds == @allows(request), fails Problem.over_limit == @is_over_limit(request)
  claim if request is :give_file(file, profile) {
    fails Problem.unknown_file == not @files.has(file)
      and fails Problem.unknown_profile == (@files.has(file) and not @profiles.has(profile))
  }

  if not @limits_broken_by(request).is_empty() { fail Problem.over_limit }
}

// Sharing lets a file grow longer than the volume.
fn Volume.check_growth(self, file: FileId, blocks: Size) {
  if Size.of(@file_size(file) + blocks) is none { fail Problem.file_too_large }
}

fn Volume.check_plan(self, plan: Plan) {
  claim succeeds == @accepts(plan), succeeds or fails Problem.stale_plan
  claim if succeeds { plan.frees == @freed_by(plan.files) }

  for at, file in plan.files {
    if @files.get(file)?.state() != plan.states[at] { fail Problem.stale_plan }
  }

  if not @are_covered(plan.files, plan.targets) { fail Problem.stale_plan }
  blocks = @would_free(plan.files)
  proof block_set.same_blocks_are_equal(blocks, plan.blocks)
  if blocks != plan.blocks { fail Problem.stale_plan }
}

// Whether each file is a target, or belongs to one or to a member of one. This starts from the
// files, since the targets may have gained any number of others.
fn Volume.are_covered(self, files: [FileId], targets: [Target]) -> Bool {
  proved require every file in files { @files.has(file) }
  claim result == every file in files { @is_covered(file, targets) }

  named = Set.of(targets)

  // A disbanded group's slot may be another group's by now.
  groups =
    named.filter_map(target => if target is :group(id) and @groups.has(id) { id } else { none })
  prove every group: GroupId {
    groups.has(group) == (targets.has(:group(group)) and @groups.has(group))
  }

  files.all(file => {
    owner = @files.at(file).owner
    named.has(:file(file))
      or named.has(:profile(owner))
      or groups.any(group => @ledger.is_member(group.slot, owner.slot))
  })
}

fn File.state(self) -> FileState { FileState { owner: @owner, size: @size } }
