// Every reason to refuse a call. A call makes these checks before it changes anything, and fails
// with the first problem that they find, so an app can tell if their order changes.
part of space

pub table Problem | message: Str {
  unknown_profile | "there's no such profile"
  unknown_group   | "there's no such group"
  unknown_file    | "there's no such file"
  no_room         | "the volume doesn't have that many free blocks"
  outside_file    | "those blocks are past the end of the file"
  file_too_large  | "a file can't have more than 2^56 blocks"
  stale_plan      | "the volume has changed, so the plan no longer means what it did"
  over_limit      | "that would take a profile or a group over its limit"
}

Problem is Shown {
  fn text(self) -> Text { @message }
}

// Ids

fn Volume.check_profile(self, profile: ProfileId) {
  if not @profiles.has(profile) { fail Problem.unknown_profile }
}

fn Volume.check_group(self, group: GroupId) {
  if not @groups.has(group) { fail Problem.unknown_group }
}

fn Volume.check_file(self, file: FileId) {
  if not @files.has(file) { fail Problem.unknown_file }
}

fn Volume.check_party(self, party: Party) {
  match party {
    :profile(profile) => @check_profile(profile)
    :group(group) => @check_group(group)
  }
}

// Downloads, shares, joins and gifts

// Fails if there's any reason to refuse a call. Limits come last.
fn Volume.check_request(self, request: Request) {
  claim succeeds == @allows(request), fails Problem.over_limit == @is_over_limit(request)

  @check_possible(request)
  @check_limits(request)
}

// Fails if the call would be refused even with no limits.
fn Volume.check_possible(self, request: Request) {
  claim succeeds == @is_possible(request), not fails Problem.over_limit

  match request {
    :download(file, blocks) => {
      @check_file(file)
      @check_growth(file, blocks)
      if blocks > @free_blocks() { fail Problem.no_room }
    }
    :share(file, source) => {
      @check_file(file)
      @check_file(source)
      @check_growth(file, @files.at(source).size)
    }
    :share_part(file, source, offset, blocks) => {
      @check_file(file)
      @check_growth(file, blocks)
      @check_file(source)
      if blocks > @files.at(source).size - offset { fail Problem.outside_file }
    }
    :join(group, profile) => {
      @check_group(group)
      @check_profile(profile)
    }
    :give_file(file, profile) => {
      @check_file(file)
      @check_profile(profile)
    }
  }
}

fn Volume.check_limits(self, request: Request) {
  proved require @is_possible(request)
  claim succeeds == @allows(request), succeeds or fails Problem.over_limit

  for party in @limited_parties(request) {
    if @excess(request, party) is not none { fail Problem.over_limit }
  }
}

// Sharing lets a file grow longer than the volume.
fn Volume.check_growth(self, file: FileId, blocks: Size) {
  proved require @files.has(file)

  if Size.of(@files.at(file).size + blocks) is none { fail Problem.file_too_large }
}

// Plans

fn Volume.check_plan(self, plan: Plan) {
  claim succeeds == @accepts(plan), succeeds or fails Problem.stale_plan
  claim if succeeds { plan.frees == @freed_by(plan.files) }

  for at, file in plan.files {
    if @files.get(file)?.state() != plan.states[at] { fail Problem.stale_plan }
  }

  if not @are_covered(plan.files, plan.targets) { fail Problem.stale_plan }
  blocks = @would_free(plan.files)
  proof block_set.same_blocks_are_equal(blocks, plan.blocks)
  if blocks != plan.blocks { fail Problem.stale_plan }
}

// Whether each file is a target, or belongs to one or to a member of one. This starts from the
// files, since the targets may have gained any number of others.
fn Volume.are_covered(self, files: [FileId], targets: [Target]) -> Bool {
  proved require every file in files { @files.has(file) }
  claim result == every file in files { @is_covered(file, targets) }

  named = Set.of(targets)

  // A disbanded group's slot may be another group's by now.
  groups =
    named.filter_map(target => if target is :group(id) and @groups.has(id) { id } else { none })
  prove every group: GroupId {
    groups.has(group) == (targets.has(:group(group)) and @groups.has(group))
  }

  files.all(file => {
    owner = @files.at(file).owner
    named.has(:file(file))
      or named.has(:profile(owner))
      or groups.any(group => @ledger.is_member(group.slot, owner.slot))
  })
}

fn File.state(self) -> FileState { FileState { owner: @owner, size: @size } }
