// The words that the public calls' claims use. They speak only of files and their blocks, and not
// of runs, back references or saved totals. None of this is built.
part of space

spec fn Volume.is_member(self, group: GroupId, profile: ProfileId) -> Bool {
  @groups.has(group) and @profiles.has(profile) and @ledger.is_in(group.slot, profile.slot)
}

spec fn Volume.keeps_members(self, before: Volume, group: GroupId) -> Bool {
  every profile: ProfileId {
    @is_member(group, profile) == before.is_member(group, profile)
  }
}

// Whether the two volumes have the same size, and each group has the same members on both.
internal spec fn Volume.has_members_of(self, before: Volume) -> Bool {
  @capacity == before.capacity and every group: GroupId { @keeps_members(before, group) }
}

spec fn Volume.changes_only_group(self, before: Volume, group: GroupId) -> Bool {
  every other: GroupId {
    other == group
      or (@groups.has(other) == before.groups.has(other) and @keeps_members(before, other))
  }
}

// Where each of a file's blocks is on the volume, in the file's order.
spec fn File.blocks(self) -> List<Int> {
  claim result.size == @size by { blocks_have_size(@pieces) }

  blocks_in(@pieces)
}

spec fn blocks_in(pieces: [Piece]) -> List<Int> {
  opaque

  pieces.flat_map(piece => range_list(piece.extent.start, piece.extent.end()))
}

internal spec fn Volume.blocks_of(self, file: FileId) -> List<Int> {
  if @files.get(file) is some(found) { found.blocks() } else { [] }
}

// This is none if there's no such file.
internal spec fn Volume.owner_of(self, file: FileId) -> ProfileId? { @files.get(file)?.owner }

spec fn Volume.are_in_states(self, files: [FileId], states: [FileState]) -> Bool {
  files.size == states.size and every at, file in files {
    @owner_of(file) == states[at].owner and @blocks_of(file).size == states[at].size
  }
}

spec fn Volume.has_block(self, file: FileId, block: Int) -> Bool { @blocks_of(file).has(block) }

internal spec fn Volume.is_in_use(self, block: Int) -> Bool {
  any file: FileId { @has_block(file, block) }
}

internal spec fn Volume.keeps_file(self, before: Volume, file: FileId) -> Bool {
  @owner_of(file) == before.owner_of(file) and @blocks_of(file) == before.blocks_of(file)
}

// Whether nothing has happened to any file, except to this one's blocks.
spec fn Volume.changes_only(self, before: Volume, file: FileId) -> Bool {
  @owner_of(file) == before.owner_of(file)
    and every other: FileId { other == file or @keeps_file(before, other) }
}

// Whether nothing has happened to any file, except that this one is now the profile's.
internal spec fn Volume.has_given(self, before: Volume, file: FileId, profile: ProfileId) -> Bool {
  @owner_of(file) == profile
    and @blocks_of(file) == before.blocks_of(file)
    and every other: FileId { other == file or @keeps_file(before, other) }
}

// Whether a file has gained this many blocks at its end, all different, that nobody was using.
spec fn Volume.has_new_blocks(self, before: Volume, file: FileId, count: Int) -> Bool {
  had = before.blocks_of(file)
  has = @blocks_of(file)
  count >= 0
    and has.size == had.size + count
    and has[..had.size] == had
    and has[had.size..].all_distinct(block => block)
    and every block in has[had.size..] { 0 <= block < @capacity and not before.is_in_use(block) }
}

spec fn Volume.can_share(self, file: FileId, source: FileId, offset: Int, blocks: Int) -> Bool {
  @files.has(file)
    and @files.has(source)
    and offset + blocks <= @blocks_of(source).size
    and @blocks_of(file).size + blocks <= 1 << 56
}

spec fn Volume.refers_to(self, profile: ProfileId, block: Int) -> Bool {
  any file: FileId { @owner_of(file) == profile and @has_block(file, block) }
}

spec fn Volume.is_only_for(self, profile: ProfileId, block: Int) -> Bool {
  @refers_to(profile, block)
    and every other: ProfileId { other == profile or not @refers_to(other, block) }
}

spec fn Volume.group_refers_to(self, group: GroupId, block: Int) -> Bool {
  any member: ProfileId { @is_member(group, member) and @refers_to(member, block) }
}

spec fn Volume.is_only_for_group(self, group: GroupId, block: Int) -> Bool {
  @group_refers_to(group, block)
    and every other: ProfileId { @is_member(group, other) or not @refers_to(other, block) }
}

// The number of each block on the volume, once.
spec fn Volume.all_blocks(self) -> List<Int> { range_list(0, @capacity) }

// How many blocks are in these files and in no others.
spec fn Volume.freed_by(self, files: [FileId]) -> Int {
  @all_blocks().count(block => @is_only_in(files, block))
}

internal spec fn Volume.is_only_in(self, files: [FileId], block: Int) -> Bool {
  @is_in_use(block) and every file: FileId { files.has(file) or not @has_block(file, block) }
}

// Whether these are all the blocks that are in these files and in no others.
spec fn Volume.frees_just(self, files: [FileId], blocks: BlockSet) -> Bool {
  every block: Int { blocks.has(block) == @is_only_in(files, block) }
}

// Whether these files have gone, and every other one is as it was.
spec fn Volume.deletes_only(self, before: Volume, files: [FileId]) -> Bool {
  every file: FileId {
    if files.has(file) { not @files.has(file) } else { @keeps_file(before, file) }
  }
}

internal spec fn Volume.has_target(self, target: Target) -> Bool {
  match target {
    :file(file) => @files.has(file)
    :profile(profile) => @profiles.has(profile)
    :group(group) => @groups.has(group)
  }
}

spec fn Volume.is_in_target(self, file: FileId, target: Target) -> Bool {
  @owner_of(file) is some(owner) and match target {
    :file(named) => file == named
    :profile(profile) => owner == profile
    :group(group) => @is_member(group, owner)
  }
}

internal spec fn Volume.is_covered(self, file: FileId, targets: [Target]) -> Bool {
  any target in targets { @is_in_target(file, target) }
}

// How many of a file's blocks a profile refers to.
spec fn Volume.blocks_shared(self, file: FileId, profile: ProfileId) -> Int {
  opaque

  @all_blocks().count(block => @has_block(file, block) and @refers_to(profile, block))
}

// Whether a plan still means what it did.
spec fn Volume.accepts(self, plan: Plan) -> Bool {
  @are_in_states(plan.files, plan.states)
    and (every file in plan.files { @is_covered(file, plan.targets) })
    and @frees_just(plan.files, plan.blocks)
}

// Limits

internal spec fn Volume.has_party(self, party: Party) -> Bool {
  match party {
    :profile(profile) => @profiles.has(profile)
    :group(group) => @groups.has(group)
  }
}

// This is none if the party has no limit, or doesn't exist.
internal spec fn Volume.limit(self, party: Party) -> Size? {
  match party {
    :profile(profile) => @profiles.get(profile)?.limit
    :group(group) => @groups.get(group)?.limit
  }
}

spec fn Volume.changes_only_limit(self, before: Volume, party: Party, limit: Size?) -> Bool {
  every each: Party {
    @limit(each) == if each == party { limit } else { before.limit(each) }
  }
}

spec fn Volume.includes(self, party: Party, profile: ProfileId) -> Bool {
  match party {
    :profile(id) => id == profile
    :group(group) => @is_member(group, profile)
  }
}

spec fn Volume.counts_for(self, file: FileId, party: Party) -> Bool {
  @owner_of(file) is some(owner) and @includes(party, owner)
}

spec fn Volume.party_refers_to(self, party: Party, block: Int) -> Bool {
  match party {
    :profile(profile) => @refers_to(profile, block)
    :group(group) => @group_refers_to(group, block)
  }
}

// A party's referenced total.
internal spec fn Volume.total(self, party: Party) -> Int {
  opaque

  claim 0 <= result <= @capacity

  @all_blocks().count(block => @party_refers_to(party, block))
}

// Whether nothing is wrong with a call, limits aside.
internal spec fn Volume.is_possible(self, request: Request) -> Bool {
  match request {
    :download(file, blocks) => @files.get(file) is some(found)
      and found.size + blocks <= 1 << 56
      and blocks <= @free_blocks()
    :share(file, source) => @can_share(file, source, 0, @blocks_of(source).size)
    :share_part(file, source, offset, blocks) => @can_share(file, source, offset, blocks)
    :join(group, profile) => @groups.has(group) and @profiles.has(profile)
    :give_file(file, profile) => @files.has(file) and @profiles.has(profile)
  }
}

// How much a call would add to a party's total.
internal spec fn Volume.gain(self, request: Request, party: Party) -> Int {
  match request {
    :download(file, blocks) => if @counts_for(file, party) { blocks } else { 0 }
    :share(file, source) => if @counts_for(file, party) {
      @new_to(party, @blocks_of(source))
    } else {
      0
    }
    :share_part(file, source, offset, blocks) => if @counts_for(file, party) {
      @new_to(party, @part_of(source, offset, blocks))
    } else {
      0
    }
    :join(group, profile) => if party == :group(group) { @new_to_group(group, profile) } else { 0 }
    :give_file(file, profile) => if @includes(party, profile) and not @counts_for(file, party) {
      @new_to(party, @blocks_of(file))
    } else {
      0
    }
  }
}

spec fn Volume.part_of(self, file: FileId, offset: Int, blocks: Int) -> List<Int> {
  all = @blocks_of(file)
  if 0 <= offset <= offset + blocks <= all.size { all[offset..offset + blocks] } else { [] }
}

// How many different blocks are among these that the party doesn't refer to.
spec fn Volume.new_to(self, party: Party, blocks: [Int]) -> Int {
  opaque

  claim 0 <= result <= @capacity

  @all_blocks().count(block => blocks.has(block) and not @party_refers_to(party, block))
}

spec fn Volume.new_to_group(self, group: GroupId, profile: ProfileId) -> Int {
  opaque

  claim 0 <= result <= @capacity
  claim result == 0 or not @is_member(group, profile)

  @all_blocks().count(block => @refers_to(profile, block) and not @group_refers_to(group, block))
}

// Whether gaining this much would raise a party's total, and leave it above its limit.
spec fn Volume.breaks_limit(self, party: Party, gain: Int) -> Bool {
  gain > 0 and @limit(party) is some(limit) and @total(party) + gain > limit
}

spec fn Volume.breaks(self, request: Request, party: Party) -> Bool {
  @breaks_limit(party, @gain(request, party))
}

spec fn Volume.allows(self, request: Request) -> Bool {
  @is_possible(request) and every party: Party { not @breaks(request, party) }
}

spec fn Volume.is_over_limit(self, request: Request) -> Bool {
  @is_possible(request) and any party: Party { @breaks(request, party) }
}

spec fn Volume.has_gained(self, before: Volume, request: Request) -> Bool {
  every party: Party {
    @total(party) == before.total(party) + before.gain(request, party)
  }
}

// Whether every total that has risen is within its limit.
spec fn Volume.keeps_to_limits(self, before: Volume) -> Bool {
  every party: Party {
    if @limit(party) is some(limit) { @total(party) <= max(before.total(party), limit) }
  }
}

// Whether this many new blocks are free, and fit under each limit that applies to a profile.
spec fn Volume.has_room(self, profile: ProfileId, blocks: Int) -> Bool {
  blocks <= @free_blocks() and every party: Party {
    not (@includes(party, profile) and @breaks_limit(party, blocks))
  }
}

// Whether a party has a block in some file other than these.
spec fn Volume.refers_to_without(self, party: Party, files: [FileId], block: Int) -> Bool {
  any file: FileId {
    not files.has(file) and @counts_for(file, party) and @has_block(file, block)
  }
}

spec fn Volume.total_without(self, files: [FileId], party: Party) -> Int {
  opaque

  @all_blocks().count(block => @refers_to_without(party, files, block))
}

// The new owner and their groups gain the file's blocks, and everyone else does without the file.
spec fn Volume.total_after_gift(self, file: FileId, profile: ProfileId, party: Party) -> Int {
  if @includes(party, profile) {
    @total(party) + @gain(:give_file(file, profile), party)
  } else {
    @total_without([file], party)
  }
}
