// Tracks the shared and exclusive space of profiles on a simulated volume.
//
// All sizes are in blocks. A call that fails changes nothing. The claims' words are defined in
// meaning.stet, and `stet doc space.stet --code` prints this file without its proofs.

pub module

must only panic explicitly
must terminate

part refusals, machinery/counting, machinery/folders, machinery/parties, machinery/pieces
part meaning, proofs/space, proofs/limits

import ./inner/block_set { BlockSet }
import ./inner/holds { Hold, Holder, references }
import ./inner/ledger { Ledger, PartySlot }
import ./inner/limits { Stride }
import ./inner/runs { Clip, Extent, Runs, any_covers, depth_at }
import ./inner/slots { Id, Slots }

pub type Usage = ledger.Usage

// An id belongs to the volume that gave it out. Once what it names is removed, it's refused. Ids of
// one kind can be compared and used as keys, and are equal only if they name the same thing.
pub type ProfileId = Id<Profile>
pub type GroupId = Id<Group>
pub type FileId = Id<File>

pub type Profile { folder: List<FileId> = [], limit: Size? = none }
pub type Group { limit: Size? = none }

// Whoever has totals, and may have a limit.
pub type Party = profile(ProfileId) | group(GroupId)

pub data BlockRange { start: Size, size: Size }

// Another profile that refers to some of a file's blocks, and how many of them.
pub data Sharer { profile: ProfileId, blocks: Size }

// Something to clean up: one file, a profile's whole folder, or the folders of a group's members.
pub type Target = file(FileId) | profile(ProfileId) | group(GroupId)

// A proposed cleanup: the files that it would delete, and how many blocks that would free.
pub type Plan {
  pub readonly files: List<FileId>,
  pub readonly frees: Size,

  // How things stood when it was made, for `clean_up` to check.
  states: List<FileState>,  // One for each file.
  targets: List<Target>,
  blocks: BlockSet,  // The ones that it would free.
}
  claim @files.all_distinct(file => file), @states.size == @files.size, @frees == @blocks.size

// A file only ever gains blocks, at its end, so one that's as long as it was has the same ones.
data FileState { owner: ProfileId, size: Size }

// Without this, only code in this project could compare plans or use them as keys.
Plan is Equal

// A call that could raise a total, with its arguments.
pub type Request =
  | download(FileId, Size)
  | share(FileId, FileId)
  | share_part(FileId, FileId, Size, Size)
  | join(GroupId, ProfileId)
  | give_file(FileId, ProfileId)

// A limit that a call would break, and by how much: the total that there would be, less the limit.
pub data Excess { party: Party, blocks: Size }

pub table Problem | message: Str {
  unknown_profile | "there's no such profile"
  unknown_group   | "there's no such group"
  unknown_file    | "there's no such file"
  no_room         | "the volume doesn't have that many free blocks"
  outside_file    | "those blocks are past the end of the file"
  file_too_large  | "a file can't have more than 2^56 blocks"
  stale_plan      | "the volume has changed, so the plan no longer means what it did"
  over_limit      | "that would take a profile or a group over its limit"
}

Problem is Shown {
  fn text(self) -> Text { @message }
}

pub type Volume {
  pub readonly capacity: Size,
  runs: Runs,
  ledger: Ledger = Ledger.new(),
  profiles: Slots<Profile> = Slots.new(),
  groups: Slots<Group> = Slots.new(),
  files: Slots<File> = Slots.new(),
  has_had_limits: Bool = false,                     // Until it has, no call needs to look for any.
  places: ProofOnly<List<Place>> = proof_only([]),  // Which piece has each extent, by its ticket.
}
  // The runs count exactly the files' pieces, and the ledger's totals are those of the runs.
  claim @runs.is_counted_by(@ledger), @runs.capacity == @capacity
  claim are_placed(@files, @runs.held, @places)
  claim are_filed(@files, @profiles)
  claim are_numbered(@ledger, @profiles, @groups)
  claim @has_had_limits or are_unlimited(@profiles, @groups)
  // A call that's refused changes nothing.
  claim every pub method {
    if fails { identical(self, old self) }
  }
  // No call raises a referenced total and leaves it above its limit.
  claim every pub method { @keeps_to_limits(old self) }
  // An id stays used. Each new id was unused until then, so it equals no earlier one.
  claim every pub method {
    @profiles.keeps_ids_used(old @profiles)
      and @groups.keeps_ids_used(old @groups)
      and @files.keeps_ids_used(old @files)
  }
  // Only the calls that are listed add, remove or change each kind of thing.
  claim every pub method { @capacity == old @capacity }
  claim every pub method except [add_profile, remove_profile] {
    every profile: ProfileId { @profiles.has(profile) == (old @profiles).has(profile) }
  }
  claim every pub method except [add_group, disband] {
    every group: GroupId { @groups.has(group) == (old @groups).has(group) }
  }
  claim every pub method except [add_group, disband, join, leave, remove_profile] {
    every group: GroupId { @keeps_members(old self, group) }
  }
  claim every pub method except [
    add_file,
    download,
    share,
    share_part,
    give_file,
    remove_file,
    remove_profile,
    clean_up,
  ] { identical(@files, old @files) }
  // What doesn't exist has no limit, so a new profile or group starts with none.
  claim every pub method except [set_limit, clear_limit, remove_profile, disband] {
    every party: Party { @limit(party) == (old self).limit(party) }
  }

// Memory depends on the number of runs, and not on the capacity.
pub fn Volume.new(capacity: Size) -> Volume {
  claim result.capacity == capacity, result.free_blocks() == capacity
  claim every target: Target { not result.has_target(target) }

  Volume { capacity, runs: Runs.new(capacity) }
}

pub fn Volume.free_blocks(self) -> Size {
  // Every block is either free or in some file.
  claim result == @all_blocks().count(block => not @is_in_use(block))

  proof free_blocks_are_counted(self)
  @runs.free_blocks
}

// Profiles

pub fn Volume.add_profile(edit self) -> ProfileId {
  claim not (old @profiles).has_used(result) and @profiles.has_used(result)
  claim not (old @profiles).has(result)
  claim every id: ProfileId {
    @profiles.has(id) == (id == result or (old @profiles).has(id))
  }

  profile = @profiles.add(Profile {})
  @ledger.add_profile(profile.slot)
  proof ledger.agrees_after_edit(old @ledger, @ledger, @runs.held, @capacity)
  profile
}

// Deletes a profile and its files, takes it out of its groups, and returns how many blocks that
// freed.
pub fn Volume.remove_profile(edit self, profile: ProfileId) -> Size fails Problem {
  claim succeeds == (old @profiles).has(profile)
  claim if succeeds { result == (old self).profile_usage(profile).exclusive }
  claim if succeeds { @deletes_only(old self, (old self).files_of(profile)) }
  claim every id: ProfileId {
    @profiles.has(id) == (id != profile and (old @profiles).has(id))
  }

  claim every group: GroupId {
    every id: ProfileId {
      @is_member(group, id) == (id != profile and (old self).is_member(group, id))
    }
  }

  claim if succeeds { @free_blocks() == (old self).free_blocks() + result }
  claim @changes_only_limit(old self, :profile(profile), none)

  freed = @delete_files(@files_of(profile))
  proof folder_frees_exclusive(old self, profile, (old @profiles).at(profile).folder)
  spec emptied = @ledger
  proof empty_profile_holds_nothing(self, profile)
  _ = @profiles.remove(profile)
  @ledger.remove_profile(profile.slot)
  proof ledger.agrees_after_edit(emptied, @ledger, @runs.held, @capacity)
  proof no_total_rises(old self, self)
  freed
}

pub fn Volume.profile_usage(self, profile: ProfileId) -> Usage fails Problem {
  claim succeeds == @profiles.has(profile)
  claim if succeeds {
    result.referenced == @all_blocks().count(block => @refers_to(profile, block))
  }

  claim if succeeds {
    result.exclusive == @all_blocks().count(block => @is_only_for(profile, block))
  }

  claim if succeeds { result.referenced == @total(:profile(profile)) }

  @check_profile(profile)
  proof profile_is_counted(self, profile)
  @ledger.profile_usage(profile.slot)
}

// Lists a profile's folder, in no particular order.
pub fn Volume.files_of(self, profile: ProfileId) -> List<FileId> fails Problem {
  claim succeeds == @profiles.has(profile)
  claim if succeeds {
    every file: FileId { result.has(file) == (@owner_of(file) == profile) }
  }

  claim if succeeds { result.all_distinct(file => file) }

  @check_profile(profile)
  @profiles.at(profile).folder
}

// Groups

// A profile can be in any number of groups.
pub fn Volume.add_group(edit self, members: [ProfileId]) -> GroupId fails Problem {
  claim if succeeds {
    not (old @groups).has_used(result) and @groups.has_used(result)
  }

  claim succeeds == every member in members { (old @profiles).has(member) }
  claim if succeeds {
    not (old @groups).has(result)
      and @groups.has(result)
      and @changes_only_group(old self, result)
      and every id: ProfileId { @is_member(result, id) == members.has(id) }
  }

  for member in members { @check_profile(member) }
  group = @groups.add(Group {})
  @ledger.add_group(group.slot)
  proof ledger.agrees_after_edit(old @ledger, @ledger, @runs.held, @capacity)
  for member in members { @set_member(group, member, true) }
  proof no_total_rises(old self, self)
  group
}

// Forgets a group. Its members keep their files.
pub fn Volume.disband(edit self, group: GroupId) fails Problem {
  claim succeeds == (old @groups).has(group)
  claim not @groups.has(group), @changes_only_group(old self, group)
  claim @changes_only_limit(old self, :group(group), none)

  @check_group(group)
  _ = @groups.remove(group)
  @ledger.remove_group(group.slot)
  proof ledger.agrees_after_edit(old @ledger, @ledger, @runs.held, @capacity)
}

// Does nothing if the profile is already a member.
pub fn Volume.join(edit self, group: GroupId, profile: ProfileId) fails Problem {
  spec request = Request.join(group, profile)
  claim succeeds == (old self).allows(request)
  claim fails :over_limit == (old self).is_over_limit(request)
  claim if succeeds { @has_gained(old self, request) }
  claim if succeeds {
    @changes_only_group(old self, group) and every id: ProfileId {
      @is_member(group, id) == (id == profile or (old self).is_member(group, id))
    }
  }

  @check_request(:join(group, profile))
  @set_member(group, profile, true)
  proof join_gains(old self, self, group, profile)
}

// Does nothing if the profile isn't a member.
pub fn Volume.leave(edit self, group: GroupId, profile: ProfileId) fails Problem {
  claim succeeds == ((old @groups).has(group) and (old @profiles).has(profile))
  claim if succeeds {
    @changes_only_group(old self, group) and every id: ProfileId {
      @is_member(group, id) == (id != profile and (old self).is_member(group, id))
    }
  }

  @check_group(group)
  @check_profile(profile)
  @set_member(group, profile, false)
  proof no_total_rises(old self, self)
}

// Lists a group's members, in no particular order.
pub fn Volume.members_of(self, group: GroupId) -> List<ProfileId> fails Problem {
  claim succeeds == @groups.has(group)
  claim if succeeds {
    every profile: ProfileId { result.has(profile) == @is_member(group, profile) }
  }

  @check_group(group)
  @profiles.ids().filter(profile => @ledger.is_member(group.slot, profile.slot))
}

pub fn Volume.group_usage(self, group: GroupId) -> Usage fails Problem {
  claim succeeds == @groups.has(group)

  // A block counts once, however many members have it.
  claim if succeeds {
    result.referenced == @all_blocks().count(block => @group_refers_to(group, block))
  }

  // It's exclusive only if nobody outside the group refers to it.
  claim if succeeds {
    result.exclusive == @all_blocks().count(block => @is_only_for_group(group, block))
  }

  claim if succeeds { result.referenced == @total(:group(group)) }

  @check_group(group)
  proof group_is_counted(self, group)
  @ledger.group_usage(group.slot)
}

// Files

// Makes an empty file in a profile's folder.
pub fn Volume.add_file(edit self, owner: ProfileId) -> FileId fails Problem {
  claim if succeeds {
    not (old @files).has_used(result) and @files.has_used(result)
  }

  claim succeeds == (old @profiles).has(owner)
  claim if succeeds {
    not (old @files).has(result)
      and @owner_of(result) == owner
      and @blocks_of(result) == []
      and every other: FileId { other == result or @keeps_file(old self, other) }
  }

  @check_profile(owner)
  edit folder = @profiles.at(owner).folder
  file = @files.add(File { owner, position: folder.size })
  folder.push(file)
  proof no_total_rises(old self, self)
  file
}

// Adds new blocks to the end of a file. They needn't lie together, so any free block will do.
pub fn Volume.download(edit self, file: FileId, blocks: Size) fails Problem {
  // Free space is never too scattered to use.
  spec request = Request.download(file, blocks)
  claim succeeds == (old self).allows(request)
  claim fails :over_limit == (old self).is_over_limit(request)
  claim if succeeds { @has_gained(old self, request) }
  claim if succeeds { @free_blocks() == (old self).free_blocks() - blocks }

  // The file keeps its blocks, and gets as many more as were asked for. No file had any of them.
  claim if succeeds {
    @changes_only(old self, file) and @has_new_blocks(old self, file, blocks)
  }

  @check_request(:download(file, blocks))

  var left = blocks
  while left > 0 {
    invariant @has_lengthened(old self, file),
      left <= blocks,
      @free_blocks() == (old self).free_blocks() - (blocks - left)
    decreases left

    spec before = self
    extent = @download_extent(file, left)
    proof new_blocks_add_up(old self, before, self, file, blocks - left, extent)
    left -= Stride(extent.size)
  }

  proof download_gains(old self, self, file, blocks)
}

// Adds all of `source` to the end of a file, without using any more space.
pub fn Volume.share(edit self, file: FileId, source: FileId) fails Problem {
  spec request = Request.share(file, source)
  claim @free_blocks() == (old self).free_blocks()
  claim succeeds == (old self).allows(request)
  claim fails :over_limit == (old self).is_over_limit(request)
  claim if succeeds { @has_gained(old self, request) }
  claim if succeeds {
    @changes_only(old self, file)
      and @blocks_of(file) == (old self).blocks_of(file) + (old self).blocks_of(source)
  }

  @share_part(file, source, 0, @file_size(source))
}

// The same, for `blocks` of the source's blocks from `offset` on. A file can be its own source.
pub fn Volume.share_part(edit self, file: FileId, source: FileId, offset: Size, blocks: Size)
    fails Problem {
  spec wanted = (old self).blocks_of(source)
  spec request = Request.share_part(file, source, offset, blocks)
  claim @free_blocks() == (old self).free_blocks()
  claim succeeds == (old self).allows(request)
  claim fails :over_limit == (old self).is_over_limit(request)
  claim if succeeds { @has_gained(old self, request) }
  claim if succeeds {
    @changes_only(old self, file)
      and offset + blocks <= wanted.size
      and @blocks_of(file) == (old self).blocks_of(file) + wanted[offset..offset + blocks]
  }

  @check_request(:share_part(file, source, offset, blocks))

  end = offset + blocks
  var at = offset, next = @files.at(source).pieces.partition_point(piece => piece.end() <= offset)
  while at < end {
    invariant @has_lengthened(old self, file),
      offset <= at <= end,
      @free_blocks() == (old self).free_blocks()
    invariant @files.at(file).size == (old @files).at(file).size + at - offset
    invariant at == end
      or (@files.at(source).pieces.get(next) is some(piece) and piece.offset <= at < piece.end())
    invariant @blocks_of(file) == (old self).blocks_of(file) + wanted[offset..at]
    decreases end - at

    piece = @files.at(source).pieces[next]
    size = Stride(min(end, piece.end()) - at)
    proof piece_has_blocks(@files.at(source).pieces, next, at, size)
    prove @blocks_of(source)[at..at + size] == wanted[at..at + size]
    _ = @share_extent(file, piece.extent, at - piece.offset, size)
    at += size
    next += 1
  }

  proof file_gains(old self, self, file, wanted[offset..end])
}

// Makes a profile a file's owner. The file keeps its id and its blocks, and no space is used. It
// has to fit under the limits of the new owner and of their groups.
pub fn Volume.give_file(edit self, file: FileId, profile: ProfileId) fails Problem {
  spec request = Request.give_file(file, profile)
  claim succeeds == (old self).allows(request)
  claim fails :over_limit == (old self).is_over_limit(request)
  claim fails :unknown_file == not (old @files).has(file)
  claim fails :unknown_profile == ((old @files).has(file) and not (old @profiles).has(profile))
  claim if succeeds { @has_given(old self, file, profile) }
  claim if (old self).owner_of(file) == profile { succeeds and identical(self, old self) }

  // No file's blocks change, and nor does the free space.
  claim every each: FileId { @blocks_of(each) == (old self).blocks_of(each) }
  claim @free_blocks() == (old self).free_blocks()

  claim if succeeds {
    every party: Party {
      @total(party) == (old self).total_after_gift(file, profile, party)
    }
  }

  @check_request(:give_file(file, profile))
  if @files.at(file).owner != profile { @change_owner(file, profile) }
  proof gift_moves_totals(old self, self, file, profile)
}

// Deletes a file, and returns how many blocks that freed.
pub fn Volume.remove_file(edit self, file: FileId) -> Size fails Problem {
  claim succeeds == (old @files).has(file)
  claim if succeeds {
    @deletes_only(old self, [file]) and result == (old self).freed_by([file])
  }

  claim if succeeds { @free_blocks() == (old self).free_blocks() + result }

  if not @files.has(file) { fail :unknown_file }
  @delete_files([file])
}

// A file's length, in which a block that it has twice counts twice.
pub fn Volume.file_size(self, file: FileId) -> Size fails Problem {
  claim succeeds == @files.has(file)
  claim if succeeds { result == @blocks_of(file).size }

  @files.get(file)?.size else fail :unknown_file
}

// Says where a file's blocks are on the volume, in the file's order.
pub fn Volume.layout(self, file: FileId) -> List<BlockRange> fails Problem {
  claim succeeds == @files.has(file)
  claim if succeeds {
    result.flat_map(range => range_list(range.start, range.start + range.size)) == @blocks_of(file)
  }

  found = @files.get(file) else fail :unknown_file
  ranges =
    found.pieces.map(piece => BlockRange { start: piece.extent.start, size: piece.extent.size })
  proof ranges_have_blocks(ranges, found.pieces)  // The search is slow without this.
  ranges
}

// Says who besides its owner refers to a file's blocks, starting with whoever shares the most.
pub fn Volume.sharers_of(self, file: FileId) -> List<Sharer> fails Problem {
  claim succeeds == @files.has(file)
  claim if succeeds {
    every sharer in result {
      @owner_of(file) != sharer.profile
        and 0 < sharer.blocks == @blocks_shared(file, sharer.profile)
    }
  }

  claim if succeeds {
    every profile: ProfileId {
      if @owner_of(file) != profile and @blocks_shared(file, profile) > 0 {
        any sharer in result { sharer.profile == profile }
      }
    }
  }

  owner = @files.get(file)?.owner else fail :unknown_file
  shared = @blocks_by_holder(file)
  proof holders_are_sharers(self, file)
  var sharers = List<Sharer>()
  for slot, blocks in shared {
    invariant every profile: ProfileId {
      if profile != owner and @blocks_shared(file, profile) > 0 and not _rest.has(profile.slot) {
        any sharer in sharers { sharer.profile == profile }
      }
    }

    if slot != owner.slot {
      sharers.push(Sharer { profile: @profiles.id_at(slot) else never, blocks })
    }
  }

  sharers.sorted_by(sharer => -sharer.blocks)
}

// Cleanups

// Says what deleting all of these together would free. The targets may overlap.
pub fn Volume.plan_cleanup(self, targets: [Target]) -> Plan fails Problem {
  claim succeeds == every target in targets { @has_target(target) }
  claim if succeeds {
    every file: FileId {
      result.files.has(file) == any target in targets { @is_in_target(file, target) }
    }
  }

  claim if succeeds { result.frees == @freed_by(result.files) }
  claim if succeeds {
    result.targets == targets
      and @are_in_states(result.files, result.states)
      and @frees_just(result.files, result.blocks)
  }

  // Exclusive space is what deleting all of a profile's or a group's files would free.
  claim if succeeds and targets is [:profile(profile)] {
    result.frees == @profile_usage(profile).exclusive
  }

  claim if succeeds and targets is [:group(group)] { result.frees == @group_usage(group).exclusive }

  var files = Set<FileId>(), owners = Set<ProfileId>()
  for done, target in targets {
    invariant every earlier in targets[..done] { earlier is :profile(_) or @has_target(earlier) }
    invariant every owner: ProfileId {
      owners.has(owner) == any earlier in targets[..done] { @names_owner(earlier, owner) }
    }

    invariant every file: FileId { files.has(file) == targets[..done].has(:file(file)) }

    match target {
      :file(file) => if @files.has(file) { files.add(file) } else { fail :unknown_file }
      :profile(profile) => owners.add(profile)
      :group(group) => owners.extend(@members_of(group))
    }
  }

  for owner in owners {
    invariant every who in owners { _rest.has(who) or @profiles.has(who) }
    invariant every file: FileId {
      files.has(file)
        == (targets.has(:file(file))
          or (@owner_of(file) is some(who) and owners.has(who) and not _rest.has(who)))
    }

    files.extend(@files_of(owner))
  }

  planned = files.into_list()
  blocks = @would_free(planned)
  proof if targets is [:profile(profile)] { folder_frees_exclusive(self, profile, planned) }
  proof if targets is [:group(group)] { folders_free_exclusive(self, group, planned) }
  Plan {
    files: planned,
    frees: blocks.size,
    states: planned.map(file => @files.at(file).state()),
    targets,
    blocks,
  }
}

// Deletes a plan's files, and returns how many blocks that freed, which is always `plan.frees`. It
// fails with :stale_plan if one of the files has gone, has another owner or length, or is no longer
// covered by a target, or if deleting them wouldn't free the very same blocks. It deletes no other
// file.
pub fn Volume.clean_up(edit self, plan: Plan) -> Size fails Problem {
  claim succeeds == (old self).accepts(plan)
  claim if succeeds { @free_blocks() == (old self).free_blocks() + result }
  claim if succeeds { result == plan.frees }
  claim if succeeds { @deletes_only(old self, plan.files) }
  claim if succeeds {
    every party: Party { @total(party) == (old self).total_without(plan.files, party) }
  }

  @check_plan(plan)
  freed = @delete_files(plan.files)
  proof deleting_leaves(old self, self, plan.files)
  freed
}

// Limits

// Limits a referenced total. The limit may be below the present total, and reserves no space.
pub fn Volume.set_limit(edit self, party: Party, limit: Size) fails Problem {
  claim succeeds == (old self).has_party(party)
  claim if succeeds { @changes_only_limit(old self, party, limit) }

  @put_limit(party, limit)
}

// Does nothing if there's no limit.
pub fn Volume.clear_limit(edit self, party: Party) fails Problem {
  claim succeeds == (old self).has_party(party)
  claim @changes_only_limit(old self, party, none)

  @put_limit(party, none)
}

// This is none if there's no limit.
pub fn Volume.limit_of(self, party: Party) -> Size? fails Problem {
  claim succeeds == @has_party(party)
  claim if succeeds { result == @limit(party) }

  @check_party(party)
  @get_limit(party)
}

// Says which limits a call would break, starting with the largest excess. The list is empty exactly
// when the call would go ahead. If it would be refused for another reason, this fails as it would.
pub fn Volume.limits_broken_by(self, request: Request) -> List<Excess> fails Problem {
  claim succeeds == @is_possible(request), not fails :over_limit
  claim if request is :give_file(file, profile) {
    fails :unknown_file == not @files.has(file)
      and fails :unknown_profile == (@files.has(file) and not @profiles.has(profile))
  }

  claim if succeeds { result.is_empty() == @allows(request) }
  claim if succeeds {
    every party: Party {
      @breaks(request, party) == any excess in result { excess.party == party }
    }
  }

  claim if succeeds {
    every excess in result {
      @limit(excess.party) is some(limit)
        and excess.blocks == @total(excess.party) + @gain(request, excess.party) - limit
    }
  }

  claim if succeeds {
    result.all_distinct(excess => excess.party) and result.sorted((a, b) => a.blocks > b.blocks)
  }

  var broken = List<Excess>()
  parties = @limited_parties(request)
  for done, party in parties {
    invariant every each: Party {
      (parties[..done].has(each) and @breaks(request, each))
        == any excess in broken { excess.party == each }
    }

    if @excess(request, party) is some(blocks) { broken.push(Excess { party, blocks }) }
  }

  broken.sort_by(excess => -excess.blocks)
  broken
}

// How many new blocks a profile could download into an empty file now.
pub fn Volume.room_for(self, profile: ProfileId) -> Size fails Problem {
  claim succeeds == @profiles.has(profile)
  claim if succeeds {
    @has_room(profile, result) and not @has_room(profile, result + 1)
  }

  @check_profile(profile)
  var room = @free_blocks()
  for party in @limits_on(profile) { room = min(room, max(@headroom(party), 0)) }
  room
}

// What a referenced total would be once a plan is carried out. Fails if the plan would be refused.
pub fn Volume.referenced_after(self, plan: Plan, party: Party) -> Size fails Problem {
  claim succeeds == (@has_party(party) and @accepts(plan))
  claim fails :stale_plan == (@has_party(party) and not @accepts(plan))
  claim if succeeds { result == @total_without(plan.files, party) }

  @check_party(party)
  @check_plan(plan)
  proof total_is_kept_or_lost(self, party, plan.files)
  @referenced(party) - @would_lose(party, plan.files)
}
