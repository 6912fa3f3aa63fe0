// Tracks the shared and exclusive space of profiles on a simulated volume.
//
// All sizes are in blocks. A call that fails changes nothing. The claims' words are defined in
// meaning.stet, and `stet doc space.stet --code` prints this file without its proofs.

pub module

must only panic explicitly
must terminate

part meaning, proofs/space, proofs/limits

import ./inner/block_set { BlockSet }
import ./inner/holds { Hold, Holder, references }
import ./inner/ledger { Ledger, PartySlot }
import ./inner/limits { Stride }
import ./inner/runs { Clip, Extent, Runs, any_covers, depth_at }
import ./inner/slots { Id, Slots }

pub type Usage = ledger.Usage

// An id belongs to the volume that gave it out. Once what it names is removed, it's refused. Ids of
// one kind can be compared and used as keys, and are equal only if they name the same thing.
pub type ProfileId = Id<Profile>
pub type GroupId = Id<Group>
pub type FileId = Id<File>

pub type Profile { folder: List<FileId> = [], limit: Size? = none }
pub type Group { limit: Size? = none }

// Whoever has totals, and may have a limit.
pub type Party = profile(ProfileId) | group(GroupId)

pub type File {
  owner: ProfileId,
  position: Size,  // Where it is in its owner's folder.
  size: Size = 0,
  pieces: List<Piece> = [],
}
  claim are_end_to_end(@pieces), @size == size_of(@pieces)

// An extent, and where it begins in its file.
type Piece { offset: Size, extent: Extent }

pub data BlockRange { start: Size, size: Size }

// Another profile that refers to some of a file's blocks, and how many of them.
pub data Sharer { profile: ProfileId, blocks: Size }

// Something to clean up: one file, a profile's whole folder, or the folders of a group's members.
pub type Target = file(FileId) | profile(ProfileId) | group(GroupId)

// A proposed cleanup: the files that it would delete, and how many blocks that would free.
pub type Plan {
  pub readonly files: List<FileId>,
  pub readonly frees: Size,

  // How things stood when it was made, for `clean_up` to check.
  states: List<FileState>,  // One for each file.
  targets: List<Target>,
  blocks: BlockSet,  // The ones that it would free.
}
  claim @files.all_distinct(file => file), @states.size == @files.size, @frees == @blocks.size

// A file only ever gains blocks, at its end, so one that's as long as it was has the same ones.
data FileState { owner: ProfileId, size: Size }

// Without this, only code in this project could compare plans or use them as keys.
Plan is Equal

// A call that could raise a total, with its arguments.
pub type Request =
  | download(FileId, Size)
  | share(FileId, FileId)
  | share_part(FileId, FileId, Size, Size)
  | join(GroupId, ProfileId)
  | give_file(FileId, ProfileId)

// A limit that a call would break, and by how much: the total that there would be, less the limit.
pub data Excess { party: Party, blocks: Size }

pub table Problem | message: Str {
  unknown_profile | "there's no such profile"
  unknown_group   | "there's no such group"
  unknown_file    | "there's no such file"
  no_room         | "the volume doesn't have that many free blocks"
  outside_file    | "those blocks are past the end of the file"
  file_too_large  | "a file can't have more than 2^56 blocks"
  stale_plan      | "the volume has changed, so the plan no longer means what it did"
  over_limit      | "that would take a profile or a group over its limit"
}

Problem is Shown {
  fn text(self) -> Text { @message }
}

pub type Volume {
  pub readonly capacity: Size,
  runs: Runs,
  ledger: Ledger = Ledger.new(),
  profiles: Slots<Profile> = Slots.new(),
  groups: Slots<Group> = Slots.new(),
  files: Slots<File> = Slots.new(),
  has_had_limits: Bool = false,                     // Until it has, no call needs to look for any.
  places: ProofOnly<List<Place>> = proof_only([]),  // Which piece has each extent, by its ticket.
}
  // The runs count exactly the files' pieces, and the ledger's totals are those of the runs.
  claim @runs.is_counted_by(@ledger), @runs.capacity == @capacity
  claim are_placed(@files, @runs.held, @places)
  claim are_filed(@files, @profiles)
  claim are_numbered(@ledger, @profiles, @groups)
  claim @has_had_limits or are_unlimited(@profiles, @groups)
  // A call that's refused changes nothing.
  claim every pub method {
    if fails { identical(self, old self) }
  }
  // No call raises a referenced total and leaves it above its limit.
  claim every pub method { @keeps_to_limits(old self) }
  // An id stays used. Each new id was unused until then, so it equals no earlier one.
  claim every pub method {
    @profiles.keeps_ids_used(old @profiles)
      and @groups.keeps_ids_used(old @groups)
      and @files.keeps_ids_used(old @files)
  }
  // Only the calls that are listed add, remove or change each kind of thing.
  claim every pub method { @capacity == old @capacity }
  claim every pub method except [add_profile, remove_profile] {
    every profile: ProfileId { @profiles.has(profile) == (old @profiles).has(profile) }
  }
  claim every pub method except [add_group, disband] {
    every group: GroupId { @groups.has(group) == (old @groups).has(group) }
  }
  claim every pub method except [add_group, disband, join, leave, remove_profile] {
    every group: GroupId { @keeps_members(old self, group) }
  }
  claim every pub method except [
    add_file,
    download,
    share,
    share_part,
    give_file,
    remove_file,
    remove_profile,
    clean_up,
  ] { identical(@files, old @files) }
  // What doesn't exist has no limit, so a new profile or group starts with none.
  claim every pub method except [set_limit, clear_limit, remove_profile, disband] {
    every party: Party { @limit(party) == (old self).limit(party) }
  }

// Memory depends on the number of runs, and not on the capacity.
pub fn Volume.new(capacity: Size) -> Volume {
  claim result.capacity == capacity, result.free_blocks() == capacity
  claim every target: Target { not result.has_target(target) }

  Volume { capacity, runs: Runs.new(capacity) }
}

pub fn Volume.free_blocks(self) -> Size {
  // Every block is either free or in some file.
  claim result == @all_blocks().count(block => not @is_in_use(block))

  proof free_blocks_are_counted(self)
  @runs.free_blocks
}

// Profiles

pub fn Volume.add_profile(edit self) -> ProfileId {
  claim not (old @profiles).has_used(result) and @profiles.has_used(result)
  claim not (old @profiles).has(result)
  claim every id: ProfileId {
    @profiles.has(id) == (id == result or (old @profiles).has(id))
  }

  profile = @profiles.add(Profile {})
  @ledger.add_profile(profile.slot)
  proof ledger.agrees_after_edit(old @ledger, @ledger, @runs.held, @capacity)
  profile
}

// Deletes a profile and its files, takes it out of its groups, and returns how many blocks that
// freed.
pub fn Volume.remove_profile(edit self, profile: ProfileId) -> Size fails Problem {
  claim succeeds == (old @profiles).has(profile)
  claim if succeeds { result == (old self).profile_usage(profile).exclusive }
  claim if succeeds { @deletes_only(old self, (old self).files_of(profile)) }
  claim every id: ProfileId {
    @profiles.has(id) == (id != profile and (old @profiles).has(id))
  }

  claim every group: GroupId {
    every id: ProfileId {
      @is_member(group, id) == (id != profile and (old self).is_member(group, id))
    }
  }

  claim if succeeds { @free_blocks() == (old self).free_blocks() + result }
  claim @changes_only_limit(old self, :profile(profile), none)

  freed = @delete_files(@files_of(profile))
  proof folder_frees_exclusive(old self, profile, (old @profiles).at(profile).folder)
  spec emptied = @ledger
  proof empty_profile_holds_nothing(self, profile)
  _ = @profiles.remove(profile)
  @ledger.remove_profile(profile.slot)
  proof ledger.agrees_after_edit(emptied, @ledger, @runs.held, @capacity)
  proof no_total_rises(old self, self)
  freed
}

pub fn Volume.profile_usage(self, profile: ProfileId) -> Usage fails Problem {
  claim succeeds == @profiles.has(profile)
  claim if succeeds {
    result.referenced == @all_blocks().count(block => @refers_to(profile, block))
  }

  claim if succeeds {
    result.exclusive == @all_blocks().count(block => @is_only_for(profile, block))
  }

  claim if succeeds { result.referenced == @total(:profile(profile)) }

  @check_profile(profile)
  proof profile_is_counted(self, profile)
  @ledger.profile_usage(profile.slot)
}

// Lists a profile's folder, in no particular order.
pub fn Volume.files_of(self, profile: ProfileId) -> List<FileId> fails Problem {
  claim succeeds == @profiles.has(profile)
  claim if succeeds {
    every file: FileId { result.has(file) == (@owner_of(file) == profile) }
  }

  claim if succeeds { result.all_distinct(file => file) }

  @check_profile(profile)
  @profiles.at(profile).folder
}

fn Volume.check_profile(self, profile: ProfileId) {
  if not @profiles.has(profile) { fail Problem.unknown_profile }
}

// Groups

// A profile can be in any number of groups.
pub fn Volume.add_group(edit self, members: [ProfileId]) -> GroupId fails Problem {
  claim if succeeds {
    not (old @groups).has_used(result) and @groups.has_used(result)
  }

  claim succeeds == every member in members { (old @profiles).has(member) }
  claim if succeeds {
    not (old @groups).has(result)
      and @groups.has(result)
      and @changes_only_group(old self, result)
      and every id: ProfileId { @is_member(result, id) == members.has(id) }
  }

  for member in members { @check_profile(member) }
  group = @groups.add(Group {})
  @ledger.add_group(group.slot)
  proof ledger.agrees_after_edit(old @ledger, @ledger, @runs.held, @capacity)
  for member in members { @set_member(group, member, true) }
  proof no_total_rises(old self, self)
  group
}

// Forgets a group. Its members keep their files.
pub fn Volume.disband(edit self, group: GroupId) fails Problem {
  claim succeeds == (old @groups).has(group)
  claim not @groups.has(group), @changes_only_group(old self, group)
  claim @changes_only_limit(old self, :group(group), none)

  @check_group(group)
  _ = @groups.remove(group)
  @ledger.remove_group(group.slot)
  proof ledger.agrees_after_edit(old @ledger, @ledger, @runs.held, @capacity)
}

// Does nothing if the profile is already a member.
pub fn Volume.join(edit self, group: GroupId, profile: ProfileId) fails Problem {
  spec request = Request.join(group, profile)
  claim succeeds == (old self).allows(request)
  claim fails :over_limit == (old self).is_over_limit(request)
  claim if succeeds { @has_gained(old self, request) }
  claim if succeeds {
    @changes_only_group(old self, group) and every id: ProfileId {
      @is_member(group, id) == (id == profile or (old self).is_member(group, id))
    }
  }

  @check_request(:join(group, profile))
  @set_member(group, profile, true)
  proof join_gains(old self, self, group, profile)
}

// Does nothing if the profile isn't a member.
pub fn Volume.leave(edit self, group: GroupId, profile: ProfileId) fails Problem {
  claim succeeds == ((old @groups).has(group) and (old @profiles).has(profile))
  claim if succeeds {
    @changes_only_group(old self, group) and every id: ProfileId {
      @is_member(group, id) == (id != profile and (old self).is_member(group, id))
    }
  }

  @check_group(group)
  @check_profile(profile)
  @set_member(group, profile, false)
  proof no_total_rises(old self, self)
}

// Lists a group's members, in no particular order.
pub fn Volume.members_of(self, group: GroupId) -> List<ProfileId> fails Problem {
  claim succeeds == @groups.has(group)
  claim if succeeds {
    every profile: ProfileId { result.has(profile) == @is_member(group, profile) }
  }

  @check_group(group)
  @profiles.ids().filter(profile => @ledger.is_member(group.slot, profile.slot))
}

pub fn Volume.group_usage(self, group: GroupId) -> Usage fails Problem {
  claim succeeds == @groups.has(group)

  // A block counts once, however many members have it.
  claim if succeeds {
    result.referenced == @all_blocks().count(block => @group_refers_to(group, block))
  }

  // It's exclusive only if nobody outside the group refers to it.
  claim if succeeds {
    result.exclusive == @all_blocks().count(block => @is_only_for_group(group, block))
  }

  claim if succeeds { result.referenced == @total(:group(group)) }

  @check_group(group)
  proof group_is_counted(self, group)
  @ledger.group_usage(group.slot)
}

fn Volume.check_group(self, group: GroupId) {
  if not @groups.has(group) { fail Problem.unknown_group }
}

// Only the runs that this profile holds can change the group's totals.
fn Volume.set_member(edit self, group: GroupId, profile: ProfileId, is_member: Bool) {
  proved require @groups.has(group), @profiles.has(profile)
  claim identical(self, Volume { ..old self, ledger: @ledger })
  claim every each: GroupId {
    every who: ProfileId {
      @is_member(each, who)
        == if each == group and who == profile {
          is_member
        } else {
          (old self).is_member(each, who)
        }
    }
  }

  if @ledger.is_member(group.slot, profile.slot) == is_member { return }
  total = @contribution(group, profile)
  @ledger.set_member(group.slot, profile.slot, is_member, total, @runs.held, @runs.capacity)
}

// What a profile adds to a group's totals by being a member.
fn Volume.contribution(self, group: GroupId, profile: ProfileId) -> Usage {
  proved require @profiles.has(profile)
  spec held = @runs.held
  claim result.referenced == range_list(0, @capacity)
    .count(block => @ledger.adds_reference(group.slot, profile.slot, held, block))
  claim result.exclusive == range_list(0, @capacity)
    .count(block => @ledger.adds_exclusive(group.slot, profile.slot, held, block))

  var total = Usage {}, sweep = @runs.sweep(@extents_of(@profiles.at(profile).folder))
  spec extents = sweep.given
  spec var counted = 0
  proof folder_covers_holds(self, profile, extents)
  while sweep.next(@runs) is some(run) {
    invariant sweep.is_over(@runs), sweep.given == extents, counted == sweep.reached <= @capacity
    invariant total.referenced == range_list(0, counted)
      .count(block => @ledger.adds_reference(group.slot, profile.slot, held, block))
    invariant total.exclusive == range_list(0, counted)
      .count(block => @ledger.adds_exclusive(group.slot, profile.slot, held, block))
    decreases (1 << 56) - sweep.reached

    spec start = sweep.reached - run.size
    proof @ledger.read_run(
      held, @capacity, group.slot, profile.slot, run.holders, start, sweep.reached,
    )
    part = @ledger.contribution(group.slot, profile.slot, run.holders, run.size)
    proof holds.count_run(
      counted,
      start,
      sweep.reached,
      part.referenced > 0,
      block => @ledger.adds_reference(group.slot, profile.slot, held, block),
    )
    proof holds.count_run(
      counted,
      start,
      sweep.reached,
      part.exclusive > 0,
      block => @ledger.adds_exclusive(group.slot, profile.slot, held, block),
    )
    total.referenced += part.referenced
    total.exclusive += part.exclusive
    spec counted = sweep.reached
  }

  proof holds.count_run(
    counted,
    @capacity,
    @capacity,
    false,
    block => @ledger.adds_reference(group.slot, profile.slot, held, block),
  )
  proof holds.count_run(
    counted,
    @capacity,
    @capacity,
    false,
    block => @ledger.adds_exclusive(group.slot, profile.slot, held, block),
  )
  total
}

// Files

// Makes an empty file in a profile's folder.
pub fn Volume.add_file(edit self, owner: ProfileId) -> FileId fails Problem {
  claim if succeeds {
    not (old @files).has_used(result) and @files.has_used(result)
  }

  claim succeeds == (old @profiles).has(owner)
  claim if succeeds {
    not (old @files).has(result)
      and @owner_of(result) == owner
      and @blocks_of(result) == []
      and every other: FileId { other == result or @keeps_file(old self, other) }
  }

  @check_profile(owner)
  edit folder = @profiles.at(owner).folder
  file = @files.add(File { owner, position: folder.size })
  folder.push(file)
  proof no_total_rises(old self, self)
  file
}

// Adds new blocks to the end of a file. They needn't lie together, so any free block will do.
pub fn Volume.download(edit self, file: FileId, blocks: Size) fails Problem {
  // Free space is never too scattered to use.
  spec request = Request.download(file, blocks)
  claim succeeds == (old self).allows(request)
  claim fails :over_limit == (old self).is_over_limit(request)
  claim if succeeds { @has_gained(old self, request) }
  claim if succeeds { @free_blocks() == (old self).free_blocks() - blocks }

  // The file keeps its blocks, and gets as many more as were asked for. No file had any of them.
  claim if succeeds {
    @changes_only(old self, file) and @has_new_blocks(old self, file, blocks)
  }

  @check_request(:download(file, blocks))

  var left = blocks
  while left > 0 {
    invariant @has_lengthened(old self, file),
      left <= blocks,
      @free_blocks() == (old self).free_blocks() - (blocks - left)
    decreases left

    spec before = self
    extent = @download_extent(file, left)
    proof new_blocks_add_up(old self, before, self, file, blocks - left, extent)
    left -= Stride(extent.size)
  }

  proof download_gains(old self, self, file, blocks)
}

// Adds up to `wanted` new blocks that lie together, and at least one.
fn Volume.download_extent(edit self, file: FileId, wanted: Size) -> Extent {
  proved require @files.has(file) and @files.at(file).size + wanted <= 1 << 56,
    0 < wanted <= @free_blocks()
  claim @has_appended(old self, file, result), result.size <= wanted
  claim @free_blocks() == (old self).free_blocks() - result.size
  claim every block in result.start..result.end() {
    block < @capacity and not (old self).is_in_use(block)
  }

  proof files_are_held(self)
  extent = @runs.allocate(@files.at(file).owner.slot, wanted, edit @ledger)
  place(edit @files, file, extent, edit @runs, edit @places, proof_only(@ledger))
  extent
}

// Adds all of `source` to the end of a file, without using any more space.
pub fn Volume.share(edit self, file: FileId, source: FileId) fails Problem {
  spec request = Request.share(file, source)
  claim @free_blocks() == (old self).free_blocks()
  claim succeeds == (old self).allows(request)
  claim fails :over_limit == (old self).is_over_limit(request)
  claim if succeeds { @has_gained(old self, request) }
  claim if succeeds {
    @changes_only(old self, file)
      and @blocks_of(file) == (old self).blocks_of(file) + (old self).blocks_of(source)
  }

  @share_part(file, source, 0, @file_size(source))
}

// The same, for `blocks` of the source's blocks from `offset` on. A file can be its own source.
pub fn Volume.share_part(edit self, file: FileId, source: FileId, offset: Size, blocks: Size)
    fails Problem {
  spec wanted = (old self).blocks_of(source)
  spec request = Request.share_part(file, source, offset, blocks)
  claim @free_blocks() == (old self).free_blocks()
  claim succeeds == (old self).allows(request)
  claim fails :over_limit == (old self).is_over_limit(request)
  claim if succeeds { @has_gained(old self, request) }
  claim if succeeds {
    @changes_only(old self, file)
      and offset + blocks <= wanted.size
      and @blocks_of(file) == (old self).blocks_of(file) + wanted[offset..offset + blocks]
  }

  @check_request(:share_part(file, source, offset, blocks))

  end = offset + blocks
  var at = offset, next = @files.at(source).pieces.partition_point(piece => piece.end() <= offset)
  while at < end {
    invariant @has_lengthened(old self, file),
      offset <= at <= end,
      @free_blocks() == (old self).free_blocks()
    invariant @files.at(file).size == (old @files).at(file).size + at - offset
    invariant at == end
      or (@files.at(source).pieces.get(next) is some(piece) and piece.offset <= at < piece.end())
    invariant @blocks_of(file) == (old self).blocks_of(file) + wanted[offset..at]
    decreases end - at

    piece = @files.at(source).pieces[next]
    size = Stride(min(end, piece.end()) - at)
    proof piece_has_blocks(@files.at(source).pieces, next, at, size)
    prove @blocks_of(source)[at..at + size] == wanted[at..at + size]
    _ = @share_extent(file, piece.extent, at - piece.offset, size)
    at += size
    next += 1
  }

  proof file_gains(old self, self, file, wanted[offset..end])
}

fn Volume.share_extent(edit self, file: FileId, source: Extent, skip: Size, size: Size) -> Extent {
  proved require @files.has(file) and @files.at(file).size + size <= 1 << 56
  proved require @runs.has_extent(source), 0 < size <= source.size - skip
  claim @has_appended(old self, file, result),
    result.start == source.start + skip,
    result.size == size
  claim @free_blocks() == (old self).free_blocks()

  extent = @runs.share(@files.at(file).owner.slot, source, skip, size, edit @ledger)
  place(edit @files, file, extent, edit @runs, edit @places, proof_only(@ledger))
  extent
}

// Makes a profile a file's owner. The file keeps its id and its blocks, and no space is used. It
// has to fit under the limits of the new owner and of their groups.
pub fn Volume.give_file(edit self, file: FileId, profile: ProfileId) fails Problem {
  spec request = Request.give_file(file, profile)
  claim succeeds == (old self).allows(request)
  claim fails :over_limit == (old self).is_over_limit(request)
  claim fails :unknown_file == not (old @files).has(file)
  claim fails :unknown_profile == ((old @files).has(file) and not (old @profiles).has(profile))
  claim if succeeds { @has_given(old self, file, profile) }
  claim if (old self).owner_of(file) == profile { succeeds and identical(self, old self) }

  // No file's blocks change, and nor does the free space.
  claim every each: FileId { @blocks_of(each) == (old self).blocks_of(each) }
  claim @free_blocks() == (old self).free_blocks()

  claim if succeeds {
    every party: Party {
      @total(party) == (old self).total_after_gift(file, profile, party)
    }
  }

  @check_request(:give_file(file, profile))
  if @files.at(file).owner != profile { @change_owner(file, profile) }
  proof gift_moves_totals(old self, self, file, profile)
}

fn Volume.change_owner(edit self, id: FileId, owner: ProfileId) {
  proved require @files.has(id), @profiles.has(owner)
  claim @has_people_of(old self), @has_given(old self, id, owner)

  unlist(edit @profiles.at(@files.at(id).owner).folder, @files.at(id).position, edit @files)
  edit file = @files.at(id)
  edit folder = @profiles.at(owner).folder
  file.position = folder.size
  folder.push(id)
  file.hand_over(owner, edit @runs, edit @ledger)
  @places = proof_only(@places + places_in(id, file.pieces.size))
}

// Deletes a file, and returns how many blocks that freed.
pub fn Volume.remove_file(edit self, file: FileId) -> Size fails Problem {
  claim succeeds == (old @files).has(file)
  claim if succeeds {
    @deletes_only(old self, [file]) and result == (old self).freed_by([file])
  }

  claim if succeeds { @free_blocks() == (old self).free_blocks() + result }

  if not @files.has(file) { fail :unknown_file }
  @delete_files([file])
}

// A file's length, in which a block that it has twice counts twice.
pub fn Volume.file_size(self, file: FileId) -> Size fails Problem {
  claim succeeds == @files.has(file)
  claim if succeeds { result == @blocks_of(file).size }

  @files.get(file)?.size else fail :unknown_file
}

// Says where a file's blocks are on the volume, in the file's order.
pub fn Volume.layout(self, file: FileId) -> List<BlockRange> fails Problem {
  claim succeeds == @files.has(file)
  claim if succeeds {
    result.flat_map(range => range_list(range.start, range.start + range.size)) == @blocks_of(file)
  }

  found = @files.get(file) else fail :unknown_file
  ranges =
    found.pieces.map(piece => BlockRange { start: piece.extent.start, size: piece.extent.size })
  proof ranges_have_blocks(ranges, found.pieces)  // The search is slow without this.
  ranges
}

// Says who besides its owner refers to a file's blocks, starting with whoever shares the most.
pub fn Volume.sharers_of(self, file: FileId) -> List<Sharer> fails Problem {
  claim succeeds == @files.has(file)
  claim if succeeds {
    every sharer in result {
      @owner_of(file) != sharer.profile
        and 0 < sharer.blocks == @blocks_shared(file, sharer.profile)
    }
  }

  claim if succeeds {
    every profile: ProfileId {
      if @owner_of(file) != profile and @blocks_shared(file, profile) > 0 {
        any sharer in result { sharer.profile == profile }
      }
    }
  }

  owner = @files.get(file)?.owner else fail :unknown_file
  shared = @blocks_by_holder(file)
  proof holders_are_sharers(self, file)
  var sharers = List<Sharer>()
  for slot, blocks in shared {
    invariant every profile: ProfileId {
      if profile != owner and @blocks_shared(file, profile) > 0 and not _rest.has(profile.slot) {
        any sharer in sharers { sharer.profile == profile }
      }
    }

    if slot != owner.slot {
      sharers.push(Sharer { profile: @profiles.id_at(slot) else never, blocks })
    }
  }

  sharers.sorted_by(sharer => -sharer.blocks)
}

// How many of a file's blocks each profile holds, by its slot.
fn Volume.blocks_by_holder(self, file: FileId) -> Map<u32, Size> {
  proved require @files.has(file)
  claim @tallies(result, file, @capacity)

  var shared = Map<u32, Size>(), sweep = @runs.sweep(@extents_of([file]))
  spec extents = sweep.given
  spec var counted = 0
  proof extents_cover_file(self, file, extents)
  while sweep.next(@runs) is some(run) {
    invariant sweep.is_over(@runs), sweep.given == extents, counted == sweep.reached <= @capacity
    invariant @tallies(shared, file, counted)
    decreases (1 << 56) - sweep.reached

    proof run_adds_to_tallies(
      self,
      file,
      run.holders,
      counted,
      sweep.reached - run.size,
      sweep.reached,
    )
    for done, holder in run.holders {
      invariant every slot: u32 {
        is_done = any earlier in run.holders[..done] { earlier.profile == slot }
        is_tally(
          shared.get(slot),
          @blocks_held(file, slot, if is_done { sweep.reached } else { counted }),
        )
      }

      shared.get_or_insert(holder.profile, 0) += run.size
    }

    spec counted = sweep.reached
  }

  proof gap_adds_to_no_tally(self, file, counted)
  shared
}

// Sharing lets a file grow longer than the volume.
fn Volume.check_growth(self, file: FileId, blocks: Size) {
  if Size.of(@file_size(file) + blocks) is none { fail Problem.file_too_large }
}

fn Volume.extents_of(self, files: [FileId]) -> List<Extent> {
  proved require files.all_distinct(file => file), every file in files { @files.has(file) }
  claim @are_extents_of(result, files)

  var extents = List<Extent>()
  for done, file in files {
    for at, piece in @files.at(file).pieces {
      invariant @are_extents_up_to(extents, files[..done], file, at)

      extents.push(piece.extent)
    }
  }

  extents
}

fn Volume.delete_files(edit self, files: [FileId]) -> Size {
  proved require files.all_distinct(file => file), every file in files { @files.has(file) }
  claim result == (old self).freed_by(files), @deletes_only(old self, files)
  claim @has_deleted(old self, files), @free_blocks() == (old self).free_blocks() + result
  claim @keeps_to_limits(old self)

  free_before = @free_blocks()
  for done, file in files {
    invariant @has_deleted(old self, files[..done]), @free_blocks() >= free_before

    @delete_file(file)
  }

  proof deleting_frees(old self, self, files)
  proof no_total_rises(old self, self)
  @free_blocks() - free_before
}

fn Volume.delete_file(edit self, id: FileId) {
  proved require @files.has(id)
  claim @has_deleted(old self, [id]), @free_blocks() >= (old self).free_blocks()

  file = @files.remove(id)
  unlist(edit @profiles.at(file.owner).folder, file.position, edit @files)
  prove have_same_contents(@files, old @files, [id])
  for done, piece in file.pieces {
    invariant @runs.is_counted_by(@ledger),
      @runs.capacity == @capacity,
      @ledger.has_groups_of(old @ledger)
    invariant @runs.free_blocks >= old @runs.free_blocks, @runs.held.size == old @runs.held.size
    invariant every at, hold in @runs.held {
      if @places[at].file == id and @places[at].piece < done {
        not hold.is_live()
      } else {
        hold == (old @runs.held)[at]
      }
    }

    @runs.release(file.owner.slot, piece.extent, edit @ledger)
  }
}

// Takes a file out of a folder. The folder's last file fills the gap.
fn unlist(edit folder: List<FileId>, position: Size, edit files: Slots<File>) {
  proved require position < folder.size,
    position == folder.size - 1 or files.has(folder[folder.size - 1])

  folder.swap_remove(position)
  if folder.get(position) is some(moved) { files.at(moved).position = position }
}

// Puts an extent that its owner has just been given at the end of a file.
fn place(
  edit files: Slots<File>,
  id: FileId,
  extent: Extent,
  edit volume_runs: Runs,
  edit places: ProofOnly<List<Place>>,
  totals: ProofOnly<Ledger>,
) {
  proved require volume_runs.is_counted_by(totals),
    volume_runs.held.size == places.size + 1,
    extent.ticket.at == places.size
  proved require are_placed(files, volume_runs.held[..places.size], places)
  proved require files.get(id) is some(file)
    and volume_runs.has(file.owner.slot, extent)
    and file.size + extent.size <= 1 << 56
  claim volume_runs.is_counted_by(totals), are_placed(files, volume_runs.held, places)
  claim volume_runs.capacity == old volume_runs.capacity,
    volume_runs.free_blocks == old volume_runs.free_blocks
  claim files.differs_only_at(old files, id), files.keeps_ids_used(old files)
  claim files.get(id) is some(file) and file.is_longer_by((old files).at(id), extent)

  places = proof_only(places + [Place { file: id, piece: files.at(id).pieces.size }])
  files.at(id).append(extent, edit volume_runs)
  proof ledger.agrees_with_alike(
    totals,
    old volume_runs.held,
    volume_runs.held,
    volume_runs.capacity,
  )
}

fn File.append(edit self, extent: Extent, edit volume_runs: Runs) {
  proved require volume_runs.is_valid(),
    volume_runs.has(@owner.slot, extent),
    @size + extent.size <= 1 << 56
  proved require every piece in @pieces { volume_runs.has(@owner.slot, piece.extent) }
  claim volume_runs.is_valid(),
    volume_runs.capacity == old volume_runs.capacity,
    volume_runs.free_blocks == old volume_runs.free_blocks
  claim every block: Int {
    holds.are_alike(old volume_runs.held, volume_runs.held, block)
  }

  claim @is_longer_by(old self, extent)
  claim if (old @pieces).last() is some(last) and last.extent.end() == extent.start {
    @has_joined(old self, extent)
      and volume_runs.has(@owner.slot, @pieces[@pieces.size - 1].extent)
      and volume_runs.held
        == holds.joined(old volume_runs.held, last.extent.ticket.at, extent.ticket.at)
  } else {
    @pieces == old @pieces + [Piece { offset: old @size, extent }]
      and volume_runs.held == old volume_runs.held
  }

  if edit @pieces.last() is some(last) and last.extent.start + last.extent.size == extent.start {
    proof holds.join_holds(volume_runs.held, last.extent.ticket.at, extent.ticket.at)
    last.extent = volume_runs.join(last.extent, extent)
  } else {
    @pieces.push(Piece { offset: @size, extent })
  }

  @size += extent.size
  proof blocks_grow(old @pieces, @pieces, extent)
}

// Moves each of a file's references from its owner to another profile.
fn File.hand_over(edit self, owner: ProfileId, edit volume_runs: Runs, edit totals: Ledger) {
  proved require volume_runs.is_counted_by(totals), totals.has_profile(owner.slot)
  proved require every piece in @pieces { volume_runs.has(@owner.slot, piece.extent) }
  proved require @pieces.all_distinct(piece => piece.extent.ticket.at)
  claim volume_runs.is_counted_by(totals),
    totals.has_groups_of(old totals),
    volume_runs.capacity == old volume_runs.capacity
  claim @owner == owner, @position == old @position, @blocks() == (old self).blocks()
  claim are_held_anew(
    @pieces,
    old @pieces,
    @pieces.size,
    owner.slot,
    volume_runs.held,
    old volume_runs.held,
  )

  // The new reference comes first, so that no run is ever free.
  for at in 0..@pieces.size {
    invariant volume_runs.is_counted_by(totals),
      totals.has_groups_of(old totals),
      volume_runs.capacity == old volume_runs.capacity
    invariant are_held_anew(
      @pieces,
      old @pieces,
      at,
      owner.slot,
      volume_runs.held,
      old volume_runs.held,
    )

    was = @pieces[at].extent
    @pieces[at].extent = volume_runs.share(owner.slot, was, 0, was.size, edit totals)
    volume_runs.release(@owner.slot, was, edit totals)
  }

  @owner = owner
  proof same_ranges_have_same_blocks(@pieces, old @pieces)
}

fn Piece.end(self) -> Int { @offset + @extent.size }

// Cleanups

// Says what deleting all of these together would free. The targets may overlap.
pub fn Volume.plan_cleanup(self, targets: [Target]) -> Plan fails Problem {
  claim succeeds == every target in targets { @has_target(target) }
  claim if succeeds {
    every file: FileId {
      result.files.has(file) == any target in targets { @is_in_target(file, target) }
    }
  }

  claim if succeeds { result.frees == @freed_by(result.files) }
  claim if succeeds {
    result.targets == targets
      and @are_in_states(result.files, result.states)
      and @frees_just(result.files, result.blocks)
  }

  // Exclusive space is what deleting all of a profile's or a group's files would free.
  claim if succeeds and targets is [:profile(profile)] {
    result.frees == @profile_usage(profile).exclusive
  }

  claim if succeeds and targets is [:group(group)] { result.frees == @group_usage(group).exclusive }

  var files = Set<FileId>(), owners = Set<ProfileId>()
  for done, target in targets {
    invariant every earlier in targets[..done] { earlier is :profile(_) or @has_target(earlier) }
    invariant every owner: ProfileId {
      owners.has(owner) == any earlier in targets[..done] { @names_owner(earlier, owner) }
    }

    invariant every file: FileId { files.has(file) == targets[..done].has(:file(file)) }

    match target {
      :file(file) => if @files.has(file) { files.add(file) } else { fail :unknown_file }
      :profile(profile) => owners.add(profile)
      :group(group) => owners.extend(@members_of(group))
    }
  }

  for owner in owners {
    invariant every who in owners { _rest.has(who) or @profiles.has(who) }
    invariant every file: FileId {
      files.has(file)
        == (targets.has(:file(file))
          or (@owner_of(file) is some(who) and owners.has(who) and not _rest.has(who)))
    }

    files.extend(@files_of(owner))
  }

  planned = files.into_list()
  blocks = @would_free(planned)
  proof if targets is [:profile(profile)] { folder_frees_exclusive(self, profile, planned) }
  proof if targets is [:group(group)] { folders_free_exclusive(self, group, planned) }
  Plan {
    files: planned,
    frees: blocks.size,
    states: planned.map(file => @files.at(file).state()),
    targets,
    blocks,
  }
}

// Deletes a plan's files, and returns how many blocks that freed, which is always `plan.frees`. It
// fails with :stale_plan if one of the files has gone, has another owner or length, or is no longer
// covered by a target, or if deleting them wouldn't free the very same blocks. It deletes no other
// file.
pub fn Volume.clean_up(edit self, plan: Plan) -> Size fails Problem {
  claim succeeds == (old self).accepts(plan)
  claim if succeeds { @free_blocks() == (old self).free_blocks() + result }
  claim if succeeds { result == plan.frees }
  claim if succeeds { @deletes_only(old self, plan.files) }
  claim if succeeds {
    every party: Party { @total(party) == (old self).total_without(plan.files, party) }
  }

  @check_plan(plan)
  freed = @delete_files(plan.files)
  proof deleting_leaves(old self, self, plan.files)
  freed
}

fn Volume.check_plan(self, plan: Plan) {
  claim succeeds == @accepts(plan), succeeds or fails Problem.stale_plan
  claim if succeeds { plan.frees == @freed_by(plan.files) }

  for at, file in plan.files {
    if @files.get(file)?.state() != plan.states[at] { fail Problem.stale_plan }
  }

  if not @are_covered(plan.files, plan.targets) { fail Problem.stale_plan }
  blocks = @would_free(plan.files)
  proof block_set.same_blocks_are_equal(blocks, plan.blocks)
  if blocks != plan.blocks { fail Problem.stale_plan }
}

fn File.state(self) -> FileState { FileState { owner: @owner, size: @size } }

// Whether each file is a target, or belongs to one or to a member of one. This starts from the
// files, since the targets may have gained any number of others.
fn Volume.are_covered(self, files: [FileId], targets: [Target]) -> Bool {
  proved require every file in files { @files.has(file) }
  claim result == every file in files { @is_covered(file, targets) }

  named = Set.of(targets)

  // A disbanded group's slot may be another group's by now.
  groups =
    named.filter_map(target => if target is :group(id) and @groups.has(id) { id } else { none })
  prove every group: GroupId {
    groups.has(group) == (targets.has(:group(group)) and @groups.has(group))
  }

  files.all(file => {
    owner = @files.at(file).owner
    named.has(:file(file))
      or named.has(:profile(owner))
      or groups.any(group => @ledger.is_member(group.slot, owner.slot))
  })
}

// A run is freed when the files account for every reference to it.
fn Volume.would_free(self, files: [FileId]) -> BlockSet {
  proved require files.all_distinct(file => file), every file in files { @files.has(file) }
  claim result.size == @freed_by(files), @frees_just(files, result)

  proof blocks_are_on_volume(self)
  var freed = BlockSet.new(), sweep = @runs.sweep(@extents_of(files))
  spec extents = sweep.given
  spec var counted = 0
  proof depth_says_who_has_block(self, files, extents)
  while sweep.next(@runs) is some(run) {
    invariant sweep.is_over(@runs), sweep.given == extents, counted == sweep.reached <= @capacity
    invariant freed.size == range_list(0, counted).count(block => @is_only_in(files, block))
    invariant freed.end() <= counted,
      every block: Int {
        freed.has(block) == (block < counted and @is_only_in(files, block))
      }

    decreases (1 << 56) - sweep.reached

    is_freed = run.depth == run.holders.sum(holder => i128(holder.references))
    start = sweep.reached - run.size
    proof holds.add_up_references(run.holders, @runs.held, start, sweep.reached)
    proof holds.count_run(
      counted,
      start,
      sweep.reached,
      is_freed,
      block => @is_only_in(files, block),
    )
    if is_freed { freed.push(start, sweep.reached) }
    spec counted = sweep.reached
  }

  proof holds.count_run(counted, @capacity, @capacity, false, block => @is_only_in(files, block))
  freed
}

// Limits

// Limits a referenced total. The limit may be below the present total, and reserves no space.
pub fn Volume.set_limit(edit self, party: Party, limit: Size) fails Problem {
  claim succeeds == (old self).has_party(party)
  claim if succeeds { @changes_only_limit(old self, party, limit) }

  @put_limit(party, limit)
}

// Does nothing if there's no limit.
pub fn Volume.clear_limit(edit self, party: Party) fails Problem {
  claim succeeds == (old self).has_party(party)
  claim @changes_only_limit(old self, party, none)

  @put_limit(party, none)
}

// This is none if there's no limit.
pub fn Volume.limit_of(self, party: Party) -> Size? fails Problem {
  claim succeeds == @has_party(party)
  claim if succeeds { result == @limit(party) }

  @check_party(party)
  @get_limit(party)
}

// Says which limits a call would break, starting with the largest excess. The list is empty exactly
// when the call would go ahead. If it would be refused for another reason, this fails as it would.
pub fn Volume.limits_broken_by(self, request: Request) -> List<Excess> fails Problem {
  claim succeeds == @is_possible(request), not fails :over_limit
  claim if request is :give_file(file, profile) {
    fails :unknown_file == not @files.has(file)
      and fails :unknown_profile == (@files.has(file) and not @profiles.has(profile))
  }

  claim if succeeds { result.is_empty() == @allows(request) }
  claim if succeeds {
    every party: Party {
      @breaks(request, party) == any excess in result { excess.party == party }
    }
  }

  claim if succeeds {
    every excess in result {
      @limit(excess.party) is some(limit)
        and excess.blocks == @total(excess.party) + @gain(request, excess.party) - limit
    }
  }

  claim if succeeds {
    result.all_distinct(excess => excess.party) and result.sorted((a, b) => a.blocks > b.blocks)
  }

  var broken = List<Excess>()
  parties = @limited_parties(request)
  for done, party in parties {
    invariant every each: Party {
      (parties[..done].has(each) and @breaks(request, each))
        == any excess in broken { excess.party == each }
    }

    if @excess(request, party) is some(blocks) { broken.push(Excess { party, blocks }) }
  }

  broken.sort_by(excess => -excess.blocks)
  broken
}

// How many new blocks a profile could download into an empty file now.
pub fn Volume.room_for(self, profile: ProfileId) -> Size fails Problem {
  claim succeeds == @profiles.has(profile)
  claim if succeeds {
    @has_room(profile, result) and not @has_room(profile, result + 1)
  }

  @check_profile(profile)
  var room = @free_blocks()
  for party in @limits_on(profile) { room = min(room, max(@headroom(party), 0)) }
  room
}

// What a referenced total would be once a plan is carried out. Fails if the plan would be refused.
pub fn Volume.referenced_after(self, plan: Plan, party: Party) -> Size fails Problem {
  claim succeeds == (@has_party(party) and @accepts(plan))
  claim fails :stale_plan == (@has_party(party) and not @accepts(plan))
  claim if succeeds { result == @total_without(plan.files, party) }

  @check_party(party)
  @check_plan(plan)
  proof total_is_kept_or_lost(self, party, plan.files)
  @referenced(party) - @would_lose(party, plan.files)
}

// A party loses a run when the files account for every reference that its profiles have to it.
fn Volume.would_lose(self, party: Party, files: [FileId]) -> Size {
  proved require @has_party(party),
    files.all_distinct(file => file),
    every file in files { @files.has(file) }
  claim result == @all_blocks().count(block => @loses(party, files, block))

  slot = party.slot()
  var own = List<FileId>()
  for done, file in files {
    invariant every each: FileId {
      own.has(each) == (files[..done].has(each) and @counts_for(each, party))
    }

    if @ledger.includes(slot, @files.at(file).owner.slot) { own.push(file) }
  }

  var lost = 0, sweep = @runs.sweep(@extents_of(own))
  spec extents = sweep.given
  spec var counted = 0
  proof depth_says_who_loses_block(self, party, files, own, extents)
  while sweep.next(@runs) is some(run) {
    invariant sweep.is_over(@runs), sweep.given == extents, counted == sweep.reached <= @capacity
    invariant lost == range_list(0, counted).count(block => @loses(party, files, block))
    decreases (1 << 56) - sweep.reached

    is_lost = run.depth == @ledger.references_by(slot, run.holders)
    spec start = sweep.reached - run.size
    proof @ledger.add_up_party(slot, run.holders, @runs.held, start, sweep.reached)
    proof holds.count_run(
      counted,
      start,
      sweep.reached,
      is_lost,
      block => @loses(party, files, block),
    )
    if is_lost { lost += run.size }
    spec counted = sweep.reached
  }

  proof holds.count_run(counted, @capacity, @capacity, false, block => @loses(party, files, block))
  lost
}

// Fails if there's any reason to refuse a call.
fn Volume.check_request(self, request: Request) {
  claim succeeds == @allows(request), fails Problem.over_limit == @is_over_limit(request)
  claim if request is :give_file(file, profile) {
    fails Problem.unknown_file == not @files.has(file)
      and fails Problem.unknown_profile == (@files.has(file) and not @profiles.has(profile))
  }

  if not @limits_broken_by(request).is_empty() { fail Problem.over_limit }
}

// Those whose limits a call is checked against. Fails if there's another reason to refuse it.
fn Volume.limited_parties(self, request: Request) -> List<Party> {
  claim succeeds == @is_possible(request), not fails Problem.over_limit
  claim if request is :give_file(file, profile) {
    fails Problem.unknown_file == not @files.has(file)
      and fails Problem.unknown_profile == (@files.has(file) and not @profiles.has(profile))
  }

  claim if succeeds {
    result.all_distinct(party => party) and every party: Party {
      result.has(party) == (@limit(party) is not none and @is_checked(request, party))
    }
  }

  match request {
    :download(file, blocks) => {
      @check_growth(file, blocks)
      if blocks > @free_blocks() { fail Problem.no_room }
      @limits_on(@files.at(file).owner)
    }
    :share(file, source) => {
      @check_growth(file, @file_size(source))
      @limits_on(@files.at(file).owner)
    }
    :share_part(file, source, offset, blocks) => {
      @check_growth(file, blocks)
      if blocks > @file_size(source) - offset { fail Problem.outside_file }
      @limits_on(@files.at(file).owner)
    }
    :join(group, profile) => {
      @check_group(group)
      @check_profile(profile)
      is_new = not @ledger.is_member(group.slot, profile.slot)
      if is_new and @groups.at(group).limit is not none { [:group(group)] } else { [] }
    }
    :give_file(file, profile) => {
      owner = @files.get(file)?.owner else fail Problem.unknown_file
      @check_profile(profile)

      // Whoever counts the file already has nothing to gain, so its runs needn't be visited.
      @limits_on(profile).filter(party => not @ledger.includes(party.slot(), owner.slot))
    }
  }
}

// Those of a profile and its groups that have limits.
fn Volume.limits_on(self, profile: ProfileId) -> List<Party> {
  proved require @profiles.has(profile)
  claim result.all_distinct(party => party)
  claim every party: Party {
    result.has(party) == (@limit(party) is not none and @includes(party, profile))
  }

  if not @has_had_limits { return [] }

  var parties = List<Party>(), from = 0
  if @profiles.at(profile).limit is not none { parties.push(:profile(profile)) }
  while @ledger.first_group(profile.slot, from) is some(slot) {
    invariant every party: Party {
      parties.has(party)
        == (@limit(party) is not none
          and @includes(party, profile)
          and not (party is :group(id) and id.slot >= from))
    }

    decreases (1 << 32) - from

    group = @groups.id_at(slot) else never
    if @groups.at(group).limit is not none { parties.push(:group(group)) }
    from += Stride(Int(slot) + 1 - from)
  }

  parties
}

// This is none if the call would keep to the party's limit.
fn Volume.excess(self, request: Request, party: Party) -> Size? {
  proved require @is_possible(request), @is_checked(request, party), @limit(party) is not none
  claim (result is not none) == @breaks(request, party)
  claim if result is some(blocks) {
    @limit(party) is some(limit) and blocks == @total(party) + @gain(request, party) - limit
  }

  proof if request is :join(group, profile) { contribution_is_gain(self, group, profile) }
  proof gain_fits(self, request, party)
  headroom = @headroom(party)
  gain = match request {
    :download(_, blocks) => blocks
    :share(_, source) | :give_file(source, _) =>
      @blocks_new_to(party, source, 0, @files.at(source).size)
    :share_part(_, source, offset, blocks) => @blocks_new_to(party, source, offset, blocks)
    :join(group, profile) => @contribution(group, profile).referenced
  }

  if gain > max(headroom, 0) { gain - headroom } else { none }
}

// How many different blocks in this part of a file the party doesn't yet refer to.
fn Volume.blocks_new_to(self, party: Party, file: FileId, offset: Size, blocks: Size) -> Size {
  proved require @has_party(party), @files.has(file) and offset + blocks <= @files.at(file).size
  claim result == @new_to(party, @part_of(file, offset, blocks))

  clips = @files.at(file).clips(offset, offset + blocks)
  proof clips_are_counted(self, party, clips, @part_of(file, offset, blocks))
  @runs.count_new(clips, party.slot(), @ledger)
}

// Where the blocks are that a file has in `offset..end`.
fn File.clips(self, offset: Size, end: Size) -> List<Clip> {
  proved require offset <= end <= @size
  proved require every piece in @pieces { piece.extent.end() <= 1 << 56 }
  claim every clip in result { @has_clip(clip) }
  claim every block: Int {
    any_covers(result, block) == @blocks()[offset..end].has(block)
  }

  var clips = List<Clip>(), at = offset
  var next = @pieces.partition_point(piece => piece.end() <= offset)
  while at < end {
    invariant at == end or (@pieces.get(next) is some(piece) and piece.offset <= at < piece.end())
    decreases end - at

    piece = @pieces[next]
    size = Stride(min(end, piece.end()) - at)
    start = piece.extent.start + at - piece.offset
    proof piece_has_blocks(@pieces, next, at, size)
    proof slice_gains_range(@blocks(), offset, at, size, start)
    clips.push(Clip { extent: piece.extent, start, end: start + size })
    at += size
    next += 1
  }

  clips
}

fn Party.slot(self) -> PartySlot {
  match self {
    :profile(profile) => :profile(profile.slot)
    :group(group) => :group(group.slot)
  }
}

// What's left under a limit, which is negative if the total is above it.
fn Volume.headroom(self, party: Party) -> Int {
  proved require @limit(party) is not none
  claim @limit(party) is some(limit) and result == limit - @total(party)

  (@get_limit(party) else never) - @referenced(party)
}

fn Volume.referenced(self, party: Party) -> Size {
  proved require @has_party(party)
  claim result == @total(party)

  proof party_is_counted(self, party)
  match party {
    :profile(profile) => @ledger.profile_usage(profile.slot).referenced
    :group(group) => @ledger.group_usage(group.slot).referenced
  }
}

fn Volume.get_limit(self, party: Party) -> Size? {
  proved require @has_party(party)

  match party {
    :profile(profile) => @profiles.at(profile).limit
    :group(group) => @groups.at(group).limit
  }
}

fn Volume.put_limit(edit self, party: Party, limit: Size?) {
  claim @keeps_to_limits(old self)

  @check_party(party)
  if limit is not none { @has_had_limits = true }
  match party {
    :profile(profile) => @profiles.at(profile).limit = limit
    :group(group) => @groups.at(group).limit = limit
  }
}

fn Volume.check_party(self, party: Party) {
  match party {
    :profile(profile) => @check_profile(profile)
    :group(group) => @check_group(group)
  }
}
