// Tracks the shared and exclusive space of profiles on a simulated volume.
//
// All sizes are in blocks. A call that fails changes nothing.

pub module

import ./inner/ledger { Ledger }
import ./inner/runs { Extent, Runs }
import ./inner/slots { Id, Slots }

pub type Usage = ledger.Usage

// An id belongs to the volume that gave it out. Once what it names is removed, it's refused. Ids of
// one kind can be compared and used as keys, and are equal only if they name the same thing.
pub type ProfileId = Id<Profile>
pub type GroupId = Id<Group>
pub type FileId = Id<File>

pub type Profile { folder: List<FileId> = [] }
pub type Group {}

pub type File {
  owner: ProfileId,
  position: Size,  // Where it is in its owner's folder.
  size: Size = 0,
  pieces: List<Piece> = [],
}

// An extent, and where it begins in its file.
type Piece { offset: Size, extent: Extent }

pub data BlockRange { start: Size, size: Size }

// Another profile that refers to some of a file's blocks, and how many of them.
pub data Sharer { profile: ProfileId, blocks: Size }

// Something to clean up: one file, a profile's whole folder, or the folders of a group's members.
pub type Target = file(FileId) | profile(ProfileId) | group(GroupId)

// A proposed cleanup: the files that it would delete, and how many blocks that would free.
pub type Plan { pub readonly files: List<FileId>, pub readonly frees: Size }

pub table Problem | message: Str {
  unknown_profile | "there's no such profile"
  unknown_group   | "there's no such group"
  unknown_file    | "there's no such file"
  no_room         | "the volume doesn't have that many free blocks"
  outside_file    | "those blocks are past the end of the file"
  file_too_large  | "a file can't have more than 2^56 blocks"
  stale_plan      | "the volume has changed, so the plan can't free what it promised"
}

Problem is Shown {
  fn text(self) -> Text { @message }
}

pub type Volume {
  pub readonly capacity: Size,
  runs: Runs,
  ledger: Ledger = Ledger.new(),
  profiles: Slots<Profile> = Slots.new(),
  groups: Slots<Group> = Slots.new(),
  files: Slots<File> = Slots.new(),
}
  // A call that's refused changes nothing.
  claim every pub method {
    if fails { identical(self, old self) }
  }
  // An id stays used. Each new id was unused until then, so it equals no earlier one.
  claim every pub method {
    @profiles.keeps_ids_used(old @profiles)
      and @groups.keeps_ids_used(old @groups)
      and @files.keeps_ids_used(old @files)
  }

// Memory depends on the number of runs, and not on the capacity.
pub fn Volume.new(capacity: Size) -> Volume { Volume { capacity, runs: Runs.new(capacity) } }

pub fn Volume.free_blocks(self) -> Size { @runs.free_blocks }

// Profiles

pub fn Volume.add_profile(edit self) -> ProfileId {
  claim not (old @profiles).has_used(result) and @profiles.has_used(result)

  profile = @profiles.add(Profile {})
  @ledger.add_profile(profile.slot)
  profile
}

// Deletes a profile and its files, takes it out of its groups, and returns how many blocks that
// freed.
pub fn Volume.remove_profile(edit self, profile: ProfileId) -> Size fails Problem {
  claim succeeds == (old @profiles).has(profile)
  claim if succeeds { @free_blocks() == (old self).free_blocks() + result }

  freed = @delete_files(@files_of(profile))
  _ = @profiles.remove(profile)
  @ledger.remove_profile(profile.slot)
  freed
}

pub fn Volume.profile_usage(self, profile: ProfileId) -> Usage fails Problem {
  @check_profile(profile)
  @ledger.profile_usage(profile.slot)
}

// Lists a profile's folder, in no particular order.
pub fn Volume.files_of(self, profile: ProfileId) -> List<FileId> fails Problem {
  @check_profile(profile)
  @profiles.at(profile).folder
}

fn Volume.check_profile(self, profile: ProfileId) {
  if not @profiles.has(profile) { fail Problem.unknown_profile }
}

// Groups

// A profile can be in any number of groups.
pub fn Volume.add_group(edit self, members: [ProfileId]) -> GroupId fails Problem {
  claim if succeeds {
    not (old @groups).has_used(result) and @groups.has_used(result)
  }

  for member in members { @check_profile(member) }
  group = @groups.add(Group {})
  @ledger.add_group(group.slot)
  for member in members { @set_member(group, member, true) }
  group
}

// Forgets a group. Its members keep their files.
pub fn Volume.disband(edit self, group: GroupId) fails Problem {
  @check_group(group)
  _ = @groups.remove(group)
  @ledger.remove_group(group.slot)
}

// Does nothing if the profile is already a member.
pub fn Volume.join(edit self, group: GroupId, profile: ProfileId) fails Problem {
  @check_group(group)
  @check_profile(profile)
  @set_member(group, profile, true)
}

// Does nothing if the profile isn't a member.
pub fn Volume.leave(edit self, group: GroupId, profile: ProfileId) fails Problem {
  @check_group(group)
  @check_profile(profile)
  @set_member(group, profile, false)
}

// Lists a group's members, in no particular order.
pub fn Volume.members_of(self, group: GroupId) -> List<ProfileId> fails Problem {
  @check_group(group)
  @profiles.ids().filter(profile => @ledger.is_member(group.slot, profile.slot))
}

pub fn Volume.group_usage(self, group: GroupId) -> Usage fails Problem {
  @check_group(group)
  @ledger.group_usage(group.slot)
}

fn Volume.check_group(self, group: GroupId) {
  if not @groups.has(group) { fail Problem.unknown_group }
}

// Only the runs that this profile holds can change the group's totals.
fn Volume.set_member(edit self, group: GroupId, profile: ProfileId, is_member: Bool) {
  if @ledger.is_member(group.slot, profile.slot) == is_member { return }

  var total = Usage {}, sweep = @runs.sweep(@extents_of(@profiles.at(profile).folder))
  while sweep.next(@runs) is some(run) {
    part = @ledger.contribution(group.slot, profile.slot, run.holders, run.size)
    total.referenced += part.referenced
    total.exclusive += part.exclusive
  }

  @ledger.set_member(group.slot, profile.slot, is_member, total, @runs.held, @runs.capacity)
}

// Files

// Makes an empty file in a profile's folder.
pub fn Volume.add_file(edit self, owner: ProfileId) -> FileId fails Problem {
  claim if succeeds {
    not (old @files).has_used(result) and @files.has_used(result)
  }

  @check_profile(owner)
  edit folder = @profiles.at(owner).folder
  file = @files.add(File { owner, position: folder.size })
  folder.push(file)
  file
}

// Adds new blocks to the end of a file. They needn't lie together, so any free block will do.
pub fn Volume.download(edit self, file: FileId, blocks: Size) fails Problem {
  // Free space is never too scattered to use.
  claim succeeds
    == ((old @files).get(file) is some(before)
      and before.size + blocks <= 1 << 56
      and blocks <= (old self).free_blocks())
  claim if succeeds { @free_blocks() == (old self).free_blocks() - blocks }

  @check_growth(file, blocks)
  if blocks > @free_blocks() { fail :no_room }

  edit target = @files.at(file)
  var left = blocks
  while left > 0 {
    extent = @runs.allocate(target.owner.slot, left, edit @ledger)
    target.append(extent, edit @runs)
    left -= extent.size
  }
}

// Adds all of `source` to the end of a file, without using any more space.
pub fn Volume.share(edit self, file: FileId, source: FileId) fails Problem {
  claim @free_blocks() == (old self).free_blocks()

  @share_part(file, source, 0, @file_size(source))
}

// The same, for `blocks` of the source's blocks from `offset` on. A file can be its own source.
pub fn Volume.share_part(edit self, file: FileId, source: FileId, offset: Size, blocks: Size)
    fails Problem {
  claim @free_blocks() == (old self).free_blocks()

  @check_growth(file, blocks)
  if blocks > @file_size(source) - offset { fail :outside_file }

  owner = @files.at(file).owner.slot
  end = offset + blocks
  var at = offset, next = @files.at(source).pieces.partition_point(piece => piece.end() <= offset)
  while at < end {
    piece = @files.at(source).pieces[next]
    size = min(end, piece.end()) - at
    extent = @runs.share(owner, piece.extent, at - piece.offset, size, edit @ledger)
    @files.at(file).append(extent, edit @runs)
    at += size
    next += 1
  }
}

// Deletes a file, and returns how many blocks that freed.
pub fn Volume.remove_file(edit self, file: FileId) -> Size fails Problem {
  claim succeeds == (old @files).has(file)
  claim if succeeds { @free_blocks() == (old self).free_blocks() + result }

  if not @files.has(file) { fail :unknown_file }
  @delete_files([file])
}

// A file's length, in which a block that it has twice counts twice.
pub fn Volume.file_size(self, file: FileId) -> Size fails Problem {
  @files.get(file)?.size else fail :unknown_file
}

// Says where a file's blocks are on the volume, in the file's order.
pub fn Volume.layout(self, file: FileId) -> List<BlockRange> fails Problem {
  found = @files.get(file) else fail :unknown_file
  found.pieces.map(piece => BlockRange { start: piece.extent.start, size: piece.extent.size })
}

// Says who besides its owner refers to a file's blocks, starting with whoever shares the most.
pub fn Volume.sharers_of(self, file: FileId) -> List<Sharer> fails Problem {
  owner = @files.get(file)?.owner else fail :unknown_file
  var shared = Map<u32, Size>(), sweep = @runs.sweep(@extents_of([file]))
  while sweep.next(@runs) is some(run) {
    for holder in run.holders {
      if holder.profile != owner.slot { shared.get_or_insert(holder.profile, 0) += run.size }
    }
  }

  sharers = shared.map((slot, blocks) => {
    Sharer { profile: @profiles.id_at(slot) else panic("a removed profile holds nothing"), blocks }
  })

  sharers.sorted_by(sharer => -sharer.blocks)
}

// Sharing lets a file grow longer than the volume.
fn Volume.check_growth(self, file: FileId, blocks: Size) {
  if Size.of(@file_size(file) + blocks) is none { fail Problem.file_too_large }
}

fn Volume.extents_of(self, files: [FileId]) -> List<Extent> {
  var extents = List<Extent>()
  for file in files {
    for piece in @files.at(file).pieces { extents.push(piece.extent) }
  }

  extents
}

fn Volume.delete_files(edit self, files: [FileId]) -> Size {
  free_before = @free_blocks()
  for id in files {
    file = @files.remove(id)
    edit folder = @profiles.at(file.owner).folder
    folder.swap_remove(file.position)
    if folder.get(file.position) is some(moved) { @files.at(moved).position = file.position }
    for piece in file.pieces { @runs.release(file.owner.slot, piece.extent, edit @ledger) }
  }

  @free_blocks() - free_before
}

fn File.append(edit self, extent: Extent, edit volume_runs: Runs) {
  if edit @pieces.last() is some(last) and last.extent.start + last.extent.size == extent.start {
    last.extent = volume_runs.join(last.extent, extent)
  } else {
    @pieces.push(Piece { offset: @size, extent })
  }

  @size += extent.size
}

fn Piece.end(self) -> Int { @offset + @extent.size }

// Cleanups

// Says what deleting all of these together would free. The targets may overlap.
pub fn Volume.plan_cleanup(self, targets: [Target]) -> Plan fails Problem {
  var files = Set<FileId>(), owners = Set<ProfileId>()
  for target in targets {
    match target {
      :file(file) => if @files.has(file) { files.add(file) } else { fail :unknown_file }
      :profile(profile) => owners.add(profile)
      :group(group) => owners.extend(@members_of(group))
    }
  }

  for owner in owners { files.extend(@files_of(owner)) }
  frees = @would_free(files.keys())
  Plan { files: files.into_list(), frees }
}

// Deletes a plan's files, and returns how many blocks that freed, which is always `plan.frees`. If
// the volume has changed so that it wouldn't be, or one of the files has gone, it fails with
// :stale_plan. Files that were added since the plan was made are never deleted.
pub fn Volume.clean_up(edit self, plan: Plan) -> Size fails Problem {
  claim if succeeds { @free_blocks() == (old self).free_blocks() + result }
  tested claim if succeeds { result == plan.frees }

  if not plan.files.all(file => @files.has(file)) or @would_free(plan.files) != plan.frees {
    fail :stale_plan
  }

  @delete_files(plan.files)
}

// A run is freed when the files account for every reference to it. No file may be listed twice.
fn Volume.would_free(self, files: [FileId]) -> Size {
  var freed = 0, sweep = @runs.sweep(@extents_of(files))
  while sweep.next(@runs) is some(run) {
    if run.depth == run.holders.sum(holder => i128(holder.references)) { freed += run.size }
  }

  freed
}
