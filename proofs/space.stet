// What a volume keeps true between its parts, and lemmas about it.
part of space

spec data Place { file: FileId, piece: Int }

spec fn are_end_to_end(pieces: [Piece]) -> Bool {
  every at, piece in pieces {
    piece.extent.size > 0 and piece.offset == if at == 0 { 0 } else { pieces[at - 1].end() }
  }
}

spec fn size_of(pieces: [Piece]) -> Int {
  if pieces.size == 0 { 0 } else { pieces[pieces.size - 1].end() }
}

// The extents that the runs count are exactly the pieces of the files, each held by its file's
// owner.
spec fn are_placed(files: Slots<File>, held: [Hold], places: [Place]) -> Bool {
  held.size == places.size
    and (every id: FileId {
      if files.get(id) is some(file) {
        every at, piece in file.pieces {
          ticket = piece.extent.ticket.at
          0 <= ticket < held.size
            and held[ticket] == piece.extent.hold(file.owner.slot)
            and places[ticket] == Place { file: id, piece: at }
        }
      }
    })
    and every ticket, place in places {
      if held[ticket].is_live() {
        files.get(place.file) is some(file)
          and 0 <= place.piece < file.pieces.size
          and file.pieces[place.piece].extent.ticket.at == ticket
      }
    }
}

// Each file is in its owner's folder, at its position, and a folder has nothing else.
spec fn are_filed(files: Slots<File>, profiles: Slots<Profile>) -> Bool {
  (every id: FileId {
    if files.get(id) is some(file) {
      profiles.get(file.owner) is some(owner)
        and file.position < owner.folder.size
        and owner.folder[file.position] == id
    }
  })
    and every id: ProfileId {
      if profiles.get(id) is some(profile) {
        every at, listed in profile.folder {
          files.get(listed) is some(file) and file.owner == id and file.position == at
        }
      }
    }
}

// The ledger knows each profile and group, and has no members in a vacant slot.
spec fn are_numbered(totals: Ledger, profiles: Slots<Profile>, groups: Slots<Group>) -> Bool {
  (every slot: u32 {
    if profiles.is_filled(slot) { totals.has_profile(slot) }
  })
    and (every slot: u32 {
      if groups.is_filled(slot) { totals.has_group(slot) }
    })
    and every group: u32 {
      every who: u32 {
        if totals.is_in(group, who) { groups.is_filled(group) and profiles.is_filled(who) }
      }
    }
}

// Whether the profiles, groups, members and limits are as they were, and every used id stays used.
spec fn Volume.differs_only_in_files(self, before: Volume) -> Bool {
  @capacity == before.capacity
    and identical(@groups, before.groups)
    and @ledger.has_groups_of(before.ledger)
    and (every id: ProfileId { @profiles.has(id) == before.profiles.has(id) })
    and (every id: ProfileId { @profiles.get(id)?.limit == before.profiles.get(id)?.limit })
    and @profiles.keeps_ids_used(before.profiles)
    and @files.keeps_ids_used(before.files)
}

// Whether nothing has changed but the blocks of one file.
spec fn Volume.has_lengthened(self, before: Volume, id: FileId) -> Bool {
  @differs_only_in_files(before)
    and @files.differs_only_at(before.files, id)
    and @files.get(id) is some(file)
    and before.files.get(id) is some(was)
    and file.owner == was.owner
}

spec fn Volume.has_appended(self, before: Volume, id: FileId, extent: Extent) -> Bool {
  @has_lengthened(before, id)
    and extent.size > 0
    and @files.at(id).is_longer_by(before.files.at(id), extent)
}

spec fn File.is_longer_by(self, before: File, extent: Extent) -> Bool {
  @owner == before.owner
    and @position == before.position
    and @size == before.size + extent.size
    and @blocks() == before.blocks() + range_list(extent.start, extent.end())
    and @pieces.size >= before.pieces.size
    and every at, piece in before.pieces {
      @pieces[at].offset == piece.offset and @pieces[at].end() >= piece.end()
    }
}

spec fn have_same_contents(files: Slots<File>, before: Slots<File>, deleted: [FileId]) -> Bool {
  every id: FileId {
    if before.get(id) is some(was) and not deleted.has(id) {
      files.get(id) is some(file) and file.owner == was.owner and file.pieces == was.pieces
    } else {
      not files.has(id)
    }
  }
}

spec fn Volume.has_deleted(self, before: Volume, deleted: [FileId]) -> Bool {
  @differs_only_in_files(before) and have_same_contents(@files, before.files, deleted)
}

proof fn empty_profile_holds_nothing(volume: Volume, profile: ProfileId) {
  require volume.profiles.get(profile) is some(found) and found.folder.size == 0
  claim holds.holds_nothing(volume.runs.held, profile.slot)

  prove every hold in volume.runs.held { not hold.is_live() or hold.profile != profile.slot }
}

// Whether the last piece has grown to take in this extent.
spec fn File.has_joined(self, before: File, extent: Extent) -> Bool {
  last = before.pieces.size - 1
  last >= 0
    and @pieces.size == before.pieces.size
    and @pieces[..last] == before.pieces[..last]
    and @pieces[last].extent.ticket == before.pieces[last].extent.ticket
    and @pieces[last].extent.start == before.pieces[last].extent.start
    and @pieces[last].extent.end() == extent.end()
}

proof fn blocks_split(pieces: [Piece]) {
  require pieces.size > 0

  spec last = pieces[pieces.size - 1].extent
  claim blocks_in(pieces)
    == blocks_in(pieces[..pieces.size - 1]) + range_list(last.start, last.end())
}

proof fn blocks_have_size(pieces: [Piece]) {
  require are_end_to_end(pieces)
  decreases pieces.size
  claim blocks_in(pieces).size == size_of(pieces)

  if pieces.size > 0 {
    blocks_split(pieces)
    blocks_have_size(pieces[..pieces.size - 1])
  }
}

proof fn piece_has_blocks(pieces: [Piece], at: Int, offset: Int, size: Int) {
  require are_end_to_end(pieces),
    0 <= at < pieces.size,
    size >= 0,
    pieces[at].offset <= offset,
    offset + size <= pieces[at].end()
  decreases pieces.size

  spec start = pieces[at].extent.start + offset - pieces[at].offset
  claim offset + size <= blocks_in(pieces).size
    and blocks_in(pieces)[offset..offset + size] == range_list(start, start + size)

  blocks_have_size(pieces[..pieces.size - 1])
  if at < pieces.size - 1 {
    piece_has_blocks(pieces[..pieces.size - 1], at, offset, size)
  }
}

spec fn File.has_clip(self, clip: Clip) -> Bool {
  clip.extent.start <= clip.start < clip.end <= clip.extent.end()
    and any piece in @pieces { piece.extent == clip.extent }
}

proof fn slice_gains_range(blocks: [Int], offset: Int, at: Int, size: Int, start: Int) {
  require 0 <= offset <= at <= at + size <= blocks.size
  require blocks[at..at + size] == range_list(start, start + size)
  claim every block: Int {
    blocks[offset..at + size].has(block)
      == (blocks[offset..at].has(block) or start <= block < start + size)
  }
}

proof fn ranges_have_blocks(ranges: [BlockRange], pieces: [Piece]) {
  require ranges.size == pieces.size
  require every at, range in ranges {
    range.start == pieces[at].extent.start and range.size == pieces[at].extent.size
  }

  decreases pieces.size
  claim ranges.flat_map(range => range_list(range.start, range.start + range.size))
    == blocks_in(pieces)

  if pieces.size > 0 {
    ranges_have_blocks(ranges[..ranges.size - 1], pieces[..pieces.size - 1])
  }
}

proof fn some_piece_has_block(pieces: [Piece], block: Int) {
  decreases pieces.size
  claim blocks_in(pieces).has(block) == any piece in pieces { piece.extent.covers(block) }

  if pieces.size > 0 {
    some_piece_has_block(pieces[..pieces.size - 1], block)
    last = pieces[pieces.size - 1].extent
    if last.covers(block) {
      prove range_list(last.start, last.end())[block - last.start] == block
    }
  }
}

proof fn blocks_grow(before: [Piece], pieces: [Piece], extent: Extent) {
  require pieces.size > 0

  spec at = pieces.size - 1

  require (pieces[..at] == before and pieces[at].extent == extent)
    or (before.size == pieces.size
      and pieces[..at] == before[..at]
      and pieces[at].extent.start == before[at].extent.start
      and before[at].extent.end() == extent.start
      and pieces[at].extent.end() == extent.end())

  claim blocks_in(pieces) == blocks_in(before) + range_list(extent.start, extent.end())
}

// A file has a block exactly when one of the extents that are placed in it does.
proof fn file_is_held(volume: Volume, file: FileId, block: Int) {
  claim volume.has_block(file, block) == any ticket, hold in volume.runs.held {
    volume.places[ticket].file == file and hold.covers(block)
  }

  if volume.files.get(file) is some(found) { some_piece_has_block(found.pieces, block) }
}

proof fn block_is_held(volume: Volume, who: u32, block: Int) {
  spec held = volume.runs.held
  claim (references(held, who, block) > 0) == any file: FileId {
    volume.has_block(file, block) and volume.owner_of(file)?.slot == who
  }

  holds.find_references(held, who, block)

  prove every file: FileId {
    if volume.has_block(file, block) and volume.owner_of(file)?.slot == who {
      references(held, who, block) > 0
    }
  } by {
    file_is_held(volume, file, block)
  }
}

// The runs see the same blocks in use as the files do.
proof fn files_are_held(volume: Volume) {
  spec held = volume.runs.held
  claim every block: Int { holds.is_used(held, block) == volume.is_in_use(block) }

  prove every block: Int { holds.is_used(held, block) == volume.is_in_use(block) } by {
    prove every file: FileId {
      if volume.has_block(file, block) { holds.is_used(held, block) }
    } by {
      block_is_held(volume, volume.files.at(file).owner.slot, block)
    }
  }
}

proof fn blocks_are_on_volume(volume: Volume) {
  claim every block: Int {
    if volume.is_in_use(block) { 0 <= block < volume.capacity }
  } by {
    prove every file: FileId {
      if volume.has_block(file, block) { 0 <= block < volume.capacity }
    } by {
      file_is_held(volume, file, block)
    }
  }
}

proof fn new_blocks_add_up(
  first: Volume,
  before: Volume,
  after: Volume,
  file: FileId,
  count: Int,
  extent: Extent,
) {
  require before.has_lengthened(first, file),
    before.has_new_blocks(first, file, count),
    after.has_appended(before, file, extent)
  require every block in extent.start..extent.end() {
    block < after.capacity and not before.is_in_use(block)
  }

  claim after.has_new_blocks(first, file, count + extent.size)

  prove every block in extent.start..extent.end() { not before.has_block(file, block) }
  prove every block in extent.start..extent.end() {
    every other: FileId { not first.has_block(other, block) }
  } by {
    prove not before.has_block(other, block)
  }
}

proof fn free_blocks_are_counted(volume: Volume) {
  claim volume.runs.free_blocks == volume.all_blocks().count(block => not volume.is_in_use(block))

  volume.runs.holds_fit()
  files_are_held(volume)
}

// The runs' holders are the profiles that refer to a block, by their slots.
proof fn holders_are_owners(volume: Volume, block: Int) {
  spec held = volume.runs.held
  claim every profile: ProfileId {
    volume.refers_to(profile, block)
      == (volume.profiles.has(profile) and references(held, profile.slot, block) > 0)
  }

  claim every who: u32 {
    if references(held, who, block) > 0 {
      any profile: ProfileId { profile.slot == who and volume.refers_to(profile, block) }
    }
  }

  prove every who: u32 {
    if references(held, who, block) > 0 {
      any profile: ProfileId { profile.slot == who and volume.refers_to(profile, block) }
    }
  } by {
    block_is_held(volume, who, block)
  }
}

proof fn profile_is_counted(volume: Volume, profile: ProfileId) {
  require volume.profiles.has(profile)

  spec held = volume.runs.held
  spec usage = volume.ledger.profile_usage(profile.slot)
  claim usage.referenced == volume.all_blocks().count(block => volume.refers_to(profile, block))
  claim usage.exclusive == volume.all_blocks().count(block => volume.is_only_for(profile, block))

  volume.ledger.read_totals(held, volume.capacity)
  prove every block in 0..volume.capacity {
    holds.is_referenced([profile.slot], held, block) == volume.refers_to(profile, block)
      and holds.is_exclusive([profile.slot], held, block) == volume.is_only_for(profile, block)
  } by {
    holders_are_owners(volume, block)
  }

  count_same(
    volume.all_blocks(),
    block => holds.is_referenced([profile.slot], held, block),
    block => volume.refers_to(profile, block),
  )
  count_same(
    volume.all_blocks(),
    block => holds.is_exclusive([profile.slot], held, block),
    block => volume.is_only_for(profile, block),
  )
}

proof fn group_is_counted(volume: Volume, group: GroupId) {
  require volume.groups.has(group)

  spec held = volume.runs.held
  spec members = volume.ledger.members(group.slot)
  spec usage = volume.ledger.group_usage(group.slot)
  claim usage.referenced == volume.all_blocks().count(block => volume.group_refers_to(group, block))
  claim usage.exclusive
    == volume.all_blocks().count(block => volume.is_only_for_group(group, block))

  volume.ledger.read_totals(held, volume.capacity)
  prove every block in 0..volume.capacity {
    holds.is_referenced(members, held, block) == volume.group_refers_to(group, block)
      and holds.is_exclusive(members, held, block) == volume.is_only_for_group(group, block)
  } by {
    holders_are_owners(volume, block)
  }

  count_same(
    volume.all_blocks(),
    block => holds.is_referenced(members, held, block),
    block => volume.group_refers_to(group, block),
  )
  count_same(
    volume.all_blocks(),
    block => holds.is_exclusive(members, held, block),
    block => volume.is_only_for_group(group, block),
  )
}

spec fn Volume.names_owner(self, target: Target, owner: ProfileId) -> Bool {
  target == :profile(owner) or (target is :group(group) and @is_member(group, owner))
}

proof fn deleting_frees(before: Volume, after: Volume, files: [FileId]) {
  require after.has_deleted(before, files)
  claim after.deletes_only(before, files)
  claim after.free_blocks() == before.free_blocks() + before.freed_by(files)

  prove every block in 0..before.capacity {
    Int(not after.is_in_use(block))
      == Int(not before.is_in_use(block)) + Int(before.is_only_in(files, block))
  }
}

proof fn folder_frees_exclusive(volume: Volume, profile: ProfileId, files: [FileId]) {
  require every file: FileId { files.has(file) == (volume.owner_of(file) == profile) }
  claim volume.freed_by(files)
    == volume.all_blocks().count(block => volume.is_only_for(profile, block))

  prove every block in 0..volume.capacity {
    volume.is_only_in(files, block) == volume.is_only_for(profile, block)
  }
}

proof fn folders_free_exclusive(volume: Volume, group: GroupId, files: [FileId]) {
  require every file: FileId { files.has(file) == volume.is_in_target(file, :group(group)) }
  claim volume.freed_by(files)
    == volume.all_blocks().count(block => volume.is_only_for_group(group, block))

  prove every block in 0..volume.capacity {
    volume.is_only_in(files, block) == volume.is_only_for_group(group, block)
  }
}
