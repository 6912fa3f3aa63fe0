// Lemmas about limits, and about how calls move the totals that they apply to.
part of space

spec fn are_unlimited(profiles: Slots<Profile>, groups: Slots<Group>) -> Bool {
  (every id: ProfileId { profiles.get(id)?.limit is none })
    and every id: GroupId { groups.get(id)?.limit is none }
}

// Whether a call is one that could raise this party's total.
spec fn Volume.is_checked(self, request: Request, party: Party) -> Bool {
  match request {
    :download(file, _) | :share(file, _) | :share_part(file, _, _, _) => @counts_for(file, party)
    :join(group, profile) => party == :group(group) and not @is_member(group, profile)
    :give_file(file, profile) => @includes(party, profile) and not @counts_for(file, party)
  }
}

spec fn File.has_clip(self, clip: Clip) -> Bool {
  clip.extent.start <= clip.start < clip.end <= clip.extent.end()
    and any piece in @pieces { piece.extent == clip.extent }
}

proof fn slice_gains_range(blocks: [Int], offset: Int, at: Int, size: Int, start: Int) {
  require 0 <= offset <= at <= at + size <= blocks.size
  require blocks[at..at + size] == range_list(start, start + size)
  claim every block: Int {
    blocks[offset..at + size].has(block)
      == (blocks[offset..at].has(block) or start <= block < start + size)
  }
}

proof fn party_is_counted(volume: Volume, party: Party) {
  require volume.has_party(party)
  claim volume.total(party) == match party {
    :profile(profile) => volume.ledger.profile_usage(profile.slot).referenced
    :group(group) => volume.ledger.group_usage(group.slot).referenced
  }

  match party {
    :profile(profile) => profile_is_counted(volume, profile)
    :group(group) => group_is_counted(volume, group)
  }
}

// The ledger sees the same blocks as a party's as the files do.
proof fn party_is_held(volume: Volume, party: Party, block: Int) {
  require volume.has_party(party)
  claim volume.party_refers_to(party, block)
    == volume.ledger.is_held_by(party.slot(), volume.runs.held, block)

  holders_are_owners(volume, block)
}

proof fn clips_are_counted(volume: Volume, party: Party, clips: [Clip], blocks: [Int]) {
  require volume.has_party(party),
    every block: Int { any_covers(clips, block) == blocks.has(block) }

  spec held = volume.runs.held
  claim volume.new_to(party, blocks) == range_list(0, volume.capacity).count(
    block => any_covers(clips, block) and not volume.ledger.is_held_by(party.slot(), held, block)
  )

  prove every block in 0..volume.capacity {
    volume.party_refers_to(party, block) == volume.ledger.is_held_by(party.slot(), held, block)
  } by {
    party_is_held(volume, party, block)
  }
}

proof fn contribution_is_gain(volume: Volume, group: GroupId, profile: ProfileId) {
  require volume.groups.has(group),
    volume.profiles.has(profile),
    not volume.is_member(group, profile)

  spec held = volume.runs.held
  claim volume.new_to_group(group, profile) == range_list(0, volume.capacity)
    .count(block => volume.ledger.adds_reference(group.slot, profile.slot, held, block))

  prove every block in 0..volume.capacity {
    volume.ledger.adds_reference(group.slot, profile.slot, held, block)
      == (volume.refers_to(profile, block) and not volume.group_refers_to(group, block))
  } by {
    holders_are_owners(volume, block)
  }
}

// No call could take a total past the volume's size.
proof fn gain_fits(volume: Volume, request: Request, party: Party) {
  require volume.is_possible(request)
  claim volume.total(party) + volume.gain(request, party) <= volume.capacity

  all = volume.all_blocks()
  match request {
    :download(_, _) => counts_overlap(
      all,
      block => volume.party_refers_to(party, block),
      block => not volume.is_in_use(block),
    )
    :share(_, source) | :give_file(source, _) =>
      new_blocks_fit(volume, party, volume.blocks_of(source))
    :share_part(_, source, offset, blocks) =>
      new_blocks_fit(volume, party, volume.part_of(source, offset, blocks))
    :join(group, profile) => counts_overlap(
      all,
      block => volume.party_refers_to(party, block),
      block => volume.refers_to(profile, block) and not volume.group_refers_to(group, block),
    )
  }
}

proof fn new_blocks_fit(volume: Volume, party: Party, blocks: [Int]) {
  claim volume.total(party) + volume.new_to(party, blocks) <= volume.capacity
}

spec fn Volume.loses(self, party: Party, files: [FileId], block: Int) -> Bool {
  @party_refers_to(party, block) and not @refers_to_without(party, files, block)
}

// A party refers to the blocks of the files that count for it.
proof fn party_has_files(volume: Volume, party: Party, block: Int) {
  claim volume.party_refers_to(party, block) == any file: FileId {
    volume.counts_for(file, party) and volume.has_block(file, block)
  }
}

proof fn total_is_kept_or_lost(volume: Volume, party: Party, files: [FileId]) {
  claim volume.total(party)
    == volume.total_without(files, party)
      + volume.all_blocks().count(block => volume.loses(party, files, block))

  prove every block in 0..volume.capacity {
    if volume.refers_to_without(party, files, block) { volume.party_refers_to(party, block) }
  }
}

internal spec fn Volume.has_members_of(self, before: Volume) -> Bool {
  @capacity == before.capacity and every group: GroupId { @keeps_members(before, group) }
}

// Covers any call that gives no file a block, and gives no member to a group that has a limit.
proof fn no_total_rises(before: Volume, after: Volume) {
  require after.capacity == before.capacity
  require every file: FileId {
    after.keeps_file(before, file) or after.blocks_of(file).size == 0
  }

  require every group: GroupId {
    every profile: ProfileId {
      if after.is_member(group, profile) {
        before.is_member(group, profile) or after.limit(:group(group)) is none
      }
    }
  }

  claim after.keeps_to_limits(before)

  prove every party: Party {
    after.limit(party) is none or after.total(party) <= before.total(party)
  } by {
    if after.limit(party) is not none {
      prove every block in 0..after.capacity {
        if after.party_refers_to(party, block) { before.party_refers_to(party, block) }
      }
    }
  }
}

proof fn file_gains(before: Volume, after: Volume, file: FileId, added: [Int]) {
  require after.has_members_of(before), after.changes_only(before, file)
  require after.blocks_of(file) == before.blocks_of(file) + added
  claim every party: Party {
    after.total(party)
      == before.total(party)
        + if before.counts_for(file, party) { before.new_to(party, added) } else { 0 }
  } by {
    party_gains(before, after, file, added, party)
  }
}

proof fn party_gains(before: Volume, after: Volume, file: FileId, added: [Int], party: Party) {
  require after.has_members_of(before), after.changes_only(before, file)
  require after.blocks_of(file) == before.blocks_of(file) + added
  claim after.total(party)
    == before.total(party)
      + if before.counts_for(file, party) { before.new_to(party, added) } else { 0 }

  prove every other: FileId {
    after.counts_for(other, party) == before.counts_for(other, party)
  }

  prove every block in 0..after.capacity {
    after.party_refers_to(party, block)
      == (before.party_refers_to(party, block)
        or (before.counts_for(file, party) and added.has(block)))
  } by {
    prove every other: FileId {
      after.has_block(other, block)
        == (before.has_block(other, block) or (other == file and added.has(block)))
    }

    party_has_files(before, party, block)
  }
}

proof fn distinct_blocks_count_once(blocks: [Int], capacity: Size) {
  require blocks.all_distinct(block => block), every block in blocks { 0 <= block < capacity }
  decreases blocks.size
  claim range_list(0, capacity).count(block => blocks.has(block)) == blocks.size

  if blocks.size > 0 {
    rest = blocks[..blocks.size - 1]
    distinct_blocks_count_once(rest, capacity)
    count_differs_at(
      range_list(0, capacity),
      blocks[blocks.size - 1],
      block => blocks.has(block),
      block => rest.has(block),
    )
  }
}

proof fn download_gains(before: Volume, after: Volume, file: FileId, blocks: Size) {
  require after.has_members_of(before),
    after.changes_only(before, file),
    after.has_new_blocks(before, file, blocks)
  claim after.has_gained(before, :download(file, blocks))

  added = after.blocks_of(file)[before.blocks_of(file).size..]
  file_gains(before, after, file, added)
  distinct_blocks_count_once(added, before.capacity)
  prove every party: Party { before.new_to(party, added) == blocks } by {
    count_same(
      before.all_blocks(),
      block => added.has(block) and not before.party_refers_to(party, block),
      block => added.has(block),
    )
  }
}

proof fn join_gains(before: Volume, after: Volume, group: GroupId, profile: ProfileId) {
  require after.capacity == before.capacity,
    identical(after.files, before.files),
    after.changes_only_group(before, group)
  require every id: ProfileId {
    after.is_member(group, id) == (id == profile or before.is_member(group, id))
  }

  claim after.has_gained(before, :join(group, profile))

  prove every party: Party {
    party == :group(group) or after.total(party) == before.total(party)
  } by {
    if party != :group(group) {
      count_same(
        after.all_blocks(),
        block => after.party_refers_to(party, block),
        block => before.party_refers_to(party, block),
      )
    }
  }

  prove after.total(:group(group))
      == before.total(:group(group)) + before.new_to_group(group, profile) by {
    holds.count_parts(
      after.all_blocks(),
      block => after.party_refers_to(:group(group), block),
      block => before.party_refers_to(:group(group), block),
      block => before.refers_to(profile, block) and not before.group_refers_to(group, block),
    )
  }
}

proof fn deleting_leaves(before: Volume, after: Volume, files: [FileId]) {
  require after.has_members_of(before), after.deletes_only(before, files)
  claim every party: Party { after.total(party) == before.total_without(files, party) } by {
    prove every block in 0..after.capacity {
      after.party_refers_to(party, block) == before.refers_to_without(party, files, block)
    }
  }
}

proof fn gift_moves_totals(before: Volume, after: Volume, file: FileId, profile: ProfileId) {
  require after.has_members_of(before), after.has_given(before, file, profile)
  claim every party: Party {
    after.total(party) == before.total_after_gift(file, profile, party)
  } by {
    gift_moves_total(before, after, file, profile, party)
  }

  claim every party: Party { before.total_without([file], party) <= before.total(party) }

  claim after.free_blocks() == before.free_blocks()
}

proof fn gift_moves_total(
  before: Volume,
  after: Volume,
  file: FileId,
  profile: ProfileId,
  party: Party,
) {
  require after.has_members_of(before), after.has_given(before, file, profile)
  claim after.total(party) == before.total_after_gift(file, profile, party)

  prove every other: FileId {
    after.counts_for(other, party)
      == if other == file {
        before.includes(party, profile)
      } else {
        before.counts_for(other, party)
      }
  }

  prove every block in 0..after.capacity {
    after.party_refers_to(party, block)
      == if before.includes(party, profile) {
        before.party_refers_to(party, block) or before.has_block(file, block)
      } else {
        before.refers_to_without(party, [file], block)
      }
  } by {
    prove every other: FileId {
      after.has_block(other, block) == before.has_block(other, block)
    }

    party_has_files(before, party, block)
    party_has_files(after, party, block)
  }

  if before.includes(party, profile) and before.counts_for(file, party) {
    count_same(
      after.all_blocks(),
      block => after.party_refers_to(party, block),
      block => before.party_refers_to(party, block),
    )
  } else if before.includes(party, profile) {
    holds.count_parts(
      after.all_blocks(),
      block => after.party_refers_to(party, block),
      block => before.party_refers_to(party, block),
      block => before.blocks_of(file).has(block) and not before.party_refers_to(party, block),
    )
  }
}
