// Lemmas about a party's referenced total, and how downloads, shares, joins and deletions move it.
part of space

proof fn party_is_counted(volume: Volume, party: Party) {
  require volume.has_party(party)
  claim volume.total(party) == match party {
    :profile(profile) => volume.ledger.profile_usage(profile.slot).referenced
    :group(group) => volume.ledger.group_usage(group.slot).referenced
  }

  match party {
    :profile(profile) => profile_is_counted(volume, profile)
    :group(group) => group_is_counted(volume, group)
  }
}

// A party refers to the blocks of the files that count for it.
proof fn party_has_files(volume: Volume, party: Party, block: Int) {
  claim volume.party_refers_to(party, block) == any file: FileId {
    volume.counts_for(file, party) and volume.has_block(file, block)
  }
}

proof fn file_gains(before: Volume, after: Volume, file: FileId, added: [Int]) {
  require after.has_members_of(before), after.changes_only(before, file)
  require after.blocks_of(file) == before.blocks_of(file) + added
  claim every party: Party {
    after.total(party)
      == before.total(party)
        + if before.counts_for(file, party) { before.new_to(party, added) } else { 0 }
  } by {
    party_gains(before, after, file, added, party)
  }
}

proof fn party_gains(before: Volume, after: Volume, file: FileId, added: [Int], party: Party) {
  require after.has_members_of(before), after.changes_only(before, file)
  require after.blocks_of(file) == before.blocks_of(file) + added
  claim after.total(party)
    == before.total(party)
      + if before.counts_for(file, party) { before.new_to(party, added) } else { 0 }

  prove every other: FileId {
    after.counts_for(other, party) == before.counts_for(other, party)
  }

  prove every block in 0..after.capacity {
    after.party_refers_to(party, block)
      == (before.party_refers_to(party, block)
        or (before.counts_for(file, party) and added.has(block)))
  } by {
    prove every other: FileId {
      after.has_block(other, block)
        == (before.has_block(other, block) or (other == file and added.has(block)))
    }

    party_has_files(before, party, block)
  }
}

proof fn distinct_blocks_count_once(blocks: [Int], capacity: Size) {
  require blocks.all_distinct(block => block), every block in blocks { 0 <= block < capacity }
  decreases blocks.size
  claim range_list(0, capacity).count(block => blocks.has(block)) == blocks.size

  if blocks.size > 0 {
    rest = blocks[..blocks.size - 1]
    distinct_blocks_count_once(rest, capacity)
    count_differs_at(
      range_list(0, capacity),
      blocks[blocks.size - 1],
      block => blocks.has(block),
      block => rest.has(block),
    )
  }
}

proof fn download_gains(before: Volume, after: Volume, file: FileId, blocks: Size) {
  require after.has_members_of(before),
    after.changes_only(before, file),
    after.has_new_blocks(before, file, blocks)
  claim after.has_gained(before, :download(file, blocks))

  added = after.blocks_of(file)[before.blocks_of(file).size..]
  file_gains(before, after, file, added)
  distinct_blocks_count_once(added, before.capacity)
  prove every party: Party { before.new_to(party, added) == blocks } by {
    count_same(
      before.all_blocks(),
      block => added.has(block) and not before.party_refers_to(party, block),
      block => added.has(block),
    )
  }
}

proof fn join_gains(before: Volume, after: Volume, group: GroupId, profile: ProfileId) {
  require after.capacity == before.capacity,
    identical(after.files, before.files),
    after.changes_only_group(before, group)
  require every id: ProfileId {
    after.is_member(group, id) == (id == profile or before.is_member(group, id))
  }

  claim after.has_gained(before, :join(group, profile))

  prove every party: Party {
    party == :group(group) or after.total(party) == before.total(party)
  } by {
    if party != :group(group) {
      count_same(
        after.all_blocks(),
        block => after.party_refers_to(party, block),
        block => before.party_refers_to(party, block),
      )
    }
  }

  prove after.total(:group(group))
      == before.total(:group(group)) + before.new_to_group(group, profile) by {
    holds.count_parts(
      after.all_blocks(),
      block => after.party_refers_to(:group(group), block),
      block => before.party_refers_to(:group(group), block),
      block => before.refers_to(profile, block) and not before.group_refers_to(group, block),
    )
  }
}

spec fn Volume.loses(self, party: Party, files: [FileId], block: Int) -> Bool {
  @party_refers_to(party, block) and not @refers_to_without(party, files, block)
}

proof fn total_is_kept_or_lost(volume: Volume, party: Party, files: [FileId]) {
  claim volume.total(party)
    == volume.total_without(files, party)
      + volume.all_blocks().count(block => volume.loses(party, files, block))

  prove every block in 0..volume.capacity {
    if volume.refers_to_without(party, files, block) { volume.party_refers_to(party, block) }
  }
}

proof fn deleting_leaves(before: Volume, after: Volume, files: [FileId]) {
  require after.has_members_of(before), after.deletes_only(before, files)
  claim every party: Party { after.total(party) == before.total_without(files, party) } by {
    prove every block in 0..after.capacity {
      after.party_refers_to(party, block) == before.refers_to_without(party, files, block)
    }
  }
}
