// Lemmas about giving a file to another profile.
part of space

spec fn have_same_ranges(pieces: [Piece], before: [Piece]) -> Bool {
  pieces.size == before.size and every at, piece in pieces {
    piece.offset == before[at].offset
      and piece.extent.start == before[at].extent.start
      and piece.extent.size == before[at].extent.size
  }
}

proof fn same_ranges_have_same_blocks(pieces: [Piece], before: [Piece]) {
  require have_same_ranges(pieces, before)
  decreases pieces.size
  claim blocks_in(pieces) == blocks_in(before)

  if pieces.size > 0 {
    same_ranges_have_same_blocks(pieces[..pieces.size - 1], before[..before.size - 1])
  }
}

// Whether the first `done` pieces have new extents, which the profile holds in place of the old
// ones.
spec fn are_held_anew(
  pieces: [Piece],
  before: [Piece],
  done: Int,
  profile: u32,
  held: [Hold],
  held_before: [Hold],
) -> Bool {
  have_same_ranges(pieces, before)
    and 0 <= done <= pieces.size
    and held.size == held_before.size + done
    and (every at, piece in pieces {
      if at < done {
        piece.extent.ticket.at == held_before.size + at
          and held[held_before.size + at] == piece.extent.hold(profile)
      } else {
        piece == before[at]
      }
    })
    and every ticket, hold in held_before {
      held[ticket]
        == if any at in 0..done { before[at].extent.ticket.at == ticket } {
          hold.released()
        } else {
          hold
        }
    }
}

spec fn places_in(file: FileId, pieces: Size) -> List<Place> {
  range_list(0, pieces).map(piece => Place { file, piece })
}

proof fn gift_moves_totals(before: Volume, after: Volume, file: FileId, profile: ProfileId) {
  require after.has_members_of(before), after.has_given(before, file, profile)
  claim every party: Party {
    after.total(party) == before.total_after_gift(file, profile, party)
  } by {
    gift_moves_total(before, after, file, profile, party)
  }

  claim every party: Party { before.total_without([file], party) <= before.total(party) }

  claim after.free_blocks() == before.free_blocks()
}

proof fn gift_moves_total(
  before: Volume,
  after: Volume,
  file: FileId,
  profile: ProfileId,
  party: Party,
) {
  require after.has_members_of(before), after.has_given(before, file, profile)
  claim after.total(party) == before.total_after_gift(file, profile, party)

  prove every other: FileId {
    after.counts_for(other, party)
      == if other == file {
        before.includes(party, profile)
      } else {
        before.counts_for(other, party)
      }
  }

  prove every block in 0..after.capacity {
    after.party_refers_to(party, block)
      == if before.includes(party, profile) {
        before.party_refers_to(party, block) or before.has_block(file, block)
      } else {
        before.refers_to_without(party, [file], block)
      }
  } by {
    prove every other: FileId {
      after.has_block(other, block) == before.has_block(other, block)
    }

    party_has_files(before, party, block)
    party_has_files(after, party, block)
  }

  if before.includes(party, profile) and before.counts_for(file, party) {
    count_same(
      after.all_blocks(),
      block => after.party_refers_to(party, block),
      block => before.party_refers_to(party, block),
    )
  } else if before.includes(party, profile) {
    holds.count_parts(
      after.all_blocks(),
      block => after.party_refers_to(party, block),
      block => before.party_refers_to(party, block),
      block => before.blocks_of(file).has(block) and not before.party_refers_to(party, block),
    )
  }
}

// The totals depend on the files and the members, and not on how they came to be.
internal proof fn same_files_have_same_usage(a: Volume, b: Volume) {
  require a.has_members_of(b), every file: FileId { a.keeps_file(b, file) }
  claim every profile: ProfileId {
    if a.profiles.has(profile) and b.profiles.has(profile) {
      a.profile_usage(profile) == b.profile_usage(profile)
    }
  } by {
    count_same(
      a.all_blocks(),
      block => a.is_only_for(profile, block),
      block => b.is_only_for(profile, block),
    )
  }

  claim every group: GroupId {
    if a.groups.has(group) and b.groups.has(group) { a.group_usage(group) == b.group_usage(group) }
  } by {
    count_same(
      a.all_blocks(),
      block => a.group_refers_to(group, block),
      block => b.group_refers_to(group, block),
    )
    count_same(
      a.all_blocks(),
      block => a.is_only_for_group(group, block),
      block => b.is_only_for_group(group, block),
    )
  }

  prove every profile: ProfileId {
    every block: Int { a.refers_to(profile, block) == b.refers_to(profile, block) }
  }
}
