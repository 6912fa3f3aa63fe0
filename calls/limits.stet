// The calls that limit a referenced total, and that ask what fits under the limits.
part of space

// A call that could raise a total, with its arguments.
pub type Request =
  | download(FileId, Size)
  | share(FileId, FileId)
  | share_part(FileId, FileId, Size, Size)
  | join(GroupId, ProfileId)
  | give_file(FileId, ProfileId)

// A limit that a call would break, and by how much: the total that there would be, less the limit.
pub data Excess { party: Party, blocks: Size }

// Limits a referenced total. The limit may be below the present total, and reserves no space.
pub fn Volume.set_limit(edit self, party: Party, limit: Size) fails Problem {
  claim succeeds == (old self).has_party(party)
  claim if succeeds { @changes_only_limit(old self, party, limit) }

  @check_party(party)
  @put_limit(party, limit)
}

// Does nothing if there's no limit.
pub fn Volume.clear_limit(edit self, party: Party) fails Problem {
  claim succeeds == (old self).has_party(party)
  claim @changes_only_limit(old self, party, none)

  @check_party(party)
  @put_limit(party, none)
}

// This is none if there's no limit.
pub fn Volume.limit_of(self, party: Party) -> Size? fails Problem {
  claim succeeds == @has_party(party)
  claim if succeeds { result == @limit(party) }

  @check_party(party)
  @get_limit(party)
}

// Says which limits a call would break, starting with the largest excess. The list is empty exactly
// when the call would go ahead. If it would be refused for another reason, this fails as it would.
pub fn Volume.limits_broken_by(self, request: Request) -> List<Excess> fails Problem {
  claim succeeds == @is_possible(request), not fails :over_limit

  // `give_file` claims which problem it fails with, and this says that the question agrees. For the
  // other requests, that's only tested.
  claim if request is :give_file(file, profile) {
    fails :unknown_file == not @files.has(file)
      and fails :unknown_profile == (@files.has(file) and not @profiles.has(profile))
  }

  claim if succeeds { result.is_empty() == @allows(request) }
  claim if succeeds {
    every party: Party {
      @breaks(request, party) == any excess in result { excess.party == party }
    }
  }

  claim if succeeds {
    every excess in result {
      @limit(excess.party) is some(limit)
        and excess.blocks == @total(excess.party) + @gain(request, excess.party) - limit
    }
  }

  claim if succeeds {
    result.all_distinct(excess => excess.party) and result.sorted((a, b) => a.blocks > b.blocks)
  }

  @check_possible(request)
  var broken = List<Excess>()
  parties = @limited_parties(request)
  for done, party in parties {
    invariant every each: Party {
      (parties[..done].has(each) and @breaks(request, each))
        == any excess in broken { excess.party == each }
    }

    if @excess(request, party) is some(blocks) { broken.push(Excess { party, blocks }) }
  }

  if broken.size > 1 { broken.sort_by(excess => -excess.blocks) }  // Even an empty sort takes time.
  broken
}

// How many new blocks a profile could download into an empty file now.
pub fn Volume.room_for(self, profile: ProfileId) -> Size fails Problem {
  claim succeeds == @profiles.has(profile)
  claim if succeeds {
    @has_room(profile, result) and not @has_room(profile, result + 1)
  }

  @check_profile(profile)
  var room = @free_blocks()
  for party in @limits_on(profile) { room = min(room, max(@headroom(party), 0)) }
  room
}
