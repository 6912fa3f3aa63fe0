// Keeps the members, totals and limits of profiles and groups, and finds what a call would exceed.
part of space

fn Party.slot(self) -> PartySlot {
  match self {
    :profile(profile) => :profile(profile.slot)
    :group(group) => :group(group.slot)
  }
}

fn Volume.members(self, group: GroupId) -> List<ProfileId> {
  proved require @groups.has(group)
  claim every profile: ProfileId { result.has(profile) == @is_member(group, profile) }

  @profiles.ids().filter(profile => @ledger.is_member(group.slot, profile.slot))
}

// Only the runs that this profile holds can change the group's totals.
fn Volume.set_member(edit self, group: GroupId, profile: ProfileId, is_member: Bool) {
  proved require @groups.has(group), @profiles.has(profile)
  claim identical(self, Volume { ..old self, ledger: @ledger })
  claim every each: GroupId {
    every who: ProfileId {
      @is_member(each, who)
        == if each == group and who == profile {
          is_member
        } else {
          (old self).is_member(each, who)
        }
    }
  }

  if @ledger.is_member(group.slot, profile.slot) == is_member { return }
  total = @contribution(group, profile)
  @ledger.set_member(group.slot, profile.slot, is_member, total, @runs.held, @runs.capacity)
}

fn Volume.referenced(self, party: Party) -> Size {
  proved require @has_party(party)
  claim result == @total(party)

  proof party_is_counted(self, party)
  match party {
    :profile(profile) => @ledger.profile_usage(profile.slot).referenced
    :group(group) => @ledger.group_usage(group.slot).referenced
  }
}

fn Volume.get_limit(self, party: Party) -> Size? {
  proved require @has_party(party)

  match party {
    :profile(profile) => @profiles.at(profile).limit
    :group(group) => @groups.at(group).limit
  }
}

fn Volume.put_limit(edit self, party: Party, limit: Size?) {
  proved require @has_party(party)
  claim @keeps_to_limits(old self)

  if limit is not none { @has_had_limits = true }
  match party {
    :profile(profile) => @profiles.at(profile).limit = limit
    :group(group) => @groups.at(group).limit = limit
  }
}

// What's left under a limit, which is negative if the total is above it.
fn Volume.headroom(self, party: Party) -> Int {
  proved require @limit(party) is not none
  claim @limit(party) is some(limit) and result == limit - @total(party)

  (@get_limit(party) else never) - @referenced(party)
}

// Those of a profile and its groups that have limits.
fn Volume.limits_on(self, profile: ProfileId) -> List<Party> {
  proved require @profiles.has(profile)
  claim result.all_distinct(party => party)
  claim every party: Party {
    result.has(party) == (@limit(party) is not none and @includes(party, profile))
  }

  if not @has_had_limits { return [] }

  var parties = List<Party>(), from = 0
  if @profiles.at(profile).limit is not none { parties.push(:profile(profile)) }
  while @ledger.first_group(profile.slot, from) is some(slot) {
    invariant every party: Party {
      parties.has(party)
        == (@limit(party) is not none
          and @includes(party, profile)
          and not (party is :group(id) and id.slot >= from))
    }

    decreases (1 << 32) - from

    group = @groups.id_at(slot) else never
    if @groups.at(group).limit is not none { parties.push(:group(group)) }
    from += Stride(Int(slot) + 1 - from)
  }

  parties
}

// Those whose limits a call is checked against.
fn Volume.limited_parties(self, request: Request) -> List<Party> {
  proved require @is_possible(request)
  claim result.all_distinct(party => party)
  claim every party: Party {
    result.has(party) == (@limit(party) is not none and @is_checked(request, party))
  }

  match request {
    :download(file, _) | :share(file, _) | :share_part(file, _, _, _) =>
      @limits_on(@files.at(file).owner)
    :join(group, profile) => {
      is_new = not @ledger.is_member(group.slot, profile.slot)
      if is_new and @groups.at(group).limit is not none { [:group(group)] } else { [] }
    }
    // Whoever counts the file already has nothing to gain, so its runs needn't be visited.
    :give_file(file, profile) => {
      owner = @files.at(file).owner
      @limits_on(profile).filter(party => not @ledger.includes(party.slot(), owner.slot))
    }
  }
}

// This is none if the call would keep to the party's limit.
fn Volume.excess(self, request: Request, party: Party) -> Size? {
  proved require @is_possible(request), @is_checked(request, party), @limit(party) is not none
  claim (result is not none) == @breaks(request, party)
  claim if result is some(blocks) {
    @limit(party) is some(limit) and blocks == @total(party) + @gain(request, party) - limit
  }

  proof if request is :join(group, profile) { contribution_is_gain(self, group, profile) }
  proof gain_fits(self, request, party)
  headroom = @headroom(party)
  gain = match request {
    :download(_, blocks) => blocks
    :share(_, source) | :give_file(source, _) =>
      @blocks_new_to(party, source, 0, @files.at(source).size)
    :share_part(_, source, offset, blocks) => @blocks_new_to(party, source, offset, blocks)
    :join(group, profile) => @contribution(group, profile).referenced
  }

  if gain > max(headroom, 0) { gain - headroom } else { none }
}
