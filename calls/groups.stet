// The calls on groups of profiles. None of them changes a file.
part of space

// A profile can be in any number of groups.
pub fn Volume.add_group(edit self, members: [ProfileId]) -> GroupId fails Problem {
  claim if succeeds {
    not (old @groups).has_used(result) and @groups.has_used(result)
  }

  claim succeeds == every member in members { (old @profiles).has(member) }
  claim if succeeds {
    not (old @groups).has(result)
      and @groups.has(result)
      and @changes_only_group(old self, result)
      and every id: ProfileId { @is_member(result, id) == members.has(id) }
  }

  for member in members { @check_profile(member) }
  group = @groups.add(Group {})
  @ledger.add_group(group.slot)
  proof ledger.agrees_after_edit(old @ledger, @ledger, @runs.held, @capacity)
  for member in members { @set_member(group, member, true) }
  proof no_total_rises(old self, self)
  group
}

// Forgets a group. Its members keep their files.
pub fn Volume.disband(edit self, group: GroupId) fails Problem {
  claim succeeds == (old @groups).has(group)
  claim not @groups.has(group), @changes_only_group(old self, group)
  claim @changes_only_limit(old self, :group(group), none)

  @check_group(group)
  _ = @groups.remove(group)
  @ledger.remove_group(group.slot)
  proof ledger.agrees_after_edit(old @ledger, @ledger, @runs.held, @capacity)
}

// Does nothing if the profile is already a member.
pub fn Volume.join(edit self, group: GroupId, profile: ProfileId) fails Problem {
  spec request = Request.join(group, profile)
  claim succeeds == (old self).allows(request)
  claim fails :over_limit == (old self).is_over_limit(request)
  claim if succeeds { @has_gained(old self, request) }
  claim if succeeds {
    @changes_only_group(old self, group) and every id: ProfileId {
      @is_member(group, id) == (id == profile or (old self).is_member(group, id))
    }
  }

  @check_request(:join(group, profile))
  @set_member(group, profile, true)
  proof join_gains(old self, self, group, profile)
}

// Does nothing if the profile isn't a member.
pub fn Volume.leave(edit self, group: GroupId, profile: ProfileId) fails Problem {
  claim succeeds == ((old @groups).has(group) and (old @profiles).has(profile))
  claim if succeeds {
    @changes_only_group(old self, group) and every id: ProfileId {
      @is_member(group, id) == (id != profile and (old self).is_member(group, id))
    }
  }

  @check_group(group)
  @check_profile(profile)
  @set_member(group, profile, false)
  proof no_total_rises(old self, self)
}

// Lists a group's members, in no particular order.
pub fn Volume.members_of(self, group: GroupId) -> List<ProfileId> fails Problem {
  claim succeeds == @groups.has(group)
  claim if succeeds {
    every profile: ProfileId { result.has(profile) == @is_member(group, profile) }
  }

  @check_group(group)
  @members(group)
}

pub fn Volume.group_usage(self, group: GroupId) -> Usage fails Problem {
  claim succeeds == @groups.has(group)

  // A block counts once, however many members have it.
  claim if succeeds {
    result.referenced == @all_blocks().count(block => @group_refers_to(group, block))
  }

  // It's exclusive only if nobody outside the group refers to it.
  claim if succeeds {
    result.exclusive == @all_blocks().count(block => @is_only_for_group(group, block))
  }

  claim if succeeds { result.referenced == @total(:group(group)) }

  @check_group(group)
  proof group_is_counted(self, group)
  @ledger.group_usage(group.slot)
}
