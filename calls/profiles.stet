// The calls on profiles. Each profile has a folder of files.
part of space

pub fn Volume.add_profile(edit self) -> ProfileId {
  claim not (old @profiles).has_used(result) and @profiles.has_used(result)
  claim not (old @profiles).has(result)
  claim every id: ProfileId {
    @profiles.has(id) == (id == result or (old @profiles).has(id))
  }

  profile = @profiles.add(Profile {})
  @ledger.add_profile(profile.slot)
  proof ledger.agrees_after_edit(old @ledger, @ledger, @runs.held, @capacity)
  profile
}

// Deletes a profile and its files, takes it out of its groups, and returns how many blocks that
// freed.
pub fn Volume.remove_profile(edit self, profile: ProfileId) -> Size fails Problem {
  claim succeeds == (old @profiles).has(profile)
  claim if succeeds { result == (old self).profile_usage(profile).exclusive }
  claim if succeeds { @deletes_only(old self, (old self).files_of(profile)) }
  claim every id: ProfileId {
    @profiles.has(id) == (id != profile and (old @profiles).has(id))
  }

  claim every group: GroupId {
    every id: ProfileId {
      @is_member(group, id) == (id != profile and (old self).is_member(group, id))
    }
  }

  claim if succeeds { @free_blocks() == (old self).free_blocks() + result }
  claim @changes_only_limit(old self, :profile(profile), none)

  @check_profile(profile)
  freed = @delete_files(copy @profiles.at(profile).folder)
  proof folder_frees_exclusive(old self, profile, (old @profiles).at(profile).folder)
  spec emptied = @ledger
  proof empty_profile_holds_nothing(self, profile)
  _ = @profiles.remove(profile)
  @ledger.remove_profile(profile.slot)
  proof ledger.agrees_after_edit(emptied, @ledger, @runs.held, @capacity)
  proof no_total_rises(old self, self)
  freed
}

pub fn Volume.profile_usage(self, profile: ProfileId) -> Usage fails Problem {
  claim succeeds == @profiles.has(profile)
  claim if succeeds {
    result.referenced == @all_blocks().count(block => @refers_to(profile, block))
  }

  claim if succeeds {
    result.exclusive == @all_blocks().count(block => @is_only_for(profile, block))
  }

  claim if succeeds { result.referenced == @total(:profile(profile)) }

  @check_profile(profile)
  proof profile_is_counted(self, profile)
  @ledger.profile_usage(profile.slot)
}

// Lists a profile's folder, in no particular order.
pub fn Volume.files_of(self, profile: ProfileId) -> List<FileId> fails Problem {
  claim succeeds == @profiles.has(profile)
  claim if succeeds {
    every file: FileId { result.has(file) == (@owner_of(file) == profile) }
  }

  claim if succeeds { result.all_distinct(file => file) }

  @check_profile(profile)
  @profiles.at(profile).folder
}
