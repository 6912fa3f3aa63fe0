// The words that space.stet's claims use. They speak only of files and their blocks, and not of
// runs, back references or saved totals. None of this is built.
part of space

spec fn Volume.is_member(self, group: GroupId, profile: ProfileId) -> Bool {
  @groups.has(group) and @profiles.has(profile) and @ledger.is_in(group.slot, profile.slot)
}
