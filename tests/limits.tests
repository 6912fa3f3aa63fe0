import space { FileId, GroupId, Party, ProfileId, Volume }

// Bo and Cy have the same 3000 blocks of picture, and 200 blocks each of their own audio.
data Family { bo: ProfileId, cy: ProfileId, english: FileId, french: FileId, children: GroupId }

fn new_family() -> (Volume, Family) {
  var volume = Volume.new(8000)
  [bo, cy] = [volume.add_profile(), volume.add_profile()]
  [english, french] = [volume.add_file(bo), volume.add_file(cy)]
  volume.download(english, 3200)
  volume.share_part(french, english, 0, 3000)
  volume.download(french, 200)
  children = volume.add_group([bo, cy])
  (volume, Family { bo, cy, english, french, children })
}

test "a limit of any size can be set, replaced and cleared, and takes no space" {
  var (volume, family) = new_family()
  Family { bo, cy, children, .. } = family
  party = each(Party.profile(bo), :group(children))
  expect volume.limit_of(party) is none
  for limit in [3500, 0, 1 << 56] {
    volume.set_limit(party, limit)
    expect volume.limit_of(party) == limit and volume.limit_of(:profile(cy)) is none
    expect volume.free_blocks() == 4600 and volume.profile_usage(bo).referenced == 3200
  }

  for _ in 0..2 {
    volume.clear_limit(party)
    expect volume.limit_of(party) is none
  }
}

test "a limit ends with its profile or group, and no later one inherits it" {
  var (volume, family) = new_family()
  Family { bo, children, .. } = family
  volume.set_limit(:profile(bo), 0)
  volume.set_limit(:group(children), 0)
  expect volume.remove_profile(bo) == 200
  volume.disband(children)
  dee = volume.add_profile()
  alone = volume.add_group([dee])

  expect volume.limit_of(:profile(bo)) fails :unknown_profile
  expect volume.set_limit(:profile(bo), 1) fails :unknown_profile
  expect volume.clear_limit(:profile(bo)) fails :unknown_profile
  expect volume.limit_of(:group(children)) fails :unknown_group
  expect volume.set_limit(:group(children), 1) fails :unknown_group
  expect volume.clear_limit(:group(children)) fails :unknown_group
  expect volume.limit_of(:profile(dee)) is none and volume.limit_of(:group(alone)) is none
  volume.download(volume.add_file(dee), 4800)
}
