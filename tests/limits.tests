import space { Party, Sharer, Volume }
import ./family { Family, new_family, over, totals }

// Setting a limit

test "a limit of any size can be set, replaced and cleared, and takes no space" {
  var (volume, family) = new_family()
  Family { bo, cy, children, .. } = family
  party = each(Party.profile(bo), :group(children))
  expect volume.limit_of(party) is none
  for limit in [3500, 0, 1 << 56] {
    volume.set_limit(party, limit)
    expect volume.limit_of(party) == limit and volume.limit_of(:profile(cy)) is none
    expect volume.free_blocks() == 4600 and volume.profile_usage(bo).referenced == 3200
  }

  for _ in 0..2 {
    volume.clear_limit(party)
    expect volume.limit_of(party) is none
  }
}

test "a limit ends with its profile or group, and no later one inherits it" {
  var (volume, family) = new_family()
  Family { bo, children, .. } = family
  volume.set_limit(:profile(bo), 0)
  volume.set_limit(:group(children), 0)
  expect volume.remove_profile(bo) == 200
  volume.disband(children)
  dee = volume.add_profile()
  alone = volume.add_group([dee])

  expect volume.limit_of(:profile(bo)) fails :unknown_profile
  expect volume.set_limit(:profile(bo), 1) fails :unknown_profile
  expect volume.clear_limit(:profile(bo)) fails :unknown_profile
  expect volume.limit_of(:group(children)) fails :unknown_group
  expect volume.set_limit(:group(children), 1) fails :unknown_group
  expect volume.clear_limit(:group(children)) fails :unknown_group
  expect volume.limit_of(:profile(dee)) is none and volume.limit_of(:group(alone)) is none
  expect volume.limits_broken_by(:join(alone, bo)) fails :unknown_profile
  expect volume.limits_broken_by(:join(children, bo)) fails :unknown_group
  expect volume.room_for(bo) fails :unknown_profile
  expect volume.room_for(dee) == 4800
  volume.download(volume.add_file(dee), 4800)
}

test "a copy of a volume has its limits and takes its plans, and then goes its own way" {
  var (volume, family) = new_family()
  Family { bo, children, .. } = family
  volume.set_limit(:group(children), 3500)
  plan = volume.plan_cleanup([:profile(bo)])
  var twin = copy volume
  expect twin.clean_up(plan) == 200 and twin.room_for(bo) == 300
  twin.clear_limit(:group(children))
  expect twin.room_for(bo) == 4800
  expect volume.room_for(bo) == 100 and volume.clean_up(plan) == 200
}

// Downloads and room

test "a download has to fit under its owner's limit and its owner's groups'" {
  var (volume, family) = new_family()
  Family { bo, cy, english, children, .. } = family
  volume.set_limit(:profile(bo), 3500)
  volume.set_limit(:group(children), 3600)
  expect volume.room_for(bo) == 200 and volume.room_for(cy) == 200
  expect volume.limits_broken_by(:download(english, 301))
    == [over(:group(children), 101), over(:profile(bo), 1)]
  expect volume.download(english, 201) fails :over_limit
  expect volume.free_blocks() == 4600 and volume.file_size(english) == 3200

  expect volume.limits_broken_by(:download(english, 200)).is_empty()
  volume.download(english, 200)
  expect volume.room_for(bo) == 0
  volume.clear_limit(:group(children))
  expect volume.room_for(bo) == 100 and volume.room_for(cy) == 4400
}

test "the largest volume can be asked about, with limits of nothing and of everything" {
  var volume = Volume.new(1 << 56)
  bo = volume.add_profile()
  [alone, also] = [volume.add_group([bo]), volume.add_group([bo])]
  film = volume.add_file(bo)
  volume.set_limit(:profile(bo), 1 << 56)
  expect volume.room_for(bo) == 1 << 56
  volume.set_limit(:group(alone), 0)
  volume.set_limit(:group(also), 0)
  tied = volume.limits_broken_by(:download(film, 1 << 56))
  expect tied.size == 2
  expect Set.of(tied) == Set.of([over(:group(alone), 1 << 56), over(:group(also), 1 << 56)])
}

// Shares

test "a share may reach a limit exactly, and blocks that are already referred to cost nothing" {
  var (volume, family) = new_family()
  Family { cy, english, french, children, .. } = family
  volume.set_limit(:profile(cy), 3400)
  volume.set_limit(:group(children), 3400)
  for _ in 0..2 {
    volume.share(french, english)
    expect volume.profile_usage(cy).referenced == 3400
    expect volume.group_usage(children).referenced == 3400
  }

  expect volume.download(french, 1) fails :over_limit
  volume.download(french, 0)
}

test "a share across two pieces of its source costs the blocks of both" {
  var (volume, family) = new_family()
  Family { ann, bo, cy, french, children, .. } = family
  clip = volume.add_file(ann)
  volume.set_limit(:profile(ann), 199)
  expect volume.limits_broken_by(:share_part(clip, french, 2900, 200)) == [over(:profile(ann), 1)]

  volume.set_limit(:profile(ann), 200)
  volume.share_part(clip, french, 2900, 200)
  expect volume.layout(clip).map(range => (range.start, range.size)) == [(2900, 100), (3200, 100)]
  expect volume.sharers_of(clip)
    == [Sharer { profile: cy, blocks: 200 }, Sharer { profile: bo, blocks: 100 }]
  expect totals(volume, :profile(cy)) == (3200, 100)
  expect totals(volume, :group(children)) == (3400, 3200)
}

test "a block that a share has twice costs once" {
  var (volume, family) = new_family()
  Family { french, children, .. } = family
  song = volume.add_file(volume.add_profile())
  volume.download(song, 100)
  volume.share(song, song)
  expect volume.file_size(song) == 200
  volume.set_limit(:group(children), 3499)
  expect volume.limits_broken_by(:share(french, song)) == [over(:group(children), 1)]
  expect volume.share(french, song) fails :over_limit
  expect volume.file_size(french) == 3200

  volume.set_limit(:group(children), 3500)
  volume.share(french, song)
  expect volume.file_size(french) == 3400 and volume.group_usage(children).referenced == 3500
}

test "a share is checked against every group that the owner is in now" {
  var (volume, family) = new_family()
  Family { ann, cy, english, french, children, .. } = family
  dubbed = volume.add_file(ann)
  volume.share_part(dubbed, english, 0, 3000)
  volume.download(dubbed, 150)
  volume.set_limit(:group(children), 3500)
  girls = volume.add_group([ann, cy])
  volume.set_limit(:group(girls), 3350)
  expect volume.limits_broken_by(:share_part(french, english, 3000, 10))
    == [over(:group(girls), 10)]
  expect volume.share_part(french, english, 3000, 10) fails :over_limit

  volume.leave(girls, cy)
  volume.share_part(french, english, 3000, 10)
}

// Joins

test "a join is checked against the group's limit, for the blocks that are new to the group" {
  var (volume, family) = new_family()
  Family { ann, bo, cy, english, children, .. } = family
  dubbed = volume.add_file(ann)
  volume.share_part(dubbed, english, 0, 3000)
  volume.download(dubbed, 150)
  volume.set_limit(:group(children), 3500)
  expect volume.limits_broken_by(:join(children, ann)) == [over(:group(children), 50)]
  expect volume.join(children, ann) fails :over_limit
  expect Set.of(volume.members_of(children)) == Set.of([bo, cy])

  // Her own limit has no say, since her own total stays as it is.
  volume.set_limit(:profile(ann), 0)
  volume.set_limit(:group(children), 3550)
  volume.join(children, ann)
  expect volume.group_usage(children).referenced == 3550
}

// Totals that are already above their limits

test "a total that's above its limit can't rise, but calls that don't raise it go ahead" {
  var (volume, family) = new_family()
  Family { bo, english, french, children, .. } = family
  volume.set_limit(:profile(bo), 1000)
  volume.set_limit(:group(children), 3000)
  expect volume.free_blocks() == 4600 and volume.room_for(bo) == 0
  expect volume.limits_broken_by(:download(english, 1))
    == [over(:profile(bo), 2201), over(:group(children), 401)]
  expect volume.limits_broken_by(:share_part(english, french, 3000, 200))
    == [over(:profile(bo), 2400)]

  volume.share(volume.add_file(bo), english)
  volume.share(french, english)
  volume.join(children, bo)
}

test "far over a limit, leaving, deleting, disbanding and making a group all work" {
  var (volume, family) = new_family()
  Family { bo, cy, english, children, .. } = family
  plan = volume.plan_cleanup([:profile(cy)])
  for party in [Party.profile(bo), :profile(cy), :group(children)] { volume.set_limit(party, 0) }
  expect volume.group_usage(volume.add_group([bo, cy])).referenced == 3400
  volume.leave(children, cy)
  expect volume.join(children, cy) fails :over_limit
  expect volume.clean_up(plan) == 200
  volume.join(children, cy)
  expect volume.remove_file(english) == 3200
  volume.disband(children)
}

// Calls that are refused for another reason

test "a call that's wrong in another way keeps that problem" {
  var (volume, family) = new_family()
  Family { bo, english, french, .. } = family
  volume.set_limit(:profile(bo), 0)
  gone = volume.add_file(bo)
  _ = volume.remove_file(gone)
  expect volume.download(english, 4601) fails :no_room
  expect volume.limits_broken_by(:download(english, 4601)) fails :no_room
  expect volume.download(english, 1 << 56) fails :file_too_large
  expect volume.limits_broken_by(:download(english, 1 << 56)) fails :file_too_large
  expect volume.download(gone, 1) fails :unknown_file
  expect volume.limits_broken_by(:download(gone, 1)) fails :unknown_file
  expect volume.share_part(english, french, 3000, 201) fails :outside_file
  expect volume.limits_broken_by(:share_part(english, french, 3000, 201)) fails :outside_file
  for (file, source) in [(gone, french), (english, gone)] {
    expect volume.share(file, source) fails :unknown_file
    expect volume.limits_broken_by(:share(file, source)) fails :unknown_file
    expect volume.limits_broken_by(:share_part(file, source, 0, 0)) fails :unknown_file
  }
}

test "a share that would make a file too long keeps that problem" {
  var volume = Volume.new(1 << 56)
  [bo, cy] = [volume.add_profile(), volume.add_profile()]
  [epic, short] = [volume.add_file(bo), volume.add_file(cy)]
  volume.download(epic, (1 << 56) - 2)
  volume.download(short, 2)
  volume.share(short, short)
  volume.set_limit(:profile(cy), 0)
  expect volume.share(short, epic) fails :file_too_large
  expect volume.limits_broken_by(:share(short, epic)) fails :file_too_large
  expect volume.limits_broken_by(:share_part(short, epic, 0, (1 << 56) - 4))
    == [over(:profile(cy), (1 << 56) - 2)]
}
