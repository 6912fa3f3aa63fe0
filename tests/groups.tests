import space { Usage, Volume }

test "a film that only the children have is the children's, though it's neither child's" {
  var volume = Volume.new(1000)
  [ann, bo, cy] = [volume.add_profile(), volume.add_profile(), volume.add_profile()]
  children = volume.add_group([bo, cy])
  girls = volume.add_group([ann, cy])
  film = volume.add_file(bo)
  volume.download(film, 100)
  volume.share(volume.add_file(cy), film)

  expect volume.profile_usage(bo).exclusive == 0 and volume.profile_usage(cy).exclusive == 0
  expect volume.group_usage(children) == Usage { referenced: 100, exclusive: 100 }
  expect volume.group_usage(girls) == Usage { referenced: 100, exclusive: 0 }

  // An outsider's clip takes those blocks from the children, until she joins them.
  volume.share_part(volume.add_file(ann), film, 10, 30)
  expect volume.group_usage(children) == Usage { referenced: 100, exclusive: 70 }
  volume.join(children, ann)
  expect volume.group_usage(children) == Usage { referenced: 100, exclusive: 100 }
  _ = volume.remove_profile(bo)
  expect volume.group_usage(girls) == Usage { referenced: 100, exclusive: 100 }
  volume.leave(girls, cy)
  expect volume.group_usage(girls) == Usage { referenced: 30, exclusive: 0 }
}

test "a new group or profile inherits nothing from a removed one" {
  var volume = Volume.new(10)
  ann = volume.add_profile()
  volume.download(volume.add_file(ann), 4)
  first = volume.add_group([ann])
  volume.disband(first)
  second = volume.add_group([])
  expect volume.group_usage(second) == Usage {} and volume.members_of(second).is_empty()
  expect volume.group_usage(first) fails :unknown_group
  expect volume.members_of(first) fails :unknown_group
  expect volume.join(first, ann) fails :unknown_group
  expect volume.leave(first, ann) fails :unknown_group
  expect volume.disband(first) fails :unknown_group

  volume.join(second, ann)
  _ = volume.remove_profile(ann)
  bo = volume.add_profile()
  volume.download(volume.add_file(bo), 4)
  expect volume.group_usage(second) == Usage {} and volume.members_of(second).is_empty()
  expect volume.join(second, ann) fails :unknown_profile
  expect volume.leave(second, ann) fails :unknown_profile
  expect volume.add_group([bo, ann]) fails :unknown_profile
}
