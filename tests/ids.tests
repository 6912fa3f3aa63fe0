import space { Target }
import ./family { Family, new_family }

test "an app can name a file's sharer" {
  (volume, family) = new_family()
  Family { ann, bo, cy, english, .. } = family
  names = Map.of_pairs([(ann, "Ann"), (bo, "Bo"), (cy, "Cy")])
  sharers = volume.sharers_of(english)
  expect sharers.size == 1 and sharers[0].blocks == 3000
  sharer = sharers[0].profile
  expect sharer == cy and sharer != ann and sharer != bo
  expect names[sharer] == "Cy"
  expect volume.sharers_of(english) == sharers
}

test "an app can tell which files a plan would delete" {
  (volume, family) = new_family()
  Family { bo, english, french, children, .. } = family
  names = Map.of_pairs([(english, "English"), (french, "French")])
  for_bo = volume.plan_cleanup([:profile(bo)])
  expect for_bo.frees == 200 and for_bo.files.has(english) and not for_bo.files.has(french)
  expect for_bo.files.map(file => names[file]) == ["English"]
  for_children = volume.plan_cleanup([:group(children)])
  expect for_children.frees == 3400
  expect Set.of(for_children.files) == Set.of([english, french])
}

test "an app can compare plans, and use them as keys" {
  (volume, family) = new_family()
  Family { bo, cy, .. } = family
  for_bo = volume.plan_cleanup([:profile(bo)])
  for_cy = volume.plan_cleanup([:profile(cy)])
  expect for_bo == volume.plan_cleanup([:profile(bo)]) and for_bo != for_cy
  expect Set.of([for_bo, for_cy, for_bo]).size == 2
}

test "two groups with the same members have different ids" {
  var (volume, family) = new_family()
  Family { bo, cy, children, .. } = family
  var names = Map.of_pairs([(children, "Children")])
  twins = volume.add_group([bo, cy])
  names[twins] = "Twins"
  expect twins != children and names.size == 2
  for group in [children, twins] { expect Set.of(volume.members_of(group)) == Set.of([bo, cy]) }
}

test "a removed id keeps its name, and no new id takes it" {
  var (volume, family) = new_family()
  Family { ann, bo, cy, english, french, children } = family
  var profile_names = Map.of_pairs([(ann, "Ann"), (bo, "Bo"), (cy, "Cy")])
  var file_names = Map.of_pairs([(english, "English"), (french, "French")])
  var group_names = Map.of_pairs([(children, "Children")])
  expect volume.remove_profile(bo) == 200
  volume.disband(children)
  dee = volume.add_profile()
  cartoon = volume.add_file(dee)
  alone = volume.add_group([dee])
  expect dee != bo and cartoon != english and alone != children
  expect dee.slot == bo.slot and cartoon.slot == english.slot and alone.slot == children.slot
  expect not profile_names.has(dee)
  expect not file_names.has(cartoon)
  expect not group_names.has(alone)

  profile_names[dee] = "Dee"
  file_names[cartoon] = "Cartoon"
  group_names[alone] = "Alone"
  expect profile_names[dee] == "Dee" and profile_names[bo] == "Bo"
  expect file_names[cartoon] == "Cartoon" and file_names[english] == "English"
  expect group_names[alone] == "Alone" and group_names[children] == "Children"
  expect volume.profile_usage(bo) fails :unknown_profile
}

test "a copy of a volume keeps the ids so far, and then gives out the same new ones" {
  var (volume, family) = new_family()
  var twin = copy volume
  expect twin.remove_file(family.english) == 200 and volume.file_size(family.english) == 3200
  expect twin.add_profile() == volume.add_profile()
}

test "a set of targets has each one once" {
  (volume, family) = new_family()
  Family { bo, english, children, .. } = family
  listed = volume.files_of(bo)[0]
  targets: Set<Target> =
    Set.of([:file(english), :profile(bo), :group(children), :profile(bo), :file(listed)])
  expect targets.size == 3 and volume.plan_cleanup(targets.keys()).frees == 3400
}
