import space { FileId, GroupId, ProfileId, Target, Volume }

// Bo and Cy have the same 3000 blocks of picture, and 200 blocks each of their own audio.
data App {
  volume: Volume,
  ann: ProfileId,
  bo: ProfileId,
  cy: ProfileId,
  english: FileId,
  french: FileId,
  children: GroupId,
  profile_names: Map<ProfileId, Text>,
  file_names: Map<FileId, Text>,
  group_names: Map<GroupId, Text>,
}

fn new_app() -> App {
  var volume = Volume.new(8000)
  [ann, bo, cy] = [volume.add_profile(), volume.add_profile(), volume.add_profile()]
  [english, french] = [volume.add_file(bo), volume.add_file(cy)]
  volume.download(english, 3200)
  volume.share_part(french, english, 0, 3000)
  volume.download(french, 200)
  children = volume.add_group([bo, cy])
  App {
    volume,
    ann,
    bo,
    cy,
    english,
    french,
    children,
    profile_names: Map.of_pairs([(ann, "Ann"), (bo, "Bo"), (cy, "Cy")]),
    file_names: Map.of_pairs([(english, "English"), (french, "French")]),
    group_names: Map.of_pairs([(children, "Children")]),
  }
}

test "an app can name a file's sharer" {
  app = new_app()
  sharers = app.volume.sharers_of(app.english)
  expect sharers.size == 1 and sharers[0].blocks == 3000
  sharer = sharers[0].profile
  expect sharer == app.cy and sharer != app.ann and sharer != app.bo
  expect app.profile_names[sharer] == "Cy"
  expect app.volume.sharers_of(app.english) == sharers
}

test "an app can tell which files a plan would delete" {
  app = new_app()
  for_bo = app.volume.plan_cleanup([:profile(app.bo)])
  expect for_bo.frees == 200 and for_bo.files.has(app.english) and not for_bo.files.has(app.french)
  expect for_bo.files.map(file => app.file_names[file]) == ["English"]
  for_children = app.volume.plan_cleanup([:group(app.children)])
  expect for_children.frees == 3400
  expect Set.of(for_children.files) == Set.of([app.english, app.french])
}

test "an app can compare plans, and use them as keys" {
  app = new_app()
  for_bo = app.volume.plan_cleanup([:profile(app.bo)])
  for_cy = app.volume.plan_cleanup([:profile(app.cy)])
  expect for_bo == app.volume.plan_cleanup([:profile(app.bo)]) and for_bo != for_cy
  expect Set.of([for_bo, for_cy, for_bo]).size == 2
}

test "two groups with the same members have different ids" {
  var app = new_app()
  twins = app.volume.add_group([app.bo, app.cy])
  app.group_names[twins] = "Twins"
  expect twins != app.children and app.group_names.size == 2
  for group in [app.children, twins] {
    expect Set.of(app.volume.members_of(group)) == Set.of([app.bo, app.cy])
  }
}

test "a removed id keeps its name, and no new id takes it" {
  var app = new_app()
  expect app.volume.remove_profile(app.bo) == 200
  app.volume.disband(app.children)
  dee = app.volume.add_profile()
  cartoon = app.volume.add_file(dee)
  alone = app.volume.add_group([dee])
  expect dee != app.bo and cartoon != app.english and alone != app.children
  expect not app.profile_names.has(dee)
  expect not app.file_names.has(cartoon)
  expect not app.group_names.has(alone)

  app.profile_names[dee] = "Dee"
  app.file_names[cartoon] = "Cartoon"
  app.group_names[alone] = "Alone"
  expect app.profile_names[dee] == "Dee" and app.profile_names[app.bo] == "Bo"
  expect app.file_names[cartoon] == "Cartoon" and app.file_names[app.english] == "English"
  expect app.group_names[alone] == "Alone" and app.group_names[app.children] == "Children"
  expect app.volume.profile_usage(app.bo) fails :unknown_profile
}

test "a copy of a volume keeps the ids so far, and then gives out the same new ones" {
  var app = new_app(), twin = copy app.volume
  expect twin.remove_file(app.english) == 200 and app.volume.file_size(app.english) == 3200
  expect twin.add_profile() == app.volume.add_profile()
}

test "a set of targets has each one once" {
  app = new_app()
  listed = app.volume.files_of(app.bo)[0]
  targets: Set<Target> = Set.of([
    :file(app.english),
    :profile(app.bo),
    :group(app.children),
    :profile(app.bo),
    :file(listed),
  ])
  expect targets.size == 3 and app.volume.plan_cleanup(targets.keys()).frees == 3400
}
