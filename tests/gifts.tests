import space { Party, Sharer }
import ./family { Family, new_family, over, totals }

// What a gift changes

test "a given file keeps its id and its blocks, and the totals follow it" {
  var (volume, family) = new_family()
  Family { ann, bo, cy, english, french, children } = family
  parents = volume.add_group([ann])
  layouts = [volume.layout(english), volume.layout(french)]
  volume.give_file(english, ann)
  expect volume.file_size(english) == 3200
  expect [volume.layout(english), volume.layout(french)] == layouts
  expect volume.files_of(ann) == [english] and volume.files_of(bo).is_empty()
  for party in [Party.profile(ann), :profile(cy), :group(parents), :group(children)] {
    expect totals(volume, party) == (3200, 200)
  }

  expect totals(volume, :profile(bo)) == (0, 0)
  expect volume.sharers_of(french) == [Sharer { profile: ann, blocks: 3000 }]
  expect volume.free_blocks() == 4600
}

test "a given file goes when its new owner does, and not when its old one does" {
  var (volume, family) = new_family()
  Family { bo, cy, english, french, children, .. } = family
  volume.give_file(english, cy)
  expect totals(volume, :profile(cy)) == (3400, 3400)
  expect totals(volume, :group(children)) == (3400, 3400)
  expect volume.sharers_of(english).is_empty() and volume.sharers_of(french).is_empty()
  expect volume.remove_profile(bo) == 0 and volume.file_size(english) == 3200
  expect volume.remove_profile(cy) == 3400
  expect volume.file_size(english) fails :unknown_file
}

test "the old owner still refers to the blocks that their other files have" {
  var (volume, family) = new_family()
  Family { ann, bo, cy, english, .. } = family
  parents = volume.add_group([ann])
  volume.share_part(volume.add_file(bo), english, 0, 500)
  volume.give_file(english, ann)
  expect totals(volume, :profile(bo)) == (500, 0)
  expect volume.sharers_of(english)
    == [Sharer { profile: cy, blocks: 3000 }, Sharer { profile: bo, blocks: 500 }]

  plan = volume.plan_cleanup([:group(parents)])
  expect plan.files == [english] and plan.frees == 200
  expect volume.clean_up(plan) == 200
}

test "a file that has its blocks twice is given whole, and then grows for its new owner" {
  var (volume, family) = new_family()
  Family { ann, bo, .. } = family
  song = volume.add_file(bo)
  volume.download(song, 100)
  volume.share(song, song)
  volume.give_file(song, ann)
  expect volume.file_size(song) == 200
  expect totals(volume, :profile(ann)) == (100, 100) and totals(volume, :profile(bo)) == (3200, 200)

  volume.download(song, 50)
  expect totals(volume, :profile(ann)) == (150, 150) and totals(volume, :profile(bo)) == (3200, 200)
  expect volume.free_blocks() == 4450
}

test "a file can be given, and given back, on a full volume" {
  var (volume, family) = new_family()
  Family { ann, bo, children, .. } = family
  parents = volume.add_group([ann])
  epic = volume.add_file(ann)
  volume.download(epic, 4600)
  expect volume.free_blocks() == 0
  parties = [Party.profile(bo), :group(children), :group(parents)]
  volume.give_file(epic, bo)
  expect parties.map(party => totals(volume, party)) == [(7800, 4800), (8000, 8000), (0, 0)]
  volume.give_file(epic, ann)
  expect parties.map(party => totals(volume, party)) == [(3200, 200), (3400, 3400), (4600, 4600)]
}

test "giving a file to its owner does nothing, and an empty file can be given" {
  var (volume, family) = new_family()
  Family { bo, cy, english, french, .. } = family
  volume.give_file(english, bo)
  expect volume.files_of(bo) == [english] and totals(volume, :profile(bo)) == (3200, 200)

  empty = volume.add_file(bo)
  volume.give_file(empty, cy)
  expect volume.files_of(cy).size == 2 and Set.of(volume.files_of(cy)) == Set.of([french, empty])
  expect volume.files_of(bo) == [english]
  expect totals(volume, :profile(bo)) == (3200, 200) and totals(volume, :profile(cy)) == (3200, 200)
}

// Gifts under limits

test "a gift has to fit under the limits of the new owner and of their groups" {
  var (volume, family) = new_family()
  Family { ann, bo, english, .. } = family
  parents = volume.add_group([ann])
  volume.share(english, english)
  volume.set_limit(:profile(ann), 3199)
  volume.set_limit(:group(parents), 3000)
  expect volume.limits_broken_by(:give_file(english, ann))
    == [over(:group(parents), 200), over(:profile(ann), 1)]
  expect volume.give_file(english, ann) fails :over_limit
  volume.set_limit(:profile(ann), 3200)
  expect volume.give_file(english, ann) fails :over_limit
  expect volume.files_of(bo) == [english] and totals(volume, :profile(ann)) == (0, 0)

  volume.set_limit(:group(parents), 3200)
  expect volume.limits_broken_by(:give_file(english, ann)).is_empty()
  volume.give_file(english, ann)
  expect volume.room_for(ann) == 0
}

test "a gift costs only the blocks that are new, so nothing to a group that has both profiles" {
  var (volume, family) = new_family()
  Family { bo, cy, english, children, .. } = family
  volume.set_limit(:profile(bo), 0)
  volume.set_limit(:group(children), 0)
  volume.set_limit(:profile(cy), 3399)
  expect volume.limits_broken_by(:give_file(english, cy)) == [over(:profile(cy), 1)]
  volume.set_limit(:profile(cy), 3400)
  volume.give_file(english, cy)
  expect volume.give_file(english, bo) fails :over_limit
}

test "far over a limit, a gift that raises no total goes ahead" {
  var (volume, family) = new_family()
  Family { ann, bo, cy, english, children, .. } = family
  clip = volume.add_file(ann)
  volume.share_part(clip, english, 2900, 300)
  for party in [Party.profile(bo), :profile(cy), :group(children)] { volume.set_limit(party, 0) }
  for file in [english, clip, volume.add_file(cy)] { volume.give_file(file, bo) }
  expect volume.files_of(bo).size == 3 and totals(volume, :profile(bo)) == (3200, 200)
}

// Ids that name nothing

test "a gift is refused for an unknown file before an unknown profile" {
  var (volume, family) = new_family()
  Family { ann, bo, english, french, .. } = family
  _ = volume.remove_profile(ann)
  _ = volume.remove_file(french)
  expect volume.give_file(english, ann) fails :unknown_profile
  expect volume.give_file(french, bo) fails :unknown_file
  expect volume.give_file(french, ann) fails :unknown_file
  expect volume.files_of(bo) == [english] and totals(volume, :profile(bo)) == (3200, 3200)
}

test "a gift with an id that names nothing keeps that problem under a limit" {
  var (volume, family) = new_family()
  Family { ann, bo, english, french, .. } = family
  for profile in [ann, bo] { volume.set_limit(:profile(profile), 0) }
  _ = volume.remove_profile(ann)
  _ = volume.remove_file(french)
  expect volume.limits_broken_by(:give_file(english, ann)) fails :unknown_profile
  expect volume.limits_broken_by(:give_file(french, each(ann, bo))) fails :unknown_file
}
