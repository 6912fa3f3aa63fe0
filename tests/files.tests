import space { BlockRange, Sharer, Usage, Volume }

test "two audio tracks share one picture" {
  var volume = Volume.new(1000)
  ann = volume.add_profile()
  bo = volume.add_profile()
  english = volume.add_file(ann)
  volume.download(english, 110)
  french = volume.add_file(bo)
  volume.share_part(french, english, 0, 100)
  volume.download(french, 12)

  expect volume.free_blocks() == 878
  expect volume.profile_usage(ann) == Usage { referenced: 110, exclusive: 10 }
  expect volume.profile_usage(bo) == Usage { referenced: 112, exclusive: 12 }
  expect volume.remove_file(english) == 10
  expect volume.profile_usage(bo) == Usage { referenced: 112, exclusive: 112 }
  expect volume.remove_profile(bo) == 112 and volume.free_blocks() == 1000
}

test "a block that one profile has many times counts once" {
  var volume = Volume.new(10)
  ann = volume.add_profile()
  film = volume.add_file(ann)
  volume.download(film, 10)
  volume.share(film, film)
  spare = volume.add_file(ann)
  volume.share(spare, film)

  expect volume.file_size(spare) == 20
  expect volume.profile_usage(ann) == Usage { referenced: 10, exclusive: 10 }
  expect volume.remove_file(film) == 0 and volume.remove_file(spare) == 10
}

test "a file can share the piece of itself that the sharing lengthens" {
  var volume = Volume.new(10)
  ann = volume.add_profile()
  film = volume.add_file(ann)
  volume.download(film, 10)
  swapped = volume.add_file(ann)
  volume.share_part(swapped, film, 5, 5)
  volume.share_part(swapped, film, 0, 5)
  volume.share(swapped, swapped)

  expect volume.layout(swapped).map(range => (range.start, range.size)) == [(5, 5), (0, 10), (0, 5)]
}

test "a removed id doesn't name whatever comes next" {
  var volume = Volume.new(10)
  ann = volume.add_profile()
  film = volume.add_file(ann)
  _ = volume.remove_profile(ann)
  other = volume.add_file(volume.add_profile())

  expect volume.add_file(ann) fails :unknown_profile
  expect volume.profile_usage(ann) fails :unknown_profile
  expect volume.files_of(ann) fails :unknown_profile
  expect volume.remove_profile(ann) fails :unknown_profile
  expect volume.download(film, 1) fails :unknown_file
  expect volume.share(film, other) fails :unknown_file
  expect volume.share(other, film) fails :unknown_file
  expect volume.share_part(film, other, 0, 0) fails :unknown_file
  expect volume.share_part(other, film, 0, 0) fails :unknown_file
  expect volume.file_size(film) fails :unknown_file
  expect volume.layout(film) fails :unknown_file
  expect volume.sharers_of(film) fails :unknown_file
  expect volume.remove_file(film) fails :unknown_file
}

test "a volume with no blocks holds only empty files" {
  var volume = Volume.new(0)
  film = volume.add_file(volume.add_profile())
  volume.download(film, 0)
  volume.share(film, film)
  expect volume.download(film, 1) fails :no_room
  expect volume.share_part(film, film, 1, 0) fails :outside_file
  expect volume.remove_file(film) == 0
}

test "the largest volume can be filled and shared, but no file grows past it" {
  largest = 1 << 56
  var volume = Volume.new(largest)
  ann = volume.add_profile()
  film = volume.add_file(ann)
  volume.download(film, largest)
  ending = volume.add_file(volume.add_profile())
  volume.share_part(ending, film, largest - 1, 1)

  expect volume.layout(ending) == [BlockRange { start: largest - 1, size: 1 }]
  expect volume.profile_usage(ann) == Usage { referenced: largest, exclusive: largest - 1 }
  expect volume.share(ending, film) fails :file_too_large
  expect volume.share_part(ending, film, 0, largest) fails :file_too_large
  expect volume.download(film, 1) fails :file_too_large
  expect volume.share_part(ending, film, largest, 1) fails :outside_file
}

test "a file's sharers are listed by how many of its blocks they have" {
  var volume = Volume.new(100)
  [ann, bo, cy] = [volume.add_profile(), volume.add_profile(), volume.add_profile()]
  film = volume.add_file(ann)
  volume.download(film, 100)
  expect volume.sharers_of(film).is_empty()
  clips = volume.add_file(bo)
  volume.share_part(clips, film, 0, 30)
  volume.share_part(clips, film, 10, 30)
  volume.share_part(volume.add_file(cy), film, 20, 50)

  expect volume.sharers_of(film)
    == [Sharer { profile: cy, blocks: 50 }, Sharer { profile: bo, blocks: 40 }]
}
