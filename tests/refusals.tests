// Which problem a call fails with when several things are wrong with it, and how each is shown.
import space { Problem }
import ./family { Family, new_family }

test "a plan is refused for its first unknown file or group, and only then for a profile" {
  var (volume, family) = new_family()
  Family { ann, french, children, .. } = family
  _ = volume.remove_profile(ann)
  _ = volume.remove_file(french)
  volume.disband(children)
  expect volume.plan_cleanup([:group(children), :file(french)]) fails :unknown_group
  expect volume.plan_cleanup([:file(french), :group(children)]) fails :unknown_file
  expect volume.plan_cleanup([:profile(ann), :group(children)]) fails :unknown_group
  expect volume.plan_cleanup([:profile(ann), :file(french)]) fails :unknown_file
}

test "joining or leaving is refused for an unknown group before an unknown profile" {
  var (volume, family) = new_family()
  Family { ann, children, .. } = family
  _ = volume.remove_profile(ann)
  volume.disband(children)
  expect volume.join(children, ann) fails :unknown_group
  expect volume.leave(children, ann) fails :unknown_group
}

test "a file has to exist, and then have room to grow, before its source is looked at" {
  var (volume, family) = new_family()
  Family { english, french, .. } = family
  expect volume.share_part(english, french, 1, 1 << 56) fails :file_too_large
  _ = volume.remove_file(french)
  expect volume.share_part(english, french, 1, 1 << 56) fails :file_too_large
  expect volume.share_part(english, french, 1, 5000) fails :unknown_file
  expect volume.download(french, 1 << 56) fails :unknown_file
  expect volume.share_part(french, english, 1, 1 << 56) fails :unknown_file
}

expect "{Problem.unknown_profile}" == "there's no such profile"
expect "{Problem.unknown_group}" == "there's no such group"
expect "{Problem.unknown_file}" == "there's no such file"
expect "{Problem.no_room}" == "the volume doesn't have that many free blocks"
expect "{Problem.outside_file}" == "those blocks are past the end of the file"
expect "{Problem.file_too_large}" == "a file can't have more than 2^56 blocks"
expect "{Problem.over_limit}" == "that would take a profile or a group over its limit"
