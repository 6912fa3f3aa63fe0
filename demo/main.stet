// A family's tablet is nearly full, and the app works out what's worth deleting. A block is 1 MB.
import space { FileId, GroupId, ProfileId, Target, Usage, Volume }

data Tablet {
  volume: Volume,
  profiles: Map<ProfileId, Text> = Map(),
  groups: Map<GroupId, Text> = Map(),
}

// A film's file has the picture first, and then one audio track.
data Film { picture: Size, audio: Size }

fn Tablet.add_profile(edit self, name: Str) -> ProfileId {
  profile = @volume.add_profile()
  @profiles[profile] = name
  profile
}

fn Tablet.add_group(edit self, name: Str, members: [ProfileId]) -> GroupId {
  group = @volume.add_group(members)
  @groups[group] = name
  group
}

// If someone already has the film, only the audio has to be fetched.
fn Tablet.download(edit self, profile: ProfileId, film: Film, existing: FileId? = none) -> FileId {
  file = @volume.add_file(profile)
  if existing is some(source) {
    @volume.share_part(file, source, 0, film.picture)
  } else {
    @volume.download(file, film.picture)
  }

  @volume.download(file, film.audio)
  file
}

fn Tablet.print_totals(self) {
  Console.print("          referenced  exclusive  (# is exclusive, . is shared)")
  for profile, name in @profiles { print_row(name, @volume.profile_usage(profile)) }
  for group, name in @groups { print_row(name, @volume.group_usage(group)) }
  Console.print("{@volume.free_blocks()} MB of {@volume.capacity} MB is free.\n")
}

fn print_row(name: Str, usage: Usage) {
  bar = "#".repeat(usage.exclusive / 200).pad_end(usage.referenced / 200, '.')
  Console.print("{name.pad_end(9)}{megabytes(usage.referenced)}{megabytes(usage.exclusive)}  {bar}")
}

fn megabytes(blocks: Size) -> Text { "{blocks} MB".pad_start(11) }

fn Tablet.print_offer(self, what: Str, targets: [Target]) {
  Console.print("Deleting {what} would free {@volume.plan_cleanup(targets).frees} MB.")
}

fn main() {
  var tablet = Tablet { volume: Volume.new(8000) }
  ann = tablet.add_profile("Ann")
  bo = tablet.add_profile("Bo")
  cy = tablet.add_profile("Cy")
  children = tablet.add_group("Children", [bo, cy])
  _ = tablet.add_group("Learners", [ann, cy])

  otters = Film { picture: 3000, audio: 200 }
  english_otters = tablet.download(bo, otters)
  _ = tablet.download(cy, otters, english_otters)
  volcano = Film { picture: 2400, audio: 200 }
  french_volcano = tablet.download(ann, volcano)
  _ = tablet.download(cy, volcano, french_volcano)
  _ = tablet.download(ann, Film { picture: 1400, audio: 200 })
  tablet.print_totals()

  tablet.print_offer("Bo's film about otters", [:file(english_otters)])
  for sharer in tablet.volume.sharers_of(english_otters) {
    Console.print("  {tablet.profiles[sharer.profile]} shares {sharer.blocks} MB of it.")
  }

  tablet.print_offer("Cy's downloads", [:profile(cy)])
  tablet.print_offer("the children's downloads", [:group(children)])

  plan = tablet.volume.plan_cleanup([:group(children)])
  Console.print("Doing that freed {tablet.volume.clean_up(plan)} MB.\n")
  tablet.print_totals()
}
