# Who shares this space
This package tells an app how much of a device's storage each profile or group of profiles uses, and
exactly how much deleting their files would free.

A family that downloads to one tablet often picks the same film with different audio tracks, and the
picture is stored only once. File sizes then mislead: deleting Bo's copy of a film frees only his
audio, as long as Cy has the picture too. With this package, the app can show what each person
really takes up, keep the children within an allowance, and promise a parent the very amount that a
cleanup will return. It keeps the accounts for a simulated volume in memory, and touches no real
files.

Sizes are counted in blocks, and each profile and group has two totals:
- **Referenced** is the blocks that its files refer to, each counted once.
- **Exclusive** is those of them that nobody outside it refers to, which is what deleting all of its
  files would free.

## Try it
Make a program and add the package to it, which can take over a minute:

```sh
stet new tablet tool empty
cd tablet
stet add PATH/TO/THIS/FOLDER family/space
```

Put this in src/main.stet, and run it with `stet run`. It prints the numbers in its comments.

```stet
import family/space { Volume }

fn main() {
  var volume = Volume.new(8000)
  bo = volume.add_profile()
  cy = volume.add_profile()
  children = volume.add_group([bo, cy])

  // Bo downloads 3000 blocks of picture and 200 of audio. Cy only needs her own audio.
  english = volume.add_file(bo)
  volume.download(english, 3200)
  french = volume.add_file(cy)
  volume.share_part(french, english, 0, 3000)
  volume.download(french, 200)

  Console.print("{volume.profile_usage(bo).referenced}")  // 3200
  Console.print("{volume.profile_usage(bo).exclusive}")   // 200

  // The children have 3400 blocks between them, and may have 3600.
  volume.set_limit(:group(children), 3600)
  Console.print("{volume.room_for(bo)}")  // 200
  in_the_way = volume.limits_broken_by(:download(english, 301))
  Console.print("{in_the_way[0].blocks}")  // 101

  // Deleting both films frees the picture too.
  plan = volume.plan_cleanup([:group(children)])
  Console.print("{plan.frees}")             // 3400
  Console.print("{volume.clean_up(plan)}")  // 3400
}
```

demo/main.stet is a longer example, with a table of a family's totals. To run it, give the command
`stet run demo/main.stet` in this folder.

## The calls
| Call | What it does |
|-|-|
| `add_profile()`, `remove_profile(p)` | Removing a profile deletes its files, and returns the blocks freed. |
| `add_group(members)`, `join(g, p)`, `leave(g, p)`, `disband(g)` | Groups may overlap in any way. None of these deletes a file. |
| `add_file(p)`, `remove_file(f)` | A file starts empty. Removing one returns the blocks freed. |
| `download(f, blocks)` | Adds new blocks to the end of a file. |
| `share(f, source)`, `share_part(f, source, offset, blocks)` | Adds another file's blocks to the end of a file, and uses no space. |
| `give_file(f, p)` | Makes a profile a file's owner. The file keeps its id, its size and its layout, and no space is used or freed. Giving a file to its owner does nothing. |
| `profile_usage(p)`, `group_usage(g)`, `free_blocks()` | Read the totals, in constant time. |
| `plan_cleanup(targets)` | Says what deleting any mix of `:file(f)`, `:profile(p)` and `:group(g)` would free. |
| `clean_up(plan)` | Deletes the plan's files. The profiles and groups stay. If the plan no longer means what it did, it fails with `:stale_plan`: plan again. |
| `sharers_of(f)` | Says who else refers to a file's blocks, and to how many. |
| `files_of(p)`, `members_of(g)`, `file_size(f)`, `layout(f)` | List what's there. |
| `set_limit(party, blocks)`, `limit_of(party)`, `clear_limit(party)` | Limit the referenced total of a `Party`, which is `:profile(p)` or `:group(g)`. |
| `room_for(p)` | Says how many new blocks a profile could download into an empty file now. |
| `limits_broken_by(request)` | Says what's in the way of `:download(f, blocks)`, `:share(f, source)`, `:share_part(f, source, offset, blocks)`, `:give_file(f, p)` or `:join(g, p)`. |
| `referenced_after(plan, party)` | Says what a referenced total would be after a cleanup, or fails with `:stale_plan` if that would. |

A call that's refused fails with a `Problem`, and changes nothing. A size is a `Size`, from 0 to
2^56, so check a number from outside with `Size.of(n)`.

### Ids
Adding a profile, a group or a file returns its id. Names are the app's to keep, as in a
`Map<ProfileId, Text>`. Ids of one kind can be compared with `==`, and used as a Map's keys or a
Set's members. So can cleanup targets and parties, and sharers and excesses can be compared.

Two ids from one volume are equal exactly when they name the same profile, group or file, whichever
calls returned them. A removed one's id still finds its name in your table, and never equals a later
one's. An app can read an id's `slot`, but slots are reused, so only the whole id names something.
An app can't make up an id or a plan, or use one kind of id as another.

**Use an id or a plan only with the volume that it came from.** Another volume may take the id for
one of its own, and act on a different file with no warning. A copy of a volume knows the ids so
far, and from then on is another volume. So if you go back to a saved copy, drop the ids and plans
made since. The four conditions below catch some such plans, but one that meets them deletes the
file, even if that shares a different film of the same length.

### Plans
A plan lists in `files` the files that its targets cover when it's made, and never deletes any
other. Its `frees` is the space that it promises. It's carried out exactly when all of these are
true:
1. Each of its files still exists, and belongs to the same profile as when the plan was made.
2. Each is still covered by one of its targets: the file itself, its owner, or a group that its
   owner is in now. A disbanded group covers nothing.
3. Each is exactly as long as when the plan was made. So any block that's added to one spoils the
   plan, even a block that it already had. Adding no blocks doesn't, and other files may grow.
4. Deleting them would free the very same blocks as when it was made, and not only as many.

Only how things stood then and how they stand now matter, so a change that has been undone spoils
nothing. For example, a plan is refused once one of its files has been given away, unless it's given
back. A plan of no files returns 0.

### Limits
A profile or a group has no limit at first, and a limit ends with its profile or group. It reserves
no space, and may be 0, below the present total or larger than the volume. Setting or clearing one
deletes nothing, and spoils no plan.

A call breaks a limit when it would raise that referenced total and leave it above the limit. It
then fails with `:over_limit`, unless something else is wrong with it. Only these calls are checked:
- A download or a share is checked against the limits of the file's owner and of the owner's groups.
- A gift is checked against those of the new owner and of their groups.
- A join is checked against the group's.

`limits_broken_by` returns an `Excess` for each limit that the call would break, the largest first.
That has the `party`, and the `blocks` by which its total would be above its limit. The list is
empty exactly when the call would go ahead. If the call would be refused for another reason, the
question fails as it would.

## How it works, and how fast
The code and the rest of this page use three words:
- An **extent** is a range of blocks that lie together on the volume, and that one file refers to. A
  file is a list of extents.
- A **run** is a range of blocks in which no extent begins or ends, so all of its blocks are in the
  same files, or all are free.
- A **holder** of a run is a profile with a file that refers to it.

The volume is a ring of runs, each of which lists its holders (inner/runs.stet). A run is split when
part of it is shared, and merged again when that ends. When a run gains or loses a holder, its other
holders decide which totals move, for 64 groups at a time (inner/ledger.stet).

So an update's work follows the runs that it affects and how many profiles hold them, plus a search
of a sorted index where part of a download is shared. Joining or leaving a group visits that
profile's runs, a gift visits the file's, and a plan visits the runs of its files. Nothing depends
on the number of blocks.

Once a volume has had a limit, a download, a share, a gift or `room_for` looks at each of that
profile's groups. A share or a gift, or a question about one, then visits its runs once more for
each limit that applies, and a join does for its group's. Asking what a plan would leave visits the
runs of its files.

The package is for a family's number of profiles and groups. Two other costs show only far beyond a
family's needs:
- Sharing, giving or deleting visits a run for each time that the files have it, and each repeat
  takes memory. There's no limit on repeats.
- `disband`, `members_of` and making a plan for a group look at every profile, and a changed run may
  take a step for every 64 groups on the volume, as may finding a profile's limits. Carrying out a
  plan, or asking what it would leave, may check each of its files against each of its groups.

test/large.stet gave these times on one core, with 8 profiles in 12 groups:

| | 9,000 files | 900,000 files |
|-|-:|-:|
| Download a film | 0.2 µs | 0.2 µs |
| Share a clip of it | 0.5 µs | 1.3 µs |
| Plan and delete one file | 0.4 µs | 1.0 µs |
| Plan a group's cleanup, for each file | 0.2 µs | 0.2 µs |
| Do that cleanup, for each file | 0.4 µs | 1.6 µs |

The larger volume, of 1.5 million runs, takes about 350 MB. These times are averages, since a list
now and then grows and moves all of its items. With five limits on the owner, downloading a film and
sharing a clip take about as long as they do here. Giving a film to another profile takes a little
less than planning and deleting it.

## What's proved
The compiler proves that these hold after any sequence of calls. The claims are in space.stet,
calls/ and proved.stet, and meaning.stet defines their words by looking at each file's blocks, one
at a time.
- **The totals.** A profile's or a group's referenced total is the number of blocks that its files
  have, each counted once. Its exclusive total is the number of those that nobody else's file has.
  That's also so after a join, a leave, a gift or a removal.
- **Plans.** Planning succeeds exactly when every target exists. A plan names just its targets'
  files, and promises the blocks that are in those and in no others. For one profile or one group,
  that's its exclusive total.
- **Cleanups.** A plan is carried out exactly when each of its files still exists, has the same
  owner and length and is covered by a target, and deleting them would free the same blocks as at
  first. So a fresh plan always is, and no cleanup deletes a file that has grown since its plan was
  made. The cleanup deletes the plan's files, and leaves every other file as it was. It frees those
  very blocks, and returns the amount that it promised.
- **Removals.** Removing a file deletes only that file, and removing a profile deletes only its
  files. Each returns the number of blocks that it freed.
- **Free space.** `free_blocks()` is the number of blocks that no file has.
- **Downloads.** A file gains as many blocks as were asked for, all different, that no file had. No
  other file changes. A download is refused only if the file has gone, too few blocks are free, the
  file would pass 2^56 blocks, or it would break a limit.
- **Sharing.** A file gains exactly the source's blocks that were asked for, in order, even if it's
  its own source. No other file changes, and no space is used. A share is refused only if one of the
  files has gone, the blocks are past the source's end, the file would pass 2^56 blocks, or it
  would break a limit.
- **Giving.** The file has the new owner, and every other file has the one that it had. No file's
  blocks change, and nor does `free_blocks()`. Every total is then the same as on a volume where the
  file had always been its new owner's. Giving a file to its owner succeeds and changes nothing. A
  gift fails with `:unknown_file` exactly when the file has gone, and with `:unknown_profile`
  exactly when only the profile has. Otherwise it's refused only if it would break a limit.
- **Members.** A group has the members that it was given, as changed by joins, leaves and removed
  profiles.
- **No side effects.** A call changes files, profiles, groups and limits only as "The calls" says.
- **Limits.** A profile or group has the limit that was last set and not cleared, and a new one has
  none. No call raises a referenced total and leaves it above its limit. A download, a share, a
  gift or a join fails with `:over_limit` exactly when it would do that, and nothing else is wrong
  with it.
- **Room.** A download into an empty file goes ahead exactly when it's no more than `room_for` its
  owner.
- **What's in the way.** `limits_broken_by` lists just the limits that a call would break, each once
  and with the right excess, the largest first. It fails exactly when the call would be refused for
  another reason.
- **What a cleanup would leave.** `referenced_after` gives the total that the cleanup then leaves.
  For a profile or group that exists, it fails exactly when the cleanup would, with `:stale_plan`.
- **Lists.** `files_of`, `members_of` and `sharers_of` list the right ids, and `sharers_of` gives
  the right number of blocks for each. `layout` and `file_size` describe the file's blocks.
- **Refusals.** A call that's refused changes nothing. Apart from the cases above, a call is refused
  exactly when one of its ids names nothing.
- **Ids.** A new profile, group or file never gets an id that the volume has given out before, even
  for one that has been removed.
- **Loops and ranges.** Every loop in the package ends, so an app may say `must terminate`. No index
  or sum in it goes out of range, unless a volume gives out 2^63 ids.

The proofs assume the claims of Stet's own libraries. They say nothing of a call that panics or runs
out of memory, and `stet add` warns of 2 calls of `panic` and 1 guard. One call is for a volume with
2^32 files, runs or references to one run, and the other is in Stet's sorted map. The guard is the
limit of 2^63 ids. To prove all of the claims again in your own project, run `stet prove deps`.

## What's only tested
- An update touches only what it affects. test/work.sh counts the work of each call that
  changes the volume, and of totals, sharers and plans for files and profiles, on two volumes of
  which one has 32 times as many files and runs. It does so again, for all but `disband`, with
  32,000 more profiles and groups. It makes both comparisons under limits too, for the calls that
  set or check them, and for `room_for`, `limits_broken_by` and `referenced_after`. The count takes
  in reads, and may differ only by about what a search of the index costs. test/large.stet makes
  over a million updates within a limit on CPU time.
- A gift leaves a file's `layout` cut into the same ranges. That they have the same blocks in the
  same order is proved.
- There are never more runs than the extents need, and a download is met in few pieces.
- A refused call or question fails with the right `Problem`, where no proved rule names it. So it's
  only tested that `clean_up` says `:stale_plan`, and that `limits_broken_by` fails with the same
  problem as a download, a share or a join would.
- `sharers_of` starts with whoever shares the most, and it and `members_of` list a profile only
  once.

Generated histories are also compared, after every step, with a plain model that numbers each block
and counts from nothing (tests/model.tests). It shares no definition with the claims, and also says
which waiting plans should be refused. It finds which limits a call would break by making the call
on a copy of itself. Other histories check, without asking the model, that each file that a cleanup
deletes has the layout that it had when the plan was made.

## Working on the package
The top of space.stet says where each part of the code is. The checks are in these places:

| Where | What's there | How to run it |
|-|-|-|
| tests/ | These are Stet tests that use only the public calls, with a file for each subject. Most start from the family in family.tests. | `stet test` |
| inner/, demo/ | A .tests file here tests the module beside it. | `stet test` |
| test/ | These are scripts and whole programs, which count the work, time large volumes and make every call. Stet looks for scripts in a folder of this name. | `stet test --scripts` |
| slow/ | importer.sh tries the package from a separate program. | `sh slow/importer.sh` |

A change has to pass `stet prove --thorough` and then `stet test --thorough --scripts`. Those leave
out slow/importer.sh, which can take over a minute, so run it too. It adds the package to a separate
program, and runs the example above, the demo and everything in tests/ there. It proves an app that
makes every call, under `must terminate`. It also checks what `stet add` warns of, and that the
compiler refuses a made-up id or plan, and one kind of id used as another.
