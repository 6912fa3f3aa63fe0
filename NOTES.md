# Notes

## Rules that must always hold
1. **Totals.** A block counts once in a total, however many files or members share it. It's
   exclusive to a profile or a group exactly when it's in use and nobody outside refers to it.
2. **Blocks.** Nobody loses a block that one of their files still needs, and no block is lost to the
   volume: each is either free or in use.
3. **Cleanups.** A plan is carried out exactly when each of its files still exists with the same
   owner and length and is still covered by one of its targets, and deleting them would free the
   very same blocks as when it was made. It then returns exactly the space that it promised. So a
   fresh plan always goes ahead, and no cleanup deletes a file that has grown or is no longer
   covered.
4. **Gifts.** Giving a file changes no file's blocks, and not the free space. Every total is then
   what it would be if the file had always been its new owner's.
5. **Limits.** A call is refused as over a limit exactly when it would raise a referenced total and
   leave it above its limit, and nothing else is wrong with it. No call that goes ahead does that,
   and only a download, a share, a join or a gift can be refused for it. A limit ends with its
   profile or group, and no later one inherits it.
6. **Questions.** What the app is told of a profile's room, of what's in a call's way and of what a
   cleanup would leave is exactly what happens if it goes ahead at once.
7. **Refusals.** A call that's refused changes nothing.
8. **Work.** An update, a check of limits and each of those questions visit only the runs concerned,
   which for a plan and its cleanup are those of its own files. None slows down with whatever else
   is on the volume, such as other people's files or limits, apart from the costs that the README
   gives.
9. **Ids.** Two ids from one volume are equal exactly when they name the same profile, group or
   file, so a removed one's id never equals a later one's. An app can't make up an id or a plan, or
   use one kind of id as another.
10. **Apps.** Everything that the README and the demo show works in a separate program that imports
    the package.

## Other rules
- Groups don't nest. A larger group lists the members of a smaller one.
- The app says which blocks are shared. The simulated blocks have no contents to compare.
- Joining a group twice, or leaving one that the profile isn't in, does nothing.
- A group may be empty, and stays when its last member is removed.
- Two plans are equal only if they have the same targets in the same order, and the same files,
  owners, lengths and blocks.
- Downloading or sharing no blocks does nothing, but an offset past the source's end is refused.
- A file's size counts a block as often as the file has it, so a file can be longer than the volume.
- Setting a limit replaces any earlier one, and clearing a limit that isn't there does nothing.
- Asked what a plan would leave, the package refuses an unknown id only for the profile or group
  that's asked about, and not for one of the plan's files or targets.
