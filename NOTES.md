# Notes

## Open questions about the spec
None.

## Rules that must always hold
1. A block counts once in a total, however many files or members share it.
2. A block is exclusive to a profile or a group exactly when it's in use and nobody outside refers
   to it.
3. A cleanup returns exactly the space that it promised. It frees exactly the blocks that its plan
   would have freed when it was made, or it's refused and changes nothing.
4. Nobody loses a block that one of their files still needs, and no block is lost to the volume:
   each is either free or in use.
5. An update touches only what it affects, however much else is on the volume, apart from the costs
   that the README gives. Making a plan and carrying it out visit only its own files' runs.
6. A call that's refused changes nothing.
7. Two ids from one volume are equal exactly when they name the same profile, group or file. A
   removed one's id never equals a later one's.
8. An app can't make up an id or a plan, or use one kind of id as another.
9. Everything that the README and the demo show works in a separate program that imports the
   package.
10. A cleanup never deletes a file that none of its targets covers any more.
11. A plan is carried out exactly when each of its files still exists with the same owner, each is
    still covered by one of its targets, each is exactly as long as when the plan was made, and
    deleting them would free the very same blocks. So a fresh one always is.
12. No call ever raises a referenced total and leaves it above its limit.
13. A call is refused as over a limit only if it really would break one, and nothing else is wrong
    with it. Only a download, a share, a join or a gift of a file can be.
14. What the app is told of a profile's room, of what's in a call's way and of what a cleanup would
    leave is exactly what happens if it goes ahead at once.
15. A limit ends with its profile or group, and no later one inherits it.
16. Checking limits and answering those questions visit only the runs concerned, and don't slow down
    with other people's files or limits, apart from the costs that the README gives.
17. Giving a file never changes any file's blocks, or the free space.
18. Once a file has been given, every total is what it would be if the file had always been its new
    owner's.
19. A cleanup never deletes a file that has grown since its plan was made.

## Other rules
- Groups don't nest. A larger group lists the members of a smaller one.
- The app says which blocks are shared. The simulated blocks have no contents to compare.
- Joining a group twice, or leaving one that the profile isn't in, does nothing.
- A group may be empty, and stays when its last member is removed.
- Two plans are equal only if they have the same targets in the same order, and the same files,
  owners, lengths and blocks.
- Downloading or sharing no blocks does nothing, but an offset past the source's end is refused.
- A file's size counts a block as often as the file has it, so a file can be longer than the volume.
- Setting a limit replaces any earlier one, and clearing a limit that isn't there does nothing.
- Asked what a plan would leave, the package refuses an unknown id only for the profile or group
  that's asked about. A file or a target of the plan that has gone counts as it does in a cleanup.
