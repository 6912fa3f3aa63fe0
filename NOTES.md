# Notes

## Open questions about the spec
1. **Should a volume be copyable?** It is, which suits undo and trying things out. But both copies
   give out the same new ids. So after an app goes back to a saved copy, a plan for Bo's newer file
   can delete another of his that has the same id and blocks. The alternative is to forbid copies.
2. **Will a volume ever have thousands of profiles or groups?** It's built for a family. `disband`,
   `members_of` and a plan for a group look at every profile, so with 40,000 groups of one, a plan
   for them all takes 10 s. The alternative is to keep a list of each group's members too.
3. **Will files repeat the same blocks thousands of times?** Each repeat is stored, and is walked
   when it's shared or deleted. Deleting a file that has a film 40,000 times, with 40,000 clips cut
   from that film, takes 12 s. Sharing a file with itself doubles its memory, so about 30 such calls
   use up a machine's, and none is refused. The alternatives are to delete in one pass, as a plan
   counts, and to limit a file's pieces.

## Rules that must always hold
1. A block counts once in a total, however many files or members share it.
2. A block is exclusive to a profile or a group exactly when it's in use and nobody outside refers
   to it.
3. A cleanup returns exactly the space that it promised. It frees exactly the blocks that its plan
   would have freed when it was made, or it's refused and changes nothing.
4. Nobody loses a block that one of their files still needs, and no block is lost to the volume:
   each is either free or in use.
5. An update touches only the runs that it affects, however much else is on the volume.
6. A call that's refused changes nothing.
7. Two ids from one volume are equal exactly when they name the same profile, group or file. A
   removed one's id never equals a later one's.
8. An app can't make up an id or a plan, or use one kind of id as another.
9. Everything that the README and the demo show works in a separate program that imports the
   package.
10. A cleanup never deletes a file that none of its targets covers any more.
11. A plan is carried out exactly when each of its files still exists with the same owner, each is
    still covered by one of its targets, and deleting them would free the very same blocks. So a
    fresh one always is.

## Other rules
- Groups don't nest. A larger group lists the members of a smaller one.
- The app says which blocks are shared. The simulated blocks have no contents to compare.
- Joining a group twice, or leaving one that the profile isn't in, does nothing.
- A group may be empty, and stays when its last member is removed.
- Downloading or sharing no blocks does nothing, but an offset past the source's end is refused.
- A file's size counts a block as often as the file has it, so a file can be longer than the volume.
