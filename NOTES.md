# Notes

## Open questions about the spec
None.

## Rules that must always hold
1. A block counts once in a total, however many files or members share it.
2. A block is exclusive to a profile or a group exactly when it's in use and nobody outside refers
   to it.
3. A cleanup returns exactly the space that it promised.
4. Nobody loses a block that one of their files still needs, and no block is lost to the volume:
   each is either free or in use.
5. An update touches only the runs that it affects, however much else is on the volume.
6. A call that's refused changes nothing.
7. Two ids from one volume are equal exactly when they name the same profile, group or file. A
   removed one's id never equals a later one's.
8. An app can't make up an id or a plan, or use one kind of id as another.
9. Everything that the README and the demo show works in a separate program that imports the
   package.

## Other rules
- Groups don't nest. A larger group lists the members of a smaller one.
- The app says which blocks are shared. The simulated blocks have no contents to compare.
- Joining a group twice, or leaving one that the profile isn't in, does nothing.
- A group may be empty, and stays when its last member is removed.
- A plan names the files that were there when it was made, and is refused if one of them has gone.
- A plan that would now free more than it promised is refused too, since it might take the last copy
  of a film.
- Downloading or sharing no blocks does nothing, but an offset past the source's end is refused.
- A file's size counts a block as often as the file has it, so a file can be longer than the volume.
