# Reviews

## 2027-01-07, at d5126fe
**No bug found.** Everything below was tried from a separate program that had added the package.

- 6,000 random histories of 300 steps, on volumes of 0 to 64 blocks with up to about 130 groups,
  against a new model that keeps sets of blocks. They mixed every call, with removed ids, limits
  near the totals, waiting plans and 118,000 gifts. Every total, list, order, refusal and answer
  agreed. No gift changed a layout's ranges, and each emptied volume was one free range again.
- Times at 100,000 and at 1,000,000, on a volume of 2^56 blocks: downloads a block at a time, clips
  made in reverse, copies of one film, repeated targets, a download into scattered holes, and
  profiles and groups that come and go. All grew about in step with the input.
- Forging an id, and changing a plan or a volume's capacity. The compiler refused each.

### For the owner to decide
These are gaps that README.md or NOTES.md already names. Each could hurt a user. The worst is first.

1. **After going back to a saved copy, an old id or plan can delete another file, with no warning.**
   Save a copy, download 500 blocks into a new file of Bo's, go back, and download 700 into a new
   file of Cy's. `remove_file` with Bo's old id deletes Cy's file. A plan catches that one, but not
   this: plan to delete a new 200-block file of Bo's, go back, and give Bo a new file that shares
   Cy's 3000-block film and downloads 200. The old plan deletes that 3200-block file. An earlier
   ticket accepted this gap. It matters to an app that uses copies for undo.
2. **A limit can refuse a gift.** This is the open question in NOTES.md. Bo and Cy each have their
   own film of 3000 blocks, and a limit of 3500. They can't swap, since whichever gift comes first
   fails with `:over_limit`, though both would end within their limits. The app has to raise a limit
   for the moment, or pass a film through a third profile.
3. **Repeats can use up memory or time, and a limit doesn't stop them.** A file of one block, whose
   owner has a limit of 1, shares itself 26 times. That takes 2.3 GB, and each further call doubles
   it. A file of 40,000 overlapping clips of one film, each 40,000 blocks long and starting a block
   after the last, takes 8 s to make, 25 s to give and 5 s to delete. An earlier ticket accepted
   that repeats get no limit, and neither input is a family's.
