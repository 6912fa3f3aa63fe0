# Reviews
The owner has since decided every gap below. A plan is now refused once one of its files has another
length. The rest stay as README.md gives them: a gift may not pass a limit, repeats get no limit,
and ids and plans are only for the volume that they came from.

## 2027-01-07, at d5126fe
**No bug found.** Everything below was tried from a separate program that had added the package.

- 6,000 random histories of 300 steps, on volumes of 0 to 64 blocks with up to about 130 groups,
  against a new model that keeps sets of blocks. They mixed every call, with removed ids, limits
  near the totals, waiting plans and 118,000 gifts. Every total, list, order, refusal and answer
  agreed. No gift changed a layout's ranges, and each emptied volume was one free range again.
- Times at 100,000 and at 1,000,000, on a volume of 2^56 blocks: downloads a block at a time, clips
  made in reverse, copies of one film, repeated targets, a download into scattered holes, and
  profiles and groups that come and go. All grew about in step with the input.
- Forging an id, and changing a plan or a volume's capacity. The compiler refused each.

### For the owner to decide
These are gaps that README.md or NOTES.md already names. Each could hurt a user. The worst is first.

1. **After going back to a saved copy, an old id or plan can delete another file, with no warning.**
   Save a copy, download 500 blocks into a new file of Bo's, go back, and download 700 into a new
   file of Cy's. `remove_file` with Bo's old id deletes Cy's file. A plan catches that one, but not
   this: plan to delete a new 200-block file of Bo's, go back, and give Bo a new file that shares
   Cy's 3000-block film and downloads 200. The old plan deletes that 3200-block file. An earlier
   ticket accepted this gap. It matters to an app that uses copies for undo.
2. **A limit can refuse a gift.** This is the open question in NOTES.md. Bo and Cy each have their
   own film of 3000 blocks, and a limit of 3500. They can't swap, since whichever gift comes first
   fails with `:over_limit`, though both would end within their limits. The app has to raise a limit
   for the moment, or pass a film through a third profile.
3. **Repeats can use up memory or time, and a limit doesn't stop them.** A file of one block, whose
   owner has a limit of 1, shares itself 26 times. That takes 2.3 GB, and each further call doubles
   it. A file of 40,000 overlapping clips of one film, each 40,000 blocks long and starting a block
   after the last, takes 8 s to make, 25 s to give and 5 s to delete. An earlier ticket accepted
   that repeats get no limit, and neither input is a family's.

## 2027-01-07, second review, at eed5d6b
**No bug found.** This one looked where the first didn't, also from a separate program that had
added the package.

- Large volumes and saved copies: 10 random histories of 30,000 steps on 32,768 blocks, against a
  new model. They went back to saved copies, and checked every copy at the end. Each was run again
  with every size multiplied by 2^41, which makes the volume 2^56 blocks, and by 2^41 - 1. The
  totals, layouts, plans and excesses that were sampled all agreed.
- Other ways to build an app. Two of those histories gave the same answers as JavaScript, at all
  three sizes. The README's example passes `stet release`, and prints the right numbers.
- Times for 16 more patterns under limits, such as a sliding window of clips, sharing a file as it's
  downloaded, refused calls, plans as keys and gifts between large folders. All grew about in step
  with the input: to 1,000,000 when built, 300,000 under `stet run` and 30,000 as JavaScript.
- Long use: 10 million films came and went on a volume of 256,000 blocks, and memory stayed at
  13 MB. The free space does get scattered, so that a download took 70 pieces on average. In a
  sample from a like run, that was within 6% of the fewest that the holes allowed.
- 20 tasks shared one volume, and carried out plans after a wait. No promise or limit was broken.
- Making an id or a plan from JSON, from bytes or by a test's generator, importing an inner module,
  and editing a plan's list in place. Stet refused each.
- slow/importer.sh, which the gate doesn't run, passes. test/large.stet takes 348 MB, as the README
  says.

### For the owner to decide
The first review's three gaps are still open. These two follow from what README.md says, and could
also hurt a user. The worst is first.

1. **An id from a second volume deletes the wrong file, with no warning.** This is the first
   review's gap 1, but it needs no saved copy. Make a volume for the tablet and one for a memory
   card, each with one profile and one file, of 200 and 3000 blocks. The two files' ids are equal,
   and `card.remove_file` with the tablet's id deletes the card's film and returns 3000. The two
   profiles' ids are equal too, so one table of names can't serve both volumes.
2. **A waiting plan deletes a film that was shared into one of its files since.** Bo has one empty
   file, and a plan for Bo promises 0. Cy's 3000-block film is then shared into that file. The plan
   goes ahead and returns 0, so Bo loses a film that he didn't have when the parent saw the plan.
   The ticket's three conditions require this, and Cy still has every block. Had Bo downloaded the
   film, the plan would have been refused.
