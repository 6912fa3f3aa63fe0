// Rules about several calls, written as an app would make them.
import ./space { FileId, Target, Volume }

// A plan that's carried out at once is never refused, and frees what it promised.
pub fn keeps_a_fresh_promise(edit volume: Volume, targets: [Target]) -> Bool {
  claim result

  plan = volume.plan_cleanup(targets) catch _ { return true }
  free_before = volume.free_blocks()
  _ = volume.clean_up(plan) catch _ { return false }
  volume.free_blocks() - free_before == plan.frees
}

// Makes a plan on the volume as it was, and carries it out on the volume as it is. They can be any
// two volumes, so these rules hold whatever happened in between.
pub fn confirm_later(then: Volume, targets: [Target], edit now: Volume) {
  proved require every target in targets { then.has_target(target) }
  spec files = then.plan_cleanup(targets).files

  // A file that no target covers any more is left alone.
  claim every file: FileId {
    now.keeps_file(old now, file) or (old now).is_covered(file, targets)
  }

  // Nobody loses a file unless it was theirs, and covered, when the plan was made.
  claim every file: FileId {
    now.keeps_file(old now, file)
      or (then.is_covered(file, targets) and then.owner_of(file) == (old now).owner_of(file))
  }

  // It frees the very blocks that it would have freed at first, or it changes nothing.
  claim if succeeds {
    every block: Int {
      ((old now).is_in_use(block) and not now.is_in_use(block)) == then.is_only_in(files, block)
    }
  } else {
    identical(now, old now)
  }

  // Nothing else spoils a plan.
  claim succeeds
    == ((every file in files {
      (old now).owner_of(file) == then.owner_of(file) and (old now).is_covered(file, targets)
    })
      and every block: Int {
        (old now).is_only_in(files, block) == then.is_only_in(files, block)
      })

  _ = now.clean_up(then.plan_cleanup(targets))
}
