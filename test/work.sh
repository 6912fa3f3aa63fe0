#!/bin/sh
# An update touches only what it affects. So each call has to do about the same work on a volume
# that has far more of everything else. The count takes in reads, and is the same on every machine.
set -eu

# A search of the sorted index may cost a few thousand more units. A walk of the crowd would cost at
# least 31,000 more.
allowed=5000

# Takes lines for `stet eval`. The first makes a small volume and a large one, and each of the rest
# is a call that carries on from the line that it's indented under.
compare() {
  echo "$1" | stet eval test/crowded.stet --cost | awk -v allowed=$allowed -v lines="$(echo "$1" | wc -l)" '
    /=> (fails|false)|PANIC|error/ { print; failed = 1 }
    /^ *it\.volume/ { call = $0; sub(/ =>.*/, "", call); depth = index($0, "it") - 1 }
    /cost for (0|1000):/ { small[depth + 0] = $4 }
    /cost for 32000:/ {
      large[depth + 0] = $4
      counted += 1
      if (depth == 0) { next }

      # Each cost includes that of the lines that lead to it.
      on_small = small[depth] - small[depth - 2]
      on_large = large[depth] - large[depth - 2]
      printf "%6d %6d %s\n", on_small, on_large, call
      if (on_large > on_small + allowed) { print "That grows with the volume."; failed = 1 }
    }
    END {
      if (counted != lines) { print "Only " counted + 0 " of " lines " lines were counted."; failed = 1 }
      exit failed
    }'
}

calls=$(sed 's/^/  it.volume./' <<END
add_profile()
remove_profile(it.cy)
add_group([it.cy])
join(it.parents, it.cy)
leave(it.family, it.cy)
add_file(it.ann)
download(it.film, 4)
download(it.scenes, 500)
share(it.cartoon, it.film)
share_part(it.cartoon, it.film, 3, 5)
share_part(it.cartoon, it.epic, it.middle, 12)
share_part(it.cartoon, it.scenes, it.middle, 12)
share_part(it.scenes, it.cartoon, 1, 3)
give_file(it.film, it.bo)
give_file(it.clip, it.ann)
give_file(it.epic, it.ann)
remove_file(it.film)
remove_file(it.clip)
plan_cleanup([:file(it.film), :profile(it.cy)]).frees
clean_up(it.volume.plan_cleanup([:file(it.film), :profile(it.cy)]))
clean_up(it.early_plan)
sharers_of(it.clip).size
profile_usage(it.ann)
group_usage(it.family)
free_blocks()
END
)

echo "With 32 times as many files and runs:"
compare "var it = crowded(each(1000, 32000)); true
$calls
  it.volume.disband(it.parents)"

# This leaves out `disband`, which looks at every profile, as the README says.
echo "With 32,000 more profiles and groups:"
compare "var it = crowded(1000, idle: each(0, 32000)); true
$calls"

# Each limit has room for 10 more blocks, which is fewer than these shares have.
limited_calls=$(sed 's/^/  it.volume./' <<END
set_limit(:profile(it.ann), 5)
clear_limit(:group(it.family))
limit_of(:group(it.family))
room_for(it.ann)
join(it.parents, it.cy)
download(it.film, 4)
share(it.film, it.clip)
share_part(it.film, it.epic, it.middle, 12)
share_part(it.film, it.scenes, it.middle, 12)
give_file(it.film, it.bo)
give_file(it.clip, it.ann)
give_file(it.epic, it.ann)
limits_broken_by(:download(it.film, 11)).size == 3
limits_broken_by(:share(it.film, it.clip)).size == 0
limits_broken_by(:share_part(it.cartoon, it.epic, it.middle, 12)).size == 1
limits_broken_by(:share_part(it.cartoon, it.scenes, it.middle, 24)).size == 1
limits_broken_by(:join(it.parents, it.cy)).size == 0
limits_broken_by(:give_file(it.clip, it.bo)).size == 0
referenced_after(it.early_plan, :profile(it.ann))
referenced_after(it.volume.plan_cleanup([:file(it.film), :profile(it.cy)]), :group(it.family))
END
)

echo "Under limits, with 32 times as many files and runs:"
compare "var it = crowded(each(1000, 32000), has_limits: true); true
$limited_calls"

echo "Under limits, with 32,000 more profiles and groups that have limits too:"
compare "var it = crowded(1000, idle: each(0, 32000), has_limits: true); true
$limited_calls"

echo "Two children, with 32,000 more profiles:"
compare 'var it = two_children(idle: each(0, 32000)); true
  it.volume.download(it.french, 4)
    it.volume.share_part(it.french, it.english, 3100, 5)
      it.volume.remove_file(it.french) == 204'
