#!/bin/sh
# An update touches only the runs that it affects. So each call has to do about the same work on a
# volume that's 32 times as crowded. The count takes in reads, and is the same on every machine.
set -eu

calls='add_profile()
remove_profile(it.cy)
add_group([it.cy])
disband(it.parents)
join(it.parents, it.cy)
leave(it.family, it.cy)
add_file(it.ann)
download(it.film, 4)
download(it.scenes, 500)
share(it.cartoon, it.film)
share_part(it.cartoon, it.film, 3, 5)
share_part(it.cartoon, it.epic, it.middle, 12)
share_part(it.cartoon, it.scenes, it.middle, 12)
share_part(it.scenes, it.cartoon, 1, 3)
remove_file(it.film)
remove_file(it.clip)
plan_cleanup([:file(it.film), :profile(it.cy)]).frees
clean_up(it.volume.plan_cleanup([:file(it.film), :profile(it.cy)]))
sharers_of(it.clip).size
profile_usage(it.ann)
group_usage(it.family)
free_blocks()'

# A search of the sorted index may cost a few thousand more units. A walk of the crowd would cost at
# least 31,000 more.
allowed=5000

{
  echo 'var it = crowded(each(1000, 32000)); true'
  echo "$calls" | sed 's/^/  it.volume./'
} | stet eval test/crowded.stet --cost | awk -v allowed=$allowed -v calls="$(echo "$calls" | wc -l)" '
  /=> fails|PANIC|error/ { print; failed = 1 }
  /^  it\.volume/ { call = $0; sub(/ =>.*/, "", call) }
  /cost for 1000:/ { small = $4 }
  /cost for 32000:/ {
    # Each cost includes that of making the volume, which comes first.
    if (call == "") { small_setup = small; large_setup = $4; next }
    small -= small_setup
    large = $4 - large_setup
    printf "%6d %6d %s\n", small, large, call
    if (large > small + allowed) { print "That grows with the volume."; failed = 1 }
    counted += 1
  }
  END {
    if (counted != calls) { print "Only " counted + 0 " of " calls " calls were counted."; failed = 1 }
    exit failed
  }'
