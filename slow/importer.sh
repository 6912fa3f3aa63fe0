#!/bin/sh
# Tries the package from a separate program that has added it, as the README says to. Code in this
# project can do things that an app can't, such as compare records that have private fields.
# Run it from the project's top after any change to the package, which it then takes over a minute
# to prove again.
set -eu

project=$PWD
work=$(mktemp -d)
trap 'rm -rf "$work"' EXIT

as_an_app() { sed 's|^import space |import family/space |' "$1"; }

stet build demo/main.stet -o "$work/demo"
stet new "$work/app" tool empty
cd "$work/app"
stet add "$project" family/space > "$work/added"
cat "$work/added"

echo "The demo prints what it does inside the project."
as_an_app "$project/demo/main.stet" > src/main.stet
"$work/demo" > "$work/expected"
stet run > "$work/printed"
diff "$work/expected" "$work/printed"

# An app proves the package's preconditions again, and infers less about them than this project does.
echo "An app that uses the package can be proved, even if it says that every loop has to end."
{ echo 'must terminate'; as_an_app "$project/demo/main.stet"; } > src/main.stet
stet prove --thorough

echo "So can one that makes every call."
calls=$(cd "$project" && stet doc space.stet --quiet |
  sed -n 's/^pub fn Volume\.\([a-z_]*\)(.*/\1/p')
if [ -z "$calls" ]; then
  echo "Found none of the package's calls."
  exit 1
fi
for call in $calls; do
  if ! grep -q "[Vv]olume\.$call(" "$project/test/every_call.stet"; then
    echo "test/every_call.stet doesn't call $call."
    exit 1
  fi
done
as_an_app "$project/test/every_call.stet" > src/main.stet
stet prove --thorough

# The proofs would allow a new call of `panic`, since a claim says nothing of a call that panics.
echo "Adding the package warns of no loop, and only of the limits that the README gives."
grep -F 'has 2 calls of `panic` and 1 unproved guard that could panic.' "$work/added"

echo "The README's example prints the numbers in its comments."
sed -n '/^```stet$/,/^```$/{/^```/!p;}' "$project/README.md" > src/main.stet
sed -n 's|.*Console.print(.*// ||p' src/main.stet > "$work/expected"
stet run > "$work/printed"
diff "$work/expected" "$work/printed"

echo "Every test of the package's calls passes in an app."
mkdir tests
for file in "$project"/tests/*.tests; do as_an_app "$file" > "tests/${file##*/}"; done
stet test

# Expects the compiler to refuse a line with the given error, and no other.
refuses() {
  cat > src/main.stet <<END
import family/space

fn main() {
  var volume = space.Volume.new(10)
  var profile = volume.add_profile(), plan = volume.plan_cleanup([])
  group = volume.add_group([profile])
  file = volume.add_file(profile)
  $2
}
END
  errors=$(stet check src/main.stet 2>&1 | sed -n 's/^[^ ]* error: \([a-z-]*\):.*/\1/p')
  if [ "$errors" != "$1" ]; then
    echo "Expected $1 but got '$errors' for: $2"
    exit 1
  fi
}

echo "An app can't make up an id or a plan."
refuses private-field '_ = space.ProfileId { slot: 0, serial: 1 }'
refuses private-field '_ = space.FileId { ..file, slot: 1 }'
refuses private-field 'profile.slot = 1'
refuses private-field 'profile.serial = 1'
refuses private-field '_ = space.Plan { files: [file], frees: 0 }'
refuses private-field 'plan.files.push(file)'
refuses private-field 'plan.frees = 1'

echo "An app can't use one kind of id as another."
refuses not-comparable '_ = profile == group'
refuses not-comparable '_ = group == file'
refuses not-comparable '_ = file == profile'
refuses no-conversion '_ = space.GroupId(profile)'
refuses type-mismatch '_ = volume.remove_file(profile)'
refuses type-mismatch '_ = volume.plan_cleanup([:profile(group)])'
