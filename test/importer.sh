#!/bin/sh
# Tries the package from a separate program that has added it, as the README says to. Code in this
# project can do things that an app can't, such as compare records that have private fields.
set -eu

project=$PWD
work=$(mktemp -d)
trap 'rm -rf "$work"' EXIT

as_an_app() { sed 's|^import space |import family/space |' "$1"; }

stet build demo/main.stet -o "$work/demo"
stet new "$work/app" tool empty
cd "$work/app"
stet add "$project" family/space

echo "The demo prints what it does inside the project."
as_an_app "$project/demo/main.stet" > src/main.stet
"$work/demo" > "$work/expected"
stet run > "$work/printed"
diff "$work/expected" "$work/printed"

echo "The README's example prints the numbers in its comments."
sed -n '/^```stet$/,/^```$/{/^```/!p;}' "$project/README.md" > src/main.stet
sed -n 's|.*Console.print(.*// ||p' src/main.stet > "$work/expected"
stet run > "$work/printed"
diff "$work/expected" "$work/printed"

echo "Every test of the package's calls passes in an app."
mkdir tests
for file in "$project"/tests/*.tests; do as_an_app "$file" > "tests/${file##*/}"; done
stet test
