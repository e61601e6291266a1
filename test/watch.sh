#!/bin/sh
# Runs the built watcher, $PROGRAM, on a real disk, with the commands that staff would use.
set -eu

# Waits up to 30 seconds for a shell condition.
wait_for() {
  for _ in $(seq 300); do
    if eval "$1"; then return; fi
    sleep 0.1
  done
  echo "still not true: $1"
  cat log
  exit 1
}

holds() { test "$(ls "L/albums/$1" 2> /dev/null | xargs)" = "$2"; }
tags() { sed -n 's/^tags: *//p' "L/photos/$1.txt"; }
photo() { echo pixels > "L/photos/$1"; printf 'tags: %s\n%s\n' "$2" "${3-}" > "L/photos/$1.txt"; }

mkdir -p L/photos/town
printf 'Beaches = beach\nFor print = beach and print\n' > L/albums.txt
photo bay.jpg 'beach, print'
photo cove.jpg 'beach, print'
photo dunes.jpg beach
photo old.jpg 'beach, print' 'until: 2001-01-01'
photo town/fort.jpg history

"$PROGRAM" L --settle 2s 2> log &
watcher=$!
trap 'kill $watcher 2> /dev/null || true' EXIT
wait_for 'holds "For print" "bay.jpg cove.jpg"'
test "$(cat L/albums/Beaches/bay.jpg)" = pixels

# An absolute link by way of another name for the library, and a removal that has two ways.
ln -s L alias
ln -s "$PWD/alias/photos/town/fort.jpg" L/albums/Beaches/
rm 'L/albums/For print/bay.jpg'
wait_for 'test "$(readlink L/albums/Beaches/fort.jpg)" = ../../photos/town/fort.jpg'
wait_for 'holds "For print" "bay.jpg cove.jpg"'
test "$(tags town/fort.jpg)" = 'history, beach'
grep -q 'remove the tag "print"' 'L/albums/For print.note.txt'

rm L/albums/Beaches/dunes.jpg
wait_for 'test -z "$(tags dunes.jpg)"'
test -f L/photos/dunes.jpg

# A new folder, with a name that isn't UTF-8.
odd=$(printf 'cura\347ao')
mkdir "L/photos/$odd"
photo "$odd/$odd.jpg" beach
wait_for 'test -f "L/albums/Beaches/$odd.jpg"'
rm "L/albums/Beaches/$odd.jpg"
wait_for 'test -z "$(tags "$odd/$odd.jpg")"'

# From here on, nothing may change in photos/.
cp -a L/photos photos.before
cp -a L/albums/Beaches backup

rm -r L/albums/Beaches
wait_for 'holds Beaches "bay.jpg cove.jpg fort.jpg"'
rm L/albums/Beaches/*
wait_for 'holds Beaches "bay.jpg cove.jpg fort.jpg"'

# A restore from a backup that stopped halfway.
rm backup/cove.jpg
rm -r L/albums/Beaches
cp -a backup L/albums/Beaches
wait_for 'holds Beaches "bay.jpg cove.jpg fort.jpg"'

cp L/photos/old.jpg L/albums/Beaches/
wait_for 'test -f L/albums/Beaches.set-aside/old.jpg'

status=0
"$PROGRAM" L 2> second || status=$?
test $status = 2

kill -TERM $watcher
status=0
wait $watcher || status=$?
test $status = 143
"$PROGRAM" L --once
diff -r photos.before L/photos

# The watcher stops if its library goes.
timeout 60 "$PROGRAM" L 2> log &
watcher=$!
rm -r L/albums/Beaches
wait_for 'holds Beaches "bay.jpg cove.jpg fort.jpg"'
mv L moved
status=0
wait $watcher || status=$?
test $status = 2
grep -q 'moved or removed' log
