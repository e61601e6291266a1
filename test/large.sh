#!/bin/sh
# 30,000 photos: more events than the system queues, and work that lasts long enough to interrupt.
set -eu

wait_for() {
  for _ in $(seq 600); do
    if eval "$1"; then return; fi
    sleep 0.2
  done
  echo "still not true: $1"
  tail log
  exit 1
}

has_links() { test "$(ls "L/albums/$1" 2> /dev/null | wc -l)" -eq "$2"; }
tag_files() { find L/photos -name '*.txt' | sort | xargs cat | cksum; }

mkdir -p L/photos
printf 'All = all\nOdd = t1\n' > L/albums.txt
"$PROGRAM" L 2> log &
watcher=$!
trap 'kill -KILL $watcher 2> /dev/null || true' EXIT
wait_for 'test -d L/albums/Odd'

# The watcher sleeps through the import. Each file name is used in 30 folders.
for folder in $(seq 30); do mkdir "L/photos/$folder"; done
sleep 1
kill -STOP $watcher
for folder in $(seq 30); do
  for number in $(seq 1000); do
    : > "L/photos/$folder/$number.jpg"
    echo "tags: all, t$((number % 2))" > "L/photos/$folder/$number.jpg.txt"
  done
done
before=$(tag_files)
kill -CONT $watcher
wait_for 'has_links All 30000 && has_links Odd 15000'

rm -r L/albums/All
wait_for 'has_links All 30000'

# Kill it while it's taking links out, and put the definition back before it starts again.
printf 'All = t0\nOdd = t1\n' > L/albums.txt
timeout 60 sh -c 'while test -L L/albums/All/1.jpg; do :; done'
kill -KILL $watcher
wait $watcher || true
printf 'All = all\nOdd = t1\n' > L/albums.txt
"$PROGRAM" L --once --settle 100ms
has_links All 30000
test "$(tag_files)" = "$before"

# Hundreds of links at once.
rm L/albums/Odd/1[0-9][0-9].jpg L/albums/Odd/1[0-9][0-9]' ('*
"$PROGRAM" L --once --settle 100ms 2> log
has_links Odd 13500
has_links All 30000
test "$(cat L/photos/7/101.jpg.txt)" = 'tags: all'

# Rename a folder of photos, and kill the watcher while it's replacing their links.
names() { ls L/albums/All L/albums/Odd | cksum; }
names_before=$(names)
before=$(tag_files)
"$PROGRAM" L 2> log &
watcher=$!
mv L/photos/1 L/photos/1a
timeout 60 sh -c 'while test "$(readlink L/albums/All/1.jpg)" = ../../photos/1/1.jpg; do :; done'
kill -KILL $watcher
wait $watcher || true
"$PROGRAM" L --once --settle 100ms
test "$(readlink L/albums/All/999.jpg)" = ../../photos/1a/999.jpg
test "$(names)" = "$names_before"
test "$(tag_files)" = "$before"

# Sort thousands of links into a folder.
mkdir -p L/albums/All/best/print
mv L/albums/All/2* L/albums/All/best/print/
"$PROGRAM" L --once --settle 100ms 2> log
test "$(names)" = "$names_before"
test "$(tag_files)" = "$before"
test "$(grep -c 'was moved into a folder' L/albums/All.note.txt)" -eq 3330

# Move thousands into a folder in another album.
mkdir L/albums/Odd/best
mv L/albums/All/3* L/albums/Odd/best/
"$PROGRAM" L --once --settle 100ms 2> log
test "$(names)" = "$names_before"
test "$(tag_files)" = "$before"
test "$(grep -c 'in another album, so it has been put back' L/albums/All.note.txt)" -eq 3330

# Move thousands over their twins, in a copy of the album.
printf 'All = all\nOdd = t1\nAll again = all\n' > L/albums.txt
cp -a L/albums/All 'L/albums/All again'
"$PROGRAM" L --once --settle 100ms
mv L/albums/All/6* 'L/albums/All again/'
"$PROGRAM" L --once --settle 100ms 2> log
test "$(names)" = "$names_before"
test "$(tag_files)" = "$before"
test "$(grep -c 'No tags could do it' L/albums/All.note.txt)" -eq 3330

# Make t1 a clearance, and remove thousands of links that need it.
printf 'clearances: t1\nAll = all\nOdd = t1 for 3650 days\n' > L/albums.txt
"$PROGRAM" L --once --settle 100ms
rm L/albums/Odd/[45]*
"$PROGRAM" L --once --settle 100ms 2> log
test "$(names)" = "$names_before"
test "$(tag_files)" = "$before"
test "$(grep -c 'to end the clearance t1 before' L/albums/Odd.note.txt)" -eq 3330

# End the campaign, and kill the watcher while it's clearing the set-aside folder away.
odd_files() { { ls -R L/albums/Odd.set-aside; cat L/albums/Odd.note.txt; } | cksum; }
odd_before=$(odd_files)
touch L/albums/All/.DS_Store L/albums/All/Thumbs.db L/albums/All.set-aside/best/.directory
echo mine > L/albums/All.set-aside/best/mine.jpg
printf 'clearances: t1\nOdd = t1 for 3650 days\n' > L/albums.txt
"$PROGRAM" L --settle 100ms 2> log &
watcher=$!
timeout 60 sh -c 'while test -L L/albums/All.set-aside/best/print/299.jpg; do :; done'
kill -KILL $watcher
wait $watcher || true
status=0
"$PROGRAM" L --once --settle 100ms 2> log || status=$?
test $status = 1
test "$(find L/albums/All* ! -type d)" = L/albums/All.set-aside/best/mine.jpg
test "$(cut -d: -f1 L/problems.txt)" = albums/All.set-aside/best/mine.jpg

rm L/albums/All.set-aside/best/mine.jpg
"$PROGRAM" L --once --settle 100ms 2> log
test "$(ls -A L/albums | grep -c All)" -eq 0
test "$(odd_files)" = "$odd_before"
test "$(tag_files)" = "$before"
