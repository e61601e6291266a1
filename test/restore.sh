#!/bin/sh
# Telling one link or ledger from another goes by inodes and times, so this tries it on a real disk,
# with the commands that staff would use.
set -eu

settle() { "$PROGRAM" L --once --settle 10ms; }
holds() { test "$(ls "L/albums/$1" | xargs)" = "$2"; }
has_tags() { test "$(cat "L/photos/$1.txt")" = "tags: $2"; }
tag() { echo "tags: $2" > "L/photos/$1.txt"; }

start() {
  rm -rf L backup
  mkdir -p L/photos
  printf 'Beaches = beach\nPrint = beach and print\nForts = fort\n' > L/albums.txt
  touch L/photos/bay.jpg L/photos/cove.jpg L/photos/fort.jpg
  tag bay.jpg 'beach, print'
  tag cove.jpg 'beach, print'
  tag fort.jpg fort
  settle
}

for move in \
  'mv Beaches/bay.jpg Print/' \
  'mv Beaches/bay.jpg Print/copy.jpg' \
  'cp -P Beaches/bay.jpg Print/ && rm Beaches/bay.jpg' \
  'mv Beaches/bay.jpg Forts/.bay.jpg' \
  'ln -s ../Beaches/bay.jpg Forts/ && rm Beaches/bay.jpg'
do
  start
  sleep 0.1  # This is longer than a tick of the disk's clock.
  (cd L/albums && eval "$move")
  settle
  has_tags bay.jpg 'beach, print'
  holds Print 'bay.jpg cove.jpg'
  test "$(find L/albums/Forts -type l)" = L/albums/Forts/fort.jpg
  grep -q bay.jpg L/albums/Beaches.note.txt

  rm L/albums/Beaches/bay.jpg
  settle
  has_tags bay.jpg print
done

for restore in cp 'cp -p' mv; do
  start
  cp -a L backup
  sleep 0.1
  tag fort.jpg 'fort, beach'
  settle
  for file in albums/Beaches/.ledger photos/fort.jpg.txt; do $restore backup/$file L/$file; done
  settle
  has_tags fort.jpg fort
  holds Beaches 'bay.jpg cove.jpg'
done

for chore in 'chmod -R g+w L' 'cp -al L backup' 'mv L backup && cp -a backup L'; do
  start
  sleep 0.1
  eval "$chore"
  sed -i /^Forts/d L/albums.txt
  settle
  test ! -e L/albums/Forts
done
