#!/bin/sh
# A search for tags that would take years is given up. That needs a real limit on CPU time, which a
# simulated machine doesn't have.
set -eu

mkdir -p L/photos
touch L/photos/bay.jpg
echo 'tags: beach' > L/photos/bay.jpg.txt
groups=$(for i in $(seq 40); do printf '(a%s or b%s) and ' "$i" "$i"; done)
echo "Maze = $groups z and not z" > L/albums.txt
"$PROGRAM" L --once

ln -s ../../photos/bay.jpg L/albums/Maze/
timeout 60 "$PROGRAM" L --once --settle 100ms
test -z "$(ls L/albums/Maze)"
test "$(cat L/photos/bay.jpg.txt)" = 'tags: beach'
grep -q 'too intricate' L/albums/Maze.note.txt
