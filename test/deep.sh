#!/bin/sh
# Links that are moved into folders too deep for any path to name come back, and in good time.
# Those folders are then cleared away with their album.
set -eu

mkdir -p L/photos
echo 'Beaches = beach' > L/albums.txt
for photo in bay cove reef; do
  touch L/photos/$photo.jpg
  echo 'tags: beach' > L/photos/$photo.jpg.txt
done
"$PROGRAM" L --once

mkdir L/albums/Beaches/best
mv L/albums/Beaches/bay.jpg L/albums/Beaches/best/
rm L/albums/Beaches/cove.jpg
ln -s "$PWD/L/photos/cove.jpg" L/albums/Beaches/best/

# Each round buries the folder another 500 deep.
levels=$(printf 'down/%.0s' $(seq 500))
for _ in $(seq 6); do
  mkdir -p "next/$levels"
  mv L/albums/Beaches/best "next/$levels"
  mv next L/albums/Beaches/best
done

timeout 60 "$PROGRAM" L --once --settle 100ms
test "$(ls L/albums/Beaches | xargs)" = 'bay.jpg cove.jpg reef.jpg'
test "$(sort -u L/photos/*.txt)" = 'tags: beach'
grep -q 'cove.jpg may have been moved into a folder' L/albums/Beaches.note.txt

# There are more levels than the program may have open files.
ulimit -n 256
: > L/albums.txt
timeout 60 "$PROGRAM" L --once --settle 100ms
test -z "$(ls -A L/albums)"
test "$(sort -u L/photos/*.txt)" = 'tags: beach'
