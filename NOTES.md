# Notes

## Open questions
None.

## Rules that must always hold
1. Once things settle, each album holds exactly the photos that match its definition that day, going
   by the clearances in force, and are within their own dates.
2. Removing a link never removes a photo, and nor does anything else that the watcher does. That
   includes any real file that's dropped into an album, apart from a file manager's. It stays even when
   the album is finished, and problems.txt then names it.
3. The watcher's own link changes never alter a tag file, whatever calls for them, such as a photo
   being moved or renamed, or a clearance starting or lapsing. That's so even if the watcher is stopped
   or killed, the power fails halfway, or an earlier ledger is put back.
4. Deleting an entire album never alters tags. A deletion that stalls for longer than the settling
   time counts as removing the links that it has reached.
5. A link that's added or removed by hand changes tags only if there's one clear way to do it.
   Otherwise the album is restored, and a note explains the choices.
6. A move between albums is granted or undone as a whole, within the limits that README.md gives. A
   move that's granted leaves the photo in the album that it was moved to.
7. A photo never loses or gains a tag because its link was moved about inside its own album, or into a
   visible folder inside any album. The one exception is an album that can't be read at all.
8. A tag edit changes only the tags that were decided on. It never changes a usage date, the spelling
   of another tag or anything else in the file, and no file is rewritten just to change a spelling.
9. Two tags that differ only in case, in the quote marks `"` `'` `“` `”` `‘` `’` or in runs of spaces,
   tabs and no-break spaces are one tag, both for filling albums and for deciding what's clear.
10. No change to links ever gives a photo a clearance, takes one away or changes its dates. While
    albums.txt is missing, unreadable or has any mistake, every tag that was a clearance stays one,
    even after a restart.
11. The watcher gives a new link a numbered name only if the plain name is in use in the settled album.
12. Clearing an album away never changes another's note or set-aside folder, or moves anything outside
    albums/. An album that's in albums.txt keeps those two, and nothing is cleared away while that file
    is missing, unreadable or has a mistake.
13. If the watcher is killed while it's clearing an album away, the next run finishes the job.

## Other rules
Clearances:
- A tag is a clearance as soon as it's named. It stops being one once albums.txt has been without it,
  and without mistakes, for the settling time, since the file may be in the middle of being saved.
- The `clearances:` line is read as a `tags:` line is, so an empty tag is skipped.
- On a faulty `clearances:` line, a tag that has an `=` counts, and so does each side of it.
- `print for 0 days`, and a `print through` whose date has passed, are both just `print`.
- `through` and `for` go by the line as it stands. So while it's misspelled, each album that uses them
  is a mistake too, and keeps its last definition. Taking `print` off the line while an album looks
  ahead on it is a mistake, so `print` stays a clearance.
- If a watcher starts when .clearances is damaged or can't be read, and albums.txt has a mistake, no
  link changes any tag until albums.txt is mended. Until then, only the clearances that it names may
  have dates.
- A change by hand is decided by the clearances in force on the day that it settles.
- A clearance that begins with `#` needs quote marks on its date lines, or they're comments.

Changes by hand:
- An album that's still being changed is left alone until it settles, even by a date that passes.
  Adding or removing anything inside it, even something hidden, starts that wait again.
- A link that has been moved waits for the album that it left to settle, in case that album's line is
  put back.
- After a crash, the links that the watcher was in the middle of changing are just put right, even if
  someone has changed them since. While it's setting a folder aside, that's all of the album's links.
- An edit writes the `tags:` line with a comma and a space between tags, and puts new ones last. The
  file keeps its mode.
- Adding a photo that's outside its dates is undone, and removing one leaves its tags alone.
- A change is undone, with a note, if the album's definition changed at the same time, if someone was
  editing the tag file, or if that file can't be read or saved. An edit that another program saves in
  the instant between the watcher's last check and its own save can still be lost.
- It's undone in the same way if the album's hidden files are missing. So is one that follows a
  `chmod -R`, a `chown -R` or a backup by hard links, before the watcher's next pass.
- A removal is undone, with a note, if the link may have been moved to an album whose changes are being
  undone because it's redefined, emptied or has no ledger.
- If the watcher's file albums/.undoing is damaged, the changes that are waiting are undone, with a
  note. While it can't be read, their albums are left as they are, and problems.txt says so.
- Renaming a link doesn't ask that its photo stay, and the link keeps its new name. A second link to
  the same photo is removed.
- A link counts as overwritten even if it's a real file or a folder that has taken its name.
- A link to anything but a photo is removed, with a note. So is a link to an album's link that has
  been replaced since, which may be another photo's by now. That's only seen if its target ends in
  `ALBUM/NAME`, and not if it reaches the album under some other name.

Folders and hidden names in an album:
- A link in a folder counts at any depth and under any name. It only comes back at the top if its photo
  still belongs in the album.
- If a removal is undone because the photo has a link in a folder inside another album, so are the
  other changes to that photo's links. The link still counts once its folder has been set aside, for
  as long as some album is missing the photo's link.
- A folder that's nested too deep for the system's paths (over 3,072 bytes in the library) counts as
  one that can't be read. The removals that such a folder undoes get a note.
- Removals are also undone everywhere while the watcher's file albums/.moved-folders is damaged or
  can't be read. While it can't be read, no folder is set aside, and problems.txt says so.
- A link that's moved over a real file just before that's set aside is moved back. If the watcher is
  killed or the disk fails in between, it counts as removed.
- A hidden link at an album's top counts as renamed whenever its photo's own link there is missing. It
  counts as moved if it's new, and another album is missing the photo. Anything else that's hidden is
  ignored, so a hidden link that had already settled undoes no removal from another album.
- All the changes to a photo's links are undone along with a move to a hidden name. So they are if a
  new link, even one that's hidden or in a folder, leads to its link in another album and that's
  missing. That also goes by the target ending in `ALBUM/NAME`.

Albums:
- Numbers for links start from 2. New links that want one name take turns in the order of photos/,
  sorted by name at each level. A photo that has moved counts as a new photo.
- A new link whose number depends on a change by hand in another album waits until that has settled.
  The album's other new numbered links wait with it.
- A link that stays keeps its name, even a numbered one. One that's put back gets its old name, unless
  another link has taken it, and one that's added by hand keeps the name that it was given.
- Links are made relative, so the library can be moved.
- While albums.txt has a mistake or is missing, an album whose line can't be read keeps its last
  definition, even one that only an earlier version allowed, such as `not ''`. That's the one in its
  ledger, even if the ledger has been copied or restored.
- A folder in albums/ that isn't an album is listed in problems.txt, unless it's empty.
- A definition has at most 1,000 words, and a name at most 200 bytes.

Notes:
- Each paragraph of a note begins with its date, and isn't repeated that day. It lists at most ten
  choices.
- A note says what is to be done until all of that pass's changes to its album have worked, and is
  then reworded as done. If one fails, it keeps the first wording, which points to problems.txt. The
  log has the first wording.
- If a note's file can never be written, as when it's read-only, the album is still restored, and the
  explanation is only in the log.

Clearing away:
- A mistake in albums.txt starts a finished album's wait again. A note or set-aside folder that was
  left earlier waits for the settling time from when it's first seen. If the album's folder is still
  being changed, all three wait for it.
- Each run waits afresh, so problems.txt only names what's left once the settling time is up.
- A `Thumbs (2).db` goes too, with any number, since that's how a second one is set aside.
- A real file or folder that's in the album is first set aside as usual, unless it's hidden. Why that
  or any other change was undone is only in the log, since the note is going.
- A folder only goes if it has a ledger that was written for an album of its name. One that an earlier
  version left without a ledger is left alone.
- A link or a file that's named like a set-aside folder stays, and so does a link that's named like a
  note. problems.txt names them. A folder that's named like a note is like any other folder.
- On a disk that ignores case, a listed album keeps its note and set-aside folder in any spelling.
- A set-aside folder stays as it is while albums/.moved-folders can't be read or saved. It's emptied,
  but stays, while something in its album can't be set aside.
- An emptied album's folder is named albums/.NAME.leaving for its last moment. A file that's dropped
  into it just then stays there, and problems.txt names it.

Photos:
- Any regular file in photos/ is a photo, unless it's hidden or its name ends in `.txt` or `~`. Links
  in there aren't followed, and folders that are hidden or end in `~` are skipped.
- A photo whose tag file is missing or faulty is in no album. Nor is one whose tag file can't be read
  just then. When it comes back, it gets a new link.

Watching:
- Changes that the system doesn't report, as on a network disk, are noticed within five minutes.
- What the disk failed to do is tried again within ten seconds.
- The watcher doesn't start without albums.txt, or with a settling time of 0s.
