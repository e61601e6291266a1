# Notes

## Open questions
None.

## Rules that must always hold
1. Once things settle, each album holds exactly the photos that match its definition that day, going
   by the clearances in force, and are within their own dates.
2. Removing a link never removes a photo, and nor does anything else that the watcher does. That
   includes a photo that someone has dropped into an album.
3. The watcher's own link changes never alter tags, even if it's killed or the power fails halfway, or
   an earlier ledger is put back.
4. Deleting an entire album never alters tags. A deletion that stalls for longer than the settling
   time counts as removing the links that it has reached.
5. A link that's added or removed by hand changes tags only if there's one clear way to do it.
   Otherwise the album is restored, and a note explains the choices.
6. A tag edit changes only those tags. It never changes a usage date, or anything else in the file.
7. A photo never loses or gains a tag because its link was moved about inside its own album, or into a
   visible folder inside any album.
8. The watcher gives a new link a numbered name only if the plain name is in use in the settled album.
9. Moving or renaming photos never changes a tag, even if the watcher is killed while it replaces
   their links.
10. Two tags that differ only in case, in the quote marks `"` `'` `“` `”` `‘` `’` or in runs of spaces,
    tabs and no-break spaces are one tag, both for filling albums and for deciding what's clear.
11. No tag file is rewritten just to change a spelling, and an edit leaves the spelling of its other
    tags alone.
12. No change to links ever gives a photo a clearance, takes one away or changes its dates.
13. A clearance starting or lapsing never changes a tag file, even if the watcher is stopped or killed
    then.
14. While albums.txt is missing, unreadable or has any mistake, every tag that was a clearance stays
    one, even after a restart.
15. Clearing one album away never changes another album's note or set-aside folder.
16. If the watcher is killed while it's clearing an album away, the next run finishes the job.
17. An album that's in albums.txt keeps its note and its set-aside folder. While albums.txt is missing,
    unreadable or has a mistake, nothing is cleared away.
18. A finished album's real files stay, apart from a file manager's, and problems.txt names them.
19. Nothing outside albums/ is moved to clear an album away.
20. A move between albums is granted or undone as a whole, within the limits that README.md gives. A
    move that's granted leaves the photo in the album that it was moved to.

## Other rules
Clearances:
- A tag is a clearance as soon as it's named. It stops being one once albums.txt has been without it,
  and without mistakes, for the settling time, since the file may be in the middle of being saved.
- The `clearances:` line is read as a `tags:` line is: its label may be in any case, and an empty tag
  is skipped.
- The tags on a faulty or second `clearances:` line count as clearances while the mistake lasts, apart
  from any that has a colon. One that has an `=` counts, and so does each side of it.
- Clearance terms that mean the same days are one term. So `print for 0 days`, and a `print through`
  whose date has passed, are both just `print` when what's clear is worked out.
- `through` and `for` go by the line as it stands. So while it's misspelled, each album that uses them
  is a mistake too, and keeps its last definition. Taking `print` off the line while an album looks
  ahead on it is a mistake, so `print` stays a clearance.
- The watcher's file .clearances is beside albums.txt, so that it outlasts deleting albums/. If a
  watcher starts when that's damaged or can't be read, and albums.txt has a mistake, no link changes
  any tag until albums.txt is mended. Until then, only the clearances that it names may have dates.
- A change by hand is decided by the clearances in force on the day that it settles.
- A clearance that begins with `#` needs quote marks on its date lines, or they're comments.

Changes by hand:
- Those that are made while the watcher is stopped count when it next starts. After a crash, the links
  that it was in the middle of changing are just put right, even if someone has changed them since.
  While it's setting a folder aside, that's all of the album's links.
- All the changes to one photo's links are decided together, so a move between albums is granted or
  undone as a whole. An edit may also put the photo in other albums, or take it out of them.
  But links that are moved out of an album that's emptied or redefined, or has no ledger, count only as
  additions where they arrive. Those wait for that album to settle, in case its line is put back.
- A removal is undone, with a note, if the link may have been moved to an album whose changes are being
  undone because it's redefined, emptied or has no ledger.
- An edit writes the `tags:` line with a comma and a space between tags, and puts new ones last.
- A link never changes a date. Adding a photo that's outside its dates is undone, and removing one
  leaves its tags alone.
- They're undone, with a note, if the album's definition changed at the same time, if someone was
  editing the tag file, or if that file can't be read or saved. An edit that another program saves in
  the instant between the watcher's last check and its own save can still be lost.
- They're undone in the same way if the album's hidden files are missing, were copied from elsewhere,
  or were put back from an earlier copy. A `chmod -R`, a `chown -R` or a backup by hard links looks
  like that too, until the watcher's next pass.
- If the watcher's file albums/.undoing is damaged, those that are waiting are undone, with a note.
  While the system won't let it be read, their albums are left as they are, and problems.txt says so.
- An album that's still being changed is left alone until it settles, even by a date that passes.
  Adding or removing anything inside it, even something hidden, starts that wait again.
- Renaming a link changes no tags, and the new name stays. A second link to the same photo is removed.
  That, or a link that's been made afresh, asks that the photo stay, but one that's only renamed doesn't.
- A link counts as overwritten whatever has taken its name, even a real file or a folder. It counts as
  moved if its photo has been put in another album, even one that had it already.
- A link that's moved into a folder inside its album, at any depth and under any name, comes back at
  the top under the name that it had, if its photo still belongs. The folder is set aside, and the
  note names the photo. A link in such a folder never adds a tag.
- If a removal is undone because the photo has a link in a folder inside another album, so are the
  other changes to that photo's links. The link still counts once its folder has been set aside, for
  as long as some album is missing the photo's link.
- If a folder in an album can't be read, or is nested too deep for the system's paths (over 3,072
  bytes in the library), every link that's missing from any album is taken to be in it. So removals
  are undone everywhere, with a note, until that folder has been set aside.
- The same goes while the watcher's file albums/.moved-folders is damaged or can't be read. While it
  can't be read, no folder is set aside, and problems.txt says so.
- A link that's moved into an album that can't be read at all, as after `chmod 000`, has been removed.
  That's the one exception to rule 7.
- A link that's moved over a real file just before that's set aside is moved back. If the watcher is
  killed or the disk fails in between, it counts as removed.
- A link to anything but a photo is removed, with a note. So is a link to an album's link that has
  been replaced since, which may be another photo's by now. That's only seen if its target ends in
  `ALBUM/NAME`, and not if it reaches the album under some other name.
- Hidden folders in an album are ignored, so a link that's moved into one has been removed.
- Hidden files at an album's top are ignored too, except a link to a photo whose own link is missing.
  That's taken to have been renamed, so it gets its old name back, with a note.
- The other exception is a new link to a photo that another album is missing. That goes, and all the
  changes to the photo's links are undone. One that had already settled stays, and undoes nothing.
- They're undone too if a new link, even one that's hidden or in a folder, leads to a link that another
  album is missing. That also goes by its target ending in `ALBUM/NAME`.

Albums:
- A new link gets its photo's file name if that's free in the settled album, and otherwise the lowest
  free number from 2, as in `bay (2).jpg`. New links that want one name take turns in the order of
  photos/, sorted by name at each level. A photo that has moved counts as a new photo.
- A new link whose number depends on a change by hand in another album waits until that has settled.
  The album's other new numbered links wait with it.
- A link that stays keeps its name, even a numbered one. One that's put back gets its old name, unless
  another link has taken it, and one that's added by hand keeps the name that it was given.
- Links are made relative, so the library can be moved.
- A deleted album comes back as long as it's in albums.txt.
- Removing all the links of an album that had several counts as deleting it. That's so even if the
  watcher makes new links as they go, and the links that it was changing count among the several.
  So removing all but the links that a pass is just making counts as deleting the album.
- Deleting a selection after the watcher has added a link counts as removing those links.
- While albums.txt has a mistake or is missing, an album whose line can't be read keeps its last
  definition, even one that only an earlier version allowed, such as `not ''`. That's the one in its
  ledger, even if the ledger has been copied or restored.
- Any other folder in albums/ is left alone, and is listed in problems.txt unless it's empty.
- A definition has at most 1,000 words, and a name at most 200 bytes. A note lists at most ten choices.
- A note says what is to be done until all of that pass's changes to its album have worked, and is
  then reworded as done. If one fails, it keeps the first wording, which points to problems.txt. The
  log has the first wording.
- If a note's file can never be written, as when it's read-only, the album is still restored, and the
  explanation is only in the log.

Clearing away:
- An album's folder, note and set-aside folder go once albums.txt has been without its line, and
  without mistakes, for the settling time. A note or set-aside folder that was left earlier waits as
  long from when it's first seen. If the album's folder is still being changed, all three wait for it.
- Each run waits afresh, so problems.txt only names what's left once the settling time is up.
- What goes from those folders is links, empty folders, and files named `.DS_Store`, `.directory` or
  `Thumbs.db`. So does a `Thumbs (2).db`, with any number, which is how a second one is set aside.
- A real file or folder that's in the album is first set aside as usual, unless it's hidden. Why that
  or any other change was undone is only in the log, since the note is going.
- A folder only goes if it has a ledger that was written for an album of its name, though that may
  have been copied or restored. One that an earlier version left without a ledger is left alone.
- A link or a file that's named like a set-aside folder stays, and so does a link that's named like a
  note. problems.txt names them. A folder that's named like a note is like any other folder.
- On a disk that ignores case, a listed album keeps its note and set-aside folder in any spelling.
- A set-aside folder stays as it is while albums/.moved-folders can't be read or saved. It's emptied,
  but stays, while something in its album can't be set aside.
- An emptied album's folder is named albums/.NAME.leaving for its last moment. A file that's dropped
  into it just then stays there, and problems.txt names it.

Photos:
- Any regular file in photos/ is a photo, unless it's hidden or its name ends in `.txt` or `~`. Links
  in there aren't followed, and folders that are hidden or end in `~` are skipped.
- A date that's left out sets no limit. A photo whose tag file is missing or faulty is in no album.
  Nor is one whose tag file can't be read just then. When it comes back, it gets a new link.
- Changes that the system doesn't report, as on a network disk, are noticed within five minutes.
- While it's watching, what the disk failed to do is tried again within ten seconds.
- If the library's path stops leading to it, as when a folder above is moved, the watcher exits before
  its next pass.
