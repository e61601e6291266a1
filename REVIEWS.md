# Reviews

## 2027-01-08, of bffd2e7

I tried the built program on a real disk, both watching and with `--once`:

- Finishing albums that had file managers' files, real files, pipes, links that lead out, a tree 3,000
  deep, and names that are very long or aren't UTF-8. Also time zones, and linked paths to the library.
- 3,000 random rounds of changing links and ending or redefining albums, against a model of my own.
  All agreed.
- A kill at each of 118 system calls, while an album was being cleared away or made again. The next
  run always finished the job, and no tag changed.
- 30,000 photos, with thousands of changes by hand and 4,000 leftovers. No run took over 6 seconds.

I ran as root, so I didn't try refused permissions. Nor did I try a disk that ignores case.

### Bugs, worst first

**1. A refused move loses a tag if its album's line is out for a moment.** bay.jpg and cove.jpg have
`tags: beach, summer`. It's watching, with the usual settling time of 5 seconds, and this has settled:

    clearances: print
    Print = print
    Summer = summer

Then, in the library:

    mv albums/Summer/bay.jpg albums/Print/
    sleep 3; echo '# campaigns' >> albums.txt
    sleep 3; sed -i '/^Summer =/d' albums.txt
    sleep 1; echo 'Summer = summer' >> albums.txt

- *Right:* bay.jpg keeps its tags and is back in Summer. The move needs a clearance, and "a move from
  one album to another is granted or undone as a whole". The limit for redefined albums doesn't excuse
  it, since by that the link would count "only as an addition".
- *Seen:* the addition to Print is undone, and then the removal from Summer is granted. bay.jpg has
  `tags: beach` and is in neither album. Summer has no note, and Print's says that the addition was
  undone. It also happens if the line is out from 3 to 6.5 seconds after the move, and a photo or
  albums.txt is saved at 5.5.

**2. A clear move of 200 links takes over three minutes, and is then refused.** Let X be the 20 pairs
`(island1 and theme1) or … or (island20 and theme20)`, which is far below the limit of 1,000 words.
The albums are `Draft = (X) and draft` and `Final = (X) and final`, and 201 photos have
`tags: island1, theme1, draft`. Move 200 of the links from Draft to Final, and run `--once`.

- *Right:* within seconds, each has `tags: island1, theme1, final`, which is the one clear way.
- *Seen:* it takes 201 seconds, and undoes every move as "too intricate to work out". README.md allows
  a search to be stopped after a second, but these are just two stages of one campaign. With 16 pairs
  the answer is right and takes 18 seconds, and with 12 it takes 1.2.

**3. After a `chmod -R` or a backup by hard links, a finished album's folder never goes.** The photos
are as in bug 1, and `Beaches = beach` and `Summer = summer` have settled. Run `chmod -R g+w .` in the
library, take out Summer's line, and run `--once`. Or, while it's watching, copy the library with
`cp -al`, and take the line out a few seconds later.

- *Right:* albums/Summer goes, as the ticket says. NOTES.md spares a folder that has no ledger, but
  this one has its own, unedited.
- *Seen:* it stays with both links, and keeps bay.jpg after that has expired. problems.txt says that it
  "isn't an album". If the album had no links, the folder stays, nothing is reported, and `--once`
  exits with 0.
- *Likewise:* while it's watching, change the line to `Summer = summer and`, then run the `chmod`, and
  then give bay.jpg `until: 2020-01-01`. Summer should keep its last definition and drop bay.jpg, as it
  does without the `chmod`. It keeps the expired photo, and a link that's moved into it from Beaches
  loses `beach`.

**4. The watcher's own files keep a set-aside folder from going.** In that same library, run
`mv albums/Beaches albums/Summer/`, as a slip of the mouse would, and let it settle. Then take out
Summer's line.

- *Right:* Summer.set-aside goes. It has only links and the watcher's two hidden files, so the reason
  for sparing real files doesn't apply.
- *Seen:* it stays, and `--once` exits with 1. problems.txt says that Summer.set-aside/Beaches/.ledger
  and .stamp each "may be the only copy of a photo".

### For the owner to decide

I saw each of these. They follow the rules as written, but could hurt.

- **Real files keep a finished album from going,** which is the open question in NOTES.md. That
  includes other files that file managers leave. `._.DS_Store` keeps the album's folder, and
  `desktop.ini` keeps its set-aside folder.
- **A comment or a date at the end of a line becomes part of a tag, with no warning.** With
  `clearances: print, web # licences`, a link grants `web`. A photo with `tags: beach, people # two kids`
  goes into `beach and not people`, and so does one with a zero-width space after `people`. One with
  `tags: beach, until: 2020-01-01` doesn't expire.
- **An empty albums.txt finishes every album.** So a save that fails and leaves it empty now deletes
  all the notes, and the links in every set-aside folder.
- **A removal is forgotten, with no note, if its photo is moved before it settles.** The link comes
  back. With `--once`, that's any time between two runs.
- **If .clearances is deleted while the watcher is stopped, and the `clearances:` line is misspelled,**
  a link can grant `print`. A copy of the library that leaves out hidden files would lose that file.
- **Two ways of emptying an album take tags off:** `rm albums/Summer/*` when it has just one link, and
  a deletion that stalls for longer than the settling time. Both follow rules that you've settled.

## 2027-01-08, a second review, of a648686

The code is the same as in the review above, so its four bugs still stand. I tried the built program
where that review didn't, and these went right:

- A full or failing disk, or no free handles, at each of 367 system calls, during one move that's
  granted and one that's refused. No move was split, and the next run put the albums right.
- Four people making 600 changes to links and tag files at once, each to different photos.
- Photos whose names have line breaks, aren't UTF-8 or are as long as they can be. Links that loop, or
  that reach a photo by way of a link outside the library. Tag files that are hard-linked, pipes or
  someone else's. An edit kept the file's owner, mode and attributes.
- Midnight passing, and photos/ being replaced, while it's watching. A log that's closed or full.
- 1,000 albums with 200,000 links, and 20,000 photos of one name. No run took over 6 seconds.

I also tried folders that can't be read or written, as root with its capabilities dropped, which found
bug 4. I didn't try a second user, nor a disk that ignores case.

### Bugs, worst first

**1. Moving a link into an album that already has the photo can take the photo out of both.** bay.jpg
and cove.jpg have `tags: beach, print`, and README.md's first two albums have settled:

    Beaches = beach
    Beaches for print = beach and print

Run `mv albums/Beaches/bay.jpg 'albums/Beaches for print/'`, and let it settle. Or move it in as
`bay (copy).jpg`, as a file manager's "keep both" does.

- *Right:* bay.jpg keeps its tags and is back in Beaches, with a note. No tags can put it in the one
  album and not the other, and a move "is granted or undone as a whole". That's what happens to a photo
  that the second album didn't have yet.
- *Seen:* only the removal counts. bay.jpg has `tags: print`, and is gone even from the album that it
  was moved to. There's no note and no problems.txt.

**2. A move is only half granted if another photo of the same name follows it.** a/IMG_1.jpg has
`tags: draft`, b/IMG_1.jpg has `tags: inbox`, and cove.jpg has both tags. `Inbox = inbox`,
`Draft = draft` and `Final = final` have settled. Then, within the settling time or between two runs of
`--once`:

    mv albums/Draft/IMG_1.jpg albums/Final/
    mv albums/Inbox/IMG_1.jpg albums/Draft/

- *Right:* a/IMG_1.jpg has `tags: final`. If its link has to count as overwritten, then the whole move
  is undone, and it has `tags: draft`. No album was emptied or redefined, so that limit doesn't apply.
- *Seen:* it has `tags: draft, final`, and is in both albums. Draft's note says that its link "was
  overwritten" and that "its tags weren't changed", and neither is so.

**3. Going back to an earlier copy of the library turns the watcher's own link into a tag edit.**
bay.jpg and cove.jpg have `tags: beach`, town.jpg has `tags: town`, and `Beaches = beach` has settled.
Commit the whole library with git. Add `beach` to town.jpg's tag file by mistake, and let the watcher
make its link. Then take the mistake back, with `git restore .` between two runs of `--once`, or with
`git stash` while it's watching.

- *Right:* town.jpg has `tags: town`, and its link goes. Nobody touched a link, and SPEC.md says that
  the watcher's own link changes never alter tags. NOTES.md says that changes are undone if the album's
  hidden files were copied from elsewhere, and unpacking a tar backup over the library does work so.
- *Seen:* the log says that town.jpg "was added to Beaches", and `beach` is written back into its tag
  file. There's no note.
- *Likewise,* a tag can be lost. Save a copy of Beaches/.ledger, and let bay.jpg expire and leave the
  album. Take its `until:` line out again, and copy the ledger back, as restoring just the changed
  files would. bay.jpg loses `beach`.

**4. While an album can't be written, one removal keeps undoing later edits of the tag file.** bay.jpg
and cove.jpg have `tags: beach`, and `Beaches = beach` has settled. It's watching, without root's
powers (`setpriv --bounding-set=-all --inh-caps=-all tmp/main LIBRARY`). Trim the album and lock it:

    rm albums/Beaches/bay.jpg; chmod a-w albums/Beaches

That settles, and bay.jpg rightly loses `beach`. Later, write `tags: beach, sunset` in its tag file.

- *Right:* the file stays as it was written. The removal was granted already, and no link has changed
  since.
- *Seen:* within a second it has `tags: sunset`, and the same happens each time that it's written.
  There's no note. problems.txt has only `albums/.ledger-draft: access is denied`, which names neither
  the album nor the photo.
- *Likewise,* if the removal was refused as unclear, a later clear addition of that photo to another
  album is refused along with it.

### For the owner to decide

I saw each of these. They follow the rules as written, but could hurt.

- **An `=` on the clearances line turns the clearances off, with no warning.** `clearances = print` is
  read as an album, and so is `clearances: print, web, OOH = billboards`. A link then grants `print`,
  and `--once` exits with 0.
- **A waiting link wins over a later edit of the tag file.** Add a photo to `beach and not people`, and
  then tag it `people` before that settles. The watcher takes `people` off. With `--once`, that's any
  time between two runs.
- **A waiting move goes to whichever photo has the path by then.** Move IMG_1.jpg's link from Draft to
  Final, file the photo away in photos/old, and import a new draft IMG_1.jpg. The new one gets `final`.
- **A move loses the photo's tag if what arrives isn't a link in an album.** That's so if the photo
  itself is copied across and its link is then deleted. It's also so if the link is moved into a new
  folder in albums/, and that settles before the folder's line is added to albums.txt. The photo ends
  up in neither album, and no note mentions the lost tag.
- **An album that's begun with `cp -rs` of another is never kept up to date,** since its .ledger is a
  link. It keeps the other album's photos, though problems.txt does name that file.
