# Reviews

## 2027-01-08, of bffd2e7

I tried the built program on a real disk, both watching and with `--once`:

- Finishing albums that had file managers' files, real files, pipes, links that lead out, a tree 3,000
  deep, and names that are very long or aren't UTF-8. Also time zones, and linked paths to the library.
- 3,000 random rounds of changing links and ending or redefining albums, against a model of my own.
  All agreed.
- A kill at each of 118 system calls, while an album was being cleared away or made again. The next
  run always finished the job, and no tag changed.
- 30,000 photos, with thousands of changes by hand and 4,000 leftovers. No run took over 6 seconds.

I ran as root, so I didn't try refused permissions. Nor did I try a disk that ignores case.

### Bugs, worst first

**1. A refused move loses a tag if its album's line is out for a moment.** bay.jpg and cove.jpg have
`tags: beach, summer`. It's watching, with the usual settling time of 5 seconds, and this has settled:

    clearances: print
    Print = print
    Summer = summer

Then, in the library:

    mv albums/Summer/bay.jpg albums/Print/
    sleep 3; echo '# campaigns' >> albums.txt
    sleep 3; sed -i '/^Summer =/d' albums.txt
    sleep 1; echo 'Summer = summer' >> albums.txt

- *Right:* bay.jpg keeps its tags and is back in Summer. The move needs a clearance, and "a move from
  one album to another is granted or undone as a whole". The limit for redefined albums doesn't excuse
  it, since by that the link would count "only as an addition".
- *Seen:* the addition to Print is undone, and then the removal from Summer is granted. bay.jpg has
  `tags: beach` and is in neither album. Summer has no note, and Print's says that the addition was
  undone. It also happens if the line is out from 3 to 6.5 seconds after the move, and a photo or
  albums.txt is saved at 5.5.

**2. A clear move of 200 links takes over three minutes, and is then refused.** Let X be the 20 pairs
`(island1 and theme1) or … or (island20 and theme20)`, which is far below the limit of 1,000 words.
The albums are `Draft = (X) and draft` and `Final = (X) and final`, and 201 photos have
`tags: island1, theme1, draft`. Move 200 of the links from Draft to Final, and run `--once`.

- *Right:* within seconds, each has `tags: island1, theme1, final`, which is the one clear way.
- *Seen:* it takes 201 seconds, and undoes every move as "too intricate to work out". README.md allows
  a search to be stopped after a second, but these are just two stages of one campaign. With 16 pairs
  the answer is right and takes 18 seconds, and with 12 it takes 1.2.

**3. After a `chmod -R` or a backup by hard links, a finished album's folder never goes.** The photos
are as in bug 1, and `Beaches = beach` and `Summer = summer` have settled. Run `chmod -R g+w .` in the
library, take out Summer's line, and run `--once`. Or, while it's watching, copy the library with
`cp -al`, and take the line out a few seconds later.

- *Right:* albums/Summer goes, as the ticket says. NOTES.md spares a folder that has no ledger, but
  this one has its own, unedited.
- *Seen:* it stays with both links, and keeps bay.jpg after that has expired. problems.txt says that it
  "isn't an album". If the album had no links, the folder stays, nothing is reported, and `--once`
  exits with 0.
- *Likewise:* while it's watching, change the line to `Summer = summer and`, then run the `chmod`, and
  then give bay.jpg `until: 2020-01-01`. Summer should keep its last definition and drop bay.jpg, as it
  does without the `chmod`. It keeps the expired photo, and a link that's moved into it from Beaches
  loses `beach`.

**4. The watcher's own files keep a set-aside folder from going.** In that same library, run
`mv albums/Beaches albums/Summer/`, as a slip of the mouse would, and let it settle. Then take out
Summer's line.

- *Right:* Summer.set-aside goes. It has only links and the watcher's two hidden files, so the reason
  for sparing real files doesn't apply.
- *Seen:* it stays, and `--once` exits with 1. problems.txt says that Summer.set-aside/Beaches/.ledger
  and .stamp each "may be the only copy of a photo".

### For the owner to decide

I saw each of these. They follow the rules as written, but could hurt.

- **Real files keep a finished album from going,** which is the open question in NOTES.md. That
  includes other files that file managers leave. `._.DS_Store` keeps the album's folder, and
  `desktop.ini` keeps its set-aside folder.
- **A comment or a date at the end of a line becomes part of a tag, with no warning.** With
  `clearances: print, web # licences`, a link grants `web`. A photo with `tags: beach, people # two kids`
  goes into `beach and not people`, and so does one with a zero-width space after `people`. One with
  `tags: beach, until: 2020-01-01` doesn't expire.
- **An empty albums.txt finishes every album.** So a save that fails and leaves it empty now deletes
  all the notes, and the links in every set-aside folder.
- **A removal is forgotten, with no note, if its photo is moved before it settles.** The link comes
  back. With `--once`, that's any time between two runs.
- **If .clearances is deleted while the watcher is stopped, and the `clearances:` line is misspelled,**
  a link can grant `print`. A copy of the library that leaves out hidden files would lose that file.
- **Two ways of emptying an album take tags off:** `rm albums/Summer/*` when it has just one link, and
  a deletion that stalls for longer than the settling time. Both follow rules that you've settled.
