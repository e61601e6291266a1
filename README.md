# Albums made of links

This program keeps photo albums up to date for the staff of a tourism board. Each of their photos has a
small text file beside it, with its tags and the dates when it may be used. The staff define albums
such as "beaches that are cleared for print", and the program, which we call the watcher, keeps each
one as a folder of symbolic links to just the photos that belong in it today. It runs on Linux.

It works the other way too. If someone adds a link to an album or removes one, with a file manager or a
shell, the watcher edits that photo's tags to match. If it isn't clear which tags should change, it
puts the album back and leaves a note with the choices. It never deletes a photo.

This page covers [everyday use](#everyday-use) first, then [the limits](#limits), and then
[what's proved](#whats-proved) and [what's only tested](#whats-only-tested).

## Try it

Run `stet build` in this folder, which writes the program to tmp/main. These commands then make a
library with one photo and two albums, and fill the albums:

    mkdir -p /tmp/board/photos
    touch /tmp/board/photos/bay.jpg
    printf 'tags: beach, print\nuntil: 2099-12-31\n' > /tmp/board/photos/bay.jpg.txt
    printf 'Beaches = beach\nBeaches for print = beach and print\n' > /tmp/board/albums.txt
    tmp/main /tmp/board --once
    ls /tmp/board/albums/Beaches                           # bay.jpg

Now take the photo out of Beaches for print. That could mean either of its tags, so after a few seconds
the link is back, and a note gives the two choices:

    rm '/tmp/board/albums/Beaches for print/bay.jpg'
    tmp/main /tmp/board --once
    cat '/tmp/board/albums/Beaches for print.note.txt'

Taking it out of Beaches can only mean one thing, so the tag `beach` goes:

    rm /tmp/board/albums/Beaches/bay.jpg
    tmp/main /tmp/board --once
    head -1 /tmp/board/photos/bay.jpg.txt                  # tags: print

## Everyday use

### Running the watcher

`tmp/main LIBRARY` keeps watching until Ctrl-C or SIGTERM. With `--once`, it brings the albums into step
and exits. It logs each tag edit on standard error. It exits with 2 if it can't start or its library
goes, and `--once` exits with 1 if there are problems.

Changes to an album count once it has **settled**, which means that it has been still for 5 seconds.
You can choose another settling time, as in `--settle 30s`. Changes that are made while the watcher is
stopped count when it next starts.

A **library** is a folder that has these things in it. You write the first two.

| Path | What it has |
|-|-|
| albums.txt | A line for each album, `NAME = DEFINITION`, and at most one that names the clearances |
| photos/ | The photos, in any folders. bay.jpg's tags and dates are in bay.jpg.txt |
| albums/NAME/ | The album's links, and two hidden files of the watcher's |
| albums/NAME.note.txt | Why changes to that album were undone. Delete it once it's read |
| albums/NAME.set-aside/ | Any real files and folders that were put in that album |
| problems.txt | Mistakes in those files, and failures. It goes when they do |
| .clearances | The watcher's record of which tags are clearances, if any are |

### Tagging photos and defining albums

A tag file has a `tags:` line. `from:` and `until:` are optional, and both days count, in local time.

    # Shot by A. Joseph
    tags: beach, web, Trinidad and Tobago
    from: 2027-01-01
    until: 2027-12-31

An album's definition joins tags with `and`, `or`, `not` and parentheses. A tag of several words goes
in double quotes, straight or curly, and not in single ones. A no-break space separates words as a
space does. In both kinds of file, a line that begins with `#` is a comment.

    Tobago online = "Trinidad and Tobago" and (web or social) and not people

**When tags are compared,** case and the six marks `"` `'` `“` `”` `‘` `’` are ignored. Any run of
spaces, tabs or no-break spaces then counts as one space, and as nothing at either end. Any other
punctuation is part of the tag, so `St John’s` is `st johns`, but isn't `St. John's`. A tag with nothing
left of it is a mistake in a definition. In a tag file it matches nothing, and is left alone.

A new link gets its photo's file name, or the lowest free number if another link has that, as in
`bay (2).jpg`.

### Adding and removing links

To add a photo to an album, put a link to it in the album's folder. To take it out, remove its link.
The watcher edits the photo's tags if there's one clear way to do that, and the other albums follow.
Otherwise it undoes your change, and says why in the album's note.

There's **one clear way** when some set of tag changes does the job, and every other set that does
includes it. Adding a photo to `beach and print` is clear, and so is removing one from `beach or reef`.
Removing one from `beach and print` isn't.

Taking a tag off a photo takes off every spelling of it. One that's added is written as the definition
spells it, without the double quotes, and the photo's other tags keep their spelling.

### Moving links

A move from one album to another is granted or undone as a whole, and one that's granted leaves the
photo in the album that it was moved to.

- Putting a link in an album that already has the photo, over the old link or beside it, asks that the
  photo stay there. That's decided together with the photo's other changes. By itself it changes no tag.
- A link that has left one album, while its photo was put in another, has been moved, even if something
  else has taken its name. One that's only overwritten comes back, and changes no tag.
- A move to a hidden name at the top of another album is undone. So is one that's made by linking to
  the photo's link, and removing that before it settles. The new link goes, the old one comes back,
  and its album's note names the photo.

An album holds only links, so a real file or a folder that you put in one is moved to its set-aside
folder. This is what happens to links that you sort into folders:

- A link that's moved into a folder inside its own album hasn't been removed. It comes back, and the
  note names the photo. One that's given a hidden name comes back too.
- A removal is undone whenever a link to that photo is in a folder inside another album, and the note
  of the album that it left names it.
- A link that's moved into a hidden folder, or to somewhere that's in no album, has been removed.

### Deleting and finishing an album

If you delete an album's folder, it comes back and no tag changes. Removing all the links of an album
that had several counts as deleting it.

To **finish** an album for good, take its line out of albums.txt. Once that has settled, its folder,
its note and its set-aside folder all go, along with any `.DS_Store`, `.directory` or `Thumbs.db` in
them. So does a note or set-aside folder that was left earlier, if its album isn't in albums.txt. The
log names each of those two as it goes. All that still holds after a `chmod -R`, or once the library
has been copied or restored.

Any other folder in albums/ is left alone, including an album's that has been renamed, or copied under
another name. Nothing is cleared away while albums.txt is missing, unreadable or has a mistake.

**Any other real file stays,** with the folders that it's in, since it may be the only copy of a photo.
problems.txt names it, and anything else that couldn't be removed. Once you've moved or deleted it,
those folders go too.

### Clearances

A clearance is a tag that stands for a licence. It can have its own dates, and no link can grant it.
Here's an album for a brochure's whole run, and one of what needs renewing:

    mkdir -p /tmp/rights/photos
    touch /tmp/rights/photos/bay.jpg /tmp/rights/photos/reef.jpg
    soon=$(date -d '10 days' +%F)
    printf 'tags: beach, print\nprint until: %s\n' "$soon" > /tmp/rights/photos/bay.jpg.txt
    printf 'tags: beach, print\nprint until: 2099-12-31\n' > /tmp/rights/photos/reef.jpg.txt
    echo 'clearances: print, web, paid social' > /tmp/rights/albums.txt
    echo 'Brochure = beach and print through 2099-09-30' >> /tmp/rights/albums.txt
    echo 'Renew = print and not print for 30 days' >> /tmp/rights/albums.txt
    tmp/main /tmp/rights --once
    ls /tmp/rights/albums/Brochure                         # reef.jpg
    ls /tmp/rights/albums/Renew                            # bay.jpg

    ln -s ../../photos/bay.jpg /tmp/rights/albums/Brochure/
    tmp/main /tmp/rights --once
    cat /tmp/rights/albums/Brochure.note.txt               # it's undone, with the date in the way

A tag file may have lines such as `print from:` and `print until:`, one of each for each clearance, and
both days count. A clearance is **in force** on a day if it's on the `tags:` line, and that day is
within both its dates and the photo's own. A tag file is faulty if it dates a tag that isn't a
clearance, or ends one before it starts. A clearance can't have a colon.

A line that begins with `clearances`, in any case, and then any spaces and `:` or `=`, is never an
album. If it has an `=` anywhere, it's a faulty `clearances:` line.

| In a definition | Matches if print is in force |
|-|-|
| `print` | today |
| `print through 2027-09-30` | today, and every later day up to and including that one |
| `print for 30 days` | today, and the next 30 days. The number is from 0 to 3650, and `day` will do |

These bind more tightly than `not`, and only a tag on the `clearances:` line can look ahead. Elsewhere,
`through`, `for` and `days` are ordinary tags.

Each different clearance term counts as a tag of its own when what's clear is worked out, so removing a
link from `beach and print` still isn't clear. Terms that mean the same days are one term. If the one
clear way would change a clearance term, all the changes to that photo's links are undone, and the note
says what to edit.

While albums.txt is missing, unreadable or has a mistake, every tag that was a clearance stays one.
After a restart, that relies on .clearances, so keep it with the library. The tags on a faulty or second
`clearances:` line count as clearances too, while the mistake lasts.

### Restoring from a backup

An album's **ledger**, .ledger, is its hidden record of the links that the watcher left there. If that
has come from elsewhere, or has been put back from an earlier copy, the album is restored to match the
tag files, and no tag changes. It gets a note if any link had to change.

## Limits

These are the cases in which the watcher may not do what you meant. If it has made an edit that you
didn't want, the log says what that was, and you can put it right in the tag file.

### Writing albums.txt and tag files

- **A comment or a date at the end of a line becomes part of a tag, with no warning.** A photo with
  `tags: beach, people # two kids` goes into `beach and not people`, and one with
  `tags: beach, until: 2020-01-01` doesn't expire. With `clearances: print, web # licences`, a link can
  grant `web`. Put each comment and date on a line of its own. A zero-width space is part of a tag too,
  so retype a pasted tag that doesn't match.
- **An empty albums.txt finishes every album.** So a save that fails and leaves it empty for the
  settling time deletes all the notes, and the links in every set-aside folder. Keep a copy of the
  file. Putting it back fills the albums again, though it doesn't bring those back.
- **A link can grant a clearance if .clearances is deleted while the watcher is stopped, and the
  `clearances:` line is misspelled.** Include hidden files when you copy a library, and mend what
  problems.txt names before you change links.

### Adding and removing links

- **Two ways of emptying an album take tags off.** One is removing its only link, as `rm ALBUM/*` does
  if it has just one. The other is a deletion that stalls for longer than the settling time, which
  counts as removing the links that it has reached. To be safe, move the album's folder out of albums/
  and delete it there. On a slow disk, choose a longer `--settle`.
- **A link that has yet to settle wins over a later edit of the tag file.** If you add a photo to
  `beach and not people` and then tag it `people`, the watcher takes `people` off. Let your changes to
  links settle before you edit those photos' tags. With `--once`, that means running it in between.
- **A removal is forgotten, with no note, if its photo is moved before it settles.** With `--once`,
  that's any time between two runs. The link comes back, so remove it again.
- **While an album can't be written, a removal from it counts over and over.** If you remove a link and
  write-protect the folder before that settles, the tag is taken off each time that you write it back.
  If the removal was refused, adding that photo to another album is refused with it. problems.txt only
  says that access to one of the watcher's files is denied. Make the album writable, and let it settle.
- **Very long definitions are slow, and even a clear change may be undone as "too intricate".** The
  watcher gives each photo a second. If two albums share 16 pairs such as `(island1 and theme1) or …`,
  moving 200 links between them takes about 18 seconds. With 20 pairs it takes over three minutes, and
  every move is undone. Edit the tag files instead, or use one tag in place of the shared part.
- **Deleting a selection after the watcher has added a link counts as removing those links,** even if
  they were the whole album when they were selected. To keep the tags, delete the album's folder.
- **Removing all but the links that the watcher is just making counts as deleting the album,** so they
  come back. Remove them again once they have.
- **A folder in an album that can't be read undoes removals in every album,** until it has been set
  aside. Make it readable or move it out, and remove the links again.

### Moving links

- **A move loses the photo's tag if what arrives isn't a link in an album,** and no note says so. That
  happens if you copy the photo itself across and then delete its link. It also happens if you move the
  link into a new folder in albums/, and that settles before the folder has a line in albums.txt. Move
  the link itself, and let the watcher make a new album before you move links into it.
- **A move that has yet to settle goes to whichever photo has the path by then.** If you move
  IMG_1.jpg's link, file that photo away and import a new IMG_1.jpg, the new one gets the tag. Let
  moves settle before you rearrange photos/.
- **A move counts only as an addition if the album that it left is emptied, redefined or finished, or
  has no ledger that counts.** So does one whose photo may still have a link in that album, in a folder
  or under a hidden name. Take the old tag off in the tag file.
- **A link that's moved into an album that can't be read at all has been removed.** Mend any album
  that problems.txt names before you move links into it.
- **Half of a move isn't seen if the watcher is making or taking out that photo's link in that album
  just then,** or was doing so when it was killed or the disk failed. After a crash, run the watcher
  before you move links.

### Finishing an album

- **Any real file keeps a finished album's folders from going,** even one that a file manager left, if
  it isn't one of the three that are named above. `._.DS_Store` keeps the album's folder, and
  `desktop.ini` keeps its set-aside folder. Move or delete the files that problems.txt names.
- **So do the watcher's own files, if one album's folder was moved into another.** That's set aside,
  and when the other album is finished, problems.txt says that the .ledger and .stamp in there may be
  photos. They aren't, so delete them.

### Copying and restoring

- **An album that's begun with `cp -rs` of another isn't kept up to date,** since its .ledger is a
  link. It keeps the other album's photos, and problems.txt names that link. Delete it.
- **Restoring links without their ledger counts as adding and removing them by hand.** Restore .ledger
  along with them. Stop the watcher first if that could take longer than the settling time, or if it
  may be updating that album.
- **Some earlier ledgers can't be told from the latest,** so the differences count as changes by hand.
  That's so if the copy was taken between two updates of the album that came within one tick of the
  disk's clock, which is a few milliseconds on most disks. It's also so if the album was last updated
  by a version of the program that didn't detect restores. If in doubt, delete the restored .ledger
  before the watcher runs, and the album will be made to match the tag files.

## What's proved

The watcher works in **passes**. Each one reads the library, edits tags, and carries out a **plan** of
the links to make and take out in each album. Under each promise below is the part that Stet's
compiler proves for every input, and then any part that's only tested.

The proofs start from what a pass has read, and end at what it asks the system to do. So they don't
cover which day it is, or finding the mistakes in albums.txt, including that it's missing or
unreadable.

- **An album gets just the photos that belong in it.** The photos chosen for an album are exactly those
  that match its definition and are within their dates. A clearance term matches exactly when the
  clearance is in force on each of its days. The plan leaves one link to each chosen photo, and takes
  out everything else that it saw there, unless that's hidden. It may skip a photo that has just gone,
  or put off a new link while changes by hand are undecided.

  *Only the tests check* that such a link is made later, which date `for 30 days` ends on, and that a
  pass updates every settled album, by the right definition.
- **The watcher doesn't remove a photo.** The program removes only links that it has just checked,
  empty folders, and files that are named as its own, as notes or as a file manager's. It only moves
  things within albums/, even to clear an album away. It only writes over its own files, its notes, and
  the tag file of a photo whose links were changed. All of that goes by their paths.

  *Only the tests check* that clearing away doesn't leave a real file under a hidden name.
- **The watcher's own changes to links don't change tags.** No plan changes a link until the ledger
  marks it as changing. With that ledger, or the one that's saved afterward, no part of the change can
  be taken for a person's, as long as the watcher knows its own links when it sees them again. Nor is a
  link changed until the album's .stamp, which its ledger has to match, has been made afresh.

  *Only the tests check* that it does know its own links, and that an earlier ledger doesn't match the
  new stamp. They also check that a ledger reads back after a crash or a power cut, that moving a photo
  or clearing an album away changes no tags, and that a link is spared if it's moved over something
  that the watcher is taking out.
- **Deleting an album doesn't change tags.** An album leads to no tag edit if its ledger is gone, or if
  it had several links and all are gone, from its folders too. A change by hand only leads to an edit
  once its album has looked the same for the whole settling time. So **a deletion that stalls for
  longer than that counts as removing links by hand.**

  *Only the tests check* how that time is set and measured, that an album keeps looking different
  while it's being deleted, and that a link which the watcher makes meanwhile is overlooked.
- **Only changes by hand lead to tag edits.** Those are exactly the links that have been added, put in
  again, removed or overwritten since the ledger was saved, and nothing else leads to a tag edit. An
  album has none while it's deleted, redefined or without a ledger that the watcher accepts. A link
  doesn't count if it was hidden, may be in a folder, or was being changed by the watcher.

  The changes to one photo that count in one pass are decided together, so an edit leaves it matching
  each album that it was put in. A link that's put in again leads to no edit by itself. One that's
  overwritten is part of the decision just when the photo has been put in an album.

  **It isn't proved that both halves of a move count in the same pass,** and so that a move is granted
  or undone as a whole.

  *Only the tests check* which photo a link stands for, how it's told from its twin, which ledgers are
  accepted, and that a move to a hidden name or by a link to a link is undone. They also check that
  each change goes on to be decided, and is undone with a note if it's refused.
- **The watcher doesn't guess which tags to change.** A photo's tags are only edited if there's one
  clear way to grant all that was asked. If there is one, it's chosen, as long as the photo is within
  its dates, no clearance term would change, and the search for it finishes. The edit is then saved, or
  else refused.

  *Only the tests check* that a search is stopped after a second's work on one photo, and no sooner.
  **The change is then undone, even if it was clear.**
- **An edit changes only the tags.** Every line of a tag file but its `tags:` line stays the same, byte
  for byte, so no date is ever changed.
- **Sorting links into folders doesn't change tags.** A photo never counts as removed from an album if
  a link to it was found there, at the top or in a folder. It only counts as added for a link at the
  top. No removal leads to an edit if the pass found a link to that photo in a folder in any album, or
  in its record of the folders that were set aside.

  *Only the tests check* how those links are found, what that record holds, and that the link comes
  back with a note.
- **Links keep their names, and are only numbered if they have to be.** No two links in a plan have one
  name, provided that the system never lists a name twice in a folder. A link that's there keeps its
  name. One that's put back gets its old name, unless another link that had that name keeps it. Any
  other gets its photo's file name, unless another link in the plan has it.

  *Only the tests check* which number a link gets, and that the plain name is still in use once
  everything has settled.
- **No link grants or ends a clearance.** No tag edit adds or removes a clearance that the pass knows
  of, or changes the days on which it's in force. A pass knows of each one that it read from
  albums.txt. If it found a mistake there, it also knows of each one that the pass before did.

  *Only the tests check* that they're still known after a restart.
- **An album that's in albums.txt isn't cleared away.** A pass only starts to clear away an album's
  folder, note or set-aside folder if it has just found no mistake in albums.txt, and no album of
  exactly that name. Clearing a note away removes just that album's note.

  *Only the tests check* that nothing else removes a note or what's been set aside, and that an album
  keeps them on a disk that ignores case. They also check that clearing waits for the settling time,
  stays inside its folder, removes everything or names it in problems.txt, and is finished after a
  crash.

## What's checked as it runs

Before each tag edit is saved, the new text is read back. Unless it has exactly the decided tags and
the same dates, the change is undone with a note. The proof about clearances relies on that. That the
check comes before every save is proved. That a fair edit passes it is only tested, and so is that the
other tags keep their spelling.

Before each pass, the watcher checks that the library's path still leads to the folder that it opened,
and exits if it doesn't, as when a folder above has been moved.

## What's only tested

Nothing is proved about reading definitions and tag files, which spellings are one tag, the notes' words
or when passes are made. Nor is the rest of the work with the system, such as listing a folder and
making the links in a plan. That a clearance starting or lapsing changes no tag file is also only
tested, beyond what's proved of all the watcher's own changes.

The tests compare the running watcher with a model, kill it, cut the power and fail the disk as it
works. They also delete or empty albums, move photos and move or remove links before each of its file
operations. The scripts in test/ use a real disk, with up to 30,000 photos, and folders that are 3,000
deep.

Each pass reads the whole library, which took 2 to 3 seconds for 100,000 photos and 200,000 links.

## Changing the program

`stet prove --thorough` checks the proofs, and `stet test --thorough --scripts` runs all the tests.
NOTES.md has the rules that must always hold, and the finer rules that this page leaves out.

Start with src/keeper.stet, which runs a pass and names the module for each step. src/layout.stet maps
every file in a library. src/moves.stet says why a move waits or is undone, and src/ledger_files.stet
says why a crash is safe. The tests' helpers and sample libraries are in src/testing/.
