# Albums made of links

A watcher for Linux that keeps folders of symbolic links in step with photo tags and usage dates, and
turns links that people add or remove back into tag edits.

## Try it

Build it with `stet build`, which writes tmp/main. Then:

    mkdir -p /tmp/board/photos
    touch /tmp/board/photos/bay.jpg
    printf 'tags: beach, print\nuntil: 2099-12-31\n' > /tmp/board/photos/bay.jpg.txt
    printf 'Beaches = beach\nBeaches for print = beach and print\n' > /tmp/board/albums.txt
    tmp/main /tmp/board --once

    rm '/tmp/board/albums/Beaches for print/bay.jpg'       # which tag should go? It isn't clear
    tmp/main /tmp/board --once
    cat '/tmp/board/albums/Beaches for print.note.txt'     # so the link is back, with the choices

    rm /tmp/board/albums/Beaches/bay.jpg                   # this is clear
    tmp/main /tmp/board --once
    cat /tmp/board/photos/bay.jpg.txt                      # tags: print

Without `--once` it keeps watching until Ctrl-C or SIGTERM. Changes to an album count once it has been
still for 5 seconds, or for the time in `--settle 30s`. It logs each tag edit on standard error. It
exits with 2 if it can't start or its library goes, and `--once` exits with 1 if there are problems.

## A library

| Path | What it has |
|-|-|
| albums.txt | A line for each album, `NAME = DEFINITION`, and at most one that names the clearances |
| photos/ | The photos, in any folders. bay.jpg's tags and dates are in bay.jpg.txt |
| albums/NAME/ | The album's links, and two hidden files of the watcher's |
| albums/NAME.note.txt | Why changes to that album were undone. Delete it once it's read |
| albums/NAME.set-aside/ | Any real files and folders that were put in that album |
| problems.txt | Mistakes in those files, and failures. It goes when they do |
| .clearances | The watcher's record of which tags are clearances, if any are |

A definition joins tags with `and`, `or`, `not` and parentheses. A tag of several words goes in
double quotes, straight or curly, and not in single ones. A no-break space separates words as a space
does. In both kinds of file, a line that begins with `#` is a comment.

    Tobago online = "Trinidad and Tobago" and (web or social) and not people

A tag file has a `tags:` line. `from:` and `until:` are optional, and both days count, in local time.

    # Shot by A. Joseph
    tags: beach, web, Trinidad and Tobago
    from: 2027-01-01
    until: 2027-12-31

**When tags are compared,** case and the six marks `"` `'` `“` `”` `‘` `’` are ignored. Any run of
spaces, tabs or no-break spaces then counts as one space, and as nothing at either end. Any other
punctuation is part of the tag, so `St John’s` is `st johns`, but isn't `St. John's`. A tag with nothing
left of it is a mistake in a definition. In a tag file it matches nothing, and is left alone.

Taking a tag off a photo takes off every spelling of it. One that's added is written as the definition
spells it, without the double quotes, and the photo's other tags keep their spelling.

There's **one clear way** when some set of tag changes does the job, and every other set that does
includes it. Adding a photo to `beach and print` is clear, and so is removing one from `beach or reef`.
Removing one from `beach and print` isn't.

A move from one album to another is granted or undone as a whole, and one that's granted leaves the
photo in the album that it was moved to.

- Putting a link in an album that already has the photo, over the old link or beside it, asks that the
  photo stay there. That's decided together with the photo's other changes. By itself it changes no tag.
- A link that has left one album, while its photo was put in another, has been moved, even if something
  else has taken its name. One that's only overwritten comes back, and changes no tag.
- A move to a hidden name at the top of another album is undone. So is one that's made by linking to
  the photo's link, and removing that before it settles. The stray link goes, the old one comes back,
  and its album's note names the photo.

There are limits to that:

- Links that are moved out of an album which is emptied, redefined or finished, or has no ledger that
  counts, count only as additions where they arrive. So does one whose photo may still have a link in
  the album that it left, in a folder or under a hidden name.
- Half of a move isn't seen if the watcher is making or taking out that photo's link in that album just
  then, or was doing so when it was killed or the disk failed.

Removing all the links of an album that had several counts as deleting it, so they come back and no tag
changes. That has two limits:

- Deleting a selection after the watcher has added a link counts as removing those links, even if they
  were the whole album when they were selected.
- Removing all but the links that a pass is just making counts as deleting the album.

A link that's moved into a folder inside its own album hasn't been removed. It comes back, the folder
is set aside, and the note names the photo. One that's given a hidden name comes back too. A removal is
also undone whenever a link to that photo is in a folder inside another album, and the note of the
album that it left names it. A link that's moved into a hidden folder, or to somewhere that's in no
album, has been removed. There are two more limits:

- A folder in an album that can't be read undoes removals in every album, until it has been set aside.
- A link that's moved into an album that can't be read at all has been removed.

A new link gets its photo's file name, or the lowest free number if another link has that, as in
`bay (2).jpg`. NOTES.md has the finer rules.

## Restoring from a backup

An album's **ledger**, .ledger, is its hidden record of the links that the watcher left there. If that
has come from elsewhere, or has been put back from an earlier copy, the album is restored to match the
tag files, and no tag changes. It gets a note if any link had to change.

Some restores can't be told from changes by hand, and count as those:

- Links are put back or taken away, and the album keeps its latest ledger. So restore .ledger along
  with them, and stop the watcher first if that could take longer than the settling time, or if it may
  be updating that album.
- The copy was taken between two updates of the album that came within one tick of the disk's clock.
  That's a few milliseconds on most disks.
- The album was last updated by a version of the program that didn't detect restores.

## Finishing an album

Take its line out of albums.txt. Once that has settled, its folder, its note and its set-aside folder
all go, along with any `.DS_Store`, `.directory` or `Thumbs.db` in them. So does a note or set-aside
folder that was left earlier, if its album isn't in albums.txt. The log names each of those two as it
goes. All that still holds after a `chmod -R`, or once the library has been copied or restored.

Any other folder in albums/ is left alone, including an album's that has been renamed, or copied under
another name. Nothing is cleared away while albums.txt is missing, unreadable or has a mistake.

**Any other real file stays,** with the folders that it's in, since it may be the only copy of a photo.
problems.txt names it, and anything else that couldn't be removed. Once you've moved or deleted it,
those folders go too.

## Clearances

A clearance is a tag that stands for a licence. It can have its own dates, and no link can grant it.
Here's an album for a brochure's whole run, and one of what needs renewing:

    mkdir -p /tmp/rights/photos
    touch /tmp/rights/photos/bay.jpg /tmp/rights/photos/reef.jpg
    soon=$(date -d '10 days' +%F)
    printf 'tags: beach, print\nprint until: %s\n' "$soon" > /tmp/rights/photos/bay.jpg.txt
    printf 'tags: beach, print\nprint until: 2099-12-31\n' > /tmp/rights/photos/reef.jpg.txt
    echo 'clearances: print, web, paid social' > /tmp/rights/albums.txt
    echo 'Brochure = beach and print through 2099-09-30' >> /tmp/rights/albums.txt
    echo 'Renew = print and not print for 30 days' >> /tmp/rights/albums.txt
    tmp/main /tmp/rights --once
    ls /tmp/rights/albums/Brochure                         # reef.jpg
    ls /tmp/rights/albums/Renew                            # bay.jpg

    ln -s ../../photos/bay.jpg /tmp/rights/albums/Brochure/
    tmp/main /tmp/rights --once
    cat /tmp/rights/albums/Brochure.note.txt               # it's undone, with the date in the way

A tag file may have lines such as `print from:` and `print until:`, one of each for each clearance, and
both days count. A clearance is **in force** on a day if it's on the `tags:` line, and that day is
within both its dates and the photo's own. A tag file is faulty if it dates a tag that isn't a
clearance, or ends one before it starts. A clearance can't have a colon.

A line that begins with `clearances`, in any case, and then any spaces and `:` or `=`, is never an
album. If it has an `=` anywhere, it's a faulty `clearances:` line.

| In a definition | Matches if print is in force |
|-|-|
| `print` | today |
| `print through 2027-09-30` | today, and every later day up to and including that one |
| `print for 30 days` | today, and the next 30 days. The number is from 0 to 3650, and `day` will do |

These bind more tightly than `not`, and only a tag on the `clearances:` line can look ahead. Elsewhere,
`through`, `for` and `days` are ordinary tags.

Each different clearance term counts as a tag of its own when what's clear is worked out, so removing a
link from `beach and print` still isn't clear. Terms that mean the same days are one term. If the one
clear way would change a clearance term, all the changes to that photo's links are undone, and the note
says what to edit.

While albums.txt is missing, unreadable or has a mistake, every tag that was a clearance stays one.
After a restart, that relies on .clearances, so keep it with the library. The tags on a faulty or second
`clearances:` line count as clearances too, while the mistake lasts.

## What's proved

The watcher works in **passes**. Each one reads the library, edits tags, and carries out a **plan** of
the links to make and take out in each album. The numbers below are those of the rules in NOTES.md.

The proofs start from what a pass has read, and end at what it asks the system to do. So they don't
cover which day it is, or finding the mistakes in albums.txt, including that it's missing or
unreadable. REVIEWS.md has the bugs that reviews have found outside the proofs, mended or not.

- **Albums (1).** The photos chosen for an album are exactly those that match its definition and are
  within their dates. A clearance term matches exactly when the clearance is in force on each of its
  days. The plan leaves one link to each chosen photo, and takes out everything else that it saw there.
  It may skip a photo that has just gone, or put off a new link while changes by hand are undecided.

  *Only tested:* that such a link is made later, which date `for 30 days` ends on, and that a pass
  updates every settled album, by the right definition.
- **Photos (2, 19).** The program removes only links that it has just checked, empty folders, and files
  that are named as its own, as notes or as a file manager's. It only moves things within albums/, even
  to clear an album away. It only writes over its own files, its notes, and the tag file of a photo
  whose links were changed. All of that goes by their paths.

  *Only tested:* that clearing away doesn't leave a real file under a hidden name.
- **Its own changes (3, 9).** No plan changes a link until the ledger marks it as changing. With that
  ledger, or the one that's saved afterward, no part of the change can be taken for a person's, as long
  as the watcher knows its own links when it sees them again. Nor is a link changed until the album's
  .stamp, which its ledger has to match, has been made afresh.

  *Only tested:* that it does know its own links, and that an earlier ledger doesn't match the new
  stamp. Also that a ledger reads back after a crash or a power cut, that moving a photo or clearing an
  album away changes no tags, and that a link is spared if it's moved over something that the watcher
  is taking out.
- **Deleting an album (4).** An album leads to no tag edit if its ledger is gone, or if it had several
  links and all are gone, from its folders too. A change by hand only leads to an edit once its album
  has looked the same for the whole settling time. So **a deletion that stalls for longer than that
  counts as removing links by hand.**

  *Only tested:* how that time is set and measured, that an album keeps looking different while it's
  being deleted, and that a link which the watcher makes meanwhile is overlooked.
- **Changes by hand (5, part of 20).** These are exactly the links that have been added, put in again,
  removed or overwritten since the ledger was saved, and nothing else leads to a tag edit. An album has
  none while it's deleted, redefined or without a ledger that the watcher accepts. A link doesn't count
  if it was hidden, may be in a folder, or was being changed by the watcher.

  The changes to one photo that count in one pass are decided together, so an edit leaves it matching
  each album that it was put in. A link that's put in again leads to no edit by itself. One that's
  overwritten is part of the decision just when the photo has been put in an album.

  **It isn't proved that both halves of a move count in the same pass,** and so that a move is granted
  or undone as a whole.

  *Only tested:* which photo a link stands for, telling a link from its twin, which ledgers are accepted,
  and undoing a move to a hidden name or by a link to a link. Also that each change goes on to be
  decided, and is undone with a note if it's refused.
- **One clear way (5).** A photo's tags are only edited if there's one clear way to grant all that was
  asked. If there is one, it's chosen, as long as the photo is within its dates, no clearance term
  would change, and the search for it finishes. The edit is then saved, or else refused.

  *Only tested:* that a search is stopped after a second's work on one photo, and no sooner. **The
  change is then undone, even if it was clear.**
- **Tag edits (6).** Every line of the file but its `tags:` line stays the same, byte for byte, so no
  date is ever changed.
- **Folders in an album (7).** A photo never counts as removed from an album if a link to it was found
  there, at the top or in a folder. It only counts as added for a link at the top. No removal leads to
  an edit if the pass found a link to that photo in a folder in any album, or in its record of the
  folders that were set aside.

  *Only tested:* finding those links, what that record holds, and that the link comes back with a note.
- **Names (8).** No two links in a plan have one name, provided that the system never lists a name
  twice in a folder. A link that's there keeps its name. One that's put back gets its old name, unless
  another link that had that name keeps it. Any other gets its photo's file name, unless another link
  in the plan has it.

  *Only tested:* which number a link gets, and that the plain name is still in use once everything has
  settled.
- **Clearances (12, 14).** No tag edit adds or removes a clearance that the pass knows of, or changes
  the days on which it's in force. A pass knows of each one that it read from albums.txt. If it found a
  mistake there, it also knows of each one that the pass before did.

  *Only tested:* that they're still known after a restart.
- **Clearing away (parts of 15 and 17).** A pass only starts to clear away an album's folder, note or
  set-aside folder if it has just found no mistake in albums.txt, and no album of exactly that name.
  Clearing a note away removes just that album's note.

  *Only tested:* that nothing else removes a note or what's been set aside, and that an album keeps
  them on a disk that ignores case. Also that clearing waits for the settling time, stays inside its
  folder, removes everything or names it in problems.txt (18), and is finished after a crash (16).

## What's checked as it runs

Before each tag edit is saved, the new text is read back. Unless it has exactly the decided tags and
the same dates, the change is undone with a note. The proof about clearances relies on that. That the
check comes before every save is proved. That a fair edit passes it is only tested, and so is that the
other tags keep their spelling.

Before each pass, it checks that the library's path still leads to the folder that it opened.

## What's only tested

Reading definitions and tag files, which spellings are one tag (10), that spellings are kept (11), the
notes, when passes are made, and all other work with the system, such as listing a folder and making
the links in a plan. So is that a clearance starting or lapsing changes no tag file (13), beyond what's
proved of all the watcher's own changes. The tests compare the running watcher with a model, kill it,
cut the power and fail the disk as it works, and delete or empty albums, move photos and move or remove
links before each of its file operations. The scripts in test/ use a real disk, with up to 30,000
photos, and folders that are 3,000 deep.

Each pass reads the whole library, which took 2 to 3 seconds for 100,000 photos and 200,000 links.
