# Albums made of links

A watcher for Linux that keeps folders of symbolic links in step with photo tags and usage dates, and
turns links that people add or remove back into tag edits.

## Try it

Build it with `stet build`, which writes tmp/main. Then:

    mkdir -p /tmp/board/photos
    touch /tmp/board/photos/bay.jpg
    printf 'tags: beach, print\nuntil: 2099-12-31\n' > /tmp/board/photos/bay.jpg.txt
    printf 'Beaches = beach\nBeaches for print = beach and print\n' > /tmp/board/albums.txt
    tmp/main /tmp/board --once

    rm '/tmp/board/albums/Beaches for print/bay.jpg'       # which tag should go? It isn't clear
    tmp/main /tmp/board --once
    cat '/tmp/board/albums/Beaches for print.note.txt'     # so the link is back, with the choices

    rm /tmp/board/albums/Beaches/bay.jpg                   # this is clear
    tmp/main /tmp/board --once
    cat /tmp/board/photos/bay.jpg.txt                      # tags: print

Without `--once` it keeps watching until Ctrl-C or SIGTERM. Changes to an album count once it has been
still for 5 seconds, or for the time in `--settle 30s`. It logs each tag edit on standard error. It
exits with 2 if it can't start or its library goes, and `--once` exits with 1 if there are problems.

## A library

| Path | What it has |
|-|-|
| albums.txt | A line for each album: `NAME = DEFINITION` |
| photos/ | The photos, in any folders. bay.jpg's tags and dates are in bay.jpg.txt |
| albums/NAME/ | The album's links, and two hidden files of the watcher's |
| albums/NAME.note.txt | Why changes to that album were undone. Delete it once it's read |
| albums/NAME.set-aside/ | Any real files and folders that were put in that album |
| problems.txt | Mistakes in those files, and failures. It goes when they do |

A definition joins tags with `and`, `or`, `not` and parentheses. A tag of several words goes in
quotes, and case doesn't matter. In both kinds of file, a line that begins with `#` is a comment.

    Tobago online = "Trinidad and Tobago" and (web or social) and not people

A tag file has a `tags:` line. `from:` and `until:` are optional, and both days count, in local time.

    # Shot by A. Joseph
    tags: beach, web, Trinidad and Tobago
    from: 2027-01-01
    until: 2027-12-31

There's **one clear way** when some set of tag changes does the job, and every other set that does
includes it. Adding a photo to `beach and print` is clear, and so is removing one from `beach or reef`.
Removing one from `beach and print` isn't.

A link that's moved into a folder inside its own album hasn't been removed. It comes back, the folder
is set aside, and the note names the photo. A new link gets its photo's file name, or the lowest free
number if another link has that, as in `bay (2).jpg`. NOTES.md has the finer rules.

## What's proved

- **Albums.** Of the tag files that were read, the photos chosen for an album are exactly those that
  match its definition and are within their dates. The plan for its folder leaves one link to each of
  them, and takes out everything else that was listed there. But a new link may be left for later
  while changes by hand are undecided, and a photo that has just moved away is dropped. When those
  happen is only tested.
- **Names.** In a plan, a link that's made gets a name that it had before or its photo's file name,
  unless another link in that plan has the file name. Which number it then gets is only tested.
- **Folders in an album.** A photo never counts as removed from an album if a link to it was found in
  a folder there, and it only counts as added for a link at the top. Finding those links is only tested.
- **Photos.** The program removes only what it has just seen to be a link, its own files and empty
  folders. It only moves things within albums/. Apart from its own files and notes, it only writes
  over a file after deciding on a tag edit. That the file is that photo's tag file is only tested.
- **One clear way.** The decision is to edit a photo's tags only if there's one clear way to grant all
  that was asked. For a photo within its dates that needs an edit, it always is if there is one. A
  search that takes more than a second is stopped, though, and the change is undone.
- **Its own changes.** With the ledger that the watcher saves before changing an album, no part of
  that change can be taken for a person's. Nor can the finished change, with the ledger that it saves
  afterward. That those are saved at the right moments is only tested.
- **Deleting an album.** A folder asks for no tag edit if its ledger is gone, or if it had several
  links and all are gone, from its folders too. Waiting for a deletion to get that far is only tested,
  and **one that stalls for longer than the settling time counts as removing links by hand.**

## What's only tested

Reading definitions and tag files, that an edit changes nothing but its tags, that links get their
old names back, the notes, and all other work with the system. The tests compare the running watcher
with a model, kill it, cut the power and fail the disk as it works, and delete albums, move photos and
move or remove links before each of its file operations. The scripts in test/ use a real disk, with up
to 30,000 photos.

Each pass reads the whole library, which took about 2 seconds for 100,000 photos and 200,000 links.
