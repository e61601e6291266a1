# Notes

## Open questions
- **How slow may the deletion of an album be?** The system deletes a folder one link at a time, and
  until its ledger goes that looks just like removing links by hand. So no change counts until its
  album has been still for the settling time, which is 5 seconds unless `--settle` says otherwise. A
  deletion that stalls for longer than that is taken for the removal of the links that it has reached.
- **Is removing every link the same as deleting the album?** We say yes, if it had more than one. The
  album comes back and no tag changes.
- **Is a photo with no usage dates cleared?** We say yes: a date that's left out sets no limit. A photo
  whose tag file is missing or has a mistake is in no album.

## Rules that must always hold
1. Once things settle, each album holds exactly the photos that match its definition and are within
   their usage dates.
2. Removing a link never removes a photo, and nor does anything else that the watcher does. That
   includes a photo that someone has dropped into an album.
3. The watcher's own link changes never alter tags, even if it's killed or the power fails halfway.
4. Deleting an entire album never alters tags.
5. A link that's added or removed by hand changes tags only if there's one clear way to do it.
   Otherwise the album is restored, and a note explains the choices.
6. A tag edit changes only those tags. It never changes a usage date, or anything else in the file.
