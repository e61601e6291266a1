// An album as one pass finds it, and what the pass has done about it so far.
import ./ledgers { Contents, HandChange }
import ./notes { Note }
import ./plans { HiddenLink, Item }
import ./requests { Request }
import ./standings { Standing }

pub type Album {
  pub readonly name: Text,
  pub readonly standing: Standing,
  pub readonly seen: Contents,
  pub readonly is_undisturbed: Bool,
  pub readonly hand_changes: List<HandChange>,
  pub readonly doubted_additions: Set<Text>,

  // The photos whose links have left it, even if that asks for nothing.
  pub readonly missing: Set<Text>,

  // The steps of a pass fill these in, in this order.
  pub is_settled: Bool = false,
  pub meant_for: Map<Item, Text> = Map(),  // the photo behind each odd link, if that's known
  pub refusals: Map<Text, Note> = Map(),   // why each of these photos' changes has to be undone
  pub refused_links: Set<Item> = Set(),    // the odd links that are to go, with their refused moves
  pub is_updated: Bool = false,
}
  claim every change: HandChange {
    @hand_changes.has(change) == @seen.asks_for(change, @standing.definition_text())
  }

pub fn Album.new(name: Str, take standing: Standing, take seen: Contents) -> Album {
  hand_changes = seen.hand_changes(standing.definition_text())
  doubted_additions = seen.doubted_additions(standing.definition_text())
  is_undisturbed = seen.is_undisturbed()
  missing = if is_undisturbed { Set<Text>() } else { Set.of(seen.missing_photos()) }
  Album { name, standing, seen, is_undisturbed, hand_changes, doubted_additions, missing }
}

pub fn Album.may_have_half_a_move(self) -> Bool {
  not (@hand_changes.is_empty() and @doubted_additions.is_empty() and @seen.odd_links().is_empty())
}

// A renamed link goes, to be made again under its old name, and so does half of a refused move. Any
// other hidden link is left alone.
pub fn Album.unwanted_hidden_links(self) -> List<HiddenLink> {
  refused = @seen.hidden_links.filter(link => {
    not link.is_renamed and @seen.is_new(link.entry) and @refused_links.has(link.entry.item)
  })

  @seen.hidden_links.filter(link => link.is_renamed) + refused
}

// The request is one of this album's changes by hand.
pub spec fn Album.makes(self, request: Request, photo: Text) -> Bool {
  request.album == @name
    and identical(request.standing, Frozen.of(@standing))
    and @hand_changes.has(HandChange { photo, act: request.act })
}

pub spec fn Album.has_asked(self, asked: [Request], change: HandChange) -> Bool {
  any request in asked { @makes(request, change.photo) and request.act == change.act }
}

pub spec fn Album.has_changed(self, photo: Text) -> Bool {
  any change in @hand_changes { change.photo == photo }
}

// They're the same albums, except that some are no longer settled.
pub spec fn are_held_back(before: [Album], after: [Album]) -> Bool {
  after.size == before.size and every at in 0..after.size {
    identical(after[at], before[at])
      or identical(after[at], Album { ..before[at], is_settled: false })
  }
}

// The photos that have been added or removed by hand in some of the albums.
pub fn changed_photos(albums: [Album], includes: fn(Album) -> Bool) -> Set<Text> {
  claim every album in albums {
    not includes(album) or every change in album.hand_changes { result.has(change.photo) }
  }

  var changed = Set<Text>()
  for album in albums {
    if includes(album) {
      changed.extend(album.hand_changes.map(change => change.photo))
    }
  }

  changed
}
