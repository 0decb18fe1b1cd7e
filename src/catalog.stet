// The public lists of interest checks.
import text_search
import server/backend { User }
import ./access
import ./account
import ./state { State, Survey }
import ./surveys { Listing }

pub type Shelf = open | group_buys | closed
pub type Search = Text where it.char_count() <= 100, "Keep a search to 100 characters."

// `next` is what to pass as `cursor` for the following page, if there is one.
pub data CatalogPage { listings: List<Listing>, next: Text? }

const page_size = 24

// Open ones and open group buys come with the soonest to close first, and closed ones with the
// latest first.
export query browse(
  user: User?,
  db: State,
  shelf: Shelf,
  search: Search,
  cursor: Text,
) -> CatalogPage by anyone {
  claim if succeeds {
    every listing in result.listings {
      listing.is_true_to(db) and access.may_see(db, none, listing.id)
    }
  }

  in_order = match shelf {
    :open => db.surveys.all_by(it => it.open_until)
    :group_buys => db.surveys.all_by(it => it.pledging_until)
    :closed => db.surveys.all_by(it => it.closed_at).reversed()
  }

  words = text_search.fold(search)
  page = in_order.page(cursor, page_size, (id, saved) => {
    if access.is_public(saved) and matches(db, saved, words) { some(copy id) } else { none }
  })

  // The prover can't follow a row through `page`, so each is looked up again by its id.
  found = page.items.map(id => public_listing(db, user, id))
  CatalogPage { listings: found.filter_map(it => it), next: page.next }
}

fn public_listing(db: State, user: User?, id: Str) -> Listing? {
  surveys.listing(db, user, id, try access.public_survey(db, id))
}

// `words` are already folded. Folding is the slow part, so it isn't done again for each word.
fn matches(db: State, saved: Survey, words: Str) -> Bool {
  board = saved.proposal
  designer = account.name_of(db, saved.designer_id)
  about = "{board.name} {board.pitch} {board.form_factor.label} {board.material.label} {board.mount.label} {designer}"
  folded = text_search.fold(about)
  words.split(' ').list().all(word => folded.contains(word))
}
