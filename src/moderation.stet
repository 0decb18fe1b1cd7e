// Anyone can join and propose a keyboard, so staff need a way to take down spam.
import server/backend { Staff, User }
import ./access
import ./state { State, Survey }
import ./surveys { Listing }

export query hidden(staff: Staff, db: State) -> List<Listing> {
  claim if succeeds {
    every listing in result { listing.is_true_to(db) and listing.phase is not :draft }
  }

  user = User.of_staff(staff)
  access.hidden_surveys(db, staff).map(((id, saved)) => surveys.listing(db, user, id, saved))
}

export mutation set_hidden(staff: Staff, edit db: State, id: Text, is_hidden: Bool) {
  // Who's in, their units and the price are as they were.
  claim db.buyers(id) == (old db).buyers(id)
  claim if succeeds {
    (old db).surveys.row(id) is some(was)
      and db.surveys.row(id) is some(next)
      and identical(next, Survey { ..was, is_hidden })
  }

  saved = access.survey_to_moderate(db, staff, id)
  db.surveys.put(id, Survey { ..saved, is_hidden })
}
