// The public discussion under each interest check. It's also where a designer posts news, since a
// proposal can't be edited once it's open.
import calls
import time
import server/backend { Tx, User }
import ./access
import ./account
import ./quotas { max_daily_posts }
import ./state { Post, State }

pub type PostText = state.PostText

pub data ShownPost {
  key id: Text,
  author: Text,
  is_by_designer: Bool,
  text: Text,
  posted_at: Moment,
  may_remove: Bool,
}

// `older` is what to pass as `cursor` for the following page, if there is one.
pub data Thread { posts: List<ShownPost>, older: Text? }

const page_size = 30

// Gives the newest posts first.
export query thread(user: User?, db: State, id: Text, cursor: Text) -> Thread by anyone {
  survey = access.survey(db, user, id)
  page = db.posts.all()
    .under(id)
    .reversed()
    .page(cursor, page_size, ((_, post_id), saved) => ShownPost {
      id: post_id,
      author: account.name_of(db, saved.author_id),
      is_by_designer: saved.author_id == survey.designer_id,
      text: saved.text,
      posted_at: saved.posted_at,
      may_remove: access.may_remove_post(user, saved),
    })

  Thread { posts: page.items, older: page.next }
}

// As a claim on `thread` itself, this would stall the proof in privacy.stet.
pub proof fn a_thread_is_as_private_as_its_survey(user: User?, db: State, id: Text, cursor: Text) {
  require not access.may_see(db, user, id)
  claim (some(thread(user, db, id, cursor)) catch _ { none }) is none
}

// Nor can a hidden discussion's posts turn up in another's thread.
pub proof fn a_thread_has_only_its_own_posts(user: User?, db: State, id: Text, cursor: Text) {
  claim if (some(thread(user, db, id, cursor)) catch _ { none }) is some(sent) {
    every shown in sent.posts { db.posts.row((id, shown.id))?.text == shown.text }
  }
}

export mutation post(user: User, edit db: State, edit tx: Tx, id: Text, text: PostText) {
  if access.survey(db, user, id).stage is :draft {
    fail calls.invalid("The discussion starts when the interest check opens.")
  }

  today = (user.id, time.date(tx.now))
  if db.posts.count_by(it => it.author_and_day, today) >= max_daily_posts {
    fail calls.invalid("You may post {max_daily_posts} times a day. Try again after midnight UTC.")
  }

  db.posts.insert((id, tx.new_id()), Post { author_id: user.id, text, posted_at: tx.now })
}

export mutation remove(user: User, edit db: State, id: Text, post_id: Text) {
  access.check_may_remove_post(db, user, id, post_id)
  db.posts.remove((id, post_id))
}
