import calls { Edit, Seen }
import server/access_test { Customer }
import server/scenarios { TestClient, anonymous }
import server/two_worlds
import ./account { joined, signed_in }
import ./buyers
import ./closing
import ./designs
import ./discussion
import ./group_buys
import ./helpers/actions { answering, as_seen, pledging, set_hidden, uploading }
import ./helpers/pngs { tagged_png }
import ./helpers/prying { pry, run_their_own }
import ./helpers/samples { board, march }
import ./helpers/stages { another_run, opened }
import ./main { play }
import ./people { invited }
import ./pledges
import ./surveys

// This fails if a user can see or change what's another's, or use what's only for staff. It finds
// each export by itself. What the app is meant to share is listed here.
test "each route keeps users apart" with scenarios {
  set_time_limit(5m)
  access_test.run(play, set_up_users, [
    :shared("/_calls/account/join"),
    :shared("/_calls/reset/*"),

    // Once an interest check opens, anyone may read it, and add an answer, a pledge or a post of
    // their own.
    :shared("/_calls/catalog/browse /_calls/surveys/one /_calls/discussion/thread /renders/*"),
    :shared_input("/_calls/answers/* /_calls/pledges/* /_calls/discussion/*", "id"),
  ])
}

// The test above lets a `:shared` route send anything. This one plays a scene twice, changing only
// a secret, and fails if any route then sends an outsider something different.
test "only staff can tell what a member's email address is" with scenarios {
  set_time_limit(15m)
  two_worlds.run(play, worlds => {
    (admin, (bo, _)) = (signed_in("admin"), invited("bo"))
    outsiders = [bo, anonymous()]
    _ = worlds.secretly_either(
      owner: admin,
      outsiders: outsiders,
      () => admin.post_call(Server.people.invite("Ann", "ann@example.com", :member)),
      () => admin.post_call(Server.people.invite("Ann", "amy@example.com", :member)),
    )

    pry(outsiders, opened(bo))
  })
}

test "nobody else can tell that a designer has a draft" with scenarios {
  set_time_limit(15m)
  two_worlds.run(
    play,
    worlds => {
      (dee, bo) = (joined("dee"), joined("bo"))
      outsiders = [bo, signed_in("admin"), anonymous()]

      // A server's first upload is slower, which would shift the times in one world's later ids.
      run_their_own(bo)
      draft = worlds.secretly(owner: dee, outsiders: outsiders, () => {
        id = dee.send(Server.designs.add(board()))
        dee.send(uploading(id, tagged_png()))
        dee.post_call(Server.surveys.one(id))
      })

      pry(outsiders, draft.text_at("id"), draft.text_at("render_ids.0"))
      for outsider in outsiders {
        _ = outsider.post_call(answering(draft.text_at("id"), 1, 400))
        _ = outsider.post_call(Server.closing.close_early(draft.text_at("id")))
      }

      // Signing in is compared here, and not by the test's own guesses. Those are throttled for
      // minutes, by when the two worlds no longer draw the same random session token.
      for password in ["a-wrong-one", "a-password"] {
        _ = anonymous().post_call(Server.account.sign_in("admin@example.com", password))
      }
    },
    except: ["POST /_calls/account/sign_in"],
  )
}

test "an outsider can't tell what goes on in a hidden interest check" with scenarios {
  set_time_limit(15m)
  two_worlds.run(play, worlds => {
    (dee, bo) = (joined("dee"), joined("bo"))
    id = opened(dee)
    dee.send(Server.discussion.post(id, "News"))
    removing = Server.discussion.remove(id, bo.send(Server.discussion.thread(id, "")).posts[0].id)
    set_hidden(id, true)

    outsiders = [bo, anonymous()]
    _ = worlds.secretly(owner: dee, outsiders: outsiders, () => {
      dee.send(removing)
      dee.send(Server.discussion.post(id, "Later news"))
      dee.post_call(Server.closing.close_early(id))
    })

    pry(outsiders, id)
    for outsider in outsiders { _ = outsider.post_call(removing) }
  })
}

// List what a lower role may use after `except`, so that a route that's added later is refused too.
const only_for_admins = """
  /_calls/people/* except /_calls/people/list /_calls/people/invite /_calls/people/withdraw
  /_calls/people/set_disabled
  """

// This is called for each of two users, on one server. If the test can't make an export work, it
// prints a line to add here, and a release waits for that.
fn set_up_users(name: Str) -> Customer {
  (user, signed_out, admin) = (joined(name), joined("old-{name}"), signed_in("admin"))
  expect signed_out.post("/_calls/sign_out", "").status() == 204
  ((clerk, _), (leaver, leaver_id)) =
    (invited("clerk-{name}", :staff), invited("left-{name}", :staff))
  add_closed(user, name, clerk)
  add_designs(user, name)
  add_group_buys(user, clerk, leaver)
  answered = opened(clerk)
  _ = user.send(answering(answered, 2, 320))
  _ = leaver.send(answering(answered, 1, 400))
  user.send(Server.discussion.post(answered, "{name}'s question"))
  Customer {
    people: [user],
    staff: [copy admin, copy clerk],  // They may see every user's data.
    staff_only: ["/_calls/people/*", "/_calls/moderation/*"],
    refused: [(signed_out, "/_calls/account/my_email"), (clerk, only_for_admins)],
    leavers: [(leaver, admin.new_call(Server.people.set_disabled(leaver_id, true)))],
  }
}

// closing/report accepts any id, and gives none for most. The test only tries it on one that has a
// report if that's the designer's first, and the set-up has asked for it. The same goes for
// group_buys/shortfalls.
fn add_closed(designer: TestClient, name: Str, member: TestClient) {
  id = opened(designer, board("{name}'s first round"))
  _ = member.send(answering(id, 3, 400))
  designer.send(Server.closing.close_early(id))
  expect designer.send(Server.closing.report(id))?.answer_count == 1

  designer.send(Server.group_buys.open(id, march(10)))
  _ = member.send(pledging(id, 2, 400))
  designer.send(Server.group_buys.close_early(id))
  expect designer.send(Server.group_buys.shortfalls(id)) is not none
}

// Gives a designer a run with no group buy yet, one that's open and one that went ahead. They also
// pledge to one of the member's, and are in another that has room for them to drop out.
fn add_group_buys(designer: TestClient, member: TestClient, other: TestClient) {
  [went_ahead, still_open, _] = List.filled_by(3, _ => another_run(designer, member)) else never
  for id in [went_ahead, still_open] {
    designer.send(Server.group_buys.open(id, march(10)))
    designer.send(Server.group_buys.extend(id, march(20)))
    _ = member.send(pledging(id, 5, 300))
  }

  designer.send(Server.group_buys.close_early(went_ahead))
  expect designer.send(Server.buyers.list(went_ahead)).buyers.size == 1
  expect designer.get("/buyer-lists/{went_ahead}").status() == 200

  theirs = another_run(member, designer)
  member.send(Server.group_buys.open(theirs, march(10)))
  pledge = designer.send(pledging(theirs, 2, 320)) else never
  designer.send(Server.pledges.withdraw(theirs, Seen.of(pledge)))
  _ = designer.send(pledging(theirs, 2, 320))

  bought = another_run(member, designer)
  member.send(Server.group_buys.open(bought, march(10)))
  _ = designer.send(pledging(bought, 2, 320))
  _ = other.send(pledging(bought, 5, 300))
  member.send(Server.group_buys.close_early(bought))
}

// Gives a designer a draft and an open interest check.
fn add_designs(designer: TestClient, name: Str) {
  scrapped = designer.send(Server.designs.add(board()))
  designer.send(Server.designs.delete(scrapped, as_seen(designer, scrapped)))

  offered = board("{name}'s board")
  (draft, published) = (
    designer.send(Server.designs.add(board("{name}'s draft"))),
    designer.send(Server.designs.add(offered)),
  )
  for id in [draft, published] { designer.send(uploading(id, tagged_png())) }
  _ = designer.send(Server.designs.update(published, Edit.of(offered, offered)))
  designer.send(Server.designs.open(published, as_seen(designer, published), march(10)))
  designer.send(Server.designs.extend(published, march(20)))

  render: Text = "/renders/{published}/{designer.send(Server.surveys.one(published)).render_ids[0]}"
  expect designer.get(render).status() == 200
}
