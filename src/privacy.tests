import server/scenarios { anonymous, served_routes }
import server/two_worlds
import ./account { joined, signed_in }
import ./main { play }
import ./people { disable, enabled }
import ./prying { pry }
import ./samples { answering, march, opened }

with scenarios

// ## What the proof covers

const mutations = """
  account/change_password account/join account/sign_in
  answers/give answers/withdraw
  closing/close_early
  designs/add designs/cancel designs/delete designs/extend designs/open designs/update
  discussion/post discussion/remove
  group_buys/call_off group_buys/close_early group_buys/extend group_buys/open
  moderation/set_hidden
  people/invite people/set_disabled people/set_role people/withdraw
  pledges/give pledges/withdraw
  renders/add renders/remove
  reset/send_link reset/set_password
  """

// These read accounts, files or the store through a port, so the proof can't run them twice.
const reads_by_port = """
  account/my_email people/list
  /buyer-lists/:id /renders/:id/:render_id /restricted-renders/:id/:render_id
  """

const stets_own_routes = "live session sign_out /* /assets/* /healthz"

// If this fails for a new query, add it to `Query` in privacy.stet.
test "no query is left out of the privacy proof" {
  play(() => {
    var known = Query.all.map(asked => Text(asked.route))
    for list in [mutations, reads_by_port, stets_own_routes] {
      for route in list.words() { known.push(route) }
    }

    served = served_routes().map(((_, path)) => Text(path.strip_prefix("/_calls/") else path))
    expect served.filter(route => not known.has(route)) == []
    expect known.sorted() == served.sorted()
  })
}

// ## Two worlds
// These play a scene twice on the whole server, changing only Ann's answer, and fail if any route
// then sends an outsider something different. Unlike the proof, they also try every mutation.

// Closing is meant to reveal the totals, so that's left to the next test.
test "before closing, nobody can tell that Ann has answered" {
  set_time_limit(15m)
  two_worlds.run(
    play,
    worlds => {
      (dee, ann, bo) = (joined("dee"), joined("ann"), joined("bo"))
      id = opened(dee)
      outsiders = [dee, bo, signed_in("admin"), anonymous()]
      _ = worlds.secretly(
        owner: ann,
        outsiders: outsiders,
        () => ann.post_call(answering(id, 3, 400)),
      )
      pry(outsiders, id)
      expect bo.send(Server.surveys.one(id)).phase == :open(march(9))

      // Dee extends it again, with more answers in.
      _ = bo.send(answering(id, 1, 320))
      dee.send(Server.designs.extend(id, march(10)))
    },
    except: ["POST /_calls/closing/close_early"],
  )
}

test "after closing, the designer can't tell where Ann's limit lies between two breaks" {
  set_time_limit(15m)
  two_worlds.run(play, worlds => {
    (dee, ann) = (joined("dee"), joined("ann"))
    id = opened(dee)
    outsiders = [dee, signed_in("admin"), anonymous()]
    _ = worlds.secretly_either(
      owner: ann,
      outsiders: outsiders,
      () => ann.post_call(answering(id, 3, 320)),
      () => ann.post_call(answering(id, 3, 399.99)),
    )

    dee.send(Server.closing.close_early(id))
    pry(outsiders, id)
  })
}

// Without Ann there are two answers, and the totals are 0, 6 and 6. With her there are three, and
// the last total is 9. The same run wins either way.
test "after closing, only the designer can tell how many answered, or how the other breaks did" {
  set_time_limit(15m)
  two_worlds.run(play, worlds => {
    (dee, ann, bo) = (joined("dee"), joined("ann"), joined("bo"))
    id = opened(dee)
    for member in [bo, joined("cy")] { _ = member.send(answering(id, 3, 320)) }
    outsiders = [bo, signed_in("admin"), anonymous()]
    _ = worlds.secretly(
      owner: dee,
      outsiders: outsiders,
      () => ann.post_call(answering(id, 3, 250)),
    )

    dee.send(Server.closing.close_early(id))
    pry(outsiders, id)
  })
}

// Cy is disabled, it closes, and Cy is enabled. With Cy's answer a cheaper run would have won.
test "nobody else can tell that an answer was left out" {
  set_time_limit(15m)
  two_worlds.run(play, worlds => {
    (dee, ann, cy) = (joined("dee"), joined("ann"), joined("cy"))
    id = opened(dee)
    _ = ann.send(answering(id, 3, 400))
    outsiders = [dee, ann, signed_in("admin"), anonymous()]
    _ = worlds.secretly(owner: cy, outsiders: outsiders, () => cy.post_call(answering(id, 5, 400)))

    _ = cy.send(Server.answers.mine(id))  // Disabling ends this session, so it can't be read later.
    disable("cy")
    for outsider in outsiders { _ = outsider.post_call(Server.people.list()) }
    dee.send(Server.closing.close_early(id))
    _ = enabled("cy")
    pry(outsiders, id)
  })
}
