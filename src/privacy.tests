import server/scenarios { anonymous, served_routes }
import server/two_worlds
import ./account { joined, signed_in }
import ./group_buys
import ./helpers/actions { answering, disable, enabled, pledge_all, pledging }
import ./helpers/prying { pry }
import ./helpers/samples { march }
import ./helpers/stages { opened, taking_pledges }
import ./main { play }
import ./moderation
import ./people
import ./pledges

with scenarios

// ## What the proof covers

const mutations = """
  account/change_password account/join account/sign_in
  answers/give answers/withdraw
  closing/close_early
  designs/add designs/cancel designs/delete designs/extend designs/open designs/update
  discussion/post discussion/remove
  group_buys/call_off group_buys/close_early group_buys/extend group_buys/open
  moderation/set_hidden
  people/invite people/set_disabled people/set_role people/withdraw
  pledges/drop_out pledges/give pledges/withdraw
  renders/add renders/remove
  reset/send_link reset/set_password
  """

// These read accounts, files or the store through a port, so the proof can't run them twice.
const reads_by_port = """
  account/my_email people/list
  /buyer-lists/:id /renders/:id/:render_id /restricted-renders/:id/:render_id
  """

const stets_own_routes = "live session sign_out /* /assets/* /healthz"

// If this fails for a new query, add it to `Query` in privacy.stet.
test "no query is left out of the privacy proof" {
  play(() => {
    var known = Query.all.map(asked => Text(asked.route))
    for list in [mutations, reads_by_port, stets_own_routes] {
      for route in list.words() { known.push(route) }
    }

    served = served_routes().map(((_, path)) => Text(path.strip_prefix("/_calls/") else path))
    expect served.filter(route => not known.has(route)) == []
    expect known.sorted() == served.sorted()
  })
}

// ## Two worlds
// These play a scene twice on the whole server, changing only one member's answer or pledge, and
// fail if any route then sends an outsider something different. Unlike the proof, they also try
// every mutation.

// Closing is meant to reveal the totals, so that's left to the next test.
test "before closing, nobody can tell that Ann has answered" {
  set_time_limit(15m)
  two_worlds.run(
    play,
    worlds => {
      (dee, ann, bo) = (joined("dee"), joined("ann"), joined("bo"))
      id = opened(dee)
      outsiders = [dee, bo, signed_in("admin"), anonymous()]
      _ = worlds.secretly(
        owner: ann,
        outsiders: outsiders,
        () => ann.post_call(answering(id, 3, 400)),
      )
      pry(outsiders, id)
      expect bo.send(Server.surveys.one(id)).phase == :open(march(9))

      // Dee extends it again, with more answers in.
      _ = bo.send(answering(id, 1, 320))
      dee.send(Server.designs.extend(id, march(10)))
    },
    except: ["POST /_calls/closing/close_early"],
  )
}

test "after closing, the designer can't tell where Ann's limit lies between two breaks" {
  set_time_limit(15m)
  two_worlds.run(play, worlds => {
    (dee, ann) = (joined("dee"), joined("ann"))
    id = opened(dee)
    outsiders = [dee, signed_in("admin"), anonymous()]
    _ = worlds.secretly_either(
      owner: ann,
      outsiders: outsiders,
      () => ann.post_call(answering(id, 3, 320)),
      () => ann.post_call(answering(id, 3, 399.99)),
    )

    dee.send(Server.closing.close_early(id))
    pry(outsiders, id)
  })
}

// Without Ann there are two answers, and the totals are 0, 6 and 6. With her there are three, and
// the last total is 9. The same run wins either way.
test "after closing, only the designer can tell how many answered, or how the other breaks did" {
  set_time_limit(15m)
  two_worlds.run(play, worlds => {
    (dee, ann, bo) = (joined("dee"), joined("ann"), joined("bo"))
    id = opened(dee)
    for member in [bo, joined("cy")] { _ = member.send(answering(id, 3, 320)) }
    outsiders = [bo, signed_in("admin"), anonymous()]
    _ = worlds.secretly(
      owner: dee,
      outsiders: outsiders,
      () => ann.post_call(answering(id, 3, 250)),
    )

    dee.send(Server.closing.close_early(id))
    pry(outsiders, id)
  })
}

// Cy is disabled, it closes, and Cy is enabled. With Cy's answer a cheaper run would have won.
test "nobody else can tell that an answer was left out" {
  set_time_limit(15m)
  two_worlds.run(play, worlds => {
    (dee, ann, cy) = (joined("dee"), joined("ann"), joined("cy"))
    id = opened(dee)
    _ = ann.send(answering(id, 3, 400))
    outsiders = [dee, ann, signed_in("admin"), anonymous()]
    _ = worlds.secretly(owner: cy, outsiders: outsiders, () => cy.post_call(answering(id, 5, 400)))

    _ = cy.send(Server.answers.mine(id))  // Disabling ends this session, so it can't be read later.
    disable("cy")
    for outsider in outsiders { _ = outsider.post_call(Server.people.list()) }
    dee.send(Server.closing.close_early(id))
    _ = enabled("cy")
    pry(outsiders, id)
  })
}

// ## Group buys

// Closing is meant to reveal who is in, but calling it off is tried.
test "until the deadline, nobody can tell that anyone has pledged" {
  set_time_limit(15m)
  two_worlds.run(
    play,
    worlds => {
      (dee, eve) = (joined("dee"), joined("eve"))
      id = taking_pledges(dee)
      (ann, cy) = (signed_in("ann"), signed_in("cy"))
      outsiders = [dee, signed_in("admin"), anonymous()]
      _ = worlds.secretly(owner: eve, outsiders: outsiders, () => {
        _ = ann.send(pledging(id, 3, 320))
        _ = cy.send(pledging(id, 4, 400))
        eve.post_call(pledging(id, 2, 250))
      })

      pry(outsiders, id)
    },
    except: ["POST /_calls/group_buys/close_early"],
  )
}

// 5 units earn 300 either way. Eve adds only to the number of pledges, and to the total at 250.
test "when it goes ahead, nobody can tell that someone pledged below its price" {
  set_time_limit(15m)
  two_worlds.run(play, worlds => {
    (dee, eve) = (joined("dee"), joined("eve"))
    id = taking_pledges(dee)
    pledge_all(id, [("ann", 3, 320), ("bo", 2, 300)])
    outsiders = [dee, signed_in("admin"), anonymous()]
    _ = worlds.secretly(owner: eve, outsiders: outsiders, () => eve.post_call(pledging(id, 2, 250)))
    dee.send(Server.group_buys.close_early(id))
    pry(outsiders, id)
  })
}

test "when it goes ahead, the designer can't tell a buyer's limit" {
  set_time_limit(15m)
  two_worlds.run(play, worlds => {
    dee = joined("dee")
    id = taking_pledges(dee)
    pledge_all(id, [("bo", 2, 300)])
    ann = signed_in("ann")
    _ = worlds.secretly_either(
      owner: ann,
      outsiders: [dee],
      () => ann.post_call(pledging(id, 3, 300)),
      () => ann.post_call(pledging(id, 3, 900)),
    )

    dee.send(Server.group_buys.close_early(id))
    pry([dee], id)
  })
}

// It goes ahead with the same units in each world. Showing it again is meant to reveal whose.
test "while it's hidden, nobody can tell who its buyers are" {
  set_time_limit(15m)
  two_worlds.run(
    play,
    worlds => {
      (dee, eve, admin) = (joined("dee"), joined("eve"), signed_in("admin"))
      id = taking_pledges(dee)
      ann = signed_in("ann")
      _ = worlds.secretly_either(
        owner: ann,
        outsiders: [dee, admin],
        () => eve.post_call(pledging(id, 5, 300)),
        () => ann.post_call(pledging(id, 5, 300)),
      )

      admin.send(Server.moderation.set_hidden(id, true))
      dee.send(Server.group_buys.close_early(id))
      pry([dee, admin], id)
    },
    except: ["POST /_calls/moderation/set_hidden"],
  )
}

// The same units are wanted in each world, by Ann alone or by Eve and Bo.
test "when it falls short, the designer can't tell who pledged, or how many did" {
  set_time_limit(15m)
  two_worlds.run(play, worlds => {
    (dee, eve) = (joined("dee"), joined("eve"))
    id = taking_pledges(dee)
    (ann, bo) = (signed_in("ann"), signed_in("bo"))
    _ = worlds.secretly_either(
      owner: ann,
      outsiders: [dee],
      () => {
        _ = eve.send(pledging(id, 2, 300))
        bo.post_call(pledging(id, 1, 300))
      },
      () => ann.post_call(pledging(id, 3, 300)),
    )

    dee.send(Server.group_buys.close_early(id))
    pry([dee], id)
  })
}

// Ann and Bo each pledged 3 units, so 8 are left whichever of them drops out.
test "nobody but the designer can tell who dropped out" {
  set_time_limit(15m)
  two_worlds.run(play, worlds => {
    dee = joined("dee")
    id = taking_pledges(dee)
    pledge_all(id, [("ann", 3, 320), ("bo", 3, 300), ("cy", 5, 400)])
    dee.send(Server.group_buys.close_early(id))
    (ann, bo) = (signed_in("ann"), signed_in("bo"))
    outsiders = [signed_in("cy"), signed_in("admin"), anonymous()]
    _ = worlds.secretly_either(
      owner: dee,
      outsiders: outsiders,
      () => ann.post_call(Server.pledges.drop_out(id)),
      () => bo.post_call(Server.pledges.drop_out(id)),
    )

    pry(outsiders, id)
  })
}
