// What disabling an account does to the count.
import tasks
import server/scenarios { TestClient, anonymous, checkpoint, wait }
import ./account { joined, signed_in }
import ./answers
import ./closing
import ./helpers/actions { disable, enabled, restart, set_hidden }
import ./helpers/mailbox { last_mail_to }
import ./helpers/stages { answered_by_three }
import ./main { play }
import ./people { id_of }
import ./surveys { Run }

with scenarios

// What the designer learns. Each break has its units, and its shortfall.
data Count { answers: Int, breaks: List<(Int, Int)>, run: Run? }

const with_cy = Count {
  answers: 3,
  breaks: [(10, 0), (10, 0)],
  run: Run { minimum: 8, price: 250, units: 10 },
}

const without_cy = Count {
  answers: 2,
  breaks: [(5, 0), (5, 3)],
  run: Run { minimum: 5, price: 300, units: 5 },
}

fn count_of(dee: TestClient, id: Str) -> Count {
  report = dee.send(Server.closing.report(id)) else never
  :closed(_, run) = anonymous().send(Server.surveys.one(id)).phase else never
  breaks = report.totals.map(total => (Int(total.wanted), total.shortfall()))
  Count { answers: report.answer_count, breaks, run }
}

test "a disabled account adds nothing, whether it closes early or on time after a restart" {
  play(() => {
    dee = joined("dee")
    id = answered_by_three(dee)
    disable("cy")
    since = checkpoint()
    if each(true, false) {
      dee.send(Server.closing.close_early(id))
    } else {
      restart()
      wait(3h)
    }

    wait(1m)
    expect count_of(dee, id) == without_cy
    for name in ["dee", "ann", "bo"] {
      expect (last_mail_to(name, since) else "").starts_with("A run of Heron works at 300.00 USD")
    }

    _ = enabled("cy")
    expect count_of(dee, id) == without_cy
    restart()
    wait(1m)
    expect count_of(dee, id) == without_cy and since.outgoing_calls("MAIL").size == 3
  })
}

test "an account that's enabled again before the count is counted as usual" {
  play(() => {
    dee = joined("dee")
    id = answered_by_three(dee)
    disable("cy")
    _ = enabled("cy")
    dee.send(Server.closing.close_early(id))
    expect count_of(dee, id) == with_cy
  })
}

test "disabling an account after the count changes nothing" {
  play(() => {
    dee = joined("dee")
    id = answered_by_three(dee)
    dee.send(Server.closing.close_early(id))
    disable("cy")
    expect count_of(dee, id) == with_cy

    // This saves its row again.
    set_hidden(id, true)
    set_hidden(id, false)
    _ = enabled("cy")
    expect count_of(dee, id) == with_cy
  })
}

test "if everyone is disabled, there are no answers and no run" {
  play(() => {
    dee = joined("dee")
    id = answered_by_three(dee)
    for name in ["ann", "bo", "cy"] { disable(name) }
    dee.send(Server.closing.close_early(id))
    expect count_of(dee, id) == Count { answers: 0, breaks: [(0, 5), (0, 8)], run: none }
  })
}

test "when disabling races the close, Cy is told the same as the count says" {
  set_time_limit(2m)
  play(() => {
    (dee, admin) = (joined("dee"), signed_in("admin"))
    id = answered_by_three(dee)
    disabling = Server.people.set_disabled(id_of(admin, "cy"), true)
    simulate(only: [], () => {
      _ = tasks.all(() => admin.send(disabling), () => dee.send(Server.closing.close_early(id)))
      was_left_out = enabled("cy").send(Server.answers.was_left_out(id))
      expect count_of(dee, id) == if was_left_out { without_cy } else { with_cy }
    })
  })
}
