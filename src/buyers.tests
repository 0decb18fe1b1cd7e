import server/scenarios { anonymous, checkpoint, wait }
import ../share/pricing { Price, Quantity }
import ./account { joined, mailed_code, signed_in }
import ./group_buys
import ./helpers/actions {
  disable, enabled, pledge_all, pledging, restart, set_hidden, withdraw_pledge,
}
import ./helpers/queries { buyer_lines, downloaded, list_is_refused }
import ./helpers/samples { march, three_pledges }
import ./helpers/stages { another_run, found_run, taking_pledges }
import ./main { play }

with scenarios

const header = "name|email|units|price|amount|currency"

// They join with this name, and `login` is the start of their address.
fn pledge_as(name: Str, login: Str, id: Str, quantity: Quantity, limit: Price) {
  (email, since) = ("{login}@example.com", checkpoint())
  _ = anonymous().post_call(Server.account.join(name, email, "a-password", none))
  anonymous().send(Server.account.join(name, email, "a-password", mailed_code(login, since)))
  _ = signed_in(login).send(pledging(id, quantity, limit))
}

test "the list has those who are in, all at the one price" {
  play(() => {
    (dee, _) = (joined("dee"), joined("eve"))
    id = taking_pledges(dee)
    pledge_all(id, three_pledges)

    // A pledge to another group buy has no place in this one.
    another = another_run(dee, signed_in("bo"))
    dee.send(Server.group_buys.open(another, march(2)))
    pledge_all(another, [("bo", 5, 400)])

    restart()
    wait(3h)
    expect buyer_lines(dee, id) == [
      "ann ann@example.com 3 750.00",
      "cy cy@example.com 4 1000.00",
      "eve eve@example.com 2 500.00",
    ]

    expect downloaded(dee, id) == [
      header,
      "ann|ann@example.com|3|250.00|750.00|USD",
      "cy|cy@example.com|4|250.00|1000.00|USD",
      "eve|eve@example.com|2|250.00|500.00|USD",
    ]
  })
}

test "someone whose limit is below the price isn't on it, and one whose limit equals it is" {
  play(() => {
    (dee, _) = (joined("dee"), joined("eve"))
    id = taking_pledges(dee)
    pledge_all(id, [("ann", 3, 320), ("bo", 2, 300), ("eve", 2, 250)])
    dee.send(Server.group_buys.close_early(id))
    expect buyer_lines(dee, id) == ["ann ann@example.com 3 900.00", "bo bo@example.com 2 600.00"]
  })
}

test "someone who was left out isn't on it, and nothing changes it afterwards" {
  play(() => {
    (dee, _) = (joined("dee"), joined("eve"))
    id = taking_pledges(dee)
    pledge_all(id, three_pledges + [("admin", 1, 249.99)])
    pledge_as("Fay", "fay", id, 1, 400)  // Unlike Eve, she would have paid the price.
    for name in ["eve", "fay"] { disable(name) }
    dee.send(Server.group_buys.close_early(id))
    expected: List<Text> = ["ann ann@example.com 3 900.00", "cy cy@example.com 4 1200.00"]
    file = downloaded(dee, id)
    expect buyer_lines(dee, id) == expected and file.size == 3

    for name in ["eve", "fay"] { _ = enabled(name) }
    disable("cy")
    for is_hidden in [true, false] { set_hidden(id, is_hidden) }

    expect withdraw_pledge("ann", id) fails e and e.message.contains("has closed")
    expect buyer_lines(dee, id) == expected and downloaded(dee, id) == file
  })
}

test "it's sorted by name ignoring case, and then by address" {
  play(() => {
    dee = joined("dee")
    id = taking_pledges(dee)
    for (name, login) in [
      ("Zed", "a"), ("lee", "z"), ("Lee", "y"), ("LEE", "zz"), ("Élise", "c"), ("éa", "d"),
      ("abe", "x"),
    ] {
      pledge_as(name, login, id, 1, 300)
    }

    dee.send(Server.group_buys.close_early(id))
    names = dee.send(Server.buyers.list(id)).buyers.map(buyer => copy buyer.name)
    expect names == ["abe", "Lee", "lee", "LEE", "Zed", "éa", "Élise"]
    expect downloaded(dee, id)[1..].map(row => Text(row.cut('|').0)) == names
  })
}

test "in the file, each name stays in one cell and none is a formula" {
  play(() => {
    dee = joined("dee")
    id = taking_pledges(dee)
    pledge_as("=1+1", "sum", id, 5, 300)
    pledge_as(`Lee, "Keys"`, "lee", id, 3, 250)
    dee.send(Server.group_buys.close_early(id))
    expect downloaded(dee, id) == [
      header,
      "'=1+1|sum@example.com|5|250.00|1250.00|USD",
      `Lee, "Keys"|lee@example.com|3|250.00|750.00|USD`,
    ]
  })
}

test "nor does any other start of a formula get through, in a name or an address" {
  name = each("+A1", "-A1", "@SUM(A1)", "\t=A1", "Al\n=A1", "Al;=A1")
  buyer = state.Buyer { name, email: "=a1@example.com", units: 1, amount: 250 }
  var sheet = sheet_of(BuyerList { price: 250, currency: :usd, buyers: [buyer] })
  [_, cells] = csv.rows(sheet.take_text(), ',') else never
  expect cells.size == 6 and cells[0].has('\'') and cells[1] == "'=a1@example.com"
}

test "only the designer gets the list or its file" {
  play(() => {
    (dee, eve) = (joined("dee"), joined("eve"))
    id = taking_pledges(dee)
    pledge_all(id, three_pledges)
    dee.send(Server.group_buys.close_early(id))
    for other in [eve, signed_in("bo"), signed_in("admin")] {
      expect list_is_refused(other, id, 403)
    }

    expect list_is_refused(anonymous(), id, 401)
  })
}

test "there's no list before it opens, while it's open, or if it falls short or is called off" {
  play(() => {
    (dee, _) = (joined("dee"), joined("eve"))
    id = found_run(dee)
    expect list_is_refused(dee, id, 404)
    dee.send(Server.group_buys.open(id, march(1)))
    pledge_all(id, three_pledges)
    expect list_is_refused(dee, id, 404)

    if each(true, false) {
      dee.send(Server.group_buys.call_off(id))
    } else {
      withdraw_pledge("cy", id)
    }

    wait(4h)
    expect list_is_refused(dee, id, 404)
  })
}
