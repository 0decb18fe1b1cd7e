import server/scenarios { Checkpoint, checkpoint, kill, set_peer, start, wait }
import ./account { joined, signed_in }
import ./closing
import ./designs
import ./group_buys
import ./helpers/actions {
  answering, disable, drop_out, enabled, pledge_all, pledging, restart, set_hidden, withdraw_pledge,
}
import ./helpers/mailbox { after_earlier_mail, hold_up_mail, last_mail_to, mails_to, release_mail }
import ./helpers/samples { board, march, three_pledges }
import ./helpers/stages { answered_by_three, found_run, opened, pledged_by_five, taking_pledges }
import ./main { play }
import ./people { invited }

with scenarios

test "the designer and those who answered all get the same mail, even after a crash" {
  play(() => {
    (dee, ann, bo, _) = (joined("dee"), joined("ann"), joined("bo"), joined("cy"))
    id = opened(dee)
    _ = ann.send(answering(id, 3, 417))
    _ = bo.send(answering(id, 1, 100))
    since = checkpoint()
    dee.send(Server.closing.close_early(id))
    restart()
    wait(2m)

    text = last_mail_to("ann", since) else never
    expect text.starts_with("A run of Heron works at 400.00 USD each.")
    expect text.contains("https://app.example/ic/{id}")
    expect last_mail_to("bo", since) == text and last_mail_to("dee", since) == text
    expect last_mail_to("cy", since) is none
  })
}

test "they're told too if it falls short or is called off, whatever is in its name" {
  play(() => {
    (dee, ann) = (joined("dee"), joined("ann"))
    ids = ["Heron", "Wren\nII"].map(name => opened(dee, board(name), closing_day: 1))
    for id in ids { _ = ann.send(answering(id, 1, 400)) }
    since = checkpoint()
    dee.send(Server.designs.cancel(ids[1]))
    wait(1m)
    expect (last_mail_to("ann", since) else "").contains("II has been called off.")
    wait(3h)
    expect (last_mail_to("ann", since) else "").starts_with("Heron didn't reach any")
  })
}

test "a member who was left out gets no mail, even if they're enabled before it goes" {
  play(() => {
    (dee, (ann, ann_id), admin) = (joined("dee"), invited("ann"), signed_in("admin"))
    id = opened(dee)
    for member in [ann, joined("bo")] { _ = member.send(answering(id, 3, 400)) }
    admin.send(Server.people.set_disabled(ann_id, true))
    since = checkpoint()

    hold_up_mail(dee)
    dee.send(Server.closing.close_early(id))
    if each(false, true) { admin.send(Server.people.set_disabled(ann_id, false)) }
    release_mail()
    expect (last_mail_to("bo", since) else "").starts_with("A run of Heron works at 400.00")
    expect last_mail_to("ann", since) is none
  })
}

test "a member who is disabled gets no mail that it's been called off" {
  play(() => {
    (dee, (ann, ann_id)) = (joined("dee"), invited("ann"))
    id = opened(dee)
    _ = ann.send(answering(id, 3, 400))
    signed_in("admin").send(Server.people.set_disabled(ann_id, true))
    since = checkpoint()
    dee.send(Server.designs.cancel(id))
    wait(1m)
    expect last_mail_to("dee", since) is not none and last_mail_to("ann", since) is none
  })
}

test "a limit reaches no mail and no log, and nobody's mail names another who answered" {
  play(() => {
    (dee, ann, bo) = (joined("dee"), joined("ann"), joined("bo"))
    (id, since) = (opened(dee), checkpoint())
    expect ann.send(answering(id, 6, 417.93)) fails e and e.kind is :invalid
    _ = ann.send(answering(id, 3, 417.93))
    _ = bo.send(answering(id, 1, 400))
    dee.send(Server.closing.close_early(id))
    wait(1m)
    for limit in ["417.93", "41793"] { expect since.places_reached(limit) == [] }
    expect since.places_reached("ann@example.com") == [:mail("ann@example.com")]
  })
}

// ## Group buys

test "when a group buy opens, everyone whose answer was counted gets one mail, even after a crash" {
  play(() => {
    (dee, _) = (joined("dee"), joined("eve"))
    id = found_run(dee)
    since = after_earlier_mail()
    dee.send(Server.group_buys.open(id, march(5)))
    is_crash = each(false, true)
    restart(is_crash)
    dee.send(Server.group_buys.extend(id, march(6)))
    wait(2m)

    text: Text = "A group buy for Heron is open until Mar 5, 2027, 12:00 PM (UTC).\n\nYour answer isn't a pledge. To take part, make one here:\nhttps://app.example/ic/{id}\n"
    for name in ["ann", "bo", "cy"] { expect mails_to(name, since) == [text] }
    for name in ["dee", "eve"] { expect mails_to(name, since) == [] }
    expect is_crash or since.outgoing_calls("MAIL").size == 3
  })
}

test "someone who was left out of the interest check isn't invited, but may pledge like anyone" {
  play(() => {
    dee = joined("dee")
    id = answered_by_three(dee)
    disable("cy")
    dee.send(Server.closing.close_early(id))
    since = after_earlier_mail()
    _ = enabled("cy")
    disable("bo")
    dee.send(Server.group_buys.open(id, march(5)))
    wait(1m)
    expect ["ann", "bo", "cy"].map(name => mails_to(name, since).size) == [1, 0, 0]

    pledge_all(id, [("cy", 5, 300)])
    dee.send(Server.group_buys.close_early(id))
    wait(1m)
    expect ["ann", "bo", "cy"].map(name => mails_to(name, since).size) == [1, 0, 1]
  })
}

fn first_lines_to(name: Str, since: Checkpoint) -> List<Text> {
  mails_to(name, since).map(text => Text(text.cut('\n').0))
}

table Choice | first_line: Str {
  call_off   | "The group buy for Heron has been called off."
  close      | "The group buy for Heron goes ahead at 300.00 USD each, for 5 units."
  leave_open | "A group buy for Heron is open until Mar 8, 2027, 12:00 PM (UTC)."
}

test "once the relay is back, the opening mail goes only if the group buy is still open" {
  choice = each(Choice.all)
  play(() => {
    dee = joined("dee")
    id = found_run(dee)
    wait(1m)
    set_peer("smtp", :down)
    dee.send(Server.group_buys.open(id, march(8)))
    pledge_all(id, [("ann", 5, 300)])
    wait(5m)
    match choice {
      :call_off => dee.send(Server.group_buys.call_off(id))
      :close => dee.send(Server.group_buys.close_early(id))
      :leave_open => {}
    }

    wait(10s)
    since = checkpoint()
    set_peer("smtp", :ok)
    wait(1h)
    told: List<Text> = if choice is :leave_open { ["ann", "bo", "cy"] } else { ["ann", "dee"] }
    for name in told { expect first_lines_to(name, since) == [choice.first_line] }
    expect since.outgoing_calls("MAIL").size == told.size
  })
}

type HoldUp = relay_down | server_down

// The first deadline is three hours off, and the mail is held up for four.
test "an opening mail that's held up past the deadline goes only if that was extended" {
  (hold_up, is_extended, is_hidden) = (each(HoldUp.all), each(false, true), each(false, true))
  play(() => {
    dee = joined("dee")
    id = found_run(dee)
    wait(1m)
    set_peer("smtp", :down)
    dee.send(Server.group_buys.open(id, march(1)))
    if is_extended { dee.send(Server.group_buys.extend(id, march(8))) }
    set_hidden(id, is_hidden)
    if hold_up is :server_down { kill() }
    wait(4h)

    since = checkpoint()
    set_peer("smtp", :ok)
    if hold_up is :server_down { start([]) }
    wait(1h)
    opening: Text = "A group buy for Heron is open until Mar 1, 2027, 12:00 PM (UTC)."
    for name in ["ann", "bo", "cy"] {
      expect first_lines_to(name, since) == List.filled(if is_extended { 1 } else { 0 }, opening)
    }
  })
}

table Ending | news: Str {
  goes_ahead | "goes ahead at 250.00 USD each, for 9 units"
  fell_short | "fell short"
  called_off | "has been called off"
}

test "at any ending, the designer and those who pledged get the same mail, once" (ending: Ending) {
  play(() => {
    (dee, _) = (joined("dee"), joined("eve"))
    id = taking_pledges(dee)
    pledge_all(id, three_pledges + [("admin", 1, 100), ("bo", 1, 400)])
    withdraw_pledge("bo", id)
    if ending is :fell_short { withdraw_pledge("cy", id) }
    since = after_earlier_mail()
    if ending is :called_off { dee.send(Server.group_buys.call_off(id)) }
    is_crash = each(false, true)
    restart(is_crash)
    wait(4h)

    text: Text = "The group buy for Heron {ending.news}.\n\nSee what that means for you:\nhttps://app.example/ic/{id}\n"
    for name in ["dee", "ann", "eve", "admin"] { expect mails_to(name, since) == [text] }
    expect mails_to("cy", since).size == (if ending is :fell_short { 0 } else { 1 })
    expect mails_to("bo", since) == []
    expect is_crash
      or since.outgoing_calls("MAIL").size == (if ending is :fell_short { 4 } else { 5 })
  })
}

test "someone whose pledge was left out gets no mail, even if they're enabled before it goes" {
  play(() => {
    (dee, _) = (joined("dee"), joined("eve"))
    id = taking_pledges(dee)
    pledge_all(id, three_pledges)
    disable("eve")
    since = after_earlier_mail()

    hold_up_mail(dee)
    dee.send(Server.group_buys.close_early(id))
    _ = enabled("eve")
    release_mail()
    expect mails_to("ann", since).size == 1 and mails_to("eve", since) == []
  })
}

test "everyone gets the same mail about the closing, even if a buyer drops out before it goes" {
  play(() => {
    dee = joined("dee")
    id = pledged_by_five(dee)
    since = after_earlier_mail()

    hold_up_mail(dee)
    dee.send(Server.group_buys.close_early(id))
    drop_out("bo", id)
    expect mails_to("ann", since) == []
    release_mail()
    for name in ["ann", "bo", "flo"] {
      [text] = mails_to(name, since) else never
      expect text.starts_with(
        "The group buy for Heron goes ahead at 250.00 USD each, for 14 units."
      )
    }
  })
}

test "a pledge's limit reaches no mail and no log, and a buyer's address only their own mail" {
  play(() => {
    (dee, eve) = (joined("dee"), joined("eve"))
    id = taking_pledges(dee)
    since = after_earlier_mail()
    expect eve.send(pledging(id, 6, 417.93)) fails e and e.kind is :invalid
    _ = eve.send(pledging(id, 5, 417.93))
    dee.send(Server.group_buys.close_early(id))
    expect dee.get("/buyer-lists/{id}").contains("eve@example.com")
    wait(1m)
    for limit in ["417.93", "41793"] { expect since.places_reached(limit) == [] }
    expect since.places_reached("eve@example.com") == [:mail("eve@example.com")]
  })
}

test "mail that was queued before there were group buys is about the interest check" {
  expect json.decode_saved<Notice>(`{"survey_id":"a","member_id":"b"}`).news
    is :interest_check_ended
  expect json.decode_saved<Batch>(`{"survey_id":"a","after_member_id":"b"}`).news
    is :interest_check_ended
}

test "queued mail keeps the names that it's saved under" {
  expect json.encode(News.interest_check_ended) == `"ended"`
  expect json.encode(News.group_buy_ended) == `"group_buy_ended"`
  saved = `{"survey_id":"a","member_id":"b","news":"ended"}`
  expect json.decode_saved<Notice>(saved).news is :interest_check_ended
}
