# Reviews

## 2027-01-08, second review, at db70c8b
Three small bugs, in mail and renders. I found no wrong count, price or list, no lost data and no new leak. The code hasn't changed since the review below, so its bug and its questions still stand.

I looked where that one didn't. On the built server, with Chromium, I tried renders (10 MB and a byte more, broken ones, twelve at once, strangers, both quotas, a restart), Browse's pages with 60 tied closing times, odd searches and links, a closing time in the hour that daylight saving skips, the longest texts, the People screen with 100,000 members, and whether live updates show that someone has answered. In scenes, I tried lost and repeated uploads, unsaved drafts, a session ending on a shared device, admins demoting each other, a full disk at closing, power loss, a relay that's down for minutes or days, and setting the clock back. I didn't try backups or `stet release`.

### Bug: a mail says that a group buy is open after it has been called off
- **Input.** The mail relay is down when Dee opens her group buy. Ann, who answered, pledges. Five minutes later Dee calls it off, and ten seconds after that the relay is back.
- **Right answer.** Ann's last mail doesn't tell her that it's open, since that was already false when it was sent.
- **What it did.** She got "The group buy for Heron has ended". Four minutes later she got "A group buy for Heron is open until Mar 8, 2027, 12:00 PM (UTC)", which asks her to pledge. That reads as if it had reopened. The page that it links to is right.

To see it, give this line to `stet eval src/survey_mail.tests --scene play`:

    dee = joined("dee"); id = found_run(dee); since = after_earlier_mail(); set_peer("smtp", :down); dee.send(Server.group_buys.open(id, march(8))); signed_in("ann").send(pledging(id, 1, 300)); wait(5m); dee.send(Server.group_buys.call_off(id)); wait(10s); set_peer("smtp", :ok); wait(1h); last_mail_to("ann", since)

### Bug: a render that's tagged as rotated is shown on its side
- **Input.** A designer uploads a PNG of 200 by 400 pixels whose `eXIf` chunk has Orientation 6, as a photo that was converted to PNG may. Chromium shows that file upright, as 400 by 200.
- **Right answer.** The page shows it the same way up, or refuses it and says why. NOTES.md says that metadata is removed, but not that the picture may turn.
- **What it did.** It was accepted with no warning, and shown as 200 by 400. The designer can see that in the draft, but can't replace it once the interest check has opened.

### Bug: a designer who has 300 files is told that the site is full
- **Input.** Dee has 300 small renders over 50 drafts, and adds one to another draft.
- **Right answer.** A refusal that says that she has used her own allowance, as she gets at 500 MB: "You don't have enough storage left for that."
- **What it did.** The page kept resending the file, and then said "This site has no room to save that. Please try again later.", with a "Try again" button. The site has room, and waiting won't help.

### For the owner to decide
I saw each of these. They may be deliberate, but could hurt someone.
1. **A disabled designer's group buy carries on.** After staff disabled Dee, hers stayed in Browse, took a new pledge and went ahead. The buyer was told "You're in" and "expect to hear from them", though Dee can't sign in to get the list.
2. **Anyone can post under the designer's name.** A second member joined as "dee", and posted "Pay me at ..." under her interest check. It has her name and initial, and lacks only the "Designer" badge. Payment is arranged outside the app, so a buyer could be fooled.
3. **The closing mail doesn't mention the 48 hours.** It says that the group buy goes ahead, and gives a link. A buyer who opens that on the third day was never told that they could drop out.
4. **Mail is given up after three days.** With the relay down for 80 hours, the mails about a group buy's opening and its closing were never sent. README.md and NOTES.md don't give that limit.
5. **Setting the clock back reopens a final list,** as README.md warns. At 49 hours I set it back by two. Dee's list went from "This list is final." to open, and Bo dropped out.

## 2027-01-08, at 0f8b969
One small bug, in the page. I found no wrong count, price or list, no lost data, and no leak beyond those that README.md names.

On the built server, I tried strangers, seven buyers dropping out at once, a restart, odd names and addresses in mail and in the CSV file, a relay that refuses some recipients, invitations, and group buys of 10,000, 100,000 and 400,000 pledges. On the page, in scenes, I tried lost, late and repeated calls, outages, Back, a second device changing a pledge or a draft, typed prices in English and German, disabling a buyer, and the phone layout. I didn't try uploading renders, or setting the server's clock back.

"The example" below is the ticket's. Dee's breaks are 5 units at 300 and 8 at 250, and her group buy went ahead at 250 with Ann's 3 units, Bo's 2, Cy's 5 and Eve's 4.

### Bug: after a few seconds' outage, the designer's buyer list doesn't come back
- **Input.** In the example, Dee has the page open, and Bo drops out. While her page is fetching the new list, the server stops, and it starts again 2 seconds later.
- **Right answer.** Once the server is back, the list has Ann, Cy and Eve, and "12 units at $250, which is $3,000 in all". The page, the list and its file must always agree, and the rest of the page catches up by itself.
- **What it did.** Ten minutes later the page says 12 units, but the list has no rows, and still says "Bringing the list up to date…" and "Loading…". A notice says "The server can't be reached. Please try again.", though the server is up and the list has no button for that. Reloading the page brings it back, and nothing is lost.
- **Another way to it.** Dee goes to My designs, loses her connection, presses Back, and is online 5 seconds later. "Your buyers" then has no table and no total. Two days later it says "This list is final." over nothing.

To see both, give these lines to `stet eval src/scenes/leaving.tests --scene play`:

    dee = joined("dee"); id = went_ahead(dee); tab = dee.open_tab("/ic/{id}")
      tab.set_network(:late_request(2s), only: "/_calls/buyers/list"); drop_out("bo", id); wait(1s); kill(); wait(2s); start([]); wait(10m); tab.texts(css(".total"))
      tab.click("My designs"); tab.set_network(:offline); tab.back(); wait(5s); tab.set_network(:ok); wait(10m); tab.texts(css(".total"))

### For the owner to decide
I saw each of these. They look deliberate, but could hurt someone.
1. **A buyer can be refused within their 48 hours.** In the example, once Cy has gone, Bo is still offered "Drop out", confirms, and is refused, since 7 units are under the minimum of 8. The ticket has no such exception, and here Cy's leaving is what keeps Bo in. In a group buy that only just reached its minimum, nobody can leave. This is the open question in NOTES.md.
2. **Hiding doesn't keep addresses from a designer.** Staff hid the example while it was taking pledges. Dee closed it at once, and got all four buyers' addresses. So hiding a scam doesn't protect those who have pledged.
3. **A designer's second account can get them a member's address.** Ann alone pledged 3 at up to 250, and a second account pledged 5. It went ahead, Dee got Ann's address, and by the first point Ann couldn't drop out.
4. **A lone pledge's limit can be read, and its form doesn't warn of that.** With breaks at 300.01 and 300, one pledge of 2 at up to 300 fell short, and the designer saw totals of 0 and 2. That's its quantity and exact limit, though with no name. A lone answer shows the same, but the answer's form warns of it. Staff can bring that about by disabling the others.
5. **A buyer can lose all 48 hours,** if their account is disabled for that time, or the server is down from before the deadline. They're then told that the time has ended.
6. **The log says who dropped out,** by account id, though the ticket says that only the designer can tell. It doesn't name the group buy, but there may be only one that it could be. Anyone can also see a leaver's quantity, from the fall in the units.
7. **The file changes an address that starts with + or -.** The list has `+bo@example.com`, and the file has `'+bo@example.com`, which is another address to a program that sends mail from it. That keeps it from running as a formula, but NOTES.md says so only of names.
