# Keyboard Interest Check

A designer proposes a custom keyboard, with the factory's price breaks. Members privately say how many they'd want, and the most they'd pay for each. At closing, the app finds the lowest price at which enough units are wanted to earn it. The designer sees how far each break fell short, and each member sees whether they'd be in. If a run wins, the designer can open a group buy, where members pledge afresh and the price is found again. If that goes ahead, the designer gets a list of buyers, who have 48 hours to drop out, as long as enough units are left to earn the price. The list is withheld while staff have the interest check hidden. [NOTES.md](NOTES.md) has the rules.

    stet run --watch    # serves it at http://127.0.0.1:8081, and needs Node 22.15 or later
    stet prove --thorough && stet test --thorough --scripts

It starts with no settings. Choose "Sign in or join" and create an account, and it prints the code that it would have mailed. You'll need a second account to answer your own proposal.

## What's proved
These rules are proved of what the server saves, and of its replies to the page's calls. What the page draws, the CSV file, the pictures, the log and the mail are only tested, unless a rule mentions them. The proofs take Stet's own store and sign-in on trust, and say nothing about how long a reply takes, or about a call that panics.

For interest checks:
- **The count.** Each break's total is exactly the units of those who answered with a limit of its price or more. Its shortfall is what's missing from its minimum. Those figures are saved at closing, and are what the designer is sent.
- **Disabled accounts.** If your account is disabled at the count, your answer is left out of the totals and of the number of answers. You're told whether it was, and disabling or enabling you later doesn't change that.
- **The winner.** It's the cheapest break that reached its minimum, and there's none only if none did. That's the run that everyone is sent, and the price in the first line of the mail.
- **Who's in.** You're in exactly when you weren't left out and the winning price is within your limit. Those who are in want exactly the run's units, which is enough to earn its price.
- **Private answers.** Your answer makes no difference to anything that someone else reads about interest checks, except through the totals at closing. Nor does it change what they're told when they extend, answer, withdraw, drop out or post.
- **Private totals.** Only the designer gets each break's total, and only after closing. Everyone else gets just the winning run.
- **Drafts and hidden interest checks.** Only its designer can read a draft. Only its designer, staff and those who answered or pledged can read a hidden one or its discussion. Whoever may see one can open its link. It's only tested that lists leave nothing out, and that Browse's link to its next page names no hidden one.
- **Fair answers.** Only you can change your answer, and only before the closing time. It's within the limit per person, and never on your own keyboard. Such an answer is accepted and saved as you sent it, unless your screen was out of date. Giving or withdrawing it changes nothing else that's saved, though the few lines that write it are only tested.
- **Fair play.** Once an interest check opens, its proposal and renders can't be edited or deleted. Only its designer opens, extends or cancels it, or closes it early. Results never change, and a canceled one gets none. Only staff hide one, or remove someone else's post.
- **Quotas.** Nobody gets past their number of interest checks, or of posts in a day.

For group buys:
- **The count.** Pledges are counted as answers are, with disabled accounts left out and told so. Everyone is sent the cheapest break that was reached, with its units less those of anyone who has dropped out.
- **The buyer list.** It has just those who pledged, weren't left out, have the price within their limit, and haven't dropped out. Each has the name, address and units of their pledge, and an amount at that one price. Only the designer is sent it, and only if the group buy went ahead. Its order is only tested.
- **A withheld list.** While the interest check is hidden, the lookup behind the list and its file refuses everyone. Hiding or showing it changes neither who's on the list, their units nor the price.
- **The list adds up.** Its units are exactly the group buy's, and reach the price's minimum, both at closing and after each dropping out.
- **Private pledges.** Your pledge is as private as an answer, except through the buyer list and the result at closing. Nor does it change what someone else is told when they pledge.
- **Private totals.** Only the designer gets each break's total, and only if every break fell short. Everyone else gets just the winning run.
- **Fair pledges.** The rules for fair answers hold for pledges too, up to the deadline. A pledge is under your own name and address. While the interest check is hidden, you can only withdraw it.
- **Fair play.** Only the designer opens a group buy, once, on an interest check that found a run and isn't hidden. Only they extend it, call it off or close it early. Once it has ended, nothing changes its result, pledges or list but dropping out.
- **The opening mail.** Each try at sending it starts only after finding the group buy open, and its deadline still ahead. That it does go while it's open is only tested.

For dropping out:
- **Who may.** You can drop out exactly when you're on the buyer list, less than 48 hours have passed since closing, and the units that you'd leave still reach the price's minimum. Nobody else can do it for you. It works while the interest check is hidden, and you can still see that afterwards.
- **What changes.** Just your units come off, and it's never undone. The price and everyone else's place stay as they were, and nobody is mailed. A refusal changes nothing.
- **Who can tell.** Everyone can see the units fall. Of all that others read about interest checks, only the designer's list shows that it was you.
- **When it's final.** The server says that a list is final from exactly 48 hours after closing. Both this and who may drop out go by the saved closing time. That's proved to be the deadline if it closed on time. That closing early saves the moment when the designer did so is only tested.

When you add a query, give it its own claims about drafts, hidden interest checks and the winning run, since those are proved one query at a time. A test fails if it's left out of the privacy proof, in src/privacy.stet. The rules on who may change what hold for every mutation and job, including new ones.

## What the compiler checks
These cover all of the server's code, including what's added later, apart from the small modules that hold the data: src/state.stet with its parts src/answer_rows.stet, src/pledge_rows.stet and src/rules.stet, and src/results.stet. So review any change to those with care.
- A query or a mutation can reach only its caller's answer. Everyone's are counted only by the code that closes an interest check, and who gave them is looked up only to mail them. A new mutation could still run that code on a copy of the data, to see the totals early, which only the tests would catch.
- The same goes for pledges, and for who has dropped out, apart from the lookup for the designer's buyer list.
- Only the lookups for the designer's report and shortfalls can read each break's total, and only the first can read how many answered.
- Whether someone was left out is looked up only for that member, to spare them the mail, and to keep them off the buyer list and from dropping out.

## What's only tested
- That other fair requests are accepted, and what each refusal says. Generated answers, pledges, disablings, crashes, endings and droppings out are compared with a plain model, down to the mail.
- That the other mutations, the routes for renders and for the CSV file, and the queries about accounts don't give away an answer, a pledge, who dropped out, a withheld list, a total, a draft or what goes on in a hidden interest check, and that disabling and enabling a member doesn't give away that they answered. Each is tried in a scene that's played with the secret and without it. Closing early is left out while answers or pledges are coming in, since it's meant to show the result.
- That no limit reaches a mail or the log, and that the log doesn't name what a member answered, pledged to or dropped out of.
- What a group buy's mail says and who gets it, and that a deadline is at most 180 days off.
- That a name stays in one cell of the CSV file, and is marked so as not to run as a formula. No real spreadsheet was tried.
- That the page offers "Drop out" to just the buyers whom the server would let go.
- That a draft is opened or deleted only as its designer saw it.
- That the built server still works once 50 accounts have saved all the interest checks that they may, in test/crowd.py.
- That an interest check with 100,000 answers closes on time, and that each ending of a large one mails everyone once across a restart, in test/turnout.py. That also closes a group buy with 10,000 pledges, hides and shows it, has 100 buyers drop out, and reads its file. slow/turnout.sh tries 400,000 of each, and is run by hand.
- Closing on time, including after a restart and while answers or pledges are racing in. Closing early while staff disable someone. Buyers dropping out at the same moment.
- That results saved before disabled accounts were left out still open, with nobody left out. That interest checks and mail from before group buys still open, and so do group buys from before dropping out.
- Accounts, roles, mail, search and renders, including which PNGs are refused as rotated. That only staff set another's name is also checked at run time, on every change.
- What the page draws and does, including lost replies, catching up after an outage, screens that are out of date, currency signs, time zones and its layout on a phone.

## Its limits
- Nothing hides an answer or a pledge from whoever can read the server's disk, and its log shows when each member answers, pledges or drops out, though not which interest check, or their limit.
- If very few people answer, the totals can give an answer away, as members are warned. With one answer, and breaks at 300.01 and 300, the designer learns its quantity and its exact limit.
- Being on a buyer list shows that one's limit was at least the price.
- Anyone who watches the units fall learns how many a leaver had, and could guess who it was if that buyer has told people their quantity.
- Neither dropping out nor hiding can take back a name that the designer has seen, or change a file that they've already downloaded.
- The 48 hours go by the server's clock, so setting that back would reopen a final list.
- If very few people answer, a designer may match a buyer's quantity to the interest check's totals, and so guess whose answer those gave away.
- Nothing can tell that two accounts are one person, so a designer can join again and fill their own run, or make their group buy go ahead to get its names. The remedy is for staff to disable that account before the count.
- Staff are trusted here. By disabling people they can sway a result, or thin a turnout until the totals give an answer away.
- A buyer who can't leave a hidden group buy is still told to tell the designer if they can't pay. Doing so can reveal who they are.
- A designer's 301st file is refused as if the site were full, and a PNG with no picture in it is accepted.
- A lone pledge's limit can be read from the shortfalls, and its form doesn't warn of that.
- A disabled designer's group buy carries on.
- Anyone can post under the designer's name, though without the badge.
- The closing mail doesn't mention the 48 hours, and mail is given up after three days.
- The file puts ' before an address that starts with + or -.
- In English, a comma is a decimal mark only beside a currency's sign.
- While an open group buy is hidden, its designer's panel still promises the list.
- A mail can arrive twice if the server is killed just as the relay takes it. An opening mail that's already on its way when the group buy ends still arrives.

## Finding your way
- share/tally.stet does the counting. Start there.
- src/state.stet and src/rules.stet have the saved data and its rules, and src/access.stet says who may see what. Most other files in src/ export what the page calls.
- src/group_buys.stet, src/pledges.stet and src/buyers.stet are the group buy. It's saved in its interest check's row, and counted by the same code. Dropping out marks a pledge and adds to that row's `dropped_units`, and src/pledge_sums.stet proves that the two stay in step.
- site/src/ is the page, which starts in app.stet. src/scenes/ tests it as several people.
- Run `stet accept` after changing a saved type.
- test/turnout.py needs python3, as test/crowd.py does. It also builds test/seed.stet.in, which has to match the saved tables.

The page uses Stet's look, data tables, dialogs, menus, tabs, toasts, uploads and zoomable pictures. It leaves out these parts:
- The combobox, since no list of choices is too long for a select.
- Tooltips, since hints are written out, where a phone shows them too.
- Numbered pagination, since the catalog and discussions go by a cursor and have no count of pages.
- The data table for the price ladder and its editor, whose order is fixed, and which have to fit a narrow column.

## Putting it online
Stet's pages are experimental, and `stet doc KNOWN.pages` lists their known bugs.

For a hosting service, run `stet release --verify --target x86_64-linux-gnu` and then `stet deploy docker`, which adds a Dockerfile and out/backup. Ship everything in out/, and give it these settings. `stet doc DEPLOY BACKUPS` has the rest.
- HOST=0.0.0.0 serves other machines, and PORT is 8080 by default. HOSTS lists the names that people call it by, separated by commas, such as notes.example.com or a router's nas.lan or nas.fritz.box. The server refuses any other, apart from an address or a local name such as localhost.
- STET_BEHIND_PROXY=https says that a proxy in front of it handles TLS. With no proxy, as on a local network, set it to `none`. Passwords and cookies then travel unencrypted.
- DATA is the folder that it saves in, which has to be on a disk that lasts. After the first start, set DATA_THERE=1, so that it won't start empty if that disk is missing. Back it up with `out/backup --from FOLDER --to NEW_FOLDER`, and never with cp. Renders are saved there too.
- ADMIN_EMAIL and ADMIN_PASSWORD add an admin. Use an address that's yours, since its mail can reset the password. If no admin can sign in, a new address adds another. Admins give roles at /people, and can demote or disable each other.
- SMTP is the mail relay's HOST:PORT, and SMTP_LOGIN is user:password@HOST if it needs a login. MAIL_FROM is the sender's address, and SITE_URL is where a mail's links lead.
