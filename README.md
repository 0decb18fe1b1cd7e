# Keyboard Interest Check

This is a web app for finding out whether a custom keyboard could be made, and at what price. Factories charge less apiece for larger runs, and buyers don't want to tell anyone the most that they'd pay.

A designer proposes a keyboard with the factory's price breaks, and opens an *interest check*. Members privately answer with how many they'd want, and their limit for each. At closing, the app finds the lowest price at which enough units are wanted to earn it. The designer sees how far each break fell short, and each member sees whether they'd be in.

If a run works, the designer can open a *group buy*, where members pledge afresh and the price is found again. If that goes ahead, the designer gets a list of buyers, who have 48 hours to drop out. No money changes hands here. [NOTES.md](NOTES.md) has the rules in full.

## Trying it
You need Stet, and Node 22.15 or later. Start the server from this folder, and open http://127.0.0.1:8081.

    stet run --watch

It needs no settings, and prints each mail instead of sending it. You'll play three people, since a designer can't answer their own interest check. To become each one, choose "Sign in or join" and "Create an account", fill in the form, and then enter the code that the server prints. "Sign out" is in the menu under your name.

1. Join as dee@example.com. Choose "My designs" and "Propose a keyboard", name it Heron, and give it a pitch.
2. Enter two price breaks, 5 units at 300 and 8 units at 250, and remove the third row. Choose "Save draft", "Open for answers" and "Open it".
3. Sign out, and join as ann@example.com. Choose Heron, ask for 3 at up to 320, and choose "Save my answer".
4. Do the same as bo@example.com, who wants 2 at up to 300.
5. Sign in as Dee again. Choose Heron, "Close now" and "Close and count".

The page now says "A run works at $300", and Dee alone sees how each break did:

| Price each | Minimum | Wanted | Progress | Result |
|-|-|-|-|-|
| $300 | 5 | 5 | 100% | Winning price |
| $250 | 8 | 5 | 62% | 3 units short |

Ann sees "You'd be in", and "That's 3 units for $900 in all." Dee can go on from there with "Open a group buy".

## What's proved
This command checks the proofs, and then runs the tests, which also need Python 3 and Chromium.

    stet prove --thorough && stet test --thorough --scripts

The proofs are about what the server saves, and how it replies to the page's calls. They take Stet's own store and sign-in on trust, and say nothing about how long a reply takes, or about a call that panics. What's said of answers goes for pledges too.

- **The count is right.** Each break's total is exactly the units of those whose limit is its price or more, and its shortfall is what's missing from its minimum. Anyone whose account is disabled at the count is left out, and the server tells them so.
- **The best price wins.** It's the cheapest break that reached its minimum, and there's none only if none did. You're in exactly when you weren't left out and that price is within your limit. Those who are in want exactly the run's units.
- **Answers are private.** Yours makes no difference to what anyone else reads about interest checks, except through the totals at closing and a group buy's buyer list. Nor does it change what they're told when they extend, answer, pledge, withdraw, drop out or post.
- **Totals are private.** Only the designer gets each break's total, only after closing, and for a group buy only if it fell short. Everyone else gets just the winning run.
- **Drafts and hidden interest checks stay out of sight.** Only its designer can read a draft. Only its designer, staff and those who answered or pledged can read a hidden one or its discussion. Whoever may see one can open its link.
- **Your answer is yours.** Only you can change it, and only until the closing time. It's within the limit per person, and never on your own keyboard. Such an answer is accepted and saved as you sent it, unless your screen was out of date, and nothing else changes. A pledge is under your own name and address, and can only be withdrawn while the interest check is hidden.
- **The terms stay fixed.** A proposal and its renders are fixed once it opens. Only its designer opens, extends or calls off an interest check or its one group buy, or closes either early. A group buy needs a run, and can't open while it's hidden. Results never change, except by dropping out, and whatever is called off gets none.
- **The buyer list is exact.** It has just those who are in and haven't dropped out, each with the name, address and units of their pledge, and an amount at the one price. Their units are the group buy's, and reach the price's minimum, at closing and after each dropping out. Only the designer is sent it, and nobody is while it's hidden. Hiding changes neither the buyers nor the price.
- **Dropping out is fair.** You can drop out exactly when you're in, less than 48 hours have passed since the saved closing time, and the units that you'd leave still reach the minimum. That time is the deadline, if it closed on time. Just your units come off, for good, and nobody is mailed. A refusal changes nothing. Everyone can see the units fall, but only the designer's list shows that it was you. The server calls that list final from exactly 48 hours.
- **The mail keeps two rules.** The one about an interest check's closing starts with the winning price, or says that there was none. The one about a group buy's opening sets out only after finding that it's still open.
- **Moderation and quotas hold.** Only staff hide an interest check, or remove someone else's post. Nobody gets past their number of interest checks, or of posts in a day.

## What's only tested
- All that the page draws and does is tested, including lost replies, outages, screens that are out of date, currency signs, time zones, its layout on a phone, whom it offers "Drop out", and the example above.
- Generated answers, pledges, disablings, hidings, crashes and endings are compared with a plain model, down to the mail. Other tests cover what each refusal says, that other fair requests are accepted, that lists leave nothing out, and that a draft is opened or deleted only as its designer saw it.
- Privacy is only tested for the other mutations, the renders, the CSV file, Browse's link to its next page and the queries about accounts. Most are tried in scenes that are played with a secret and without it. It's also tested that no limit reaches a mail or the log, and that the log doesn't name what a member answered, pledged to or dropped out of.
- The few lines that write an answer or a pledge are only tested, as are the buyer list's order and its CSV file. No real spreadsheet was tried.
- Tests also cover the rest of the mail and who gets it, accounts, roles, search, renders and the limit of 180 days. That only staff set another's name is also checked on every change.
- Tests have it close on time after a restart, and early while answers race in or staff disable someone. They have buyers drop out at the same moment, and check that closing early starts the 48 hours.
- Data and queued mail that earlier versions saved are tested to open as they were, with nobody newly left out.
- The built server is run with 50 accounts that have filled their quotas, with 100,000 answers, and with 10,000 buyers. slow/turnout.sh tries 400,000 answers and pledges, and is run by hand.

## Its limits
These are the limits on privacy:
- Nothing hides an answer or a pledge from whoever can read the server's disk. Its log shows when each member answers, pledges or drops out, though not in which interest check, or their limit.
- If very few people answer, the totals can give an answer away, as members are warned. With one answer, and breaks at 300.01 and 300, the designer learns its quantity and its exact limit, and may later match that quantity to a buyer's.
- A lone pledge's limit can be read from the shortfalls in the same way, and its form doesn't warn of that.
- Being on a buyer list shows that one's limit was at least the price. Neither dropping out nor hiding can take back a name that the designer has seen, or change a file that they've downloaded.
- Anyone who watches the units fall learns how many a leaver had, and could guess who it was if that buyer has told people their quantity.
- A buyer who can't leave a hidden group buy is still told to tell the designer if they can't pay. Doing so can reveal who they are.

These are about whom it trusts:
- Nothing can tell that two accounts are one person, so a designer can join again and fill their own run, or make their group buy go ahead to get its names. The remedy is for staff to disable that account before the count.
- A disabled designer's group buy carries on.
- Anyone can post under the designer's name, though without the badge.
- By disabling people, staff can sway a result, or thin a turnout until the totals give an answer away.
- The 48 hours go by the server's clock, so setting that back would reopen a final list.

These are rough edges:
- The closing mail doesn't mention the 48 hours, and mail is given up after three days.
- A mail can arrive twice if the server is killed just as the relay takes it. An opening mail that's already on its way when the group buy ends still arrives.
- A designer's 301st file is refused as if the site were full, and a PNG with no picture in it is accepted.
- The buyer list's file puts ' before an address that starts with + or -.
- In English, a comma is a decimal mark only beside a currency's sign.
- While an open group buy is hidden, its designer's panel still promises the list.

## Finding your way
- share/tally.stet does the counting, so start there. The code calls an interest check a survey.
- src/state.stet has the saved data, and lists the rules on who may change what. They're spelled out in src/rules.stet, and hold for every mutation and job, including new ones. Run `stet accept` after changing a saved type, and keep test/seed.stet.in in step with the tables.
- src/access.stet says who may see what, and most other files in src/ export what the page calls. Privacy is proved one query at a time, so give a new one its own claims about drafts, hidden interest checks and the winning run. A test fails if it's left out of the proof in src/privacy.stet.
- src/main.stet names the only code that may count everyone's answers or pledges, look up who gave them or was left out, or read the totals. The compiler holds all other code to that, apart from src/results.stet, and src/state.stet with its parts, so review a change to those with care. A new mutation could still close a copy of the data to see the totals early, which only the tests would catch.
- src/group_buys.stet, src/pledges.stet and src/buyers.stet are the group buy, which is saved in its interest check's row.
- site/src/ is the page, which starts in app.stet. src/scenes/ tests it as several people, and src/helpers/ has what the tests share.

The page uses Stet's look, data tables, dialogs, menus, tabs, toasts, uploads and zoomable pictures. It leaves out these parts:
- The combobox, since no list of choices is too long for a select.
- Tooltips, since hints are written out, where a phone shows them too.
- Numbered pagination, since the catalog and discussions go by a cursor and have no count of pages.
- The data table for the price ladder and its editor, whose order is fixed, and which have to fit a narrow column.

## Putting it online
Stet's pages are experimental, and `stet doc KNOWN.pages` lists their known bugs.

For a hosting service, run `stet release --verify --target x86_64-linux-gnu` and then `stet deploy docker`, which adds a Dockerfile and out/backup. Ship everything in out/, and give it these settings. `stet doc DEPLOY BACKUPS` has the rest.
- HOST=0.0.0.0 serves other machines, and PORT is 8080 by default. HOSTS lists the names that people call it by, separated by commas, such as notes.example.com or a router's nas.lan or nas.fritz.box. The server refuses any other, apart from an address or a local name such as localhost.
- STET_BEHIND_PROXY=https says that a proxy in front of it handles TLS. With no proxy, as on a local network, set it to `none`. Passwords and cookies then travel unencrypted.
- DATA is the folder that it saves in, which has to be on a disk that lasts. After the first start, set DATA_THERE=1, so that it won't start empty if that disk is missing. Back it up with `out/backup --from FOLDER --to NEW_FOLDER`, and never with cp. Renders are saved there too.
- ADMIN_EMAIL and ADMIN_PASSWORD add an admin. Use an address that's yours, since its mail can reset the password. If no admin can sign in, a new address adds another. Admins give roles at /people, and can demote or disable each other.
- SMTP is the mail relay's HOST:PORT, and SMTP_LOGIN is user:password@HOST if it needs a login. MAIL_FROM is the sender's address, and SITE_URL is where a mail's links lead.
