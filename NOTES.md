# Notes

## Rules that always hold
The rules for answers hold for pledges too, with the group buy's deadline as their closing time, unless one under Group buys or Hiding says otherwise.

### Counting
- An interest check is counted once, when it closes, whether that's early or on time. Its results never change. One that's called off is never counted, and nobody gets totals or names.
- Someone whose account is disabled at the count is left out of it: their answer adds nothing to any total, or to the number of answers. Being disabled at any other time deletes nothing, and changes neither the results nor who's in.
- Nobody is counted at a price above their limit. A limit that equals the price counts. Everyone else is counted for all the units they asked for.
- A price break succeeds exactly when the units counted at its price reach its minimum. The lowest price that succeeds wins, even if a smaller, dearer run fell short.
- I'm in exactly when I wasn't left out, a price wins, and it's within my limit. Those who are in all get that price, and want exactly the winning run's units between them.

### Privacy
- Nobody else sees my answer, that I gave one, or that it was left out. That includes the designer, staff and admins, and disabling or enabling me shows them nothing, except through the totals at closing.
- Before closing, nobody sees any total, not even how many have answered.
- After closing, only the designer sees each break's total and how many answers were counted, however few. Everyone else sees only the winning run. Nobody is told how many were left out.
- Only its designer sees a draft.

### Fair play
- Only I can give, change or withdraw my answer, and only until the closing time. I have one answer to each interest check.
- Nobody asks for more than the designer's limit per person, and a designer can't answer their own interest check.
- Only its designer edits, opens or extends an interest check, closes it early or calls it off.
- Once it opens, its keyboard and its prices never change, and it can't be deleted.

### Group buys
- An interest check that found a run may have one group buy, ever. Only its designer opens or extends it, closes it early or calls it off.
- Its pledges alone are counted, against the same breaks, whoever answered or was left out before. An answer never becomes a pledge by itself, and nothing in a group buy changes the interest check's answers or results.
- If it goes ahead, everyone sees its price and units. Only the designer gets the buyer list, which has just those who are in, and never shows a limit or whether someone answered. They get no other break's total.
- If it falls short, only the designer sees each break's shortfall, and they get no names. Either way, they get no count of pledges.
- The page, the buyer list and its file always agree, and the buyers' units always reach the price's minimum.
- No mail sets out to tell me that a group buy is open once it has ended, on a first try or a later one.

### Dropping out
- Only I can give up my place, and only in the 48 hours after a group buy that went ahead closed. Those run from its deadline, or from when the designer closed it early, by the server's clock, even while the server is down, I'm disabled or it's hidden. At exactly 48 hours it's too late.
- It's for all of my units, and can't be undone. I leave the buyer list, and my units come off the group buy's. The price and everyone else's place stay, and nobody takes mine. Nothing else ever changes a group buy's result or its list.
- It's refused if the units that are left wouldn't reach the price's minimum, and whoever asks first gets the room. A refusal says why, and changes nothing.
- Nobody is mailed about it, and nobody but the designer can tell that it was me.

### Hiding
- A hidden interest check is seen only by staff, its designer and those who have an answer or a pledge in it, even if they've dropped out.
- While it's hidden, its group buy can't be opened, a pledge can only be withdrawn, and nobody is sent any part of its buyer list, whenever it was hidden.
- Hiding stops nothing else, so answers, closing, mail and dropping out go on. It never changes who's in, their units or the price.

### Who may do what
| Who | May |
|-|-|
| A visitor | Read interest checks that have opened, their winning prices, their group buys' prices and units, and their discussions |
| A member | Also answer, pledge, drop out, post in a discussion, remove their own posts, and propose a keyboard, which makes them its designer |
| Staff | Also hide an interest check, remove anyone's post, and invite or disable members |
| An admin | Also give roles |

## Other rules that you'd notice

### Proposals
- A proposal has one to six breaks, each a larger run at a lower price. Prices go from 0.01 to 100,000, in one currency, which is never converted.
- The limit per person is from 1 to 99, and is 5 unless the designer changes it.
- A draft takes up to six renders, as PNGs of up to 10,000,000 bytes. Their metadata is removed, apart from a color profile, though that can name a device.
- A PNG whose Exif Orientation is 2 to 8 is refused, and its designer is told to save it the right way up, without the tag. Any other Orientation is accepted, and so is one that's missing or unreadable. Only the PNG's own Exif chunks are read, and not a copy in its text or XMP.
- Opening or deleting a draft is refused if its proposal or its renders have changed since its designer saw them.
- A closing time or a deadline is at most 180 days off, and can only be moved later. The page gives it in the reader's time zone, and mail in UTC, and both name the zone.
- A designer may keep 200 interest checks, including drafts and those that have ended, and 300 files, or 500 MB.
- A discussion starts when its interest check opens, and carries on after it ends. A member may have 200 posts from any one day, by UTC.

### Answers and pledges
- A limit below every break is saved, with a warning. It counts as an answer, and toward no break.
- A limit may be typed with its own currency's sign, before or after the number. That's $ or US$ for USD, € for EUR, £ for GBP, $, CA$ or C$ for CAD, and $, A$ or AU$ for AUD. Another currency's sign is refused.
- The note beside an answer warns, whatever the turnout, that the totals can give it away if very few people answer. The pledge form starts from the member's answer, and says what the designer would get.
- Someone who is withdrawing from a hidden interest check is warned if they'll no longer see it.

### What the page shows
- An interest check that's called off leaves the public lists, but its link still works. Browse lists the open group buys, soonest deadline first, and My answers marks those that are taking pledges.
- The winning run shows its price and all the units wanted at that price, which may be more than its minimum.
- Someone who was left out, and is enabled later, sees what they asked for, "Not counted" and why, whether or not a run won. The People screen tells staff that disabling does this.
- Anyone else who pledged sees "You're in" with their amount, "Dropped out" with none, "Above your limit", "Fell short" or "Called off". My answers has each outcome too.
- Once there's a group buy, the interest check's results have their own heading, and say that an answer isn't a pledge. While the group buy is open, it comes first, then the keyboard's picture and details, and then those results. The price ladder marks each result's price, and goes by the member's pledge.
- During the 48 hours, a buyer who could leave has a "Drop out" button, which asks first, and is told when that ends. Any other is told that their leaving would take the run below its minimum, and to tell the designer if they can't pay, even while it's hidden. An open page follows as others leave. If the room goes while a buyer is being asked, the question goes, and the page says why they're still in.

### The buyer list
- It has each buyer's name and email address as they were when they last saved their pledge, and their units and amount, with totals. It's sorted by name ignoring case, and then by address. It says when it becomes final, and then that it is.
- Its CSV file has the columns name, email, units, price, amount and currency, and a row for each buyer, with no row of totals. A name that a spreadsheet would run or change has a ' put before it.
- While it's withheld, the designer's page says why in its place. A buyer sees "You're in", but isn't told to expect to hear. Their page and My answers say that the list is withheld, and that the designer may have seen it earlier.
- If the page can't fetch it, it says so and keeps trying. The list is back within a minute of the server's being reachable, with no reload or click.

### Mail
- An interest check or a group buy closes on time, however many took part. When it closes or is called off, they and its designer get the same mail, once, which says only what's public. A group buy's gives the units that it closed with, even if someone has dropped out since.
- When a group buy opens, everyone who answered gets one mail, with a link and the deadline that it opened with, even if that's extended.
- Nobody is mailed on account of an answer or a pledge that was left out, or if they're disabled when the mail is sent.
