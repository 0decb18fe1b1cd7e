# Notes

## Open question
- Should a buyer who can't leave a hidden group buy still be told to tell the designer if they can't pay? The ticket makes no exception, so they are. But if it was hidden as a scam, writing to its designer would give away the address that hiding keeps back.

## Rules that always hold

### Counting
- An account that's disabled when an interest check is counted is left out: its answer adds nothing to any total, or to the number of answers. That goes for closing early and on time.
- Nobody is counted at a price above their limit. A limit that equals the price counts. Everyone else is counted for all the units they asked for.
- A price break succeeds exactly when the units counted at its price reach its minimum.
- The winning price is the lowest that succeeds, even if a smaller, dearer run fell short.
- I'm in exactly when I wasn't left out, a price wins, and it's within my limit. Everyone who's in gets that same price.
- Those who are in want exactly the winning run's units between them. Disabling or enabling an account after the count changes neither the results nor who's in.

### Privacy
- Nobody else sees my answer, or that I gave one. That includes the designer, staff and admins.
- Before closing, nobody sees any total, not even how many have answered.
- After closing, only the designer sees each break's total and how many answered, however few did. Everyone else sees only the winning run.
- Nobody else is told that my answer was left out, or how many were. Disabling or enabling me shows nobody else whether or what I answered, except through the totals at closing.
- Only its designer sees a draft.

### Fair play
- Only I can give, change or withdraw my answer, and only until the closing time. I have one answer to each interest check.
- Nobody asks for more than the designer's limit per person, and a designer can't answer their own interest check.
- Once an interest check opens, its keyboard and its prices never change, and it can't be deleted.
- Only its designer edits, opens, extends or cancels an interest check, or closes it early.
- An interest check is counted once, and its results never change. A canceled one is never counted.

### Group buys
- An interest check that found a run may have one group buy, ever. Only its designer opens it, and not while it's hidden. Only they extend it, close it early or call it off.
- Pledges follow the rules above for answers, with the deadline as their closing time, apart from what the designer learns at the end. I needn't have answered to pledge, and an answer never becomes a pledge by itself.
- While the interest check is hidden, a pledge can only be withdrawn.
- The pledges alone are counted, once, as answers are, against the same breaks. A group buy that's called off is never counted, and nobody gets totals or names.
- The buyers are those who are in. Their units add up to exactly the group buy's, which reach its price's minimum, and they all get that one price.
- The designer learns who I am only if I pledged, was counted, and it went ahead within my limit. Nobody else does. The list never shows my limit, or whether I answered.
- While an interest check is hidden, nobody is sent any part of its buyer list, whenever it was hidden. Hiding or showing it never changes who's in, their units or the price.
- If it goes ahead, everyone sees its price and units. The designer gets no other break's total, and no count of pledges.
- If it falls short, only the designer sees each break's shortfall. They get no names, and no count of pledges.
- Nothing changes a group buy's result or its buyer list afterwards, except a buyer's dropping out.
- No mail sets out to tell me that a group buy is open once it has ended, on a first try or a later one.
- Nothing in a group buy changes an interest check's answers or results.

### Dropping out
- Only I can drop out of my place, and only in the 48 hours after the closing time of a group buy that went ahead. At exactly 48 hours it's too late. It works while the interest check is hidden.
- It's for all of my units, and can't be undone. I leave the buyer list, and my units come off the group buy's. The price stays, and nobody takes my place.
- It's refused if the units that are left wouldn't reach the price's minimum, and whoever asks first gets the room. A refusal says why, and changes nothing.
- Nobody but the designer can tell that it was me.
- Someone else's dropping out never changes whether I'm in, my units or my price.
- The page, the buyer list and its file always agree.

### Who may do what
| Who | May |
|-|-|
| A visitor | Read interest checks that have opened, their winning prices, their group buys' prices and units, and their discussions |
| A member | Also answer, pledge, drop out, post in a discussion, remove their own posts, and propose a keyboard, which makes them its designer |
| Staff | Also hide an interest check, remove anyone's post, and invite or disable members |
| An admin | Also give roles |

## Other rules that you'd notice
- A proposal has one to six breaks, each a larger run at a lower price, which may be lower by just a cent. Prices go from 0.01 to 100,000, in one currency, which is never converted.
- The limit per person is from 1 to 99, and is 5 unless the designer changes it.
- A limit below every break is saved, with a warning. It counts as an answer, and toward no break.
- A limit may be typed with its own currency's sign, before or after the number. That's $ or US$ for USD, € for EUR, £ for GBP, $, CA$ or C$ for CAD, and $, A$ or AU$ for AUD. Another currency's sign is refused.
- Opening or deleting a draft is refused if its proposal or its renders have changed since its designer saw them.
- A closing time or a deadline is at most 180 days off, and can only be moved later. The page gives it in the reader's time zone, and mail in UTC, and both name the zone.
- The winning run shows its price and all the units wanted at that price, which may be more than its minimum.
- The note about privacy beside an answer warns that the totals can give it away if very few people answer. It reads the same whatever the turnout.
- An interest check closes on time however many answered. When it closes or is canceled, its designer and everyone who answered get the same mail, once, which says only what's public. Someone who was left out gets none, and nor does anyone who's disabled when it's sent.
- A canceled interest check leaves the public lists, but its link still works.
- A hidden one is seen only by staff, its designer and those who have answered or pledged and haven't withdrawn, even if they've dropped out. Withdrawing warns of that. It still closes as usual, and so does its group buy.
- Disabling deletes no answer or pledge, so it counts as usual if the account is enabled again before the count. The People screen tells staff so.
- A member who was left out, and is enabled later, still sees what they asked for. The interest check says that it wasn't counted, and why, and My answers says "Not counted", whether or not a run won.
- Nobody was left out of an interest check that closed before there was a rule about disabled accounts.
- When a group buy opens, everyone whose answer was counted gets one mail, unless they're disabled or it has ended by the time that's sent. A hidden one is still open, so its mail goes. It has a link, and the deadline that it opened with. Extending it mails nobody.
- When a group buy closes or is called off, its designer and everyone who pledged are mailed as they are for an interest check. Being left out of the interest check doesn't leave someone out of its group buy.
- Browse lists the open group buys that aren't hidden, soonest deadline first.
- The pledge form starts from the member's answer, and says what the designer would get.
- Someone who pledged sees "You're in" with their amount, "Dropped out" with none, "Above your limit", "Fell short", "Not counted" or "Called off", on the page and in My answers. The interest check's results stay on show, under their own heading, and say that an answer isn't a pledge.
- While a group buy is open, the keyboard's picture and details come after it, and before the interest check's results.
- Beside "You're in", a buyer who could leave has a "Drop out" button, which asks first, and the time when that ends. The designer's list gives that time too, and afterwards says that it's final. Both go by the server's clock, and not the device's.
- For the rest of the 48 hours, any other buyer is told that their leaving would take the run below its minimum, and to tell the designer if they can't pay. An open page follows as others leave. If the room goes while a buyer is being asked, the question goes, and the page says why they're still in.
- The 48 hours run from the deadline, or from when the designer closed it early, even if the server was down or the buyer was disabled for some of them.
- Nobody is mailed about a dropping out. The mail about the closing gives the units that it closed with, even if it's sent after someone has dropped out.
- Once there's a group buy, the price ladder marks each result's price, and goes by the member's pledge and not their answer. My answers marks an interest check whose group buy is taking pledges.
- While a buyer list is withheld, the designer's page says why in its place. A buyer still sees "You're in", but isn't told to expect to hear. The page and My answers tell them that the list is withheld, and that the designer may have seen it earlier, whenever it was hidden. The 48 hours run on meanwhile.
- The buyer list has each buyer's name and email address as they were when they last saved their pledge, and their units and amount, with totals. It's sorted by name ignoring case, and then by address.
- If the page can't fetch the buyer list, it says so and keeps trying. The list is back within a minute of the server's being reachable, with no reload or click.
- The list's CSV file has the columns name, email, units, price, amount and currency, and a row for each buyer, with no row of totals. A name that a spreadsheet would run or change has a ' put before it.
- A draft takes up to six renders, as PNGs of up to 10 MB, whose metadata is removed. A render keeps its color profile, though that can name a device. Each designer may keep 300 files, or 500 MB.
- A PNG whose Exif Orientation is 2 to 8 is refused, and its designer is told to save it the right way up, without the tag. Any other Orientation is accepted, and so is one that's missing or unreadable. Only the PNG's own Exif chunks are read, and not a copy in its text or XMP.
- A designer may keep 200 interest checks, including drafts and those that have ended. A member may have 200 posts from any one day, by UTC.
- A discussion starts when its interest check opens, and carries on after it ends. A designer can't remove other people's posts.
