# Notes

## Open questions
- **Should totals be held back when very few people answer?** The brief wants both private limits and a shortfall for every break. If one person answers, the totals show which two breaks their limit lies between. With breaks a cent apart, such as 300.01 and 300, that's their exact limit, and a designer who closes early, just after someone says that they've answered, knows whose it is. The winning run's units are public, so in a tiny run they say something too. We show the designer the totals however few answered. We could show them only from, say, five answers, or require breaks to be some way apart. A designer with several accounts could get round the first.
- **Should staff be able to strike out answers?** One person can join many times, even from one mailbox, as dee+2@example.com. So a designer can fill their own run, and anyone can go past the limit per person or a quota. Disabling those accounts doesn't undo that, since their answers still count. We could leave out disabled members at closing, which lets staff sway a result, or have everyone join by invitation.
- **Should a render lose its color profile?** That can name its author's screen or software. We keep it, since without it a colorway may be shown in the wrong colors.
- **Are the quotas right?** The brief has none. We allow 200 interest checks for each designer, and 200 posts a day, so that one account can't fill the server.
- **May members see every break's total?** The brief gives the shortfalls to the designer, so we keep them from everyone else, who sees only the winning run.
- **What are "the units wanted at that price or higher"?** We take them to be those of everyone whose limit is that price or more. A limit that equals the price counts.

## Rules that always hold

### Counting
- Nobody is counted at a price above their limit. Everyone else is counted for all the units they asked for.
- A price break succeeds exactly when the units counted at its price reach its minimum.
- The winning price is the lowest that succeeds, even if a smaller, dearer run fell short.
- I'm in exactly when a price wins and it's within my limit. Everyone who's in gets that same price.

### Privacy
- Nobody else sees my answer, or that I gave one. That includes the designer, staff and admins.
- Before closing, nobody sees any total, not even how many have answered.
- After closing, only the designer sees each break's total and how many answered.
- Only its designer sees a draft.

### Fair play
- Only I can give, change or withdraw my answer, and only until the closing time. I have one answer to each interest check.
- Nobody asks for more than the designer's limit per person, and a designer can't answer their own interest check.
- Once an interest check opens, its keyboard and its prices never change, and it can't be deleted.
- Only its designer edits, opens, extends or cancels an interest check, or closes it early.
- An interest check is counted once, and its results never change. A canceled one is never counted.

### Who may do what
| Who | May |
|-|-|
| A visitor | Read interest checks that have opened, their winning prices and their discussions |
| A member | Also answer, post in a discussion, remove their own posts, and propose a keyboard, which makes them its designer |
| Staff | Also hide an interest check, remove anyone's post, and invite or disable members |
| An admin | Also give roles |

## Other rules that you'd notice
- A proposal has one to six breaks, each a larger run at a lower price. Prices go from 0.01 to 100,000, in one currency, which is never converted.
- The limit per person is from 1 to 99, and is 5 unless the designer changes it.
- A limit below every break is saved, with a warning. It counts as an answer, and toward no break.
- Opening or deleting a draft is refused if its proposal or its renders have changed since its designer saw them.
- A closing time is at most 180 days off, and can only be moved later.
- The winning run shows its price and all the units wanted at that price, which may be more than its minimum.
- When an interest check closes or is canceled, its designer and everyone who answered get the same mail, which says only what's public.
- A canceled interest check leaves the public lists, but its link still works.
- A hidden one is seen only by staff, its designer and those who have answered and haven't withdrawn. Withdrawing warns of that. It still closes as usual.
- A disabled member's answers still count, but they get no mail about them.
- A draft takes up to six renders, as PNGs of up to 10 MB, whose metadata is removed, apart from the color profile. Each designer may keep 300 files, or 500 MB.
- A designer may keep 200 interest checks, including drafts and those that have ended. A member may have 200 posts from any one day, by UTC.
- A discussion starts when its interest check opens, and carries on after it ends. A designer can't remove other people's posts.
