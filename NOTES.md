# Notes

## Open questions
- **Does a change to the links, or to what a customer uses, apply to the past?** We assume not. A replica that's added today doesn't erase last month's downtime. So a link that was recorded wrongly can't be mended for the past either.
- **Is a slow alternative a working one?** We assume so. The customer is told "slow", and slow time isn't downtime.
- **Should a customer hear of a failure that an alternative fully covers?** We assume not, since it doesn't touch them.
- **Should an end time be correctable too?** The spec only names start times, so a resolution is final. If the trouble goes on, open a new incident dated from that time.
- **May administrators choose users' first passwords?** We assume so, as the service sends no mail. An administrator can sign in as someone whom they added, until that person changes their password.
- **Should an owner be removable?** We assume not. An owner can add another owner, and neither can remove the other, so one who leaves keeps their access. The alternative is to refuse that role in `POST /users`.
- **What should happen after a change is saved while the machine's clock is far ahead?** We assume that time should never go back, so the service's time stays there until the clock catches up. Until then an open incident counts all of that as downtime, and a new one that gives no start lasts no time. The alternative is to follow the clock back, which would let a later change rewrite the past.
- **How large will this get?** The spec doesn't say, so we assume that it stays within README.md's sizes. Going past them would take saved totals, a paged timeline, and telling customers in the background instead of with the post.

## Rules that must always hold
1. I'm never told that I'm down while a working alternative covers the failed component.
2. If an incident reaches a product that I use, in a region where I use it, I'm told.
3. No minute of my downtime is counted twice, however incidents overlap, and none is left out.
4. Once I've been shown an incident, I get its resolution and every correction.
5. My past downtime changes only when an engineer revises an incident, and then it follows the revision.
6. No other customer can see my account, or work out anything about it from what they're sent.
7. Only engineers and administrators post incidents, and only administrators change links, customers and users.

## Other rules
- Downtime is measured exactly, and each total is rounded down once, at the end.
- If two incidents each take out one of two alternatives, the customer is shown both.
- Everyone who's shown an incident sees the same title and message, so engineers shouldn't name a customer there. The list of components is for staff alone.
- A customer who's reached partway through an incident gets its entries from then on, and not the earlier ones.
- An earlier start stretches the incident's first list of components back. A later one leaves out what came before it, and can be undone.
- A resolved incident can only be corrected. To withdraw one, move its start to its end.
- The first needs that are recorded for a component or a product also hold for all earlier time.
- A customer's account begins when they're added, or at the `since` that's given then. It can't be changed later.
- A link can only name a component that exists, and can't make a cycle.
- Components, products, customers and incidents are never deleted, since past totals rest on them. To retire a customer, empty their `uses` and remove their users.
- An administrator can give roles up to their own, and remove only users below it.
- If the machine's clock is set back, the service's time stays at its last change until the clock catches up. Only then, or when two changes come in the same millisecond, can a time or an entry's id show a customer that another account was changed.
- A time in a request can't be before the year 0. One that's later in the current millisecond isn't in the future.
- A change that has too much news for one request gets 413, and saves nothing. That takes about a million pairs of a customer and an incident that they weren't shown, or 64 MiB to save, which long names and messages reach sooner. Resolve some of the covered incidents first, or move a start back in several corrections.
