# Notes

## Open questions
None.

## Rules that must always hold
1. I'm never told that I'm down while a working alternative covers the failed component.
2. If an incident reaches a product that I use, in a region where I use it, I'm told, even if it only does so by a corrected start or end.
3. No minute of my downtime is counted twice, however incidents overlap, and none is left out.
4. Once I've been shown an incident, I get its resolution and every correction, even when it no longer touches me.
5. My past downtime changes only when an engineer revises an incident, and then it follows the revision, such as a corrected start or end.
6. No other customer can see my account, or work out anything about it from what they're sent.
7. Only engineers and administrators post incidents and maintenance windows, and only administrators change links, customers and users.
8. The owner can remove every user who's added, by a request or by the server's settings. Only extra owners in old data are exempt, until a start with `OWNER_NAME`.
9. No downtime is called planned unless my feed had already told me that this product would be down then, and hadn't taken that back.
10. A product's outages cover exactly its downtime in that month, with no moment twice.
11. My statement for a finished month changes only when an engineer revises an incident, or posts one for that time.
12. Once I've been told of a window, I hear of each extension of it, exactly once.
13. An extension never shortens a window, or brings back a cancelled one.
14. Moving a start later and then back never loses or invents downtime, and an update in between changes only the time from its `since` on.
15. Other customers being added or dated back never makes my feed slow to read.
16. Whoever runs the server can always replace the owner, and no request can.

## Other rules
- A change to the links, or to what a customer uses, doesn't apply to the past. So a link that was recorded wrongly can't be mended for the past either.
- A slow alternative is a working one. The customer is told "slow", and slow time isn't downtime.
- A failure that an alternative fully covers isn't shown.
- Downtime is measured exactly, and each total is rounded down once, at the end.
- If two incidents each take out one of two alternatives, the customer is shown both.
- Everyone who's shown an incident sees the same title and message, so engineers shouldn't name a customer there. The list of components is for staff alone.
- A customer who's reached partway through an incident gets its entries from then on, and not the earlier ones.
- An earlier start stretches the incident's first list of components back. A later one leaves out what came before it, and can be undone.
- An earlier end leaves out what came after it, and can be undone. A later one brings back whatever the updates said of the added time, and stretches the last list of components over the rest. Staff are sent that last list as `components`, wherever the end is.
- A resolved incident can only be corrected, and is never reopened. To withdraw one, make its start and its end equal.
- A correction keeps a time that it leaves out, judges two times together, and makes one `corrected` entry. Earlier entries stay as they were sent.
- A refused correction saves nothing, and gets the first of these that applies: 400 if it gives neither time, 400 `in_future`, 409 `not_resolved` if it gives an end for an open incident, and 409 if the end would be before the start. That's `before_start` if it gives an end, and otherwise `after_resolution`.
- A maintenance window changes no status or downtime total. It's judged alone, so two windows that each take one of two alternatives tell nobody, and the downtime is unplanned.
- A refused window saves nothing, and gets the first of these that applies: 400 for its texts, components or times, 400 `short_notice`, and 409 if 50 windows haven't ended. Exactly `NOTICE_HOURS` ahead is enough notice.
- A window is never deleted, and can only be extended or cancelled. Staff are sent its `components` as they were posted, and its own `message` even after an extension or a cancellation, whose message goes in the feeds.
- A refused extension saves nothing, and gets the first of these that applies: 400 for its message or time, 404, 409 `ended` if the window was cancelled or its `until` was an hour or more ago, 400 `not_later` unless the new `until` is after both the old one and now, and 409 if 51 windows would then not have ended.
- A window can be cancelled while it's under way, and the time before that stays planned. One that has ended can't be cancelled and sends nothing more, unless an extension puts it under way again. Changes to links and uses in between then show in that extension's entry, and get none of their own.
- Downtime between a window's old `until` and a late extension stays unplanned. If a window until 04:00 is extended at 04:20, downtime from 04:00 to 04:20 is unplanned, and it's planned again from 04:20.
- A customer who's told of a window partway through it has planned downtime only from then on, even if their account is dated back.
- A statement's 404 comes before its 400s. A month has begun at its first instant, when it has no products yet.
- The first needs that are recorded for a component or a product also hold for all earlier time.
- A customer's account begins when they're added, or at the `since` that's given then. It can't be changed later.
- A link can only name a component that exists, and can't make a cycle.
- Components, products, customers and incidents are never deleted, since past totals rest on them. To retire a customer, empty their `uses` and remove their users.
- The owner and administrators can give any role but `owner`, which gets 400 `one_owner`. They can remove only users below their own role.
- `OWNER_NAME` ignores case, as logging in does, and an empty one counts as not set. If it's refused, a user whom `ADMIN_NAME` added in that start stays.
- Administrators choose first passwords, so one can sign in as someone whom they added, until that person changes their password.
- The service's time never goes back. If the machine's clock is set back, it stays at its last change until the clock catches up. Only then, or when two changes come in the same millisecond, can a time or an entry's id show a customer that another account was changed.
- A time in a request can't be before the year 0, and a window's can't be after the year 9999 in UTC. One that's later in the current millisecond isn't in the future.
- A change that has too much news for one request gets 413, and saves nothing. That takes about a million pairs of a customer and an incident that they weren't shown, or 64 MiB to save, which long names and messages reach sooner. Resolve some of the covered incidents first, or move a start or an end in several corrections.
- The service only has to handle README.md's sizes, and timelines aren't paged.
