# Notes

## Open questions
None.

## Rules that must always hold
1. I'm never told that I'm down while a working alternative covers the failed component.
2. If an incident reaches a product that I use, in a region where I use it, I'm told, even if it only does so by a corrected start or end.
3. My totals and my statements' outages cover exactly my downtime. No moment is counted twice, however incidents overlap, and none is left out.
4. Once I've been shown an incident, I get its resolution and every correction, even when it no longer touches me. Once I've been told of a window, I hear of each extension of it, exactly once.
5. My past downtime, and my statement for a finished month, change only when an engineer revises an incident or posts one for that time. Then they follow that post, such as a corrected start or end.
6. No other customer can see my account, or work out anything about it from what they're sent.
7. Only engineers and administrators post incidents and maintenance windows, and only administrators change links, customers and users.
8. The owner can remove every user who's added, by a request or by the server's settings. Only extra owners in old data are exempt, until a start with `OWNER_NAME`. Whoever runs the server can always replace the owner, and no request can.
9. No downtime is called planned unless my feed had already told me that this product would be down then, and hadn't taken that back.
10. An extension never shortens a window, or brings back a cancelled one.
11. Moving a start later and then back never loses or invents downtime, and an update in between changes only the time from its `since` on.
12. Other customers being added or dated back never makes my feed slow to read.

## Other rules

### Links and customers
- A link can only name a component that exists, and can't make a cycle.
- The first needs that are recorded for a component or a product also hold for all earlier time. No later change to links or uses applies to the past, so a link that was recorded wrongly can't be mended for the past.
- A customer's account begins when they're added, or at the `since` that's given then. To retire a customer, empty their `uses` and remove their users.

### Incidents
- A slow alternative is a working one. The customer is told "slow", and slow time isn't downtime.
- A failure that an alternative fully covers isn't shown. If two incidents each take out one of two alternatives, the customer is shown both.
- Everyone who's shown an incident sees the same title and message, so engineers shouldn't name a customer there. The list of components is for staff alone.
- A customer who's reached partway through an incident gets its entries from then on, and not the earlier ones.
- A resolved incident can only be corrected. A correction judges its two times together, and makes one `corrected` entry.
- A later start or an earlier end leaves out the time beyond it, and can be undone. An earlier start or a later end brings back whatever the updates said of the added time, and stretches the first or the last list of components over the rest. Staff are sent that last list as `components`, wherever the end is.
- A refused correction gets the first of these that applies: 400 if it gives neither time, 400 `in_future`, 409 `not_resolved` if it gives an end for an open incident, and 409 if the end would be before the start. That's `before_start` if it gives an end, and otherwise `after_resolution`.

### Maintenance windows
- Two windows that each take one of two alternatives tell nobody, and the downtime is unplanned.
- A refused window gets the first of these that applies: 400 for its texts, components or times, 400 `short_notice`, and 409 if 50 windows haven't ended. Exactly `NOTICE_HOURS` ahead is enough notice.
- A refused extension gets the first of these that applies: 400 for its message or time, 404, 409 `ended` if the window was cancelled or its `until` was an hour or more ago, 400 `not_later` unless the new `until` is after both the old one and now, and 409 if 51 windows would then not have ended.
- Staff are sent a window's `components` as they were posted, and its own `message` even after an extension or a cancellation, whose message goes in the feeds.
- A window can be cancelled while it's under way, and the time before that stays planned. One that has ended can't be cancelled and sends nothing more, unless an extension puts it under way again. Changes to links and uses in between then show in that extension's entry, and get none of their own.

### Totals and statements
- Downtime is measured exactly, and each total is rounded down once, at the end.
- Downtime is planned only from when the customer was told, even if their account is dated back. So if a window until 04:00 is extended at 04:20, downtime from 04:00 to 04:20 is unplanned, and it's planned again from 04:20.
- A statement's 404 comes before its 400s. A month has begun at its first instant, when it has no products yet.

### Users
- The owner and administrators can give any role but `owner`, which gets 400 `one_owner`. They can remove only users below their own role.
- `OWNER_NAME` ignores case, as logging in does, and an empty one counts as not set. If it's refused, a user whom `ADMIN_NAME` added in that start stays.
- Administrators choose first passwords, so one can sign in as someone whom they added, until that person changes their password.

### Any request
- A change that's refused saves nothing.
- A change that has too much news for one request gets 413. That takes about a million pairs of a customer and an incident that they weren't shown, or 64 MiB to save, which long names and messages reach sooner. Resolve some of the covered incidents first, or move a start or an end in several corrections. There's no way round it for dating a customer back, since a `since` can't be moved in steps.
- A time in a request can't be before the year 0, and a window's can't be after the year 9999 in UTC. One that's later in the current millisecond isn't in the future.
- A time or an entry's id can show a customer that another account was changed, but only while the machine's clock is behind the last change, or when two changes come in the same millisecond.
- The service only has to handle README.md's sizes.
