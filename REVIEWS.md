# Reviews

## 2027-01-07, a second look at the same code (40b4bbf)

I looked where the review below didn't: revisions of incidents, the clock, upgrades, users and the cost of a feed. One bug loses downtime without warning, and one makes feeds slow. That review's own two bugs haven't been fixed, and I didn't try them again.

### Bugs

**1. After a start is moved later, an update from the new start erases what came before it.**
- Input: chat in the EU needs web, and acme has used it since January 2026. Times are UTC on 1 June 2026.
  1. Open an incident with web down, and a `started_at` of 10:00.
  2. Post an update with web slow, `since` 10:30. Acme's total is 30 minutes.
  3. Correct `started_at` to 11:00.
  4. Post an update with web slow, `since` 11:00.
  5. Correct `started_at` back to 10:00, and resolve the incident at 12:00.
- Right answer: down from 10:00 to 10:30, so 30 minutes, and "99.930" for June. NOTES.md says that a later start "can be undone". README.md says that an update replaces what was said "from `since` on", and step 4 said nothing of the time before 11:00.
- What it did: every request succeeded. The total was 0 minutes, June had "100.000", and the timeline was slow from 10:00 to 12:00. Without step 4, or with its `since` a second later, the answer was right.
- It can also invent downtime. With web slow in step 1, no step 2, and web down in step 4, the total was 120 minutes where it should be 60.

**2. Dating many customers back makes other customers' feeds take seconds, and time out when a few dozen poll at once.**
- Input: chat needs web. Post and resolve 500 incidents with short messages, one every 12 hours from 2026-01-01, each with web down for ten minutes. Then add 9,990 customers who use chat, with that date as `since`, as when existing customers are brought in. Open one more incident. Users of the first 50 of those customers then ask for their feeds at once, each from the end of their 500 old entries.
- Right answer: 200 with the one new entry, at once. Those sizes are within README.md's, which names no such cost. With the same customers added before the incidents, 50 such requests took 0.03 s in all, and the server 230 MB.
- What it did: one request alone took 1.6 s, and 20 at once took up to 14 s. Of 50 at once, 34 got 200, six got 504 after 30 s, and ten got 429. The server took 2 GB. This was after a restart, and statuses stayed fast. A customer whom no incident had reached took 0.6 s or more for an empty feed, and has no later `after` to move on to.

### For the owner to decide
README.md names both gaps, and I saw each happen.
- **A clock that was far ahead does more harm than README.md says, and its advice doesn't help with links, uses or windows.** I saved one change with the clock a year ahead, and then put the clock right. From then on:
  - A new window 18 days ahead got `short_notice`. One that hadn't begun got 409 `ended` when it was cancelled or extended.
  - Changes to links and uses got 200, but didn't apply to incidents that were posted with their true times. Three days after chat was given an alternative, it was charged an hour's downtime that the alternative covered. A customer who had moved from mail to chat was charged mail's outage and not chat's.
  - A month that was nine months away had a statement, with "100.000".
- **A clock that's set back over a month's end can change a finished statement.** April had 7,200 unplanned seconds when it was read at 00:30 on 1 May. I set the clock back an hour and emptied the customer's uses, and it then had 5,400.

### What else I tried
The clock was moved in scenario tests of the real `main`, which I didn't commit. The rest was on the built server, over HTTP.
- 154 random histories of incidents, updates, corrections and customers who are dated back, with times to the microsecond. Four had over 200 incidents each. Who was shown each incident, its posts, timelines, totals and statements agreed with a model that I wrote separately. That model shared bug 1, which I found by reading, and its links didn't change.
- An extension 10 ms before the hour's limit and at it, and a late extension and a cancellation just after the end of a leap February. February's statement stayed the same.
- Data saved by three earlier versions (13cecec, 9250a5e and 459282f). The replies were the same after the upgrade, and windows could be extended.
- Odd user names and passwords, a name that's used again for another customer, administrators who try to remove each other or the owner, and an `ADMIN_NAME` that was removed or is a customer's user.
- 7,000 overlapping incidents of three days each, where nothing took over a second. With 2,000 components that each need 100 others, and 1,200 links changed during one incident, a statement took 11 s, which is within README.md's figure.

I didn't try a backup and a restore.

## 2027-01-07, after extensions (0d7675c)

I found no wrong answer and no lost data. Two requests fail at sizes that README.md gives, and both say that they've failed.

### Bugs

**1. With many customers, a start that's moved far back holds up other posts for 10 s, and is then refused.**
- Input: components c0 to c9, and products p0 to p99 in regions r0 to r9, where each product in rN needs cN. Add 10,000 customers since 2024-01-01, of whom number i uses the 100 products in region i mod 10. Post and resolve 3,000 incidents, one every three hours from that date, each with one component down for ten minutes, taking them in turn. Open an incident with all ten components slow, and correct its `started_at` to 2024-01-01.
- Right answer: 200 within a few seconds. All of those sizes are within README.md's, which gives 0.7 s for a correction across 7,000 incidents. NOTES.md only has a change refused for too much news, and this one shows nobody a new incident.
- What it did: 422 `over_cpu` after 20 s. Another engineer's post, sent a second into it, waited 10 s. With 2,000 old incidents it was 503 after 20 s, and with 1,000 it was 200 after 9 s. Opening the incident with that start also got 422, from 2,000 old incidents on. Three smaller corrections got there, in 35 s in all.

**2. A customer can't read a long incident's timeline.**
- Input: 100 products that each need one of db-a and db-b, with names and regions of 64 characters, and a customer who uses them all. Open an incident with db-a down. Within its time, post and resolve 6,000 separate one-minute incidents with db-b down. Get `/customers/:name/incidents/:id` for the first incident.
- Right answer: 200 with its phases. README.md's sizes go up to 8,000 outages for each of 100 products, and it gives no limit for a timeline. With 8,000, the same customer's statement and total both get 200.
- What it did: 507 `over_memory`, "ask for less at a time", also after a restart. A timeline has no way to ask for less. With 5,000 it was 200. With short names it was 200 up to 8,000 on a quiet machine, but 500 `over_cpu` at 7,000 while two other servers were busy on it.

### For the owner to decide
README.md or NOTES.md names each of these, and I saw each happen.
- **The time before a late extension is unplanned.** One outage across a window's end and its late extension came out as planned, unplanned and planned. The ticket says that the added time counts as part of the window, and this can cost up to an hour's service credit each time. It's the open question in NOTES.md.
- **Two windows that each take one of two alternatives warn nobody,** not even the engineer who posts the second. The product's downtime was all unplanned.
- **A link that was recorded wrongly can't be mended for the past.** After I added an alternative, June's statement still had its hour of downtime.
- **The owner can't be replaced.** A new `ADMIN_NAME` got 403 when it tried to remove the owner. So if the owner leaves or their password is stolen, nobody can shut that account out.
- **A customer may be impossible to date back.** With 7,000 past incidents whose messages had 10,000 bytes, adding a customer with a `since` before them got 413. NOTES.md's ways round that limit don't apply, since `since` can't be moved in steps.

### What else I tried
All of it was on the built server, over HTTP.
- 192 random histories of links, uses, incidents, corrections, windows, cancellations and 1,111 extensions, 799 of them late. Each customer's window entries, and their planned and unplanned outages, agreed with a model that I wrote separately.
- Odd times, months, texts, cursors and JSON, and pages of the largest entries.
- Strangers, other customers and removed users, repeats with an idempotency key, and twelve equal extensions at once.
- A restart after a kill, a second server on the same data, data behind a link, and a journal cut short, which it refuses to open.
- 5,000 updates of one incident, 3,000 changes of one customer's uses, 1,000 open incidents, and 2,000 components that each need 100 others.

I didn't move the clock. So I only read the code and its tests for the hour's limit on an extension, a month's end, and a clock that jumps.
