# Reviews

## 2027-01-07, after extensions (0d7675c)

I found no wrong answer and no lost data. Two requests fail at sizes that README.md gives, and both say that they've failed.

### Bugs

**1. With many customers, a start that's moved far back holds up other posts for 10 s, and is then refused.**
- Input: components c0 to c9, and products p0 to p99 in regions r0 to r9, where each product in rN needs cN. Add 10,000 customers since 2024-01-01, of whom number i uses the 100 products in region i mod 10. Post and resolve 3,000 incidents, one every three hours from that date, each with one component down for ten minutes, taking them in turn. Open an incident with all ten components slow, and correct its `started_at` to 2024-01-01.
- Right answer: 200 within a few seconds. All of those sizes are within README.md's, which gives 0.7 s for a correction across 7,000 incidents. NOTES.md only has a change refused for too much news, and this one shows nobody a new incident.
- What it did: 422 `over_cpu` after 20 s. Another engineer's post, sent a second into it, waited 10 s. With 2,000 old incidents it was 503 after 20 s, and with 1,000 it was 200 after 9 s. Opening the incident with that start also got 422, from 2,000 old incidents on. Three smaller corrections got there, in 35 s in all.

**2. A customer can't read a long incident's timeline.**
- Input: 100 products that each need one of db-a and db-b, with names and regions of 64 characters, and a customer who uses them all. Open an incident with db-a down. Within its time, post and resolve 6,000 separate one-minute incidents with db-b down. Get `/customers/:name/incidents/:id` for the first incident.
- Right answer: 200 with its phases. README.md's sizes go up to 8,000 outages for each of 100 products, and it gives no limit for a timeline. With 8,000, the same customer's statement and total both get 200.
- What it did: 507 `over_memory`, "ask for less at a time", also after a restart. A timeline has no way to ask for less. With 5,000 it was 200. With short names it was 200 up to 8,000 on a quiet machine, but 500 `over_cpu` at 7,000 while two other servers were busy on it.

### For the owner to decide
README.md or NOTES.md names each of these, and I saw each happen.
- **The time before a late extension is unplanned.** One outage across a window's end and its late extension came out as planned, unplanned and planned. The ticket says that the added time counts as part of the window, and this can cost up to an hour's service credit each time. It's the open question in NOTES.md.
- **Two windows that each take one of two alternatives warn nobody,** not even the engineer who posts the second. The product's downtime was all unplanned.
- **A link that was recorded wrongly can't be mended for the past.** After I added an alternative, June's statement still had its hour of downtime.
- **The owner can't be replaced.** A new `ADMIN_NAME` got 403 when it tried to remove the owner. So if the owner leaves or their password is stolen, nobody can shut that account out.
- **A customer may be impossible to date back.** With 7,000 past incidents whose messages had 10,000 bytes, adding a customer with a `since` before them got 413. NOTES.md's ways round that limit don't apply, since `since` can't be moved in steps.

### What else I tried
All of it was on the built server, over HTTP.
- 192 random histories of links, uses, incidents, corrections, windows, cancellations and 1,111 extensions, 799 of them late. Each customer's window entries, and their planned and unplanned outages, agreed with a model that I wrote separately.
- Odd times, months, texts, cursors and JSON, and pages of the largest entries.
- Strangers, other customers and removed users, repeats with an idempotency key, and twelve equal extensions at once.
- A restart after a kill, a second server on the same data, data behind a link, and a journal cut short, which it refuses to open.
- 5,000 updates of one incident, 3,000 changes of one customer's uses, 1,000 open incidents, and 2,000 components that each need 100 others.

I didn't move the clock. So I only read the code and its tests for the hour's limit on an extension, a month's end, and a clock that jumps.
