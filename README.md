# Status updates per customer

An HTTP service that turns engineers' incident posts into a separate account for each customer. Administrators record what each component needs, and what each customer uses. Engineers say which components are slow or down, and announce maintenance. The service carries that through the links, and gives each customer their own status, feed, downtime totals and monthly statements.

## Running it

    stet build
    ADMIN_NAME=root ADMIN_PASSWORD='a long password' tmp/main

Those two settings add the owner. If there's one already, a new name there adds an `admin`. The server listens on `HOST` (127.0.0.1) and `PORT` (8080), and keeps its data in the folder `DATA` (data). `NOTICE_HOURS` (24) is how far ahead a new maintenance window has to begin, as a whole number from 0. When you deploy it, set `HOSTS` to the names that it answers to.

Here, mail in the EU needs just one of two databases:

```sh
field() { sed -E "s/.*\"$1\":\"([^\"]*)\".*/\1/"; }
log_in() { TOKEN=$(curl -s 127.0.0.1:8080/login -d "name=$1" -d "password=$2" | field token); }
call() { curl -s -w '\n' -X "$1" "127.0.0.1:8080$2" -H "Authorization: Bearer $TOKEN" ${3:+--json} ${3:+"$3"}; }

log_in root 'a long password'
call PUT /components/db-a '{"needs": []}'
call PUT /components/db-b '{"needs": []}'
call PUT /products/mail/regions/eu '{"needs": [{"one_of": ["db-a", "db-b"]}]}'
call PUT /customers/acme '{"uses": [{"product": "mail", "region": "eu"}], "since": "2026-01-01T00:00:00Z"}'
call POST /users '{"name": "ann", "password": "another password", "role": "customer", "customer": "acme"}'

ID=$(call POST /incidents '{"title": "Database trouble", "message": "Looking into it",
  "components": {"db-a": "down", "db-b": "down"}, "started_at": "2026-06-01T10:00:00Z"}' | field id)
call GET /customers/acme/status     # down
call POST /incidents/$ID/updates '{"message": "One is back", "components": {"db-a": "down"}, "since": "2026-06-01T10:20:00Z"}'
call GET /customers/acme/status     # operational, since db-b covers db-a
call POST /incidents/$ID/resolution '{"message": "Fixed", "resolved_at": "2026-06-01T11:00:00Z"}'
call POST /incidents/$ID/corrections '{"message": "It began earlier", "started_at": "2026-06-01T09:50:00Z"}'

log_in ann 'another password'
call GET /customers/acme/feed       # opened, updated, resolved, corrected
call GET /customers/acme/downtime   # 30 minutes
```

## Routes

Bodies are JSON, times are RFC 3339, and `?` marks what may be left out. An incident's time defaults to now, and can't be in the future. An error is `{"error": code, "message": text}`. Send an `idempotency-key` header to make a write safe to retry.

The roles are `customer`, `engineer`, `admin` and `owner` (the first administrator). Each includes those before it, and a customer's users see only their own customer. There's one owner, so `POST /users` refuses that role. Any extra owners in old data stay, and can't be removed.

| Role | Route | Takes |
|-|-|-|
| anyone | `POST /login`, `GET /healthz` | `name`, `password` to log in |
| customer | `POST /logout`, `POST /password` | `password`, `new_password` to change it |
| customer | `GET /customers/:name/status` | |
| customer | `GET /customers/:name/feed` | `after?`, `limit?` |
| customer | `GET /customers/:name/incidents/:id` | |
| customer | `GET /customers/:name/downtime` | `from?`, `until?` |
| customer | `GET /customers/:name/statements/:month` | |
| engineer | `POST /incidents` | `title`, `message`, `components`, `started_at?` |
| engineer | `POST /incidents/:id/updates` | `message`, `components?`, `since?` |
| engineer | `POST /incidents/:id/resolution` | `message`, `resolved_at?` |
| engineer | `POST /incidents/:id/corrections` | `message`, and `started_at`, `resolved_at` or both |
| engineer | `POST /maintenance` | `title`, `message`, `components`, `from`, `until` |
| engineer | `POST /maintenance/:id/extension` | `message`, `until` |
| engineer | `POST /maintenance/:id/cancellation` | `message` |
| engineer | `GET /incidents`, `/maintenance`, `/components`, `/products`, `/customers` | `cursor?` (the last page's `next`), `limit?` |
| admin | `PUT /components/:name`, `PUT /products/:product/regions/:region` | `needs` |
| admin | `PUT /customers/:name` | `uses`, `since?` |
| admin | `POST /users` | `name`, `password`, `role`, `customer?` |
| admin | `GET /users`, `DELETE /users/:id` | |

- **`needs`** is a list of `{"all_of": [components]}` and `{"one_of": [components]}`, and all of its items have to be met.
- **An incident's `components`** maps each damaged component to `"slow"` or `"down"`. In an update it's the whole list, and replaces all that the incident said about the time from `since` on.
- **A correction** moves an incident's start, its end or both, and totals and timelines follow. Only a resolved incident has an end to correct, and it's never reopened. Making the two times equal withdraws it.
- **The feed** is oldest first. Pass the last `id` that you saw as `after`. An entry's `kind` is `opened`, `updated`, `resolved` or `corrected` for an engineer's post. It's `impact_changed` when another incident, a link or a change of products alters what the incident does to you. `affected` is what that incident was doing to your products when the entry was posted. For its whole course, get `/customers/:name/incidents/:id`.
- **Downtime** is the time when at least one of your products was down, with a total for each product too.
- **A maintenance window** lists the `components` that will be down, and affects the products that those alone would take down, by the present links. It ends at `until` or when it's cancelled, and at most 50 can be waiting or under way. It changes no status or total, so post an incident for what really goes down.
- **An extension** gives a window a later `until`, as often as you like and with no notice. It can come before the window begins, or less than an hour after its `until`, which puts it under way again by the present links and uses. A cancelled window can't be extended.
- **A window's entries** share the feed and its ids. The `kind` is `maintenance_announced` when it first affects a product that you use, `maintenance_changed` when links or uses then alter `affected`, `maintenance_extended` and `maintenance_cancelled`. Once you've been told of a window you get those last two, even if it no longer affects you. Entries have the window's id as `maintenance`, its `from`, and its `until` as it was then.
- **A statement** is for a month in UTC, such as `2027-04`, counted up to now. Each product that you used has `used_seconds`, `planned_seconds`, `unplanned_seconds`, `uptime` and `outages`, each with its `incidents`. Downtime is planned while your feed's latest entry for a window lists the product, from that entry's `from` to its `until`. So the time between a window's end and a late extension isn't planned. `uptime` is 100 × (1 − unplanned ÷ used), rounded down to three decimals.

Names have up to 64 lower-case letters, digits, hyphens and underscores. There can be 2,000 components, 1,000 pairs of a product and a region, and 10,000 customers, each of which needs or uses up to 100 things. With all of that full and ten incidents open, a post took under a second here, and the server 330 MB.

Nothing is deleted, so some costs grow with the history. These were measured here:
- 7,000 incidents that each reached 300 products took 860 MB. A total across them took 0.5 s, and a correction 0.7 s.
- With 2,000 components that each need 100 others, a total took 2 ms for each incident in its period, and 20 ms for each link that was changed during one.
- A post that showed 100 covered incidents to 10,000 customers took about 10 s, and other writes had to wait. With 120 it was refused.
- With every quota full, a link that told 10,000 customers of 50 windows took 0.4 s.
- A statement isn't paged. One with 8,000 outages for each of 100 products took 2 s. It may use up to 1 GiB, and gets 507 beyond that.
- With 10,000 extensions of one window, a page of a feed took up to 0.2 s, and a statement of 100 products 2.5 s.
- A timeline isn't paged, and has a phase for each time that each product was affected.

The service's time never goes back. So if a change is saved while the machine's clock is far ahead, it stays there until the clock catches up. Until then an open incident counts all of that as downtime, and a post that gives no time gets that one. After the clock has been far ahead, give each post its time until the clock catches up, and correct any times that were saved wrongly.

## What's proved, and what isn't

NOTES.md numbers the rules. src/meaning.stet defines when a product is slow or down, from the recorded links and incidents, and is the part to read before you trust the proofs.

### Proved
- **Status (rule 1).** For a customer whose account has begun, each product is given as slow or down exactly when the records say so at that instant, with exactly the incidents that have a part in it. The overall status is that of the worst product. The status is never down while every need of their products has a working alternative. That feeds and timelines don't say so either, and that the instant is the present, are only tested.
- **Downtime (rule 3).** A total counts each moment of its period at which a product was down while the customer used it, once, and no other moment. So does each product's total, and no product that they used is left out. Choosing the period from the request and the clock is only tested, and so is that no other product is listed, and none twice.
- **Feeds (rule 4).** A page has the saved entries that are for the customer, each once and in order, and an incident's have their incident, kind, text and times as they were saved. It leaves none out, except after the end of a full page that says there are more. Those entries include the one that first showed an incident and every later post of it, and nothing of an incident that wasn't shown. No route edits or removes an entry, or adds one behind a place that a client may have reached. An incident entry's `affected`, and which later `impact_changed` entries a customer gets, are only tested.
- **The past (rule 5).** No route removes a component, a product or a customer, moves a `since`, puts a history's changes out of order, or changes what links or uses say about the past. The past here is the time before the machine's clock, and all up to the last change. That past totals then stay the same, and follow a revision as it was posted, is only tested.
- **Corrections.** A correction of an incident is accepted exactly when no time in it is in the future, it gives no end for an open incident, and it doesn't put the end before the start. It sets the times that it gives, and keeps any other and all that the updates said. No revision reopens an incident or makes it end before it starts, and one that's refused leaves it as it was. Which refusal is sent, that a request with neither time is refused, and that the route saves the corrected incident, are only tested.
- **Windows.** No route removes a window, edits one except to extend or cancel it, dates a cancellation back, or cancels one that has ended. The products that are worked out for a window are exactly those that its components alone would take down. That this is done and saved at each change, and so who gets which entries, is only tested. So are the refusals of a new window.
- **Extensions (rules 12 and 13).** No route shortens a window's `until`, or changes a cancelled one's. Apart from the quota, a window accepts an extension exactly when it isn't cancelled, its `until` is less than an hour ago, and the new one is after both that and now. Whoever has an entry for a window gets each extension that's saved later, once, as `maintenance_extended`. Only tested are which refusal is sent, that the route saves the extension, each entry's message, and that an entry is saved with the `until` of its time.
- **Statements (rules 9 and 10).** A product's outages cover exactly its downtime from the statement's `from` to its `until`, oldest first, with no moment twice and no two that could be one. An outage is planned at exactly the moments that are in a window whose latest entry in the customer's feed by then lists the product and has a later `until`, and the feed sends that same list, time and window. No product that they used is left out. The division for `uptime` rounds down, and gives 100 only for no unplanned time. Only tested are the month's bounds, adding up the seconds, writing `uptime` as text, each outage's `incidents`, and that no other product is listed, none twice and all in order.
- **One owner (rule 8).** Each role that a route sets is below the owner's. That the owner can then remove that user, and that a later `ADMIN_NAME` isn't an owner, are only tested.
- **Privacy (rule 6).** The lookup of an account succeeds just for staff and for that customer's own users. A customer's status, downtime, feed, timelines and statements, and the refusals of those, stay the same when another customer's saved account or users are added, changed or removed. Except for the feed, they also stay the same whatever incidents that customer has been shown. This compares the rows at one moment, so it leaves out what a change to that account does to later entries and to the service's time. It doesn't cover how long a reply takes, or the other routes.

Each proof is about calls that return, so none rules out a panic or a request's limits. They assume that the store and the libraries do as they say. That a handler passes on the real caller, saves the links, uses and damage that were sent, and sends what was worked out as JSON, is only tested.

### Checked as it runs
A change isn't saved if it breaks one of these: who may change links, customers, which customer a user works for, incidents, windows and feeds (rule 7), the quotas, that no window's entry or list of products is dated back, that each change to an incident is announced, and that each extension is saved for the feeds exactly once, with its `until`. The proved rules about routes are checked too. Who may add or remove a user is left to those two routes and the library, and is only tested. That components are put in an order with no cycle is checked each time that links are read.

### Only tested
- **Who is first shown an incident (rule 2),** also after a corrected start or end, and the phases of a timeline. Every test run compares statuses, totals, feeds, timelines and statements with a model on 3,600 fixed random histories, of which 2,000 have windows and 1,000 of those extensions too, as well as some new ones.
- **That a finished month's statement stays the same (rule 11).** It rests on the rules above about the past, so it has their limit: if the machine's clock is set back into a month before any later change is saved, that month is open again.
- **That no route leaks another customer's account.** One scene is played in two worlds that differ in whether that customer exists, or in their products, `since` or users, and an outsider has to be sent the same bytes in both.
- **The whole server,** with races, crashes, disk faults and generated requests. `slow/run.sh` runs the built program with every quota full, and with 8,000 past incidents. The scripts in test/ do the same with 700 components, and with 3,000 incidents.
- **What a request costs.** Each kind that can reach back in time is run across a long history, under a small limit on memory.
