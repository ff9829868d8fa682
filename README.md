# Status updates per customer

During an outage, each of your customers wants to know whether it touches them. This HTTP service tells them. Administrators record what each component needs, and which products and regions each customer uses. Engineers say which components are slow or down, and announce maintenance. The service carries that through the links, and gives each customer their own status, feed, downtime totals and monthly statements.

## Trying it

Build the server and start it. The two settings add the first user, who is the owner.

```sh
stet build
ADMIN_NAME=root ADMIN_PASSWORD='a long password' tmp/main
```

Run the next three examples in order, in a second terminal. They need curl 7.82 or later.

The first one records that mail in the EU needs just one of two databases. It then adds acme, a customer who uses that, and a user for acme called ann.

```sh
field() { sed -E "s/.*\"$1\":\"([^\"]*)\".*/\1/"; }
log_in() { TOKEN=$(curl -s 127.0.0.1:8080/login -d "name=$1" -d "password=$2" | field token); }
call() { curl -s -w '\n' -X "$1" "127.0.0.1:8080$2" -H "Authorization: Bearer $TOKEN" ${3:+--json} ${3:+"$3"}; }

log_in root 'a long password'
call PUT /components/db-a '{"needs": []}'
call PUT /components/db-b '{"needs": []}'
call PUT /products/mail/regions/eu '{"needs": [{"one_of": ["db-a", "db-b"]}]}'
call PUT /customers/acme '{"uses": [{"product": "mail", "region": "eu"}], "since": "2026-01-01T00:00:00Z"}'
call POST /users '{"name": "ann", "password": "another password", "role": "customer", "customer": "acme"}'
```

In the second, both databases go down, and one comes back after 20 minutes. The incident then turns out to have begun ten minutes earlier. Ann reads what that meant for acme, and its statement for that month.

```sh
ID=$(call POST /incidents '{"title": "Database trouble", "message": "Looking into it",
  "components": {"db-a": "down", "db-b": "down"}, "started_at": "2026-06-01T10:00:00Z"}' | field id)
call GET /customers/acme/status              # down
call POST /incidents/$ID/updates '{"message": "One is back", "components": {"db-a": "down"}, "since": "2026-06-01T10:20:00Z"}'
call GET /customers/acme/status              # operational, since db-b covers db-a
call POST /incidents/$ID/resolution '{"message": "Fixed", "resolved_at": "2026-06-01T11:00:00Z"}'
call POST /incidents/$ID/corrections '{"message": "It began earlier", "started_at": "2026-06-01T09:50:00Z"}'

log_in ann 'another password'
call GET /customers/acme/feed                # opened, updated, resolved, corrected
call GET /customers/acme/downtime            # 30 minutes
call GET /customers/acme/statements/2026-06  # 1800 unplanned seconds, and an uptime of "99.930"
```

The third announces a maintenance window for both databases, and extends it by an hour. If mail goes down during that window, acme's statement will call that time planned, and it won't lower the uptime.

```sh
log_in root 'a long password'
WINDOW=$(call POST /maintenance '{"title": "Database upgrade", "message": "Mail will be down",
  "components": ["db-a", "db-b"], "from": "2099-04-10T02:00:00Z", "until": "2099-04-10T04:00:00Z"}' | field id)
call POST /maintenance/$WINDOW/extension '{"message": "It will take longer", "until": "2099-04-10T05:00:00Z"}'

log_in ann 'another password'
call GET /customers/acme/feed                # now ends with maintenance_announced, maintenance_extended
```

## Routes

Bodies are JSON, times are RFC 3339, and `?` marks what may be left out. An incident's time defaults to now, and can't be in the future. An error is `{"error": code, "message": text}`. Send an `idempotency-key` header to make a write safe to retry.

The roles are `customer`, `engineer`, `admin` and `owner`. Each includes those before it, and a customer's users see only their own customer. There's one owner, so `POST /users` refuses that role.

| Role | Route | Takes |
|-|-|-|
| anyone | `POST /login`, `GET /healthz` | `name`, `password` to log in |
| customer | `POST /logout`, `POST /password` | `password`, `new_password` to change it |
| customer | `GET /customers/:name/status` | |
| customer | `GET /customers/:name/feed` | `after?`, `limit?` |
| customer | `GET /customers/:name/incidents/:id` | |
| customer | `GET /customers/:name/downtime` | `from?`, `until?` |
| customer | `GET /customers/:name/statements/:month` | |
| engineer | `POST /incidents` | `title`, `message`, `components`, `started_at?` |
| engineer | `POST /incidents/:id/updates` | `message`, `components?`, `since?` |
| engineer | `POST /incidents/:id/resolution` | `message`, `resolved_at?` |
| engineer | `POST /incidents/:id/corrections` | `message`, and `started_at`, `resolved_at` or both |
| engineer | `POST /maintenance` | `title`, `message`, `components`, `from`, `until` |
| engineer | `POST /maintenance/:id/extension` | `message`, `until` |
| engineer | `POST /maintenance/:id/cancellation` | `message` |
| engineer | `GET /incidents`, `/maintenance`, `/components`, `/products`, `/customers` | `cursor?` (the last page's `next`), `limit?` |
| admin | `PUT /components/:name`, `PUT /products/:product/regions/:region` | `needs` |
| admin | `PUT /customers/:name` | `uses`, `since?` |
| admin | `POST /users` | `name`, `password`, `role`, `customer?` |
| admin | `GET /users`, `DELETE /users/:id` | |

### What they take and send
- **`needs`** is a list of `{"all_of": [components]}` and `{"one_of": [components]}`, and all of its items have to be met.
- **A customer's `since`** dates a new account back, and can't be changed later.
- **An incident's `components`** maps each damaged component to `"slow"` or `"down"`. In an update it's the whole list, and replaces all that the incident said about the time from `since` on. The time before `since` stays as it was, even if a correction has left it out for now. The one exception is an update from the earliest start that the incident has ever had. That replaces the first list of components, so a still earlier start stretches the new list back.
- **A correction** moves an incident's start, its end or both, and totals and timelines follow. Only a resolved incident has an end to correct, and it's never reopened. Making the two times equal withdraws it.
- **The feed** is oldest first. Pass the last `id` that you saw as `after`. An entry's `kind` is `opened`, `updated`, `resolved` or `corrected` for an engineer's post. It's `impact_changed` when another incident, a link or a change of products alters what the incident does to you. `affected` is what that incident was doing to your products when the entry was posted. For its whole course, get `/customers/:name/incidents/:id`.
- **Downtime** is the time when at least one of your products was down, with a total for each product too.
- **A maintenance window** lists the `components` that will be down, and affects the products that those alone would take down, by the present links. It ends at `until` or when it's cancelled. It changes no status or total, so post an incident for what really goes down.
- **An extension** gives a window a later `until`, as often as you like and with no notice. It can come before the window begins, or less than an hour after its `until`, which puts it under way again by the present links and uses. A cancelled window can't be extended.
- **A window's entries** share the feed and its ids. The `kind` is `maintenance_announced` when it first affects a product that you use, `maintenance_changed` when links or uses then alter `affected`, `maintenance_extended` and `maintenance_cancelled`. Once you've been told of a window you get those last two, even if it no longer affects you. Entries have the window's id as `maintenance`, its `from`, and its `until` as it was then.
- **A statement** is for a month in UTC, such as `2027-04`, counted up to now. Each product that you used has `used_seconds`, `planned_seconds`, `unplanned_seconds`, `uptime` and `outages`, each with its `incidents`. Downtime is planned while your feed's latest entry for a window lists the product, from that entry's `from` to its `until`. So the time between a window's end and a late extension isn't planned. `uptime` is 100 × (1 − unplanned ÷ used), rounded down to three decimals.

## Limits

| What | Limit |
|-|-|
| The name of a component, a product, a region or a customer | 64 lower-case letters, digits, hyphens and underscores |
| Components | 2,000 |
| Pairs of a product and a region | 1,000 |
| Customers | 10,000 |
| Components in one `needs`, or entries in one `uses` | 100 |
| Maintenance windows that are waiting or under way | 50 |
| A title | 200 bytes |
| A message | 10,000 bytes |
| A request's body | 64 KiB |
| A page's `limit` | 1 to 200, and 50 by default |

Statements and timelines aren't paged. Each may use up to 1 GiB, and gets 507 beyond that. For a timeline, that's about two million phases with the longest names.

A change that has too much news for one request gets 413. That takes about a million pairs of a customer and an incident that they weren't shown, and NOTES.md says when there's a way round it.

### What it costs
Nothing is deleted, so some costs grow with the history. These were measured on the machine where it was developed:
- With every quota full and ten incidents open, a post took under a second, and the server 330 MB. A link that told 10,000 customers of 50 windows took 0.4 s.
- 7,000 incidents that each reached 300 products took 860 MB. A total across them took 0.5 s, and a correction up to 1.5 s.
- With 10,000 customers and 3,000 past incidents, a post that was dated before them all took under a second. One that also took away the cover of every one of them, when every customer had been shown them all, took 8 s.
- A post that showed 100 covered incidents to 10,000 customers took about 10 s, and other writes had to wait. With 120 it was refused.
- A customer who's dated back has an entry saved for each old incident that reached them. 9,990 of those across 500 incidents took 2 GB, and the server 8 s to start. That doesn't slow anyone else's feed, and fifty polls at once took 3 ms.
- A poll passes over the engineers' posts since its `after`. An empty feed took 10 ms with 8,000 past incidents.
- With 2,000 components that each need 100 others, a total took 2 ms for each incident in its period, and 20 ms for each link that was changed during one.
- With 8,000 outages for each of 100 products, a statement took 2 s, and a timeline 0.7 s.
- With 10,000 extensions of one window, a page of a feed took up to 0.2 s, and a statement of 100 products 2.5 s.

## Running the server

| Setting | Default | What it does |
|-|-|-|
| `HOST`, `PORT` | 127.0.0.1, 8080 | The server listens there. |
| `HOSTS` | | When you deploy the server, list the names that it answers to. |
| `DATA` | data | The server keeps its data in this folder. |
| `NOTICE_HOURS` | 24 | A new maintenance window has to begin this far ahead. It's a whole number from 0. |
| `ADMIN_NAME`, `ADMIN_PASSWORD` | | A new name adds a user. The first is the owner, and each later one is an `admin`. |
| `OWNER_NAME` | | This user becomes the only owner. |

If a setting can't be used, the server names it and exits with 2.

### Replacing the owner
Restart with `OWNER_NAME` set to an administrator's or an owner's name. That user becomes the only owner, and every other owner becomes an `admin`. That includes any extra owners in old data, who can't be removed until then. With any other name, the server exits with 2, and changes no role. The change lasts once the setting is gone, and leaving it set does no harm.

If the owner's password was stolen, don't trust any account that's there. Stop the server, and add the new owner as you start it again, under a name that nobody has had:

```sh
ADMIN_NAME=ada ADMIN_PASSWORD='another long password' OWNER_NAME=ada tmp/main
```

The old owner is still an `admin`, so log in and remove them, and any user whom they added.

### If the clock was far ahead
The service's time never goes back. So if a change is saved while the machine's clock is far ahead, the service stays at that time until the clock catches up, even after you put the clock right. Until then, it treats that time as the present:
- An open incident counts all the time up to it as downtime. A post that gives no time gets that one, and so does each new entry's `posted_at`. No earlier time is refused for being in the future.
- A new window gets 400 `short_notice`, unless it begins at least `NOTICE_HOURS` after that time.
- A window whose `until` is before that time counts as ended, even if it hasn't really begun. Cancelling it gets 409 `ended`, and so does extending it, once its `until` is an hour before that time. Changes to links and uses send no entries for it.
- A change to existing links or uses gets 200 and shows in statuses, but only holds from that time. So an incident that's posted with its true times is judged by the old links and uses. A customer can be charged downtime that a new alternative covered, or that of a product which they've dropped, and not that of one which they've taken up.
- A new customer's account begins at that time, unless you give a `since`.
- Every month up to that time has a statement, even one that hasn't really begun.

Meanwhile, give each post its time and each new customer a `since`, and correct any incident's times that were saved wrongly. There's no such remedy for links, uses or windows.

## What's proved, and what's only tested

A proof covers every input, and a test only those that it tries. `stet prove --thorough` checks the proofs, and `stet test --thorough --scripts` runs the tests. The numbers below are those of the rules in NOTES.md.

Before you trust the proofs, read the definitions that they rest on. src/meaning.stet says when a product is slow or down, and `was_warned` in src/warnings.stet says when downtime is planned. `is_in_feed` says who gets an incident's entries in src/bulletin.stet, and a window's in src/notice.stet.

### Proved
- **Status (rule 1).** Once your account has begun, each product is given as slow or down exactly when the records say so, with exactly the incidents that have a part in it. The overall status is that of the worst product. It's never down while every need of your products has a working alternative.
  - It's only tested that feeds and timelines don't say "down" then either.
- **Downtime (rule 3).** A total counts each moment of its period at which a product that you were using was down. It counts that moment once, and counts no other. So does each product's total, and no product that you used is left out.
  - Working out which period a request asks for is only tested.
- **Feeds (rule 4).** Paging through your feed gives each saved entry that's for you, once and in order. Once you've been shown an incident, those include every later post of it, with the kind, text and times that were saved. You get nothing of an incident that you weren't shown. No route edits or removes a saved entry, or adds one behind a place that you may have reached.
  - The server checks as it runs that each post is saved for the feeds, and that a window's old entries keep their `affected`, which is worked out on each read.
  - An incident entry's `affected` is only tested, and so is which later `impact_changed` entries you get. It's also only tested that a window's entry never has the id of an incident's, which would hide it.
- **The past (rule 5).** No route removes a component, a product or a customer, or moves a `since`. Once one has been added, no route changes what its links or uses were at an earlier time, or puts their changes out of order. If the clock is set back, all time up to the last saved change still counts as past.
  - It's only tested that past totals then stay the same, and follow an incident's revisions.
- **Corrections.** A correction is accepted exactly when no time in it is in the future, it gives no end for an open incident, and it doesn't put the end before the start. It sets the times that it gives, and keeps any other time and all that the updates said. No revision reopens an incident or makes it end before it starts, and one that's refused leaves it as it was.
  - It's only tested that a request with neither time is refused.
- **Updates (rule 11).** An update's components hold from its `since` on. What the incident said of all earlier time stays as it was, if it has ever been opened or corrected with an earlier start. Otherwise the update replaces it all. A correction, a resolution or a message changes nothing that the updates said.
  - It's only tested that each opening and correction is saved for the feeds under that kind, which is where the earlier starts are read from.
- **Windows.** No route removes a window, or edits one except to extend or cancel it. A cancellation is never dated back, and never comes after the window has ended. The products that are worked out for a window are exactly those that its components alone would take down.
  - The refusals of a new window are only tested. So is the fact that its products are worked out and saved at each change, which decides who is told.
- **Extensions (rules 4 and 10).** No route shortens a window's `until`, or extends a cancelled window. Apart from the quota, an extension is accepted exactly when the window isn't cancelled, its `until` is less than an hour ago, and the new one is after both that and now. Once you have an entry for a window, you get each later extension that's saved for the feeds, once, as `maintenance_extended`.
  - The server checks as it runs that each extension is saved for the feeds exactly once, with its new `until`.
  - Each entry's message is only tested. So is the fact that a window's other entries have the `until` of their time.
- **Statements (rules 3 and 9).** A product's outages cover exactly its downtime in the statement's period. They're oldest first, with no moment twice and no two that could be one, and no product that you used is left out. A moment of downtime is planned exactly when a window was under way, and your latest entry for it by then listed the product and had an `until` still to come. The division for `uptime` rounds down, and gives 100 only for no unplanned time.
  - The month's bounds, each outage's `incidents` and the order of the products are only tested. So are adding up the used, planned and unplanned seconds, and writing `uptime` as text.
- **One owner (rule 8).** Each role that a route sets is below the owner's, and no route turns off the library's check that the caller outranks the user whom they change.
  - It's only tested that the owner can then remove that user, that nobody can remove the owner, and that a later `ADMIN_NAME` isn't an owner. So is all that `OWNER_NAME` does.
- **Privacy (rule 6).** Only staff and your own users can look up your account. Your status, downtime, feed, timelines and statements, and the refusals of those, stay the same if another customer's saved account or users are added, changed or removed. Except for the feed, they also stay the same whatever incidents that customer has been shown.
  - It isn't proved that the request which changes their account leaves no trace in later entries or in the service's time. Nor does the proof cover how long a reply takes, or the other routes.

Several of those rules also rely on these facts, which are only tested:
- A route passes on the real caller, the present time and what was sent, saves what it accepts, picks the right refusal, and sends what was worked out as JSON.
- A window is under way from its `from` to its latest `until`, or to its cancellation. The proofs take that from the code (`Window.span`), so they don't show that the time which an extension adds is planned.
- A total or a statement lists no product twice, and none that you didn't use.

No proof rules out a panic, or a request that runs out of time or memory. They all assume that the store and the libraries do as they say.

### Checked as it runs
The server checks these on every change, and saves nothing if one is broken:
- Only administrators change links, customers and which customer a user works for, and only staff change incidents, windows and feeds (rule 7).
- No quota is passed.
- No window's entry or list of products is dated back.
- Each change to an incident is announced, and each extension is saved for the feeds exactly once, with its `until`.

It checks the proved rules about routes too. Who may add or remove a user is left to those two routes and the library, and is only tested. Each time that links are read, the server checks that it has put the components in an order with no cycle.

### Only tested
- **Who is first shown an incident (rule 2)** is only tested, also after a corrected start or end, and so are the phases of a timeline. Every test run compares statuses, totals, feeds, timelines and statements with a model on 3,600 fixed random histories, of which 2,000 have windows and 1,000 of those extensions too, as well as some new ones.
- **A finished month's statement stays the same (rule 5).** That rests on the rules above about the past, so it has their limit: if the machine's clock is set back into a month before any later change is saved, that month is open again.
- **No route leaks another customer's account.** One scene is played in two worlds that differ in whether that customer exists, or in their products, `since` or users, and an outsider has to be sent the same bytes in both.
- **The whole server** is run with races, crashes, disk faults and generated requests. `slow/run.sh` runs the built program with every quota full, and with 8,000 past incidents. The scripts in test/ do the same with 700 components, and with 3,000 incidents, and make each of a customer's reads with 8,000 outages for each of 100 products. `slow/run.sh` also times polls after 9,990 customers are dated back, and posts that reach back across 3,000 incidents with 10,000 customers.
- **A request's cost** is tested too. Each kind that can reach back in time is run across a long history, under a small limit on memory. Each kind of backdated post is also run with many customers, and feeds are read after many other customers are added, changed or dated back (rule 12), under a limit on steps.
