# Status updates per customer

An HTTP service that turns engineers' incident posts into a separate account for each customer. Administrators record what each component needs, and what each customer uses. Engineers say which components are slow or down. The service carries that through the links, and gives each customer their own status, feed and downtime totals.

## Running it

    stet build
    ADMIN_NAME=root ADMIN_PASSWORD='a long password' tmp/main

Those two settings add the first administrator. It listens on `HOST` (127.0.0.1) and `PORT` (8080), and keeps its data in the folder `DATA` (data). When you deploy it, set `HOSTS` to the names that it answers to.

Here, mail in the EU needs just one of two databases:

```sh
field() { sed -E "s/.*\"$1\":\"([^\"]*)\".*/\1/"; }
log_in() { TOKEN=$(curl -s 127.0.0.1:8080/login -d "name=$1" -d "password=$2" | field token); }
call() { curl -s -w '\n' -X "$1" "127.0.0.1:8080$2" -H "Authorization: Bearer $TOKEN" ${3:+--json} ${3:+"$3"}; }

log_in root 'a long password'
call PUT /components/db-a '{"needs": []}'
call PUT /components/db-b '{"needs": []}'
call PUT /products/mail/regions/eu '{"needs": [{"one_of": ["db-a", "db-b"]}]}'
call PUT /customers/acme '{"uses": [{"product": "mail", "region": "eu"}], "since": "2026-01-01T00:00:00Z"}'
call POST /users '{"name": "ann", "password": "another password", "role": "customer", "customer": "acme"}'

ID=$(call POST /incidents '{"title": "Database trouble", "message": "Looking into it",
  "components": {"db-a": "down", "db-b": "down"}, "started_at": "2026-06-01T10:00:00Z"}' | field id)
call GET /customers/acme/status     # down
call POST /incidents/$ID/updates '{"message": "One is back", "components": {"db-a": "down"}, "since": "2026-06-01T10:20:00Z"}'
call GET /customers/acme/status     # operational, since db-b covers db-a
call POST /incidents/$ID/resolution '{"message": "Fixed", "resolved_at": "2026-06-01T11:00:00Z"}'
call POST /incidents/$ID/corrections '{"message": "It began earlier", "started_at": "2026-06-01T09:50:00Z"}'

log_in ann 'another password'
call GET /customers/acme/feed       # opened, updated, resolved, corrected
call GET /customers/acme/downtime   # 30 minutes
```

## Routes

Bodies are JSON, times are RFC 3339, and `?` marks what may be left out. A post's time defaults to now, and can't be in the future. An error is `{"error": code, "message": text}`. Send an `idempotency-key` header to make a write safe to retry.

The roles are `customer`, `engineer`, `admin` and `owner` (the first administrator). Each includes those before it, and a customer's users see only their own customer.

| Role | Route | Takes |
|-|-|-|
| anyone | `POST /login`, `GET /healthz` | `name`, `password` to log in |
| customer | `POST /logout`, `POST /password` | `password`, `new_password` to change it |
| customer | `GET /customers/:name/status` | |
| customer | `GET /customers/:name/feed` | `after?`, `limit?` |
| customer | `GET /customers/:name/incidents/:id` | |
| customer | `GET /customers/:name/downtime` | `from?`, `until?` |
| engineer | `POST /incidents` | `title`, `message`, `components`, `started_at?` |
| engineer | `POST /incidents/:id/updates` | `message`, `components?`, `since?` |
| engineer | `POST /incidents/:id/resolution` | `message`, `resolved_at?` |
| engineer | `POST /incidents/:id/corrections` | `message`, `started_at` |
| engineer | `GET /incidents`, `/components`, `/products`, `/customers` | `cursor?` (the last page's `next`), `limit?` |
| admin | `PUT /components/:name`, `PUT /products/:product/regions/:region` | `needs` |
| admin | `PUT /customers/:name` | `uses`, `since?` |
| admin | `POST /users` | `name`, `password`, `role`, `customer?` |
| admin | `GET /users`, `DELETE /users/:id` | |

- **`needs`** is a list of `{"all_of": [components]}` and `{"one_of": [components]}`, and all of its items have to be met.
- **`components`** maps each damaged component to `"slow"` or `"down"`. In an update it's the whole list, and replaces all that the incident said about the time from `since` on.
- **The feed** is oldest first. Pass the last `id` that you saw as `after`. An entry's `kind` is `opened`, `updated`, `resolved` or `corrected` for an engineer's post. It's `impact_changed` when another incident, a link or a change of products alters what the incident does to you. `affected` is what that incident was doing to your products when the entry was posted. For its whole course, get `/customers/:name/incidents/:id`.
- **Downtime** is the time when at least one of your products was down, with a total for each product too.

Names have up to 64 lower-case letters, digits, hyphens and underscores. There can be 2,000 components, 1,000 pairs of a product and a region, and 10,000 customers, each of which needs or uses up to 100 things. With all of that full and ten incidents open, a post took under a second here, and the server 330 MB.

## What's proved, and what isn't

NOTES.md lists the rules. These parts of them are proved:
- Given the links and the damage at one instant, a thing is slow or down exactly when it's damaged itself, or one of its needs has no better alternative. No incident is said to take down something that it doesn't name while each of that thing's needs has a working alternative.
- Given the stretches when a customer was down, their total counts each moment of them exactly once, however they overlap.
- The test for what belongs in a feed accepts every later post of an incident that the customer was shown, and nothing of one that they weren't.
- A change to links, or to what a customer uses, leaves the saved changes from before its own time as they were. Which time it's given is only tested.
- The lookup of an account succeeds just for staff and for that customer's own users. That each route uses it is only tested.
- No revision makes an incident end before it starts.

These are checked on every change, which isn't saved if it breaks one: who may change what, the quotas, that each change to an incident is announced, and that no announcement is edited or taken back.

The rest is only tested. That includes finding the links and the damage that held at each time, turning them into a customer's stretches, deciding who is first shown an incident, and paging a feed. Statuses, totals and feeds are compared with a minute-by-minute model on random histories. The server is also tested with races, crashes, disk faults, generated requests and full quotas.
