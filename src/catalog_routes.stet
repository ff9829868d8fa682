// The routes by which administrators record components, products and customers, and engineers look
// them up.
import json { Json }
import server/http { Request, Response }
import server/verbs { Verbs }
import ./access { Admin, Engineer }
import ./catalog { Name, Needs, Offering }
import ./customers { Customer, Uses }
import ./paging { Page, Wanted }
import ./spans { Stated }
import ./state { database }

pub fn add_routes(edit router: http.Router<Text>) {
  router.read("GET /components", list_components)
  router.write("PUT /components/:name", put_component)
  router.read("GET /products", list_offerings)
  router.write("PUT /products/:product/regions/:region", put_offering)
  router.read("GET /customers", list_customers)

  // allow(mass-assignment): An Offering is only a key, and the sender chooses both of its parts.
  router.write("PUT /customers/:name", put_customer)
}

data Links is Json { needs: Needs }
data ComponentView is Json { name: Text, needs: Needs }

fn list_components(_: Engineer, request: Request, wanted: Wanted) -> Page<ComponentView> {
  database.read(request, state => {
    paging.reply(state.components.all().page(wanted.cursor, wanted.limit, (name, links) => {
      ComponentView { name, needs: links.current() }
    }))
  })
}

fn put_component(admin: Admin, request: Request, name: Name, links: Links) -> Response {
  database.write(request, admin, (state, tx) => {
    now = state.tick(tx.now)
    catalog.put_component(edit state, now, name, links.needs)
    http.json_of(200, ComponentView { name, needs: links.needs })
  })
}

data OfferingView is Json { product: Text, region: Text, needs: Needs }

fn list_offerings(_: Engineer, request: Request, wanted: Wanted) -> Page<OfferingView> {
  database.read(request, state => {
    paging.reply(state.offerings.all().page(wanted.cursor, wanted.limit, (offering, links) => {
      OfferingView { product: offering.product, region: offering.region, needs: links.current() }
    }))
  })
}

fn put_offering(
  admin: Admin,
  request: Request,
  product: Name,
  region: Name,
  links: Links,
) -> Response {
  database.write(request, admin, (state, tx) => {
    now = state.tick(tx.now)
    catalog.put_offering(edit state, now, Offering { product, region }, links.needs)
    http.json_of(200, OfferingView { product, region, needs: links.needs })
  })
}

data CustomerForm is Json { uses: Uses, since: Stated? = none }
data CustomerView is Json { name: Text, since: Moment, uses: List<Offering> }

fn customer_view(name: Str, customer: Customer) -> CustomerView {
  CustomerView { name, since: customer.since, uses: customer.uses.current() }
}

fn list_customers(_: Engineer, request: Request, wanted: Wanted) -> Page<CustomerView> {
  database.read(request, state => {
    paging.reply(state.customers.all()
      .page(wanted.cursor, wanted.limit, (name, customer) => { customer_view(name, customer) }))
  })
}

fn put_customer(admin: Admin, request: Request, name: Name, form: CustomerForm) -> Response {
  database.write(request, admin, (state, tx) => {
    now = state.tick_for(tx.now, form.since)
    customer = customers.put(edit state, now, name, form.uses, form.since)
    http.json_of(200, customer_view(name, customer))
  })
}
