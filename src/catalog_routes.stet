// The routes by which administrators record components, and engineers look them up.
import json { Json }
import server/http { Request, Response }
import server/verbs { Verbs }
import ./access { Admin, Engineer }
import ./catalog { Name, Needs }
import ./paging { Page, Wanted }
import ./state { database }

pub fn add_routes(edit router: http.Router<Text>) {
  router.read("GET /components", list_components)
  router.write("PUT /components/:name", put_component)
}

data Links is Json { needs: Needs }
data ComponentView is Json { name: Text, needs: Needs }

fn list_components(_: Engineer, request: Request, wanted: Wanted) -> Page<ComponentView> {
  database.read(request, state => {
    paging.reply(state.components.all().page(wanted.cursor, wanted.limit, (name, links) => {
      ComponentView { name, needs: links.current() }
    }))
  })
}

fn put_component(admin: Admin, request: Request, name: Name, links: Links) -> Response {
  database.write(request, admin, (state, tx) => {
    now = state.tick(tx.now)
    catalog.put_component(edit state, now, name, links.needs)
    http.json_of(200, ComponentView { name, needs: links.needs })
  })
}
