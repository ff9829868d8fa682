// The routes by which administrators record components.
import server/http { Request, Response }
import server/verbs { Verbs }
import ./access { Admin }
import ./catalog { Component, Name }
import ./state { database }

pub fn add_routes(edit router: http.Router<Text>) {
  router.write("PUT /components/:name", put_component)
}

fn put_component(admin: Admin, request: Request, name: Name) -> Response {
  database.write(request, admin, (state, _) => {
    state.components.put(name, Component {})
    http.empty(204)
  })
}
