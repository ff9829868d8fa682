// The routes by which engineers post incidents.
import error
import json { Json }
import server/http { Request, Response }
import server/verbs { Verbs }
import ./access { Engineer }
import ./incident { Damage, Incident, Message, Revision, Title }
import ./paging { Page, Wanted }
import ./posts
import ./spans { Stated }
import ./state { database }

pub fn add_routes(edit router: http.Router<Text>) {
  router.read("GET /incidents", list)
  router.write("POST /incidents", open)
  router.write("POST /incidents/:id/updates", update)
  router.write("POST /incidents/:id/resolution", resolve)
  router.write("POST /incidents/:id/corrections", correct)
}

data IncidentView {
  id: Text,
  title: Text,
  message: Text,
  started_at: Moment,
  resolved_at: Moment?,
  components: Damage,
}

IncidentView is Json { writes_null = true }

fn view(id: Str, incident: Incident) -> IncidentView {
  Incident { title, message, started_at, resolved_at, damage } = incident
  IncidentView { id, title, message, started_at, resolved_at, components: damage.current() }
}

fn list(_: Engineer, request: Request, wanted: Wanted) -> Page<IncidentView> {
  database.read(request, state => {
    newest_first = state.incidents.all().reversed()
    paging.reply(
      newest_first.page(wanted.cursor, wanted.limit, (id, incident) => view(id, incident))
    )
  })
}

data Opening is Json {
  title: Title,
  message: Message,
  components: Damage,
  started_at: Stated? = none,
}

fn open(engineer: Engineer, request: Request, form: Opening) -> Response {
  database.write(request, engineer.caller, (state, tx) => {
    (id, now) = (tx.new_id(), state.tick_for(tx.now, form.started_at))
    incident = Incident(now, form.title, form.message, form.components, form.started_at else now)
    posts.open(edit state, now, id, incident)
    http.json_of(201, view(id, incident))
  })
}

data Update is Json { message: Message, components: Damage? = none, since: Stated? = none }

fn update(engineer: Engineer, request: Request, id: Str, form: Update) -> Response {
  error.check(form.since is none or form.components is not none, "`since` needs `components`")
  revise(engineer, request, id, form.message, form.since, time => match form.components {
    some(components) => :damage(components, time)
    none => :message_only
  })
}

data Resolution is Json { message: Message, resolved_at: Stated? = none }

fn resolve(engineer: Engineer, request: Request, id: Str, form: Resolution) -> Response {
  revise(engineer, request, id, form.message, form.resolved_at, time => :resolution(time))
}

data Correction is Json {
  message: Message,
  started_at: Stated? = none,
  resolved_at: Stated? = none,
}

fn correct(engineer: Engineer, request: Request, id: Str, form: Correction) -> Response {
  (start, end) = (form.started_at, form.resolved_at)
  latest = [start, end].filter_map(time => time).max()
  error.check(latest is not none, "give `started_at`, `resolved_at` or both")
  revise(engineer, request, id, form.message, latest, _ => :correction(start, end))
}

// `stated` is the request's latest time. `revision_at` is given that, or else the change's time.
fn revise(
  engineer: Engineer,
  request: Request,
  id: Str,
  message: Message,
  stated: Moment?,
  revision_at: pure fn(Moment) -> Revision,
) -> Response {
  database.write(request, engineer.caller, (state, tx) => {
    now = state.tick_for(tx.now, stated)
    revision = revision_at(stated else now)
    http.json_of(200, view(id, posts.revise(edit state, now, id, revision, message)))
  })
}
