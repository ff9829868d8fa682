// The routes by which engineers announce, extend and cancel maintenance.
import json { Json }
import settings
import server/http { Request, Response }
import server/verbs { Verbs }
import ./access { Engineer }
import ./catalog { Names }
import ./incident { Message, Title }
import ./maintenance
import ./paging { Page, Wanted }
import ./spans { Scheduled }
import ./state { database }
import ./window { Window }

// main.stet gives this. `lead_hours` is the setting NOTICE_HOURS.
pub data Policy { lead_hours: Int }

pub fn add_routes(edit router: http.Router<Text>) {
  router.read("GET /maintenance", list)
  router.write("POST /maintenance", schedule)
  router.write("POST /maintenance/:id/extension", extend)
  router.write("POST /maintenance/:id/cancellation", cancel)
}

data WindowView {
  id: Text,
  title: Text,
  message: Text,
  components: Names,
  from: Moment,
  until: Moment,
  cancelled_at: Moment?,
}

WindowView is Json { writes_null = true }

fn view(id: Str, window: Window) -> WindowView {
  Window { title, message, components, from, cancelled_at, .. } = window
  WindowView { id, title, message, components, from, until: window.present_until(), cancelled_at }
}

fn list(_: Engineer, request: Request, wanted: Wanted) -> Page<WindowView> {
  database.read(request, state => {
    newest_first = state.windows.all().reversed()
    paging.reply(newest_first.page(wanted.cursor, wanted.limit, (id, window) => view(id, window)))
  })
}

data Announcement is Json {
  title: Title,
  message: Message,
  components: Names,
  from: Scheduled,
  until: Scheduled,
}

fn schedule(engineer: Engineer, request: Request, form: Announcement) -> Response {
  lead_hours = settings.Given<Policy>.get().lead_hours
  Announcement { title, message, components, from, until } = form
  window = Window { title, message, components, from, until }
  database.write(request, engineer.caller, (state, tx) => {
    (id, now) = (tx.new_id(), state.tick(tx.now))
    maintenance.schedule(edit state, now, id, window, lead_hours)
    http.json_of(201, view(id, window))
  })
}

data Extension is Json { message: Message, until: Scheduled }

fn extend(engineer: Engineer, request: Request, id: Str, form: Extension) -> Response {
  database.write(request, engineer.caller, (state, tx) => {
    now = state.tick(tx.now)
    http.json_of(200, view(id, maintenance.extend(edit state, now, id, form.until, form.message)))
  })
}

data Cancellation is Json { message: Message }

fn cancel(engineer: Engineer, request: Request, id: Str, form: Cancellation) -> Response {
  database.write(request, engineer.caller, (state, tx) => {
    now = state.tick(tx.now)
    http.json_of(200, view(id, maintenance.cancel(edit state, now, id, form.message)))
  })
}
