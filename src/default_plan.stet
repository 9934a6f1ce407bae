// The routes by which an admin chooses the plan on which reports add new users.
import error
import server/http { Request, Response, Staff }
import server/verbs { Verbs }
import ./plans
import ./state { database, DefaultPlan }

pub fn add_routes(edit router: http.Router<Text>) {
  router.read("GET /default-plan", show)
  router.write("DELETE /default-plan", clear)

  // The usual limit on a body is too small for 1,000 of the longest names.
  router.with(http.Options { max_body: 1 << 20 }, group => {
    // allow(mass-assignment): an admin sets every field of DefaultPlan.
    group.write("PUT /default-plan", set)
  })
}

fn show(_: Staff<Text>) -> DefaultPlan { error.found(database.state().default_plan()) }

fn set(admin: Staff<Text>, request: Request, default: DefaultPlan) -> Response {
  database.write(request, admin, (state, _) => {
    plans.check_exists(state, default.plan)
    state.set_default_plan(default)
    http.json_of(200, default)
  })
}

fn clear(admin: Staff<Text>, request: Request) -> Response {
  database.write(request, admin, (state, _) => {
    state.clear_default_plan()
    http.empty(204)
  })
}
