// The routes by which an admin manages plans, which are named sets of limits.
import error
import json { Json }
import server/http { Request, Response, Staff }
import server/verbs { Verbs }
import ./naming { Name }
import ./quota { Limits }
import ./state { database, State }

pub fn add_routes(edit router: http.Router<Text>) {
  router.read("GET /plans", list)
  router.read("POST /plans/:plan/preview", preview)
  router.write("DELETE /plans/:plan", remove)

  // One plan may have every user.
  router.with(http.Options { cpu: 2s }, group => { group.write("PUT /plans/:plan", set_limits) })
}

// Fails with 404 if there's no such plan.
pub fn check_exists(state: State, plan: Str) {
  if not state.has_plan(plan) { fail error.not_found() }
}

data PlanView is Json { plan: Text, limits: Limits, users: Int }
data PlanList is Json { plans: List<PlanView> }

fn view(state: State, plan: Str) -> PlanView {
  PlanView { plan, limits: state.limits_of_plan(plan), users: state.count_users_on(plan) }
}

fn list(_: Staff<Text>, request: Request) -> PlanList {
  database.read(request, state => {
    PlanList { plans: state.plans.all().keys().map(plan => view(state, plan)) }
  })
}

fn set_limits(admin: Staff<Text>, request: Request, plan: Name, limits: Limits) -> Response {
  database.write(request, admin, (state, tx) => {
    claim if succeeds { State.set_plan(_, _, plan, limits) returned _ }
    claim every user: Text {
      if (old state).enrollments.row(user)?.plan != some(plan) {
        state.quotas.row(user) == (old state).quotas.row(user)
      }
    }

    status: u16 = if state.has_plan(plan) { 200 } else { 201 }
    state.set_plan(edit tx, plan, limits)
    http.json_of(status, view(state, plan))
  })
}

data Preview is Json { users: Int, would_start_grace: Int, would_be_blocked: Int }

fn preview(_: Staff<Text>, request: Request, plan: Name, limits: Limits) -> Preview {
  claim before preview_of(_, previewed, tried, at) {
    previewed == plan and tried == limits and last Clock.now returned at
  }

  now = Clock.now()
  database.read(request, state => {
    check_exists(state, plan)
    preview_of(state, plan, limits, now)
  })
}

fn preview_of(state: State, plan: Str, limits: Limits, now: Moment) -> Preview {
  spec users = state.users_on(plan)
  claim result.users == users.size
  claim result.would_start_grace == users.count(
    user => state.quotas.row(user) is some(quota) and quota.impact_of(limits, now).starts_grace
  )
  claim result.would_be_blocked == users.count(
    user => state.quotas.row(user) is some(quota) and quota.impact_of(limits, now).blocks
  )

  impacts = state.users_on(plan).map(user => state.quota_of(user).impact_of(limits, now))
  Preview {
    users: impacts.size,
    would_start_grace: impacts.count(impact => impact.starts_grace),
    would_be_blocked: impacts.count(impact => impact.blocks),
  }
}

fn remove(admin: Staff<Text>, request: Request, plan: Name) -> Response {
  database.write(request, admin, (state, _) => {
    check_exists(state, plan)
    if not state.remove_plan(plan) { fail error.conflict(code: "in_use") }
    http.empty(204)
  })
}
