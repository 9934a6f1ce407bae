// The routes by which an admin manages users and their quotas.
import error
import json { Json }
import server/http { Request, Response, Staff }
import server/members
import server/saved_state
import server/store
import server/verbs { Verbs }
import ./naming { Name }
import ./plans
import ./quota { Limits, Standing }
import ./state { database, Figure, State }

pub fn add_routes(edit router: http.Router<Text>) {
  router.read("GET /users", list)
  router.read("GET /users/:user", show)

  // allow(mass-assignment): an admin sets every field of Limits.
  router.write("PUT /users/:user", set_plan_or_limits)
  router.write("DELETE /users/:user", remove)
}

data FigureView { server: Text, used_bytes: Int, measured_at: Moment }

pub data UserView {
  user: Text,
  plan: Text?,
  limits: Limits,
  used_bytes: Int,
  may_write: Bool,
  standing: Standing,
  grace_deadline: Moment?,
  address: Text?,
  servers: List<FigureView>,
}

pub UserView is Json { writes_null = true }

// Whether all of this is true of the user whom it names.
pub spec fn UserView.is_right(self, state: State, now: Moment) -> Bool {
  state.quotas.row(@user) is some(quota)
    and @plan == state.enrollments.row(@user)?.plan
    and @limits == quota.limits
    and @used_bytes == quota.used_bytes
    and @may_write == quota.may_write(now)
    and @standing == quota.standing(now)
    and @grace_deadline == quota.grace_deadline
    and @address == state.accounts.row(@user)?.address
    and every shown in @servers {
      state.figures.row((@user, shown.server)) is some(figure)
        and shown.used_bytes == figure.bytes
        and shown.measured_at == figure.measured_at
    }
}

// Fails with 404 if there's no such user.
pub fn view(state: State, user: Str, now: Moment) -> UserView {
  claim succeeds == (state.quotas.row(user) is not none)
  claim if succeeds { result.user == user and result.is_right(state, now) }

  quota = error.found(state.quotas.get(user))
  UserView {
    user,
    plan: state.enrollments.get(user)?.plan,
    limits: quota.limits,
    used_bytes: quota.used_bytes,
    may_write: quota.may_write(now),
    standing: quota.standing(now),
    grace_deadline: quota.grace_deadline,
    address: state.accounts.get(user)?.address,
    servers: figure_views(state.figures, user),
  }
}

fn figure_views(figures: store.Table<(Text, Text), Figure>, user: Str) -> List<FigureView> {
  figures.all().under(user).to_list().map((((_, server), figure)) => {
    FigureView { server, used_bytes: figure.bytes, measured_at: figure.measured_at }
  })
}

type PageSize = Int where 1 <= it <= 200
data Wanted { from: Text = "", limit: PageSize = 50, plan: Text? = none }

// An empty `plan` gets 404, so that a script with an unset variable isn't given every user.
Wanted is http.Query { null_is_none = false }

data UserPage { users: List<UserView>, next: Text? }
UserPage is Json { writes_null = true }

fn list(_: Staff<Text>, request: Request, wanted: Wanted) -> UserPage {
  claim before view(_, _, at) { last Clock.now returned at }

  now = Clock.now()
  database.read(request, state => {
    claim if succeeds {
      every shown in result.users { shown.is_right(state, now) }
    }

    page = if wanted.plan is some(plan) {
      plans.check_exists(state, plan)
      on_plan = state.enrollments.all_with_key(it => it.plan, plan)
      on_plan.page(wanted.from, wanted.limit, (user, _) => user)
    } else {
      state.quotas.all().page(wanted.from, wanted.limit, (user, _) => user)
    }

    var users = List<UserView>()
    for user in page.items { users.push(view(state, user, now)) }
    UserPage { users, next: page.next }
  })
}

fn show(_: Staff<Text>, user: Name) -> UserView {
  claim if succeeds {
    result.user == user
      and last saved_state.Database<State>.state returned state
      and last Clock.now returned now
      and result.is_right(state, now)
  }

  view(database.state(), user, Clock.now())
}

data OnPlan is Json { plan: Text }

// A body with both a plan and limits gets 400, since neither type has the other's fields.
fn set_plan_or_limits(
  admin: Staff<Text>,
  request: Request,
  user: Name,
  body: http.Later<json.Doc>,
  on_plan: http.Later<OnPlan>,
  limits: http.Later<Limits>,
) -> Response {
  if body.read().root().get("plan") is none {
    set_own_limits(admin, request, user, limits.read())
  } else {
    enroll(admin, request, user, on_plan.read().plan)
  }
}

// This takes the user off any plan.
fn set_own_limits(admin: Staff<Text>, request: Request, user: Name, limits: Limits) -> Response {
  database.write(request, admin, (state, tx) => {
    claim if succeeds { state.quotas.row(user)?.limits == some(limits) }
    claim if succeeds { state.enrollments.row(user) is none }
    claim every view(_, shown, at) returned _ { shown == user and at == tx.now }

    status: u16 = if state.quotas.has(user) { 200 } else { 201 }
    state.set_own_limits(edit tx, user, limits)
    http.json_of(status, view(state, user, tx.now))
  })
}

fn enroll(admin: Staff<Text>, request: Request, user: Name, plan: Str) -> Response {
  database.write(request, admin, (state, tx) => {
    claim if succeeds { state.enrollments.row(user)?.plan == some(plan) }
    claim state.quotas.differs_only_at((old state).quotas, user)
    claim every view(_, shown, at) returned _ { shown == user and at == tx.now }

    plans.check_exists(state, plan)
    status: u16 = if state.quotas.has(user) { 200 } else { 201 }
    state.enroll(edit tx, user, plan)
    http.json_of(status, view(state, user, tx.now))
  })
}

fn remove(admin: Staff<Text>, request: Request, user: Name) -> Response {
  database.write(request, admin, (state, tx) => {
    _ = error.found(state.quotas.get(user))
    if state.accounts.get(user) is some(account) {
      members.remove_account(edit tx, account.member, members.as_staff(admin), database)
    }

    state.remove_user(user)
    http.empty(204)
  })
}
