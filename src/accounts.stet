// Joining and logging in. Nobody signs up by themselves, since they could take someone else's login
// name. An admin hands each user a code, with which they choose a password.
import error
import json { Json }
import server/account
import server/auth
import server/http { Anyone, NoLimit, Request, Response, SignedIn, Staff }
import server/members
import server/password_reset
import server/saved_state
import server/verbs { Verbs }
import ./naming { Name }
import ./state { database, State }
import ./users { UserView }

pub fn add_routes(edit router: http.Router<Text>) {
  router.write("POST /users/:user/invitation", invite)
  router.write("DELETE /users/:user/password", remove_password)
  router.write("POST /logout", log_out)
  router.read("GET /me", show_me)

  // These hash a password, so they get a longer time limit.
  router.with(members.slow, group => {
    group.write("POST /join", join)
    group.write("POST /login", log_in)
    group.write("PUT /me/password", change_password)
  })
}

// This gets 409 for a user who has a password, so inviting everyone again locks nobody out.
fn invite(admin: Staff<Text>, request: Request, user: Name) -> Response {
  code = auth.new_token()
  database.write(request, admin, (state, tx) => {
    _ = error.found(state.quotas.get(user))
    member = password_reset.invite_by_hand(edit tx, user, code, members.as_staff(admin), database)
    if not state.accounts.has(user) {
      // Members' names ignore case, so this may be the open invitation of a user with another case.
      if state.user_of(member.id) is not none { fail error.conflict(code: "taken") }
      state.add_account(user, member.id)
    }

    http.json(201, json.object().put("user", user).finish()).with_token("code", code)
  })
}

// Ends a forgotten or stolen password, and its sessions. The user can then be invited again.
fn remove_password(admin: Staff<Text>, request: Request, user: Name) -> Response {
  database.write(request, admin, (state, tx) => {
    member_id = error.found(state.accounts.get(user)).member
    members.set_password(
      edit tx,
      member_id,
      members.no_password(),
      members.as_staff(admin),
      database,
    )
    http.empty(204)
  })
}

data Joining is Json { code: Text, password: account.Password }

// The library limits this route and the next.
fn join(_: Anyone<NoLimit>, request: Request, joining: Joining) -> Response {
  password_reset.finish(
    request,
    joining.code,
    joining.password,
    database,
    (_, _) => http.empty(204),
  )
}

fn log_in(_: Anyone<NoLimit>, request: Request) -> Response {
  members.log_in_by_name(request, database)
}

fn log_out(caller: SignedIn<Text>, request: Request) -> Response {
  members.log_out(request, caller, database)
}

data NewPassword is Json { old_password: account.Password, password: account.Password }

fn change_password(caller: SignedIn<Text>, request: Request, new: NewPassword) -> Response {
  members.new_password(request, caller, new.old_password, new.password, database, (_, member) => {
    member.to_response()
  })
}

// An admin has no quota, and so gets 404.
fn show_me(caller: SignedIn<Text>) -> UserView {
  claim if succeeds {
    last saved_state.Database<State>.state returned saved
      and last Clock.now returned now
      and saved.accounts.row(result.user)?.member == some(caller.id)
      and result.is_right(saved, now)
  }

  state = database.state()
  users.view(state, error.found(state.user_of(caller.id)), Clock.now())
}
