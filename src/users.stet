// The routes by which an admin gives users their quotas.
import json { Json }
import server/http { Request, Response, Staff }
import server/verbs { Verbs }
import ./quota { Limits }
import ./state { database, Name }

pub fn add_routes(edit router: http.Router<Text>) {
  // allow(mass-assignment): an admin sets every field of Limits.
  router.write("PUT /users/:user", set_limits)
}

data UserView is Json { user: Text, limits: Limits }

fn set_limits(admin: Staff<Text>, request: Request, user: Name, limits: Limits) -> Response {
  database.write(request, admin, (state, tx) => {
    status: u16 = if state.quotas.has(user) { 200 } else { 201 }
    state.set_limits(tx, user, limits)
    http.json_of(status, UserView { user, limits })
  })
}
