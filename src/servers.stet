// The routes by which an admin manages the file servers and their keys. To server/api_keys, each
// file server is a team, so its keys outlast the admin who made them, and can be rotated.
import error
import json { Json }
import server/account
import server/api_keys
import server/http { Request, Response, Staff }
import server/members
import server/verbs { Verbs }
import ./naming { Name }
import ./state { database }

pub fn add_routes(edit router: http.Router<Text>) {
  router.read("GET /servers", list)
  router.with(members.slow, group => { group.write("POST /servers/:server/keys", add_key) })
  router.write("DELETE /servers/:server/keys/:id", revoke_key)
  router.with(http.Options { cpu: 2s }, group => { group.write("DELETE /servers/:server", remove) })
}

// Until a server has reported, its `last_report_at` is left out, and isn't null.
data ServerView { server: Text, last_report_at: Moment?, keys: List<api_keys.Key> }
data ServerList is Json { servers: List<ServerView> }

fn list(_: Staff<Text>, request: Request) -> ServerList {
  all_members = database.members()
  database.read(request, state => {
    servers = state.servers.all().to_list().map(((server, row)) => ServerView {
      server,
      last_report_at: row.last_report_at,
      keys: api_keys.list(all_members, :team(server)),
    })

    ServerList { servers }
  })
}

// The password is asked for so that a stolen session can't make a key, which would outlast it.
data NewKey is Json { password: account.Password, label: Text = "" }

// A file server's first key also adds the server.
fn add_key(admin: Staff<Text>, request: Request, server: Name, new: NewKey) -> Response {
  api_keys.create(
    request,
    http.caller_of_staff(admin),
    new.password,
    new.label,
    database,
    password_grace: 0s,
    rights: :team(server),
    (state, _, key) => {
      state.add_server_if_new(server)
      http.json_of(201, key)
    },
  )
}

fn revoke_key(admin: Staff<Text>, request: Request, server: Name, id: Str) -> Response {
  database.write(request, admin, (_, tx) => {
    api_keys.revoke(edit tx, :team(server), id)
    http.empty(204)
  })
}

fn remove(admin: Staff<Text>, request: Request, server: Name) -> Response {
  database.write(request, admin, (state, tx) => {
    _ = error.found(state.servers.get(server))
    api_keys.revoke_team_keys(edit tx, server)
    state.remove_server(edit tx, server)
    http.empty(204)
  })
}
