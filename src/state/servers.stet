// Adding and removing file servers.
part of state

const max_servers = 100

// Fails with 409 at a slip in the case of a server's name, which would count its users twice.
pub fn State.add_server_if_new(edit self, server: Name) {
  if @servers.has(server) { return }
  for existing in @servers.all().keys() {
    if existing.equals_no_case_ascii(server) {
      // That's a Name, which an admin chose, so it's safe in a reply and in the log.
      message = error.any_text("That name differs only in case from the file server {existing}")
      fail error.conflict(message, code: "name_taken")
    }
  }

  @servers.insert(server, FileServer {})
}

// What users had on that server no longer counts against them.
pub fn State.remove_server(edit self, edit tx: Tx, server: Str) {
  claim @servers.row(server) is none
  claim every key: (Text, Text) {
    if key.1 != server { @figures.row(key) == (old @figures).row(key) }
  }

  claim if (old self).adds_up() { @adds_up() }
  claim if (old self).has_no_orphans() { @has_no_orphans() }

  @servers.remove(server)
  users = @quotas.all().keys()
  for done, user in users {
    invariant every i in 0..done { @figures.row((users[i], server)) is none }
    invariant every key: (Text, Text) {
      @figures.row(key) is none or @figures.row(key) == (old @figures).row(key)
    }

    invariant every other: Text {
      (@quotas.row(other) is none) == ((old @quotas).row(other) is none)
    }

    figure = @figures.get((user, server)) else continue
    @drop_figure(edit tx, user, server, figure)
  }
}
