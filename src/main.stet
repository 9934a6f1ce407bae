// A service that keeps a lab's disk quotas. NOTES.md lists the rules that must always hold.

import cores
import settings
import system
import server/auth
import server/config
import server/email_codes
import server/http
import server/jobs
import server/members
import server/saved_state
import ./accounts
import ./addresses
import ./admins
import ./default_plan
import ./mailer { Mailer }
import ./plans
import ./privacy
import ./quota
import ./reports
import ./servers
import ./state { admin_role, database }
import ./users
import ./warnings

// These make the claims on the listed functions hold for every route, including later ones.
claim never uses quota.Quota.updated except [state.State.update_quota, quota.Quota.impact_of]
claim never uses warnings.queue except [state.State.update_quota]
claim never uses jobs.Queue.add except [warnings.queue, addresses.request_code]
claim never uses jobs.Queue.remove_for except [addresses.confirm_address]
claim never uses jobs.Queue.cancel
claim never uses state.State.set_address except [addresses.confirm_address, addresses.remove]
claim never uses email_codes.request except [addresses.request_code]
claim never uses members.allowed_by_app except [admins.remove]
claim never uses members.set_role
claim never uses members.add_admin_from_env
claim never uses members.add_admin_from_env_with except [admins.add_from_settings]
claim never uses network except [http.serve, Mailer.send]
claim never uses Mailer.send except [warnings.send, addresses.send_code]

fn add_routes(edit router: http.Router<Text>, mailer: Mailer) {
  from mailer

  accounts.add_routes(edit router)
  addresses.add_routes(edit router, mailer)
  admins.add_routes(edit router)
  default_plan.add_routes(edit router)
  plans.add_routes(edit router)
  reports.add_routes(edit router)
  servers.add_routes(edit router)
  users.add_routes(edit router)
  warnings.add_sender(edit router, mailer)
  router.health("/healthz", () => true)
}

fn sign_in(request: http.SignInRequest) -> auth.SignIn<Text> {
  members.identify_caller(request, database.members())
}

fn main() {
  system.private_file_modes()  // so that this machine's other users can't read what it saves
  host = settings.host("HOST") else "127.0.0.1"
  port = settings.port("PORT") else 8080
  http_config = http.Config {
    max_body: 65_536,
    staff_role: admin_role,
    logged_params: ["user", "server", "id", "admin", "plan"],
  }

  // Check the settings first, since opening the data may upgrade it, and that can't be undone.
  http_config.validate(host)
  _ = mailer.from_settings()
  with saved_state.Store = database.open() {
    admins.add_from_settings()
    cores.each(config.core_count(port), _ => {
      own_mailer = mailer.from_settings()  // Each core needs its own.
      http.serve(
        host,
        port,
        http_config,
        sign_in,
        http.coded_errors,
        router => add_routes(edit router, own_mailer),
        store: database.upkeep(),
      )
    })
  }
}
