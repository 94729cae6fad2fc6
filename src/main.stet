// A service that decides which earlier test reports still apply to a device's variants. Any number
// of copies can share the database. NOTES.md has the rules that must always hold.

import cores
import keys
import settings
import system
import server/config
import server/db { Db, Tx }
import server/http
import server/slots { Slots }
import ./access { Role }
import ./accounts
import ./approvals
import ./coverage
import ./database
import ./features
import ./queries
import ./reports
import ./requirements
import ./test_plans
import ./variants
import ./writes

fn add_routes(edit router: http.Router<Text>) {
  // A repeated write gets 409, since what it adds has a unique key. The exceptions are a
  // correction, which is recorded again, and a request about a token, which is carried out again.
  router.ignore_idempotency_keys()

  add_reads(edit router)
  features.add_writes(edit router)
  variants.add_writes(edit router)
  requirements.add_writes(edit router)
  reports.add_writes(edit router)
  approvals.add_writes(edit router)

  // A recheck reads no accounts, so ending a leaked token needn't wait for one.
  accounts.add_routes(edit router)
  router.health("/healthz", () => true)
}

fn add_reads(edit router: http.Router<Text>) {
  // A write that was added here wouldn't have the time to wait for a recheck.
  claim before http.Router.adds(_, route, _) { not route.writes }

  features.add_reads(edit router)
  variants.add_reads(edit router)
  requirements.add_reads(edit router)
  reports.add_reads(edit router)
  coverage.add_reads(edit router)
  approvals.add_reads(edit router)
  test_plans.add_reads(edit router)
}

// HOSTS lists the names that the server answers to, and DATABASE_URL names the database.
pub fn main() {
  system.private_file_modes()  // so that this machine's other users can't read what it saves
  host = settings.host("HOST") else "127.0.0.1"
  port = settings.port("PORT") else 8080
  admin_token = Keys.get("ADMIN_TOKEN") else fail config.invalid("ADMIN_TOKEN", "it isn't set")
  if not keys.has_min_size(admin_token, 16) {
    fail config.invalid("ADMIN_TOKEN", "it's under 16 bytes, so it could be guessed")
  }

  http_config = http.Config { max_body: 1 << 20, staff_role: Int(Role.admin) }

  // Check the settings first, since a migration can't be undone.
  http_config.validate(host)
  share = writes.Share.from_settings()

  // This level is only for accounts. Every other write is serializable, by `writes.add`.
  var opened = db.open_from_settings(db.all_read_committed())
  opened.max_write_pause = writes.max_time_alone
  opened.migrate<database.Migrations>()

  // Up to four cores serve requests. They share what's created above, and the database's
  // connections. Each has its own copy of anything that's created inside this call.
  with Slots = slots.SlotTable.new(), settings.Given = settings.give(share) {
    cores.each(config.core_count(port), _ => {
      with Db = opened {
        http.serve(
          host,
          port,
          http_config,
          request => access.sign_in(request, admin_token),
          http.json_errors,
          add_routes,
          order: queries.Checked {},
        )
      }
    })
  }
}
