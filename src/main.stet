// A tower block's waiting list for garages and storage rooms. Any number of copies can share the
// database. database.stet has the tables, and access.stet says who may reach which rows.

import cores
import keys
import settings
import system
import zone
import server/config
import server/db { Db }
import server/http
import ./access { Role }
import ./allocation
import ./answers
import ./applications
import ./circumstances
import ./database
import ./deadlines
import ./erasure
import ./households
import ./lists
import ./offers
import ./passed_over
import ./regrouping
import ./spaces
import ./waits

// No change moves a resident, adds one to a wait, or ends or passes on a wait, until it has saved
// the lapses that are due. Otherwise a lapse could fall on someone who wasn't there for it.
claim before regrouping.end_stays(_, _, _, _) inside db.change {
  deadlines.lapse_overdue returned _
}

claim before waits.share_within(_, _, _) inside db.change { deadlines.lapse_overdue returned _ }

claim before waits.pass_on(_, _, _, _) inside db.change { deadlines.lapse_overdue returned _ }
claim before waits.close(_, _, _, _, _) inside db.change { deadlines.lapse_overdue returned _ }

fn add_routes(edit router: http.Router<Text>) {
  households.add_routes(edit router)
  circumstances.add_routes(edit router)
  applications.add_routes(edit router)
  lists.add_routes(edit router)
  spaces.add_routes(edit router)
  offers.add_routes(edit router)
  answers.add_routes(edit router)
  regrouping.add_routes(edit router)
  erasure.add_routes(edit router)
  passed_over.add_routes(edit router)
  router.background(allocation.run)
  router.background(allocation.run_backlog)
  router.health("/healthz", () => true)
}

// HOSTS lists the names that the server answers to, DATABASE_URL names the database, and TZ is
// the block's time zone.
pub fn main() {
  system.private_file_modes()  // so that this machine's other users can't read what it saves
  host = settings.host("HOST") else "127.0.0.1"
  port = settings.port("PORT") else 8080
  secretary_token =
    Keys.get("SECRETARY_TOKEN") else fail config.invalid("SECRETARY_TOKEN", "it isn't set")
  if not keys.has_min_size(secretary_token, 16) {
    fail config.invalid("SECRETARY_TOKEN", "it's under 16 bytes, so it could be guessed")
  }

  block_zone = zone.local(system.time_zone())
  http_config = http.Config { max_body: 65_536, staff_role: Int(Role.secretary) }

  // Check the settings first, since a migration can't be undone.
  http_config.validate(host)

  // Transactions behave as if they ran one at a time, across all copies of the server. So what a
  // handler has checked is still true when it commits.
  var opened = db.open_from_settings(db.all_serializable())
  opened.migrate<database.Migrations>()
  with Db = opened, settings.Given = settings.give(block_zone) {
    db.transaction(tx => deadlines.date_earlier_offers(edit tx))
  }

  // Up to four cores serve requests. They share what's created above, and the database's
  // connections. Each has its own copy of anything that's created inside this call
  // (`stet doc SERVICE.cores`).
  cores.each(config.core_count(port), _ => {
    with Db = opened, settings.Given = settings.give(block_zone) {
      http.serve(
        host,
        port,
        http_config,
        request => access.sign_in(request, secretary_token),
        http.json_errors,
        add_routes,
      )
    }
  })
}
