// A data service that joins an old statistical series to its successor, and redirects the formulas
// and draft tables that read either. Any number of copies can share the database. NOTES.md lists
// the rules that must always hold, and README.md says what keeps each of them.

import cores
import keys
import settings
import system
import server/config
import server/db { Db, Tx }
import server/http
import ./access { Role }
import ./accounts
import ./database
import ./drafts
import ./errors
import ./flags
import ./formulas
import ./impact
import ./observations
import ./publications
import ./relinks
import ./revisions
import ./series
import ./splices
import ./upgrade
import ./values
import ./vintages

// A table is only saved by way of `publish`, which is proved to check its flags first.
claim never uses publications.save except [publications.publish]

// A write that raises suggestions, or changes what a formula or a draft reads, has to end with
// `suggestions.withdraw_behind_relinks`. These are the only ones, so a new one can't overlook that.
// A new draft is let off, since it has no flags.
claim never uses impact.raise except [splices.make_splice, relinks.flag_change]
claim never uses formulas.save_expression except [splices.make_splice, formulas.replace_formula]
claim never uses drafts.save_rows except [drafts.replace_draft, drafts.add_draft]

fn add_routes(edit router: http.Router<Text>) {
  accounts.add_routes(edit router)
  series.add_routes(edit router)
  observations.add_routes(edit router)
  revisions.add_routes(edit router)
  values.add_routes(edit router)
  vintages.add_routes(edit router)
  splices.add_routes(edit router)
  relinks.add_routes(edit router)
  formulas.add_routes(edit router)
  drafts.add_routes(edit router)
  publications.add_routes(edit router)
  flags.add_routes(edit router)
  router.health("/healthz", () => true)
}

// HOSTS lists the names that the server answers to, and DATABASE_URL names the database.
pub fn main() {
  system.private_file_modes()  // so that this machine's other users can't read what it saves
  host = settings.host("HOST") else "127.0.0.1"
  port = settings.port("PORT") else 8080
  admin_token = Keys.get("ADMIN_TOKEN") else fail config.invalid("ADMIN_TOKEN", "it isn't set")
  if not keys.has_min_size(admin_token, 16) {
    fail config.invalid("ADMIN_TOKEN", "it's under 16 bytes, so it could be guessed")
  }

  // Working out values can take a few seconds, and budget.stet keeps it to that.
  http_config = http.Config { max_body: 1 << 20, cpu: 10s, staff_role: Int(Role.admin) }

  // Check the settings first, since a migration can't be undone.
  http_config.validate(host)

  // Transactions behave as if they ran one at a time, across all copies of the server. So what a
  // handler has checked is still true when it commits.
  var opened = db.open_from_settings(db.all_serializable(), plain: db.plain_of<database.Migrations>)
  opened.migrate<database.Migrations>()
  with Db = opened { db.transaction(tx => upgrade.check_suggestions(edit tx)) }

  cores.each(config.core_count(port), _ => {
    with Db = opened {
      http.serve(
        host,
        port,
        http_config,
        request => access.sign_in(request, admin_token),
        errors.render,
        add_routes,
      )
    }
  })
}
