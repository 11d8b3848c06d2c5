// A service that divides a depot's vaccine among clinics. Any number of copies can share the
// database. database.stet has the tables, and access.stet says who may do what.
//
// An allocation is decided in proposal.stet, from what books.stet reads. need.stet estimates each
// clinic's need, sharing.stet divides the stock, and allocations.stet saves the result.
//
// What enforces each rule in NOTES.md:
// 1. The depot's stock: the claims on sharing.divide and stock.after_change, a constraint, and the
//    database's rule stock_adds_up.
// 2. Cold space: the claims on sharing.divide, and the database's rule
//    delivery_fits_with_open_vials.
// 3. Fewest days first: the claims on sharing.raise, sharing.divide and proposal.decide.
//    model.tests checks the statements that feed them.
// 4. Supplies: the claims on sharing.divide and Vial.relies_on, and the database's rules
//    delivery_has_supplies and cancel_leaves_supplies, with the two on an open vial's syringes.
// 5. Books in doubt: the claims on proposal.decide, for what's sent, and explanation.is_need_met.
//    model.tests checks each share's counts and words.
// 6. Whole vials: the claims on need.estimate, need.spill_rate, OpenVial.forecast and
//    open_vials.left_open, and NewReport.checked_doses_kept.
// 7. Turnout: the claim on need.turnout_percent, and the proofs at the end of need.stet.
// 8. The books: serializable transactions, stock.change, and the database's rules stock_adds_up,
//    delivery_ends_once and delivery_matches_receipt.
// 9. Receipts: the claims on Receipt.arrived.
// 10. Warnings: the claims in warnings.stet. model.tests checks the statements that feed them.
// 11. `ran_out`: only reports.save_report writes it, and model.tests checks it after each request.
// 12. Kept doses: the claims on Carryover.follow and open_vials.left_open, and on
//     Around.open_vial_with, which calls them for each change to a report. model.tests checks the
//     statements that feed them, and redating.redate_open_vials.
// 13. Changing a vaccine: access.all_vaccines, the columns that access.Vaccines fixes, the
//     database's rule stock_adds_up, and vaccines.tests.
// 14. Mixed vaccines: Vial's `where`, and the constraint mixed_is_not_kept.
// 15. Access: a statement can only name a table through access.stet, and main.tests tries each
//     route. access.accounts_to_change keeps a token that has ended from making another.

import cores
import keys
import settings
import system
import server/config
import server/db { Db }
import server/http
import ./access { Role }
import ./accounts
import ./allocations
import ./cancellations
import ./clinics
import ./database
import ./delivery_lists
import ./plans
import ./receipts
import ./reports
import ./stock
import ./vaccines

fn add_routes(edit router: http.Router<access.Login>) {
  clinics.add_routes(edit router)
  accounts.add_routes(edit router)
  vaccines.add_routes(edit router)
  stock.add_routes(edit router)
  plans.add_routes(edit router)
  reports.add_routes(edit router)
  allocations.add_routes(edit router)
  delivery_lists.add_routes(edit router)
  receipts.add_routes(edit router)
  cancellations.add_routes(edit router)
  router.health("/healthz", () => true)
}

// HOSTS lists the names that the server answers to, and DATABASE_URL names the database.
fn main() {
  system.private_file_modes()  // so that this machine's other users can't read what it saves
  host = settings.host("HOST") else "127.0.0.1"
  port = settings.port("PORT") else 8080
  admin_token = Keys.get("ADMIN_TOKEN") else fail config.invalid("ADMIN_TOKEN", "it isn't set")
  if not keys.has_min_size(admin_token, 16) {
    fail config.invalid("ADMIN_TOKEN", "it's under 16 bytes, so it could be guessed")
  }

  http_config = http.Config { max_body: 65_536, staff_role: Int(Role.manager) }

  // Check the settings first, since a migration can't be undone.
  http_config.validate(host)

  // Transactions behave as if they ran one at a time, across all copies of the server. So the stock
  // and the cold space that a handler has read are still there when it commits.
  var opened = db.open_from_settings(db.all_serializable())
  opened.idle_transaction_timeout = allocations.max_work  // It's idle while shares are worked out.

  // An allocation that keeps losing to clinics' writes has them wait, for as long as it takes.
  opened.max_write_pause = allocations.max_work
  opened.migrate<database.Migrations>()

  cores.each(config.core_count(port), _ => {
    with Db = opened {
      http.serve(
        host,
        port,
        http_config,
        request => access.sign_in(request, admin_token),
        http.json_errors,
        add_routes,
      )
    }
  })
}
