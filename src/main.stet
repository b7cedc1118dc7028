// A service where a family edits one party's seating chart together. NOTES.md lists the rules that
// must always hold, and README.md says how each is checked.

import cores
import settings
import system
import server/auth
import server/config
import server/http
import server/members
import server/private_rows
import server/saved_state
import ./access
import ./account_routes
import ./chart
import ./chart_routes
import ./helper_routes
import ./move_routes
import ./party_routes
import ./privacy
import ./state { database }
import ./suggestion
import ./wish_routes

// A party's private rows can only be read for one of its helpers, through access.stet.
claim never uses private_rows.read_as except [access.viewer_for, access.writer_for]

// Wishes are looked at only by the five replies that privacy.stet has a proof for.
claim never uses state.State.wishes_at except [
  wish_routes.list_reply,
  chart_routes.chart_reply,
  move_routes.repairs_reply,
  move_routes.plan_reply,
]

claim never uses state.State.find_wish except [wish_routes.remove_reply]
claim never uses move_routes.repairs_reply except [move_routes.suggest_repairs]
claim never uses move_routes.plan_reply except [move_routes.suggest_plan]

// Moves are made only by a merge, by a host's verdict, or on a copy to try a repair or a plan.
claim never uses chart.Chart.make_moves except [
  move_routes.save_merge,
  move_routes.settle,
  suggestion.try_out,
]

// A guest's reply changes only by the route for it.
claim never uses chart.Chart.set_card except [chart_routes.change_card]

fn add_routes(edit router: http.Router<Text>) {
  account_routes.add_routes(edit router)
  party_routes.add_routes(edit router)
  helper_routes.add_routes(edit router)
  chart_routes.add_routes(edit router)
  move_routes.add_routes(edit router)
  wish_routes.add_routes(edit router)
  router.health("/healthz", () => true)
}

fn sign_in(request: http.SignInRequest) -> auth.SignIn<Text> {
  members.identify_caller(request, database.members())
}

// HOSTS lists the names that the server answers to, and DATA is the folder for its data.
fn main() {
  system.private_file_modes()  // so that this machine's other users can't read what it saves
  host = settings.host("HOST") else "127.0.0.1"
  port = settings.port("PORT") else 8080

  http_config = http.Config { max_body: 65_536, logged_params: ["party", "id"] }

  // Check the settings first, since opening the data may upgrade it, and that can't be undone.
  http_config.validate(host)
  with saved_state.Store = database.open() {
    // Up to four cores serve requests. They share what's provided above, and each has its own
    // copy of anything that's created inside this call.
    cores.each(config.core_count(port), _ => {
      http.serve(
        host,
        port,
        http_config,
        sign_in,
        http.coded_errors,
        add_routes,
        store: database.upkeep(),
      )
    })
  }
}
