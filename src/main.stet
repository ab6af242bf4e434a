// Photo Naming Schemes: a service that turns a shoot's file listings into safe rename plans.
// README.md describes the API, and NOTES.md lists the rules that must always hold.

import cores
import settings
import system
import server/auth
import server/config
import server/http
import server/members
import server/private_rows
import server/rate
import server/saved_state
import server/saved_state_disk
import ./access
import ./accounts
import ./listings
import ./planner
import ./plans
import ./refusals
import ./runs
import ./schemes
import ./shoots
import ./state { database }
import ./studios

// A studio's private rows can only be read for one of its people. That takes this claim and those
// in access.stet. It trusts sign-in, and doesn't follow what has already been read.
claim never uses private_rows.read_as except [access.viewer_for, access.writer_for]

// Every plan is counted toward a limit before it's made.
claim before planner.make(_, _, _, _, _) inside plans.create { rate.enforce returned _ }

// All of a listing's files are counted toward a limit before it's saved.
claim before state.State.save_listing(_, _, _, listing) inside listings.put, runs.record {
  any rate.enforce(_, _, counted) returned _ { listing.files.size <= counted }
}

fn add_routes(edit router: http.Router<Text>) {
  accounts.add_routes(edit router)
  studios.add_routes(edit router)
  schemes.add_routes(edit router)
  shoots.add_routes(edit router)
  listings.add_routes(edit router)
  plans.add_routes(edit router)
  runs.add_routes(edit router)
  router.health("/healthz", () => true)
}

fn sign_in(request: http.SignInRequest) -> auth.SignIn<Text> {
  members.identify_caller(request, database.members())
}

// HOSTS lists the names that the server answers to, and DATA is the folder for its data.
fn main() {
  system.private_file_modes()  // so that this machine's other users can't read what it saves
  host = settings.host("HOST") else "127.0.0.1"
  port = settings.port("PORT") else 8080

  http_config = http.Config { max_body: 65_536 }

  // Check the settings first, since opening the data may upgrade it, and that can't be undone.
  http_config.validate(host)
  with saved_state.Store = saved_state_disk.open(database) {
    cores.each(config.core_count(port), _ => {
      http.serve(
        host,
        port,
        http_config,
        sign_in,
        refusals.respond,
        add_routes,
        store: database.upkeep(),
      )
    })
  }
}
