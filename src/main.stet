// Books artists' turns on the tiles of a shared picture. README.md and NOTES.md give the rules.

import cores
import settings
import system
import server/auth
import server/config
import server/http
import server/members
import server/private_rows
import server/saved_state
import server/saved_state_disk
import ./access
import ./accounts
import ./artists
import ./artwork
import ./board
import ./overview
import ./planner
import ./quilts
import ./requests
import ./state { database }
import ./timekeeper

// No route can get at stored pixels in any other way.
claim never uses private_rows.read_as except [access.strips_around, access.whole_tile]
claim never uses private_rows.Private.read_for_index

// These three are proved to leave no new hole, and nothing else books a turn.
claim never uses board.Board.book except [planner.book_all, planner.book_exactly, planner.pass_on]

fn add_routes(edit router: http.Router<Text>) {
  accounts.add_routes(edit router)
  quilts.add_routes(edit router)

  // Shifting most of 1,000 turns can take over two seconds. Any change to a schedule may do that,
  // and so may a canvas or a forecast, which catch up with the clock. The rest of these routes
  // shift nothing, and just share the limit.
  router.with(http.Options { cpu: 10s }, group => {
    artists.add_routes(edit group)
    requests.add_routes(edit group)
    artwork.add_routes(edit group)
    overview.add_routes(edit group)
  })

  timekeeper.add_job(edit router)
  router.health("/healthz", () => true)
}

fn sign_in(request: http.SignInRequest) -> auth.SignIn<Text> {
  members.identify_caller(request, database.members())
}

// HOSTS lists the names that the server answers to, DATA is the folder for its data, and CURATORS
// lists the accounts that may create quilts.
fn main() {
  system.private_file_modes()  // so that this machine's other users can't read what it saves
  host = settings.host("HOST") else "127.0.0.1"
  port = settings.port("PORT") else 8080

  http_config = http.Config { max_body: 65_536, logged_params: ["quilt_id", "id"] }

  // Check the settings first, since opening the data may upgrade it, and that can't be undone.
  http_config.validate(host)
  curators = access.Curators.from_settings()
  with settings.Given = settings.give(curators),
      saved_state.Store = saved_state_disk.open(database) {
    cores.each(config.core_count(port), _ => {
      http.serve(
        host,
        port,
        http_config,
        sign_in,
        http.coded_errors,
        add_routes,
        store: database.upkeep(),
      )
    })
  }
}
