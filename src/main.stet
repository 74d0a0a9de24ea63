// An outlining service in which one branch can appear in several places. NOTES.md lists the rules
// that must always hold, and README.md says what checks each of them.

import cores
import settings
import system
import server/auth
import server/config
import server/http
import server/members
import server/private_rows
import server/saved_state
import ./access
import ./accounts
import ./batch_editing
import ./branches
import ./editing
import ./outlines
import ./recovery
import ./room
import ./saving
import ./state { database }
import ./structure { Structure }
import ./team
import ./trash

// An outline's text can only be read for someone on its team.
claim never uses private_rows.read_as except [access.enter]

// These searches use indexes that span all outlines. Each starts only from an item that was found
// in the caller's, so that how long a request takes can't tell them what's in another.
claim before Structure.appearances_of(_, item) { access.has_found(item) }
claim before Structure.is_within(_, item, _) { access.has_found(item) }
claim before Structure.branch(_, top) { access.has_found(top) }
claim before Structure.items_through_trash(_, top, _) { access.has_found(top) }

// Only the routes that apply an editor's changes may alter a text or put something in the trash.
// Each claims that it does so only as those changes ask.
claim never uses saved_state.Database.write except [
  saving.write,
  editing.submit,
  batch_editing.submit,
  recovery.apply,
]

// No route can use up the memory that reads and removals need.
claim never uses saved_state.Database.write except [room.write]
claim never uses saved_state.Database.change

fn add_routes(edit router: http.Router<Text>) {
  accounts.add_routes(edit router)
  outlines.add_routes(edit router)
  team.add_routes(edit router)
  branches.add_routes(edit router)
  editing.add_routes(edit router)
  batch_editing.add_routes(edit router)
  trash.add_routes(edit router)
  recovery.add_routes(edit router)
  router.health("/healthz", () => true)
}

fn sign_in(request: http.SignInRequest) -> auth.SignIn<Text> {
  members.identify_caller(request, database.members())
}

// One person may use 100,000 keys a day, for each day that they last.
const store_options = saved_state.Options {
  idempotency_key_ttl: 24h * 7,
  max_idempotency_keys_per_caller: 700_000,
}

// HOSTS lists the names that the server answers to, and DATA is the folder for its data.
pub fn main() {
  system.private_file_modes()  // so that this machine's other users can't read what it saves
  host = settings.host("HOST") else "127.0.0.1"
  port = settings.port("PORT") else 8080

  http_config = http.Config { max_body: 65_536, logged_params: ["outline"] }

  // Check the settings first, since opening the data may upgrade it, and that can't be undone.
  http_config.validate(host)
  with saved_state.Store = database.open(store_options) {
    // Up to four cores serve requests. They share what's provided above, and each has its own
    // copy of anything that's created inside this call.
    cores.each(config.core_count(port), _ => {
      http.serve(
        host,
        port,
        http_config,
        sign_in,
        http.coded_errors,
        add_routes,
        store: database.upkeep(),
      )
    })
  }
}
