// A service that counts citations between families of patent filings. NOTES.md has the rules that
// must always hold, and README.md says what checks each of them.

import cores
import semaphore
import settings
import system
import server/auth
import server/config
import server/http
import server/saved_state
import ./office
import ./office_routes
import ./public_routes
import ./state { database, rejudge_stored_citations }
import ./turns { Turns }

// The store drops a long change if another is waiting for it. So a route waits for its turn before
// it goes to the store, and nothing else changes the data once the server has started.
claim before saved_state.Database.write(_, _, _, _) inside semaphore.with_permit { true }
claim never uses saved_state.Database.change except [rejudge_stored_citations]

fn add_routes(edit router: http.Router<Text>) {
  office_routes.add_routes(edit router)
  public_routes.add_routes(edit router)
  router.health("/healthz", () => true)
}

fn main() {
  system.private_file_modes()  // so that this machine's other users can't read what it saves
  host = settings.host("HOST") else "127.0.0.1"
  port = settings.port("PORT") else 8080
  tokens = office.read_tokens()
  http_config = http.Config { max_body: 65_536 }

  // Check the settings first, since opening the data may upgrade it, and that can't be undone.
  http_config.validate(host)

  // A merge is one change, however many citations it moves.
  with saved_state.Store = database.open(saved_state.Options { max_change_bytes: system.no_limit }),
      Turns = turns.new() {
    rejudge_stored_citations()
    cores.each(config.core_count(port), _ => {
      http.serve(
        host,
        port,
        http_config,
        request => auth.by_token(request.bearer(), tokens),
        http.coded_errors,
        add_routes,
        store: database.upkeep(),
      )
    })
  }
}
