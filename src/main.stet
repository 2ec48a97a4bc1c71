// An HTTP service that turns a translation job's deadline into daily word targets.

import cores
import settings
import system
import server/auth
import server/config
import server/http
import server/members
import server/private_rows
import server/saved_state
import ./access
import ./changes
import ./routes/accounts
import ./routes/jobs
import ./routes/passages
import ./routes/people
import ./routes/questions
import ./routes/reports
import ./state { database }

// With the claims on the first two functions, this shows that a job's rows are only read for its
// people. The rules read them too, but only to accept or refuse a change to that job.
claim never uses private_rows.read_as except [
  access.viewer_for,
  access.writer_for,
  state.State.rules,
]

// So that no route edits a job without first counting the client's silence.
claim never uses access.writer_for except [changes.begin]

fn add_routes(edit router: http.Router<Text>) {
  accounts.add_routes(edit router)
  jobs.add_routes(edit router)
  people.add_routes(edit router)
  passages.add_routes(edit router)
  questions.add_routes(edit router)
  reports.add_routes(edit router)
  router.health("/healthz", () => true)
}

fn sign_in(request: http.SignInRequest) -> auth.SignIn<Text> {
  members.identify_caller(request, database.members())
}

// HOSTS lists the names that the server answers to, and DATA is the folder for its data.
fn main() {
  system.private_file_modes()  // so that this machine's other users can't read what it saves
  host = settings.host("HOST") else "127.0.0.1"
  port = settings.port("PORT") else 8080

  http_config = http.Config { max_body: 65_536, logged_params: ["job", "id"] }

  // Check the settings first, since opening the data may upgrade it, and that can't be undone.
  http_config.validate(host)
  with saved_state.Store = database.open() {
    // Up to four cores serve requests. They share what's provided above, and each has its own
    // copy of anything that's created inside this call.
    cores.each(config.core_count(port), _ => {
      http.serve(
        host,
        port,
        http_config,
        sign_in,
        http.coded_errors,
        add_routes,
        store: database.upkeep(),
      )
    })
  }
}
