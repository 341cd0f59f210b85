import calls { Edit, Seen }
import server/access_test { Customer }
import server/scenarios { TestClient, anonymous }
import server/two_worlds
import ./account { joined, signed_in }
import ./main { play }
import ./people { invited }
import ./groups
import ./rounds
import ./options
import ./ballots
import ./draws

// This fails if a user can see or change what's another's, or use what's only for staff. It finds
// each export by itself. If the app is meant to share something, list that here.
test "each route keeps users apart" with scenarios {
  set_time_limit(5m)
  access_test.run(play, set_up_users, [
    :shared("/_calls/account/join"),
    :shared("/_calls/reset/*"),

    // An invitation works for whoever holds it. invitations.tests tries wrong and replaced codes.
    :shared_input("/_calls/invitations/preview /_calls/invitations/accept", "group_id"),
    :shared_input("/_calls/invitations/preview /_calls/invitations/accept", "code"),
  ])
}

// The test above lets a `:shared` route send anything. This one plays a scene twice, changing only
// a secret, and fails if any route then sends an outsider something different. Copy it for each
// thing that your app hides, such as a private title or a bid.
test "only staff can tell what a member's email address is" with scenarios {
  set_time_limit(5m)
  two_worlds.run(play, worlds => {
    (admin, (bo, _)) = (signed_in("admin"), invited("bo"))
    _ = worlds.secretly_either(
      owner: admin,
      outsiders: [bo, anonymous()],
      () => admin.post_call(Server.people.invite("Ann", "ann@example.com", :member)),
      () => admin.post_call(Server.people.invite("Ann", "amy@example.com", :member)),
    )
  })
}

// List what a lower role may use after `except`, so that a route that's added later is refused too.
const only_for_admins = """
  /_calls/people/* except /_calls/people/list /_calls/people/invite /_calls/people/withdraw
  /_calls/people/set_disabled
  """

// This is called for each of two users, on one server. If the test can't make an export work, it
// prints a line to add here, and a release waits for that.
fn set_up_users(name: Str) -> Customer {
  (user, signed_out, admin) = (joined(name), joined("old-{name}"), signed_in("admin"))
  expect signed_out.post("/_calls/sign_out", "").status() == 204
  ((clerk, _), (leaver, leaver_id)) =
    (invited("clerk-{name}", :staff), invited("left-{name}", :staff))
  run_a_group(user, name)
  Customer {
    people: [user],
    staff: [copy admin, copy clerk],  // They may see every user's data.
    staff_only: ["/_calls/people/*"],
    refused: [(signed_out, "/_calls/account/my_name"), (clerk, only_for_admins)],
    leavers: [(leaver, admin.new_call(Server.people.set_disabled(leaver_id, true)))],
  }
}

// Makes the calls that the test can't work out by itself, and leaves records for it to try.
fn run_a_group(host: TestClient, name: Str) {
  id = host.send(Server.groups.start("{name}'s group"))
  round_id = open_and_vote(host, name, id)
  host.send(Server.draws.draw(id, Seen.of(draws.HatCount { round_id, ballots: 1 })))
  _ = open_and_vote(host, name, id)
}

// Returns the round's id.
fn open_and_vote(host: TestClient, name: Str, id: Str) -> Text {
  host.send(Server.rounds.open(id, "What next?"))
  round_id = host.send(Server.rounds.current(id))?.id else panic("no round is open")
  _ = host.send(Server.rounds.reword(id, round_id, Edit.of("What next?", "{name}'s question")))
  host.send(Server.options.suggest(id, round_id, "{name}'s option"))
  host.send(Server.ballots.cast(id, round_id, "{name}'s option"))
  round_id
}
