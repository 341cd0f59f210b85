import calls { Edit }
import zone
import server/access_test { Customer }
import server/scenarios { TestClient, anonymous, checkpoint }
import server/two_worlds
import ./account { joined, signed_in }
import ./ballots
import ./deadlines
import ./groups
import ./main { play }
import ./memberships
import ./options
import ./people { invited }
import ./rounds
import ./scenes {
  calling_off, drawing, every_week, friday, moving_to_first_sunday, new_club, new_member, own_id,
  postponing, round_of_games, skip_to, stopping, utc, wall_time,
}
import ./schedule { WallTime }

// This fails if a user can see or change what's another's, or use what's only for staff. It finds
// each export by itself. If the app is meant to share something, list that here.
test "each route keeps users apart" with scenarios {
  set_time_limit(5m)
  access_test.run(play, set_up_users, meant_to_be_shared())
}

// This leaves the site's staff to the test above, since they'd disable the host partway through.
test "each route keeps out other groups and former members, and keeps a host's work for hosts"
    with scenarios {
  set_time_limit(5m)
  var exceptions = meant_to_be_shared()
  exceptions.push(:untested("/_calls/people/*"))

  // The test also tries the codes of groups that the leaver wasn't removed from, which rightly
  // still work. memberships.tests checks that their own group's doesn't.
  exceptions.push(:outlives_removal("/_calls/invitations/preview"))
  access_test.run(play, set_up_group, exceptions)
}

fn meant_to_be_shared() -> List<access_test.Exception> {
  [
    :shared("/_calls/account/join"),
    :shared("/_calls/reset/*"),

    // An invitation works for whoever holds it. invitations.tests tries wrong and replaced codes.
    :shared_input("/_calls/invitations/preview /_calls/invitations/accept", "group_id"),
    :shared_input("/_calls/invitations/preview /_calls/invitations/accept", "code"),
  ]
}

// The tests above let a `:shared` route send anything. The next two play a scene twice, changing
// only a secret, and fail if any route then sends an outsider something different.
test "only staff can tell what a member's email address is" with scenarios {
  set_time_limit(5m)
  two_worlds.run(play, worlds => {
    (admin, (bo, _)) = (signed_in("admin"), invited("bo"))
    _ = worlds.secretly_either(
      owner: admin,
      outsiders: [copy bo, anonymous()],
      () => admin.post_call(Server.people.invite("Ann", "ann@example.com", :member)),
      () => admin.post_call(Server.people.invite("Ann", "amy@example.com", :member)),
    )
    for outsider in [bo, anonymous()] {
      _ = outsider.post_call(postponing("group", "round", friday()))
      _ = outsider.post_call(
        Server.deadlines.preview_schedule("group", "round", friday().schedule())
      )
      _ = outsider.post_call(moving_to_first_sunday("group", "round"))
      _ = outsider.post_call(stopping("group", "round"))
    }
  })
}

test "nobody outside a group can tell how a member voted, not even the site's admin"
    with scenarios {
  set_time_limit(5m)

  // Accepting an invitation is left out, since whoever does that is no longer outside.
  two_worlds.run(
    play,
    worlds => {
      club = new_club()
      round_id = round_of_games(club)
      outsiders = [joined("Mal"), signed_in("admin")]
      _ = worlds.secretly_either(
        owner: club.bo,
        outsiders: outsiders,
        () => club.bo.post_call(Server.ballots.cast(club.id, round_id, "Azul")),
        () => club.bo.post_call(Server.ballots.cast(club.id, round_id, "Risk")),
      )
      for outsider in outsiders {
        _ = outsider.post_call(postponing(club.id, round_id, friday()))
        _ = outsider.post_call(
          Server.deadlines.preview_schedule(club.id, round_id, friday().schedule())
        )
        _ = outsider.post_call(moving_to_first_sunday(club.id, round_id))
        _ = outsider.post_call(stopping(club.id, round_id))
      }

      club.ann.send(drawing(club.id, round_id, 1))
    },
    except: ["POST /_calls/invitations/accept"],
  )
}

// List what a lower role may use after `except`, so that a route that's added later is refused too.
const only_for_admins = """
  /_calls/people/* except /_calls/people/list /_calls/people/invite /_calls/people/withdraw
  /_calls/people/set_disabled
  """

const only_for_hosts = """
  /_calls/rounds/open /_calls/rounds/reword /_calls/rounds/call_off /_calls/draws/draw
  /_calls/groups/rename /_calls/invitations/replace_code /_calls/memberships/set_role
  /_calls/memberships/remove /_calls/deadlines/postpone /_calls/deadlines/stop_repeat
  /_calls/deadlines/preview_schedule /_calls/deadlines/change_schedule
  """

// This is called for each of two users, on one server. If the test can't make an export work, it
// prints a line to add here, and a release waits for that.
fn set_up_users(name: Str) -> Customer {
  (user, signed_out, admin) = (joined(name), joined("old-{name}"), signed_in("admin"))
  expect signed_out.post("/_calls/sign_out", "").status() == 204
  ((clerk, _), (leaver, leaver_id)) =
    (invited("clerk-{name}", :staff), invited("left-{name}", :staff))
  run_rounds(user, name, start_a_group(user, name))
  Customer {
    people: [user],
    staff: [copy admin, copy clerk],  // They may see every user's account.
    staff_only: ["/_calls/people/*"],
    refused: [(signed_out, "/_calls/account/my_name"), (clerk, only_for_admins)],
    leavers: [(leaver, admin.new_call(Server.people.set_disabled(leaver_id, true)))],
  }
}

fn set_up_group(name: Str) -> Customer {
  host = joined(name)
  id = start_a_group(host, name)
  (member, cohost) = (new_member(host, id, "pal-{name}"), new_member(host, id, "ex-{name}"))
  cohost_id = own_id(cohost, id)
  host.send(Server.memberships.set_role(id, cohost_id, :host))
  run_rounds(host, name, id)
  Customer {
    people: [copy host, copy member],
    refused: [(member, only_for_hosts)],
    leavers: [(cohost, host.new_call(Server.memberships.remove(id, cohost_id)))],
  }
}

// Returns the group's id.
fn start_a_group(host: TestClient, name: Str) -> Text {
  id = host.send(Server.groups.start("{name}'s group"))
  absent_id = own_id(new_member(host, id, "absent-{name}"), id)
  signed_in("admin").send(Server.people.set_disabled(absent_id, true))
  id
}

// Makes the calls that the test can't work out by itself, and leaves records for it to try. Some
// only work once, so this has to come last, for the test to try them as each of the others.
fn run_rounds(host: TestClient, name: Str, id: Str) {
  round_id = open_and_vote(host, name, id)
  host.send(drawing(id, round_id, 1))
  host.send(calling_off(id, open_and_vote(host, name, id), 1))
  soon = zone.format("%F %H:%M", Moment.epoch() + Duration.from_ms(checkpoint().at) + 2m)
  host.send(Server.rounds.open(id, "Anyone?", :every_option, wall_time(soon)))
  skip_to(soon)
  last_id = open_and_vote(host, name, id, deadline: friday())
  _ = host.send(Server.deadlines.preview_schedule(id, last_id, every_week("Sunday 12:00")))
  host.send(moving_to_first_sunday(id, last_id))
  host.send(postponing(id, last_id, wall_time("2027-03-20 18:00"), from: utc("2027-03-07 17:00")))
  host.send(stopping(id, last_id, deadline: "2027-03-20 18:00"))
}

// Returns the round's id.
fn open_and_vote(host: TestClient, name: Str, id: Str, deadline: WallTime? = none) -> Text {
  host.send(Server.rounds.open(id, "What next?", :no_options, deadline, deadline is not none))
  round_id = host.send(Server.rounds.current(id))?.id else panic("no round is open")
  _ = host.send(Server.rounds.reword(id, round_id, Edit.of("What next?", "{name}'s question")))
  host.send(Server.options.suggest(id, round_id, "{name}'s option"))
  host.send(Server.ballots.cast(id, round_id, "{name}'s option"))
  round_id
}
