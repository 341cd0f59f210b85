import tasks
import server/scenarios
import ./account { joined, signed_in }
import ./ballots { split_vote }
import ./draws { drawing }
import ./groups { new_club }
import ./history
import ./main { play }
import ./memberships { club_with_two_hosts, leaving, own_id }
import ./options { round_of_games }
import ./rounds { calling_off }

test "an outsider, an admin or a former member is answered as if there were no such group"
    with scenarios {
  play(() => {
    club = new_club()
    club.ann.send(calling_off(club.id, split_vote(club), 3))
    club.cy.send(leaving(club.id))
    expect club.bo.send(Server.history.thrown_out(club.id)).size == 3
    for outsider in [joined("Mal"), signed_in("admin"), copy club.cy] {
      real = outsider.post_call(Server.history.thrown_out(club.id))
      unreal = outsider.post_call(Server.history.thrown_out("no-such-group"))
      expect real.status() == 404 and unreal.status() == 404 and real.body == unreal.body
    }
  })
}

test "a vote that races its voter's removal is either refused or recorded" with scenarios {
  play(() => {
    club = new_club()
    voting = Server.ballots.cast(club.id, round_of_games(club), "Azul")
    removal = Server.memberships.remove(club.id, own_id(club.cy, club.id))
    replies = simulate(only: [], () => tasks.map_index(2, i => {
      if i == 0 { club.cy.post_call(voting) } else { club.ann.post_call(removal) }
    }))

    expect replies[1].status() == 200
    entries = club.bo.send(Server.history.thrown_out(club.id))
    expect (replies[0].status(), entries.size) is (200, 1) | (404, 0)
  })
}

test "if one host draws as another calls off, the ballots are drawn or thrown out, and not both"
    with scenarios {
  play(() => {
    club = club_with_two_hosts()
    round_id = split_vote(club)
    (draw, call_off) = (drawing(club, round_id, 3), calling_off(club.id, round_id, 3))
    _ = simulate(only: [], () => tasks.map_index(2, i => {
      if i == 0 { club.ann.post_call(draw) } else { club.bo.post_call(call_off) }
    }))

    results = club.cy.send(Server.history.rounds(club.id))
    entries = club.cy.send(Server.history.thrown_out(club.id))
    expect (results.size, entries.size) is (1, 0) | (0, 3)
  })
}
