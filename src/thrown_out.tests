import calls { Edit }
import tasks
import test_tabs { BrowserTab, css }
import server/scenarios { becomes_true, kill, start, wait }
import ./account { joined, signed_in }
import ./ballots
import ./history
import ./invitations
import ./main { play }
import ./memberships
import ./rounds
import ./scenes {
  Club, calling_off, club_with_two_hosts, current_round, drawing, figures, invitation_code, leaving,
  new_club, next_day, own_id, round_of_games, split_vote, vote,
}

// Opens "Which game?", in which Ann and Bo vote for Catan and Cy for Azul, and returns its id.
fn which_game(club: Club) -> Text {
  round_id = round_of_games(club)
  reword(club, "Which game?")
  vote(club, club.ann, "Catan")
  vote(club, club.bo, "Catan")
  vote(club, club.cy, "Azul")
  round_id
}

fn reword(club: Club, question: round.Question) {
  open = current_round(club)
  _ = club.ann.send(Server.rounds.reword(club.id, open.id, Edit.of(open.question, question)))
}

// Opens the section "Thrown out", and returns its rows in order.
fn entries(tab: BrowserTab) -> List<Text> {
  tab.click(css("[role=tab]", text: "Thrown out"))
  cells = tab.texts(css("tbody td, tbody th"))
  List.filled_by(cells.size / 6, row => cells[6 * row..6 * row + 6].join(" | "))
}

test "a removed voter's ballot is shown at once, and stays the same after a rewording and a draw"
    with scenarios, test_tabs {
  play(() => {
    club = new_club()
    round_id = which_game(club)
    bo = club.bo.open_tab("/groups/{club.id}/history")
    ann = club.ann.open_tab("/groups/{club.id}/members")
    ann.click("Manage Cy")
    ann.click("Remove from the group")
    expect ann.has_text(css("dialog"), "The history will show any ballot thrown out.")
    ann.click("Remove")
    expect becomes_true(1s, () => bo.is_visible("By member"))
    wait(1s)
    expected: List<Text> = ["Cy | Azul | Which game? | Voter removed | Ann | Mar 1, 2027"]
    expect entries(bo) == expected

    reword(club, "Which one?")
    club.ann.send(drawing(club.id, round_id, 2))
    bo.reload()
    expect entries(bo) == expected
    bo.click("By member")
    expect figures(bo) == [
      "Ann | 1 | 1 | 1.0 | 0.0 | 0",
      "Bo (you) | 1 | 1 | 1.0 | 0.0 | 0",
      "Cy (left) | 0 | 0 | 0.0 | 0.0 | 1",
    ]
    expect bo.texts(css("select option")) == ["Ann", "Bo (you)"]  // Cy has no rounds to chart.

    bo.click("By option")
    expect figures(bo)
      == ["Azul | 1 | 0 | 0.0 | 0.0", "Catan | 1 | 1 | 1.0 | 0.0", "Risk | 1 | 0 | 0.0 | 0.0"]
  })
}

test "calling off a round throws out every ballot, the host's too, and a restart keeps them"
    with scenarios, test_tabs {
  is_restarted = each(false, true)
  play(() => {
    club = new_club()
    _ = which_game(club)
    ann = club.ann.open_tab("/groups/{club.id}")
    ann.click("Manage this round")
    ann.click("Call off the round")
    expect ann.has_text(css("dialog"), "The history will show any ballot thrown out.")
    ann.click("Call it off")
    if is_restarted {
      kill()
      start([])
    }

    tab = club.bo.open_tab("/groups/{club.id}/history")
    expect figures(tab)
      == ["Ann", "Bo (you)", "Cy"].map(name => Text("{name} | 0 | 0 | 0.0 | 0.0 | 1"))
    expect not tab.is_visible("Round by round")
    expect entries(tab) == [
      "Cy | Azul | Which game? | Round called off | Ann | Mar 1, 2027",
      "Bo | Catan | Which game? | Round called off | Ann | Mar 1, 2027",
      "Ann | Catan | Which game? | Round called off | Ann | Mar 1, 2027",
    ]
    for section in ["Past rounds", "By option"] {
      tab.click(section)
      expect tab.count(css("tbody tr")) == 0 and tab.is_visible("Nothing has been drawn yet.")
    }
  })
}

test "moving a ballot, taking it back or leaving throws out nothing" with scenarios, test_tabs {
  play(() => {
    club = new_club()
    round_id = round_of_games(club)
    vote(club, club.bo, "Catan")
    vote(club, club.bo, "Azul")
    club.bo.send(Server.ballots.take_back(club.id, round_id))
    vote(club, club.cy, "Azul")
    club.cy.send(leaving(club.id))
    club.ann.send(Server.memberships.remove(club.id, own_id(club.bo, club.id)))
    club.ann.send(calling_off(club.id, round_id, 0))
    tab = club.ann.open_tab("/groups/{club.id}/history")
    expect tab.is_visible("Nothing has been drawn or thrown out yet.")
  })
}

test "someone who comes back has only their first ballot thrown out of a round"
    with scenarios, test_tabs {
  play(() => {
    club = new_club()
    first = round_of_games(club)
    vote(club, club.cy, "Azul")
    club.ann.send(Server.memberships.remove(club.id, own_id(club.cy, club.id)))
    club.cy.send(Server.invitations.accept(club.id, invitation_code(club.ann, club.id)))
    vote(club, club.cy, "Catan")
    vote(club, club.bo, "Catan")
    club.ann.send(calling_off(club.id, first, 2))

    next_day()
    second = round_of_games(club)
    vote(club, club.cy, "Risk")
    club.ann.send(calling_off(club.id, second, 1))
    tab = club.bo.open_tab("/groups/{club.id}/history")
    expect figures(tab) == ["Bo (you) | 0 | 0 | 0.0 | 0.0 | 1", "Cy | 0 | 0 | 0.0 | 0.0 | 2"]
    expect entries(tab) == [
      "Cy | Risk | What shall we play? | Round called off | Ann | Mar 2, 2027",
      "Bo | Catan | What shall we play? | Round called off | Ann | Mar 1, 2027",
      "Cy | Azul | What shall we play? | Voter removed | Ann | Mar 1, 2027",
    ]
  })
}

test "a host who removes themselves has only left, but one who's removed loses a ballot"
    with scenarios {
  is_by_himself = each(true, false)
  play(() => {
    club = club_with_two_hosts()
    _ = split_vote(club)
    host = if is_by_himself { club.bo } else { club.ann }
    host.send(Server.memberships.remove(club.id, own_id(club.bo, club.id)))
    expect club.cy.send(Server.history.thrown_out(club.id)).is_empty() == is_by_himself
  })
}

test "an outsider, an admin or a former member is answered as if there were no such group"
    with scenarios {
  play(() => {
    club = new_club()
    club.ann.send(calling_off(club.id, split_vote(club), 3))
    club.cy.send(leaving(club.id))
    expect club.bo.send(Server.history.thrown_out(club.id)).size == 3
    for outsider in [joined("Mal"), signed_in("admin"), copy club.cy] {
      real = outsider.post_call(Server.history.thrown_out(club.id))
      unreal = outsider.post_call(Server.history.thrown_out("no-such-group"))
      expect real.status() == 404 and unreal.status() == 404 and real.body == unreal.body
    }
  })
}

test "a vote that races its voter's removal is either refused or recorded" with scenarios {
  play(() => {
    club = new_club()
    voting = Server.ballots.cast(club.id, round_of_games(club), "Azul")
    removal = Server.memberships.remove(club.id, own_id(club.cy, club.id))
    replies = simulate(only: [], () => tasks.map_index(2, i => {
      if i == 0 { club.cy.post_call(voting) } else { club.ann.post_call(removal) }
    }))

    expect replies[1].status() == 200
    listed = club.bo.send(Server.history.thrown_out(club.id))
    expect (replies[0].status(), listed.size) is (200, 1) | (404, 0)
  })
}

test "if one host draws as another calls off, the ballots are drawn or thrown out, and not both"
    with scenarios {
  play(() => {
    club = club_with_two_hosts()
    round_id = split_vote(club)
    (draw, call_off) = (drawing(club.id, round_id, 3), calling_off(club.id, round_id, 3))
    _ = simulate(only: [], () => tasks.map_index(2, i => {
      if i == 0 { club.ann.post_call(draw) } else { club.bo.post_call(call_off) }
    }))

    results = club.cy.send(Server.history.rounds(club.id))
    listed = club.cy.send(Server.history.thrown_out(club.id))
    expect (results.size, listed.size) is (1, 0) | (0, 3)
  })
}
