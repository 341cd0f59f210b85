import calls { Edit }
import tasks
import test_tabs { css }
import server/scenarios { becomes_true, wait }
import ./account { signed_in }
import ./ballots
import ./draws
import ./groups
import ./main { play }
import ./people
import ./rounds
import ./scenes {
  Club, club_with_two_hosts, current_round, drawing, invitation_code, leaving, new_club, own_id,
  round_of_games, split_vote, vote,
}

test "the only host has to hand over before leaving, and their ballot leaves too"
    with scenarios, test_tabs {
  play(() => {
    club = new_club()
    _ = split_vote(club)
    tab = club.ann.open_tab("/groups/{club.id}/members")
    tab.click("Leave the group")
    tab.click("Leave")
    expect tab.has_text(css("body"), "Make someone else a host first.")
    expect current_round(club).ballot_count == 3

    tab.click("Manage Bo")
    tab.click("Make a host")
    tab.click("Leave the group")
    tab.click("Leave")
    expect tab.address() == "/" and not tab.is_visible("Friday Games")
    expect club.bo.send(Server.rounds.current(club.id))?.ballot_count == 2
  })
}

test "someone who is removed loses their ballot, their view and their link"
    with scenarios, test_tabs {
  play(() => {
    club = new_club()
    (round_id, old_code) = (split_vote(club), invitation_code(club.ann, club.id))
    (ann, bo) =
      (club.ann.open_tab("/groups/{club.id}/members"), club.bo.open_tab("/groups/{club.id}"))
    ann.click("Manage Bo")
    ann.click("Remove from the group")
    ann.click("Remove")
    expect becomes_true(2s, () => bo.has_text(css("body"), "You aren't in this group."))
    expect not bo.is_visible("Catan")
    expect current_round(club).options.map(option => Int(option.voters.size)) == [2, 0, 0]
    expect club.bo.send(Server.ballots.cast(club.id, round_id, "Azul")) fails e
      and e.kind is :not_found
    expect club.bo.send(Server.invitations.preview(club.id, old_code)) fails e
      and e.kind is :not_found
    expect club.bo.send(Server.invitations.accept(club.id, old_code)) fails e
      and e.kind is :not_found
  })
}

test "of two hosts who leave at once, one has to stay" with scenarios {
  play(() => {
    club = club_with_two_hosts()
    hosts = [copy club.ann, copy club.bo]
    _ = simulate(only: [], () => tasks.map_index(2, i => hosts[i].post_call(leaving(club.id))))
    expect club.cy.send(Server.memberships.list(club.id)).count(member => member.is_host) == 1
  })
}

test "a group that everyone has left can't be joined" with scenarios {
  play(() => {
    Club { id, ann, bo, cy } = new_club()
    code = invitation_code(ann, id)
    for member in [copy cy, copy bo] { member.send(leaving(id)) }
    ann.send(leaving(id, closes_group: true))
    expect bo.send(Server.invitations.accept(id, code)) fails e and e.kind is :not_found
  })
}

test "a member can't give a role, remove someone or rename the group" with scenarios, test_tabs {
  play(() => {
    Club { id, bo, cy, .. } = new_club()
    tab = bo.open_tab("/groups/{id}/members")
    expect not tab.is_visible("Manage Cy") and not tab.is_visible("Rename")
    expect bo.send(Server.memberships.set_role(id, own_id(bo, id), :host)) fails e
      and e.message == "Only a host can choose the hosts."
    expect bo.send(Server.memberships.remove(id, own_id(cy, id))) fails e
      and e.message == "Only a host can remove someone."
    expect bo.send(Server.groups.rename(id, Edit.of("Friday Games", "Bo's Club"))) fails e
      and e.message == "Only a host can rename the group."
  })
}

test "someone who becomes the last member while they're confirming is warned before the group closes"
    with scenarios, test_tabs {
  play(() => {
    club = club_with_two_hosts()
    club.cy.send(leaving(club.id))
    tab = club.ann.open_tab("/groups/{club.id}/members")
    tab.click("Leave the group")
    expect tab.has_text(css("dialog"), "Your past rounds stay in the group's history.")
    club.bo.send(leaving(club.id))
    wait(2s)
    tab.click("Leave")
    expect club.ann.send(Server.groups.mine()).size == 1

    wait(2s)
    tab.click("Leave the group")
    expect tab.has_text(css("dialog"), "nobody will be able to open it again")
    tab.click("Leave")
    expect club.ann.send(Server.groups.mine()).is_empty()
  })
}

test "the last member closes the group unwarned if they remove themselves" with scenarios {
  play(() => {
    Club { id, ann, bo, cy } = new_club()
    for member in [bo, cy] { member.send(leaving(id)) }
    ann.send(Server.memberships.remove(id, own_id(ann, id)))
    expect ann.send(Server.groups.mine()).is_empty()
  })
}

test "a host can't leave or step down while the only other host is disabled" with scenarios {
  play(() => {
    club = club_with_two_hosts()
    signed_in("admin").send(Server.people.set_disabled(own_id(club.bo, club.id), true))
    stepping_down = Server.memberships.set_role(club.id, own_id(club.ann, club.id), :member)
    removing_herself = Server.memberships.remove(club.id, own_id(club.ann, club.id))
    for call in [leaving(club.id), stepping_down, removing_herself] {
      expect club.ann.send(call) fails e and e.message.ends_with("Make someone else a host first.")
    }
  })
}

test "a member may leave though the only host is disabled, but a host can't leave just a disabled one"
    with scenarios {
  play(() => {
    (club, admin) = (club_with_two_hosts(), signed_in("admin"))
    ann_id = own_id(club.ann, club.id)
    for id in [copy ann_id, own_id(club.bo, club.id)] {
      admin.send(Server.people.set_disabled(id, true))
    }

    club.cy.send(leaving(club.id))
    admin.send(Server.people.set_disabled(ann_id, false))
    expect signed_in("Ann").send(leaving(club.id)) fails e and e.message.contains("needs a host")
  })
}

test "of two working hosts who go at once, one has to stay, though there's a disabled third"
    with scenarios {
  play(() => {
    club = club_with_two_hosts()
    cy_id = own_id(club.cy, club.id)
    club.ann.send(Server.memberships.set_role(club.id, cy_id, :host))
    signed_in("admin").send(Server.people.set_disabled(cy_id, true))
    stepping_down = Server.memberships.set_role(club.id, own_id(club.bo, club.id), :member)
    _ = simulate(only: [], () => tasks.map_index(2, i => {
      if i == 0 { club.ann.post_call(leaving(club.id)) } else { club.bo.post_call(stepping_down) }
    }))

    everyone = club.bo.send(Server.memberships.list(club.id))
    expect everyone.count(member => member.is_host and member.id != cy_id) == 1
  })
}

test "a disabled host is marked, isn't someone to hand over to, and keeps a ballot that can win"
    with scenarios, test_tabs {
  play(() => {
    club = club_with_two_hosts()
    round_id = round_of_games(club)
    vote(club, club.bo, "Azul")
    signed_in("admin").send(Server.people.set_disabled(own_id(club.bo, club.id), true))
    cy = club.cy.open_tab("/groups/{club.id}/members")
    expect cy.texts(css(".member")) == ["Ann Host", "Bo Host Disabled", "Cy (you)"]

    ann = club.ann.open_tab("/groups/{club.id}/members")
    for clicks in [["Leave the group", "Leave"], ["Manage Ann", "Make an ordinary member"]] {
      for label in clicks { ann.click(label) }
      expect ann.has_text(css("body"), "Make someone else a host first.")
      ann.reload()
    }

    for label in ["Manage Cy", "Make a host", "Leave the group", "Leave"] { ann.click(label) }
    expect ann.address() == "/"
    club.cy.send(drawing(club.id, round_id, 1))
    expect club.cy.send(Server.draws.latest(club.id))?.winner == "Azul"
  })
}

test "an account that's enabled counts again, and even a group's only host can be disabled"
    with scenarios, test_tabs {
  play(() => {
    (club, admin) = (club_with_two_hosts(), signed_in("admin"))
    bo_id = own_id(club.bo, club.id)
    admin.send(Server.people.set_disabled(bo_id, true))
    cy = club.cy.open_tab("/groups/{club.id}/members")
    admin.send(Server.people.set_disabled(bo_id, false))
    expect becomes_true(3s, () => cy.texts(css(".member")) == ["Ann Host", "Bo Host", "Cy (you)"])

    club.ann.send(Server.memberships.set_role(club.id, own_id(club.ann, club.id), :member))
    admin.send(Server.people.set_disabled(bo_id, true))
    expect becomes_true(
      3s,
      () => cy.texts(css(".member")) == ["Ann", "Bo Host Disabled", "Cy (you)"],
    )
    expect admin.send(Server.memberships.disabled(club.id)) fails e and e.kind is :not_found
  })
}
