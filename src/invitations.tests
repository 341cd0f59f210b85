import test_tabs { css, open_tab }
import server/scenarios { becomes_true }
import ./account { join_by_form, joined }
import ./groups
import ./main { play }
import ./memberships
import ./scenes { Club, invitation_code, new_club, own_id }

test "a visitor opens a host's link, creates an account and joins" with scenarios, test_tabs {
  play(() => {
    Club { id, ann, .. } = new_club()
    (host, path) = (ann.open_tab("/groups/{id}/members"), "/join/{id}/{invitation_code(ann, id)}")
    link = host.value("Invitation link")
    expect link.starts_with("http") and link.ends_with(path)
    host.click("Copy link")
    expect host.copied() == link

    tab = open_tab(path, browser: "Di's phone")
    expect tab.has_text(css(".alert"), "You've been invited to a group.")
    join_by_form(tab, "Di")
    expect tab.is_visible("Friday Games") and tab.has_text(css("main"), "It has 3 members.")
    tab.click("Join the group")
    expect becomes_true(2s, () => host.is_visible("4 members"))
    expect host.texts(css(".member")) == ["Ann (you) Host", "Bo", "Cy", "Di"]
  })
}

test "a link stops working once a host replaces it" with scenarios, test_tabs {
  play(() => {
    Club { id, ann, .. } = new_club()
    (old_code, di) = (invitation_code(ann, id), joined("Di"))
    host = ann.open_tab("/groups/{id}/members")
    host.click("Replace link")
    host.click("Replace")
    expect di.send(Server.invitations.accept(id, old_code)) fails e and e.kind is :not_found
    expect di.send(Server.invitations.accept(id, "")) fails e and e.kind is :not_found
    expect di.open_tab("/join/{id}/{old_code}").has_text(css("h1"), "Ask a host for a new one.")
    di.send(Server.invitations.accept(id, invitation_code(ann, id)))
  })
}

test "only a host sees the link or replaces it" with scenarios {
  play(() => {
    Club { id, bo, .. } = new_club()
    expect bo.send(Server.invitations.current_code(id)) is none
    expect bo.send(Server.invitations.replace_code(id)) fails e
      and e.message == "Only a host can invite people."
  })
}

test "a host who accepts their own link is still a host" with scenarios {
  play(() => {
    Club { id, ann, .. } = new_club()
    ann.send(Server.invitations.accept(id, invitation_code(ann, id)))
    expect ann.send(Server.groups.one(id)).is_host
  })
}

// Someone who was removed knows the group's id, its members' ids and its old codes.
test "a code can't be worked out from any id or earlier code" with scenarios {
  play(() => {
    Club { id, ann, bo, .. } = new_club()
    walks = ann.send(Server.groups.start("Sunday Walks"))
    var codes: List<Text> = [invitation_code(ann, id), invitation_code(ann, walks)]
    var known = "{id} {walks} {own_id(ann, id)} {own_id(bo, id)}"
    for renewal in [
      Server.invitations.replace_code(id),
      Server.memberships.remove(id, own_id(bo, id)),
    ] {
      ann.send(renewal)
      codes.push(invitation_code(ann, id))
    }

    // The first 14 digits only say when it was made.
    for code in codes {
      expect code.size == 32 and not known.contains(code[14..])
      known.add(" {code}")
    }
  })
}
