import test_tabs { css, open_tab }
import server/scenarios { anonymous, becomes_true }
import ./account { join_by_form, joined }
import ./main { play }
import ./scenes { drawing, leaving, new_club, round_of_games, vote }

test "a newcomer starts a group, and is its host" with scenarios, test_tabs {
  play(() => {
    tab = open_tab("/")
    join_by_form(tab, "ann")
    tab.type("Group name", " ")
    tab.click("Start a group")
    expect tab.is_visible("Name the group, in up to 60 characters.")
    tab.type("Group name", "Friday Games")
    tab.click("Start a group")
    tab.visit("/")
    expect tab.texts(css(".group-card h2")) == ["Friday Games"]
    expect tab.is_visible("1 member · You're a host")
  })
}

test "each person's list has only their own groups" with scenarios {
  play(() => {
    (ann, bo) = (joined("ann"), joined("bo"))
    _ = ann.send(Server.groups.start("Friday Games"))
    _ = bo.send(Server.groups.start("Sunday Walks"))
    expect ann.send(Server.groups.mine()).map(it => Text(it.group.name)) == ["Friday Games"]
    expect anonymous().send(Server.groups.mine()) fails e and e.kind is :signed_out
  })
}

test "a host renames a group" with scenarios, test_tabs {
  play(() => {
    club = new_club()
    tab = club.ann.open_tab("/groups/{club.id}/members")
    tab.type("Group name", "Saturday Games")
    tab.click("Rename")
    expect tab.texts(css(".brand")) == ["Saturday Games"]
  })
}

test "a group's card follows its round from opening to the result" with scenarios, test_tabs {
  play(() => {
    club = new_club()
    tab = club.bo.open_tab("/")
    expect tab.is_visible("No rounds yet.") and tab.is_visible("3 members")
    round_id = round_of_games(club)
    vote(club, club.ann, "Azul")
    tab.reload()
    expect tab.is_visible("Needs your ballot") and tab.is_visible("What shall we play?")
    vote(club, club.bo, "Azul")
    expect becomes_true(2s, () => tab.is_visible("You've voted"))
    club.ann.send(drawing(club.id, round_id, 2))
    expect becomes_true(2s, () => tab.has_text(css(".group-card"), "The hat chose Azul"))
  })
}

test "someone is stopped after 100 groups in a day, even if they leave each one" with scenarios {
  play(() => {
    mal = joined("Mal")
    for _ in 0..100 {
      mal.send(leaving(mal.send(Server.groups.start("Spam")), closes_group: true))
    }

    expect mal.send(Server.groups.start("Spam")) fails e
      and e.message.starts_with("You've started 100 groups and rounds today")
    _ = joined("Ann").send(Server.groups.start("Friday Games"))
  })
}
