import test_tabs { css, open_tab }
import server/scenarios { anonymous }
import ./account { join_by_form, joined }
import ./main { play }

test "a newcomer starts a group, and is its host" with scenarios, test_tabs {
  play(() => {
    tab = open_tab("/")
    join_by_form(tab, "ann")
    tab.type("Group name", " ")
    tab.click("Start a group")
    expect tab.is_visible("Name the group, in up to 60 characters.")
    tab.type("Group name", "Friday Games")
    tab.click("Start a group")
    tab.visit("/")
    expect tab.texts(css(".group-card h2")) == ["Friday Games"]
    expect tab.is_visible("1 member · You're a host")
  })
}

test "each person's list has only their own groups" with scenarios {
  play(() => {
    (ann, bo) = (joined("ann"), joined("bo"))
    _ = ann.send(Server.groups.start("Friday Games"))
    _ = bo.send(Server.groups.start("Sunday Walks"))
    expect ann.send(Server.groups.mine()).map(group => Text(group.name)) == ["Friday Games"]
    expect anonymous().send(Server.groups.mine()) fails e and e.kind is :signed_out
  })
}
