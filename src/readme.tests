// Follows the example in README.md, so change the two together.
import test_tabs { css, open_tab }
import server/scenarios { wait }
import ./account { join_by_form }
import ./main { play }
import ./scenes { figures }

test "two newcomers get from the first screen to a draw and its history" with scenarios, test_tabs {
  play(() => {
    ann = open_tab("/")
    join_by_form(ann, "Ann")
    ann.type("Group name", "Friday Games")
    ann.click("Start a group")
    ann.click("Members")
    path = ann.value("Invitation link").split_text("/join/").list()[1]
    bo = open_tab("/join/{path}", browser: "a private window")
    join_by_form(bo, "Bo")
    bo.click("Join the group")

    ann.click("The hat")
    ann.type("Question", "What shall we play?")
    ann.click("Open the round")
    wait(2s)
    for (tab, option) in [(copy ann, "Catan"), (copy bo, "Azul")] {
      tab.type("Suggest an option", option)
      tab.click("Suggest")
      tab.click("Vote for {option}")
    }

    wait(2s)
    expect ann.texts(css(".chance strong")) == ["50%", "50%"]
    ann.click("Draw a ballot")
    ann.click("Draw")
    wait(3s)
    expect ann.is_visible("Winner") and bo.is_visible("Winner")

    (won, lost) = ("1 | 1 | 0.5 | +0.5 | 0", "1 | 0 | 0.5 | −0.5 | 0")
    (anns, bos) = if ann.is_visible("You got your choice!") { (won, lost) } else { (lost, won) }
    ann.click("History")
    expect figures(ann) == ["Ann (you) | {anns}", "Bo | {bos}"]
  })
}
