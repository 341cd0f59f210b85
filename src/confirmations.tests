// Each step that ends a round, a repeat or a group for good is tried with someone else's change
// arriving while it's being confirmed. Add a row for each new one.
import test_tabs { BrowserTab, css }
import server/scenarios { wait }
import ./groups
import ./main { play }
import ./options
import ./rounds
import ./scenes {
  Club, club_with_two_hosts, current_round, friday, leaving, moving_to_first_sunday, new_member,
  postponing, round_of_games, vote, wall_time,
}

table Ending  | screen: Str | confirm: Str {
  draw        | ""          | "Draw"
  call_off    | ""          | "Call it off"
  leave       | "/members"  | "Leave"
  stop_repeat | ""          | "Stop it"
}

fn Ending.ask(self, tab: BrowserTab) {
  match self {
    :draw => tab.click("Draw a ballot")
    :call_off => {
      tab.click("Manage this round")
      tab.click("Call off the round")
    }
    :leave => tab.click("Leave the group")
    :stop_repeat => {
      tab.click("Manage this round")
      tab.click("Stop the repeat")
    }
  }
}

fn Ending.is_done(self, club: Club) -> Bool {
  match self {
    :draw | :call_off => club.ann.send(Server.rounds.current(club.id)) is none
    :leave => club.ann.send(Server.groups.mine()).is_empty()
    :stop_repeat => not current_round(club).repeats
  }
}

// The group has just Ann, who has voted, and Bo, who hasn't.
type News = bo_votes | bo_suggests | bo_leaves | di_joins | bo_postpones | bo_reschedules

fn News.happen(self, club: Club, round_id: Str) {
  match self {
    :bo_votes => vote(club, club.bo, "Azul")
    :bo_suggests => club.bo.send(Server.options.suggest(club.id, round_id, "Go"))
    :bo_leaves => club.bo.send(leaving(club.id))
    :di_joins => _ = new_member(club.bo, club.id, "Di")
    :bo_postpones => if current_round(club).deadline is not none {
      club.bo.send(postponing(club.id, round_id, wall_time("2027-03-20 18:00")))
    }
    :bo_reschedules => if current_round(club).repeats {
      club.bo.send(moving_to_first_sunday(club.id, round_id))
    }
  }
}

// Whether Ann would now be ending more than she agreed to.
table raises_the_stakes(news: News, ending: Ending) -> Bool {
  :bo_votes                        | :draw or :call_off => true
  :bo_leaves                       | :leave             => true
  :bo_postpones or :bo_reschedules | :stop_repeat       => true
  _                                | _                  => false
}

test "what can't be undone is stopped once just if more is at stake than was confirmed"
    with scenarios, test_tabs {
  set_time_limit(3m)
  (ending, news, is_request_late) = (each(Ending.all), each(News.all), each(true, false))
  play(() => {
    club = club_with_two_hosts()
    club.cy.send(leaving(club.id))
    round_id = if ending is :stop_repeat {
      round_of_games(club, until: friday(), repeats: true)
    } else {
      round_of_games(club)
    }

    vote(club, club.ann, "Catan")
    tab = club.ann.open_tab("/groups/{club.id}{ending.screen}")
    ending.ask(tab)
    if is_request_late {
      tab.set_network(:late_request(1500ms))
      tab.click(ending.confirm)
    }

    news.happen(club, round_id)
    wait(3s)
    if not is_request_late { tab.click(ending.confirm) }
    expect ending.is_done(club) == not raises_the_stakes(news, ending)
    if ending.is_done(club) { return }

    expect tab.has_text(css("body"), "changed")
    wait(2s)
    if tab.count(css("dialog")) == 0 { ending.ask(tab) }
    tab.click(ending.confirm)
    expect ending.is_done(club)
  })
}
