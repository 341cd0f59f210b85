import tasks
import test_tabs { css }
import server/scenarios { becomes_true }
import ./account { joined }
import ./main { play }
import ./options
import ./scenes {
  crowded_vote, current_round, drawing, fill_club, new_club, round_of_games, split_vote, vote,
}

test "a member sees the odds change as the others vote" with scenarios, test_tabs {
  play(() => {
    club = new_club()
    _ = round_of_games(club)
    tab = club.bo.open_tab("/groups/{club.id}")
    expect tab.texts(css(".chance strong")) == ["0%", "0%", "0%"]
    expect tab.is_visible("Still to vote: Ann, you, and Cy.")

    tab.click("Vote for Azul")
    expect tab.texts(css(".chance strong")) == ["0%", "100%", "0%"]
    expect tab.is_visible("1 ballot in the hat") and tab.is_visible("Still to vote: Ann and Cy.")

    vote(club, club.ann, "Catan")
    vote(club, club.cy, "Catan")
    expect becomes_true(2s, () => tab.is_visible("Everyone has voted."))
    expect tab.texts(css(".chance")) == ["67% 2 in 3", "33% 1 in 3", "0% no ballots"]
    expect tab.texts(css(".voter")) == ["Ann", "Cy", "Bo"]
    expect tab.texts(css(".marked h3")) == ["Azul"]
  })
}

test "every ballot in a crowded hat is shown, before the draw and after" with scenarios, test_tabs {
  play(() => {
    club = new_club()
    round_id = crowded_vote(club, fill_club(club))
    voters: List<Text> = ["Ann", "Cy", "Di", "Ed", "Flo", "Bo", "Gus"]
    odds: List<Text> = ["71% 5 in 7", "29% 2 in 7", "0% no ballots"]
    tab = club.bo.open_tab("/groups/{club.id}")
    expect tab.texts(css(".voter")) == voters and tab.texts(css(".chance")) == odds
    expect tab.count(css(".slip.color-0")) == 5 and tab.count(css(".slip.color-1")) == 2
    expect tab.is_visible("7 ballots in the hat") and tab.is_visible("Everyone has voted.")

    club.ann.send(drawing(club.id, round_id, 7))
    tab.visit("/groups/{club.id}/history/{round_id}")
    expect tab.texts(css(".voter")) == voters and tab.texts(css(".chance")) == odds
    expect tab.count(css(".slip")) == 6 and tab.count(css(".drawn-slip")) == 1
  })
}

test "a member moves their one ballot, and then takes it back" with scenarios, test_tabs {
  play(() => {
    club = new_club()
    _ = split_vote(club)
    tab = club.bo.open_tab("/groups/{club.id}")
    tab.click("Vote for Risk")
    expect tab.texts(css(".chance")) == ["67% 2 in 3", "0% no ballots", "33% 1 in 3"]
    tab.click("Take back your ballot")
    expect tab.texts(css(".chance")) == ["100% 2 in 2", "0% no ballots", "0% no ballots"]
  })
}

test "not even a host can withdraw an option that has a ballot" with scenarios, test_tabs {
  play(() => {
    club = new_club()
    round_id = split_vote(club)
    tab = club.ann.open_tab("/groups/{club.id}")
    expect tab.is_visible("Withdraw Risk") and not tab.is_visible("Withdraw Azul")
    expect club.ann.send(Server.options.withdraw(club.id, round_id, "Azul")) fails e
      and e.message == "Someone has voted for “Azul”, so it has to stay."
  })
}

test "everyone votes for everything at once, and each ends up with one ballot" with scenarios {
  play(() => {
    club = new_club()
    round_id = round_of_games(club)
    (voters, names) = ([copy club.ann, copy club.bo, copy club.cy], ["Catan", "Azul", "Risk"])
    _ = simulate(only: [], () => tasks.map_index(9, i => {
      voters[i / 3].send(Server.ballots.cast(club.id, round_id, names[i % 3]))
    }))

    in_hat = current_round(club).options.flat_map(option => option.voters.map(voter => voter.name))
    expect in_hat.sorted() == ["Ann", "Bo", "Cy"]
  })
}

test "of a vote and a withdrawal that race, exactly one succeeds" with scenarios {
  play(() => {
    club = new_club()
    round_id = round_of_games(club)
    replies = simulate(only: [], () => tasks.map_index(2, i => match i {
      0 => club.bo.post_call(Server.ballots.cast(club.id, round_id, "Risk"))
      else => club.ann.post_call(Server.options.withdraw(club.id, round_id, "Risk"))
    }))

    expect replies.count(reply => reply.status() == 200) == 1
    round = current_round(club)
    expect (round.options.size, round.ballot_count) is (3, 1) | (2, 0)
  })
}

test "someone who isn't in the group can't vote" with scenarios {
  play(() => {
    club = new_club()
    expect joined("Mal").send(Server.ballots.cast(club.id, round_of_games(club), "Risk")) fails e
      and e.message.starts_with("You aren't in this group.")
  })
}
