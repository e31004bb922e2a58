import test_tabs { css }
import server/scenarios
import ./main { play }
import ./people { invited }
import ./team { team_with_plan }

with scenarios

test "the ceramicist adds a piece, and the chef sees it but can't add one" with test_tabs {
  play(() => {
    (studio, chef) = (invited("signe", :ceramicist).0.open_tab("/pieces"), invited("mads", :chef).0)
    expect studio.has_text(css(".empty"), "No pieces yet")
    studio.click("Add a piece")
    studio.type("Name", "Ash bowl")
    studio.type("How many exist", "12")
    studio.type("How many more can be made", "30")
    studio.click("Save")

    kitchen = chef.open_tab("/pieces")
    expect kitchen.texts(css(".piece-card h2")) == ["Ash bowl"]
    expect kitchen.texts(css(".piece-card dd")) == ["0", "12", "0", "30"]
    expect not kitchen.is_visible("Add a piece")
    cup = PieceDetails { name: "Cup", existing: 1, can_make: 1 }
    expect chef.send(Server.studio.add_piece(cup)) fails e
      and e.message == "Only the ceramicist can change the pieces and the agreements."
  })
}

test "a count below zero and a name that's taken are explained" with test_tabs {
  play(() => {
    (signe, _) = invited("signe", :ceramicist)
    _ = signe.send(Server.studio.add_piece(PieceDetails { name: "Skål", existing: 1, can_make: 1 }))
    tab = signe.open_tab("/pieces")
    tab.click("Add a piece")
    tab.type("Name", "SKÅL ")
    tab.type("How many exist", "-1")
    tab.type("How many more can be made", "0")
    tab.click("Save")
    expect tab.is_visible("Enter a number from 0 to 9,999.")
    tab.type("How many exist", "0")
    tab.click("Save")
    expect tab.is_visible("Another piece already has that name.")
  })
}

test "each piece's card and shelf show how it stands" with test_tabs {
  play(() => {
    team = team_with_plan()
    team.agree("Bowl", 2)
    team.agree("Cup", 8)
    tab = team.manager.open_tab("/pieces")
    expect tab.texts(css(".piece-card dd"))
      == ["9", "4", "2", "10", "9", "7", "0", "1", "5", "0", "8", "20"]
    expect tab.texts(css(".verdict .badge"))
      == ["3 still to agree", "1 still to agree", "1 can't be made", "Enough once delivered"]
    expect tab.count(css(".shelf .existing")) == 11 and tab.count(css(".shelf .agreed")) == 10
    expect tab.count(css(".shelf .to_agree")) == 4 and tab.count(css(".shelf .out_of_reach")) == 1
    expect tab.count(css("main button")) == 0
  })
}

test "the ceramicist recounts a piece, but can't go below what they've agreed" with test_tabs {
  play(() => {
    team = team_with_plan()
    team.agree("Bowl", 5)
    tab = team.ceramicist.open_tab("/pieces")
    tab.click("Edit Bowl")
    tab.type("How many exist", "9")
    tab.type("How many more can be made", "4")
    tab.click("Save")
    expect tab.has_text(css("dialog"), "You've agreed to make 5.")
    tab.type("How many more can be made", "5")
    tab.click("Save")
    expect tab.texts(css(".piece-card dd"))[..4] == ["9", "9", "5", "5"]
      and tab.is_visible("Enough")
  })
}

test "a piece stays while it's on the menu or agreed, and its agreements outlast it"
    with test_tabs {
  play(() => {
    team = team_with_plan()
    team.agree("Bowl", 5)
    tab = team.ceramicist.open_tab("/pieces")
    tab.click("Remove Bowl")
    tab.click("Remove it")
    expect tab.has_text(css("body"), "Bowl is on the menu. Ask the chef to choose another first.")

    team.remove_course("Broth")
    removing = Server.studio.remove_piece(Seen.of(team.standing("Bowl").piece))
    expect team.ceramicist.send(removing) fails e
      and e.message.starts_with("You've agreed to make 5 more.")
    team.deliver(team.newest_agreement(), 5)
    expect team.ceramicist.send(removing) fails e and e.code == "changed_elsewhere"
    team.ceramicist.send(Server.studio.remove_piece(Seen.of(team.standing("Bowl").piece)))
    expect team.plan().pieces.size == 2 and team.newest_agreement().piece_name == "Bowl"
  })
}

test "a form that was open during a delivery can't undo it" {
  play(() => {
    team = team_with_plan()
    bowl = team.standing("Bowl").piece
    team.agree("Bowl", 5)
    team.deliver(team.newest_agreement(), 2)
    renaming = Edit.of(bowl.details, PieceDetails { ..bowl.details, name: "Skål" })
    expect team.ceramicist.send(Server.studio.change_piece(bowl.id, renaming)) fails e
      and e.code == "changed_elsewhere"
  })
}
