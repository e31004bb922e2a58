import test_tabs { css }
import server/scenarios
import ./main { play }
import ./people { invited }

with scenarios

test "the ceramicist adds a piece, and the chef sees it but can't add one" with test_tabs {
  play(() => {
    (studio, chef) = (invited("signe", :ceramicist).0.open_tab("/pieces"), invited("mads", :chef).0)
    expect studio.has_text(css(".empty"), "No pieces yet")
    studio.click("Add a piece")
    studio.type("Name", "Ash bowl")
    studio.type("How many exist", "12")
    studio.type("How many more can be made", "30")
    studio.click("Save")

    kitchen = chef.open_tab("/pieces")
    expect kitchen.texts(css(".piece-card h2")) == ["Ash bowl"]
    expect kitchen.texts(css(".piece-card dd")) == ["12", "30"]
    expect not kitchen.is_visible("Add a piece")
    cup = PieceDetails { name: "Cup", existing: 1, can_make: 1 }
    expect chef.send(Server.studio.add_piece(cup)) fails e
      and e.message == "Only the ceramicist can change the pieces and the agreements."
  })
}

test "a count below zero and a name that's taken are explained" with test_tabs {
  play(() => {
    (signe, _) = invited("signe", :ceramicist)
    _ = signe.send(Server.studio.add_piece(PieceDetails { name: "Skål", existing: 1, can_make: 1 }))
    tab = signe.open_tab("/pieces")
    tab.click("Add a piece")
    tab.type("Name", "SKÅL ")
    tab.type("How many exist", "-1")
    tab.type("How many more can be made", "0")
    tab.click("Save")
    expect tab.is_visible("Enter a number from 0 to 9,999.")
    tab.type("How many exist", "0")
    tab.click("Save")
    expect tab.is_visible("Another piece already has that name.")
  })
}
