import test_tabs { css, open_tab, role }
import server/scenarios { TestClient, anonymous, checkpoint }
import ../share/roles { Role }
import ./account { mailed_code, signed_in }
import ./main { play }
import ./people
import ./planning
import ./reset

// Returns someone whom the admin has invited, and their account's id.
pub fn invited(name: Str, role: Role = :viewer) -> (TestClient, Text) {
  (admin, since) = (signed_in("admin"), checkpoint())
  admin.send(Server.people.invite(name, "{name}@example.com", role))
  anonymous().send(Server.reset.set_password(mailed_code(name, since), "a-password"))
  (signed_in(name), id_of(admin, name))
}

fn id_of(staff: TestClient, name: Str) -> Text {
  everyone = staff.send(Server.people.list())
  copy (everyone.first_where(it => it.email == "{name}@example.com") else panic("not listed")).id
}

test "an admin invites someone as an admin, demotes them, and disables them"
    with scenarios, test_tabs {
  play(() => {
    (office, since) = (signed_in("admin").open_tab("/account"), checkpoint())
    office.click("People")
    office.type("Their name", "ann")
    office.type("Their email", "ann@example.com")
    office.type("Their role", "Admin")
    office.click("Invite")
    anonymous().send(Server.reset.set_password(mailed_code("ann", since), "a-password"))

    ann = signed_in("ann")
    expect ann.send(Server.people.list()).size == 2
    office.click("Change ann@example.com")
    office.click(role(:menuitemradio, "Chef"))
    expect ann.send(Server.people.list()) fails e and e.kind is :forbidden
    office.click("Change ann@example.com")
    office.click("Disable their account")
    expect ann.send(Server.people.list()) fails e and e.kind is :signed_out
  })
}

test "an invitation that's withdrawn is no longer listed, and its link stops working"
    with scenarios, test_tabs {
  play(() => {
    (admin, since) = (signed_in("admin"), checkpoint())
    admin.send(Server.people.invite("ann", "ann@example.com", :chef))
    (office, code) = (admin.open_tab("/people"), mailed_code("ann", since))
    office.click("Change ann@example.com")
    office.click("Withdraw the invitation")
    expect office.texts(css(".list small")) == ["admin@example.com"]

    tab = open_tab("/reset#{code}", browser: "ann's")
    tab.type("Password", "a-password")
    tab.click("Set password")
    expect tab.is_visible("This link has been used or has expired.")
  })
}

test "only an admin can list people, invite them, give a role or disable someone" with scenarios {
  play(() => {
    (ann, ann_id) = invited("ann", each(Role.viewer, :chef, :manager, :ceramicist))
    _ = invited("bo")
    expect ann.send(Server.people.list()) fails e and e.kind is :forbidden
    expect ann.send(Server.people.set_role(ann_id, :chef)) fails e and e.kind is :forbidden
    inviting = Server.people.invite("cy", "cy@example.com", :viewer)
    expect ann.send(inviting) fails e and e.kind is :forbidden
    for person in signed_in("admin").send(Server.people.list()) {
      expect ann.send(Server.people.set_disabled(person.id, true)) fails e and e.kind is :forbidden
    }
  })
}

test "an admin can disable another, even the first, but not themselves" with scenarios {
  play(() => {
    ((ann, ann_id), first) = (invited("ann", :admin), signed_in("admin"))
    ann.send(Server.people.set_disabled(id_of(ann, "admin"), true))
    expect first.send(Server.people.list()) fails e and e.kind is :signed_out
    expect ann.send(Server.people.set_disabled(ann_id, true)) fails e and e.kind is :forbidden
  })
}

test "a chef who is made a viewer can't save a form that they already had open"
    with scenarios, test_tabs {
  play(() => {
    (chef, chef_id) = invited("mads", :chef)
    tab = chef.open_tab("/menu")
    tab.click("Add a course")
    tab.type("Dish", "Soup")
    signed_in("admin").send(Server.people.set_role(chef_id, :viewer))
    tab.click("Save")
    expect tab.is_visible("Only the chef can change the menu.")
  })
}

test "a stranger can't join, or read the plan" with scenarios {
  play(() => {
    joining = Server.account.join("Mal", "mal@example.com", "a-password", none)
    expect anonymous().send(joining) fails e and e.message == "You need an invitation to join."
    expect anonymous().send(Server.planning.current()) fails e and e.kind is :signed_out
  })
}
