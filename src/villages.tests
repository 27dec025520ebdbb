import tasks
import test_tabs { css, open_tab, role }
import server/private_rows { Private }
import server/scenarios { TestClient, becomes_true, wait }
import ./account { join_by_form, joined }
import ./game/season { season_of }
import ./game/tally { Match }
import ./main { play }
import ./scenes { begun, invitation_to, move_in, settled }
import ./invitations

test "a newcomer founds a village, and it's listed for them alone" with scenarios, test_tabs {
  play(() => {
    tab = open_tab("/")
    join_by_form(tab, "Ann")
    expect tab.has_text(css(".empty"), "You don't live in a village yet.")
    tab.type("Village name", " ")
    tab.click("Found a village")
    expect tab.is_visible("Enter a name of up to 40 characters.")

    for name in ["Reed Bend", "Mudlark"] {
      tab.type("Village name", name)
      tab.click("Found a village")
      tab.visit("/")
    }

    expect tab.texts(css(".village h2")) == ["Mudlark", "Reed Bend"]
    expect joined("Bo").send(Server.villages.mine()).is_empty()
  })
}

test "a village's name has up to 40 characters, however many bytes they take"
    with scenarios, test_tabs {
  play(() => {
    tab = joined("Ann").open_tab("/")
    tab.type("Village name", "\u{1f327}".repeat(41))
    tab.click("Found a village")
    expect tab.is_visible("Enter a name of up to 40 characters.") and tab.address() == "/"
    tab.type("Village name", "\u{1f327}".repeat(40))
    tab.click("Found a village")
    expect tab.texts(css("h1")) == ["\u{1f327}".repeat(40)]
  })
}

test "nobody lives in more than 50 villages" with scenarios {
  play(() => {
    ann = joined("Ann")
    for number in 1..=50 { _ = ann.send(Server.villages.found("Village {number}")) }
    expect ann.send(Server.villages.found("One more")) fails e
      and e.message == "You already live in 50 villages. Leave one first."
  })
}

test "an invitation doesn't get anyone into a 51st village" with scenarios {
  play(() => {
    (ann, bo) = (joined("Ann"), joined("Bo"))
    ids = List.filled_by(50, number => ann.send(Server.villages.found("Village {number}")))
    accepting = Server.invitations.accept(invitation_to(settled(bo, []), bo))
    expect ann.send(accepting) fails e
      and e.message == "You already live in 50 villages. Leave one first."
    ann.send(Server.villages.leave(ids[0]))
    expect ann.send(accepting) succeeds
  })
}

test "only the host removes a neighbor, who can't come back by the old link"
    with scenarios, test_tabs {
  play(() => {
    (ann, bo, cy) = (joined("Ann"), joined("Bo"), joined("Cy"))
    id = settled(ann, [copy bo, copy cy])
    seen = bo.send(Server.villages.show(id))
    expect not bo.open_tab("/villages/{id}").is_visible("Remove Cy")
    expect bo.send(Server.villages.remove_neighbor(id, seen.neighbors[2].id)) fails e
      and e.message == "Only the village's host can do that."

    tab = ann.open_tab("/villages/{id}")
    tab.click("Remove Bo")
    tab.click("Cancel")
    tab.click("Remove Cy")
    tab.click("Remove")
    expect tab.count(css("dialog[open]")) == 0
    expect tab.texts(css(".neighbors .name")) == ["Ann", "Bo"]
    expect cy.send(Server.villages.show(id)) fails e and e.kind is :not_found
    expect cy.send(Server.villages.remove_neighbor(id, seen.neighbors[1].id)) fails e
      and e.kind is :not_found
    expect cy.send(Server.invitations.accept(seen.invitation)) fails e and e.kind is :not_found
  })
}

test "leaving just before being removed doesn't keep the old link working" with scenarios {
  play(() => {
    (ann, bo) = (joined("Ann"), joined("Bo"))
    id = settled(ann, [copy bo])
    seen = bo.send(Server.villages.show(id))
    bo.send(Server.villages.leave(id))
    _ = ann.post_call(Server.villages.remove_neighbor(id, seen.neighbors[1].id))
    expect bo.send(Server.invitations.accept(seen.invitation)) fails e and e.kind is :not_found
  })
}

test "someone who comes and goes as they're being removed ends up outside" with scenarios {
  play(() => {
    (ann, bo) = (joined("Ann"), joined("Bo"))
    id = settled(ann, [copy bo])
    seen = bo.send(Server.villages.show(id))
    (removal, _, _) = simulate(
      only: [],
      () => tasks.all(
        () => ann.post_call(Server.villages.remove_neighbor(id, seen.neighbors[1].id)),
        () => bo.post_call(Server.villages.leave(id)),
        () => bo.post_call(Server.invitations.accept(seen.invitation)),
      ),
    )

    expect removal.status() == 200 and bo.send(Server.villages.mine()).is_empty()
    expect bo.send(Server.invitations.accept(seen.invitation)) fails e and e.kind is :not_found
  })
}

test "the host can still remove someone who leaves while the question is open"
    with scenarios, test_tabs {
  play(() => {
    (ann, bo) = (joined("Ann"), joined("Bo"))
    id = settled(ann, [copy bo])
    (tab, code) = (ann.open_tab("/villages/{id}"), invitation_to(id, bo))
    tab.click("Remove Bo")
    bo.send(Server.villages.leave(id))
    wait(2s)
    expect tab.is_visible(role(:button, "Remove"))
    tab.click("Remove")
    expect tab.texts(css(".neighbors .name")) == ["Ann"]
    expect bo.send(Server.invitations.accept(code)) fails e and e.kind is :not_found
  })
}

test "leaving asks first, and Cancel keeps the neighbor" with scenarios, test_tabs {
  play(() => {
    game = begun(["Ann", "Bo"])
    game.take_turns([0; 8])
    tab = game.tab_of("Ann")
    tab.click("Leave the village")
    expect tab.is_visible("Leave Reed Bend?")
    expect tab.is_visible(
      "You'll need an invitation to come back. A village is deleted when its last person leaves."
    )

    tab.click("Cancel")
    wait(2s)
    expect tab.count(css("dialog[open]")) == 0
    expect tab.texts(css(".neighbors .name")) == ["Ann", "Bo"]
  })
}

test "a host who leaves hands over, and the last one out closes the village"
    with scenarios, test_tabs {
  play(() => {
    (ann, bo, cy) = (joined("Ann"), joined("Bo"), joined("Cy"))
    id = settled(ann, [copy bo, copy cy])
    tab = ann.open_tab("/villages/{id}")
    tab.click("Leave the village")
    tab.click("Leave")
    expect tab.address() == "/" and tab.count(css(".village")) == 0
    expect cy.send(Server.villages.show(id)).host_name == "Bo"

    code = invitation_to(id, cy)
    bo.send(Server.villages.leave(id))
    cy.send(Server.villages.leave(id))
    expect ann.send(Server.invitations.accept(code)) fails e and e.kind is :not_found
  })
}

test "only the host adds a computer, which takes a plot but never hosts" with scenarios, test_tabs {
  play(() => {
    (ann, guests) = (joined("Ann"), ["Bo", "Cy", "Di", "Ed"].map(name => joined(name)))
    id = settled(ann, [])
    tab = ann.open_tab("/villages/{id}")
    tab.click("Add Otter")
    expect tab.texts(css(".neighbors .name")) == ["Ann", "Otter"]
      and not tab.is_visible("Add Otter")
    expect ann.send(Server.villages.add_computer(id, :otter)) fails e
      and e.message == "Otter already lives here."

    for guest in guests { move_in(guest, id, ann) }

    adding = Server.villages.add_computer(id, :heron)
    expect guests[0].send(adding) fails e and e.kind is :forbidden
    expect ann.send(adding) fails e and e.message == "This village is full."

    ann.send(Server.villages.leave(id))
    expect guests[0].send(Server.villages.show(id)).host_name == "Bo"
  })
}

test "the list of villages says whose turn it is" with scenarios, test_tabs {
  play(() => {
    game = begun(["Ann", "Bo"])
    tab = game.host().open_tab("/")
    expect tab.texts(css(".village")) == ["Reed Bend Ann, Bo Round 1: your turn"]
    game.take_turns([0, 2])
    expect becomes_true(2s, () => tab.is_visible("Round 2: Bo is building"))
    expect tab.count(css(".seat-0 .room")) == 1 and tab.count(css(".seat-1 .room")) == 3
    game.take_turns([0; 6])
    expect becomes_true(2s, () => tab.is_visible("Between seasons"))
  })
}

test "leaving and removing are offered only after the flood" with scenarios, test_tabs {
  play(() => {
    game = begun(["Ann", "Bo"])
    tab = game.tab_of("Ann")
    expect tab.count(css(".neighbors button")) == 0
    game.take_turns([0; 8])
    expect becomes_true(2s, () => tab.texts(css(".neighbors button")) == ["Leave", "Remove"])
  })
}

test "a neighbor who plays in the running season is sent as is_building" with scenarios {
  play(() => {
    game = begun(["Ann", "Bo"])
    reply = game.host().post_call(Server.villages.show(game.id))
    expect reply.contains(`"is_building":true`) and not reply.contains(`"is_building":false`)
  })
}

test "removing a computer to make room leaves the link that was sent working"
    with scenarios, test_tabs {
  play(() => {
    ann = joined("Ann")
    id = settled(ann, [])
    code = invitation_to(id, ann)
    ann.send(Server.villages.add_computer(id, :heron))
    ann.open_tab("/villages/{id}").click("Remove Heron")
    _ = joined("Bo").send(Server.invitations.accept(code))
    expect ann.send(Server.villages.mine())[0].neighbors == ["Ann", "Bo"]
  })
}

test "closing a village removes its seasons, rainfall, matches and talk, and no other's" {
  var db = State {}
  for id in ["ford", "ford2"] {
    db.seasons.put((id, 1), season_of(["ann", "bo"]))
    db.rainfall.put((id, 1, "ann"), Private("ann", 3))
    db.matches.put((id, 1), Match { first_season: 1, length: 3 })
    db.remarks.put((id, "1"), state.Remark { author_id: "ann", text: "Hello" })
  }

  close(edit db, "ford")
  expect db.seasons.all().keys().map(key => key.0) == ["ford2"]
  expect db.rainfall.all().keys().map(key => key.0) == ["ford2"]
  expect db.matches.all().keys().map(key => key.0) == ["ford2"]
  expect db.remarks.all().keys().map(key => key.0) == ["ford2"]
}
