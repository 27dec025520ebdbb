import tasks
import test_tabs { css, open_tab, role }
import server/scenarios { TestClient, becomes_true }
import ./account { join_by_form, joined }
import ./main { play }
import ./scenes { begun, gathered, invitation_to, move_in, settled }
import ./talk
import ./villages

test "a friend with no account follows a copied link, and the host sees them arrive"
    with scenarios, test_tabs {
  play(() => {
    ann = joined("Ann")
    id = settled(ann, [])
    (host, path) = (ann.open_tab("/villages/{id}"), "/join/{invitation_to(id, ann)}")
    host.click("Copy")
    expect host.copied() is some(link) and link.starts_with("http") and link.ends_with(path)

    friend = open_tab(path, browser: "phone")
    join_by_form(friend, "Bo")
    expect friend.is_visible("Ann is the host, and 1 of its 6 plots is taken.")
    friend.click("Move in")
    expect friend.address() == "/villages/{id}"
    expect becomes_true(2s, () => host.texts(css(".neighbors .name")) == ["Ann", "Bo"])

    friend.visit(path)
    expect friend.is_visible("You already live here.") and not friend.is_visible("Move in")
    friend.visit("/join/a-guess")
    expect friend.is_visible("This invitation no longer works. Ask a neighbor for a new one.")
  })
}

test "an invitation tells a stranger, a neighbor and a visitor just what each may know"
    with scenarios, test_tabs {
  play(() => {
    game = gathered(["Ann", "Bo", "Otter"])
    (home, invitation) = ("/villages/{game.id}", "/join/{invitation_to(game.id, game.host())}")
    cy = joined("Cy").open_tab(invitation)
    expect cy.is_visible("Ann is the host, and 3 of its 6 plots are taken.")
    cy.visit(home)
    expect cy.is_visible("You don't live in this village. Ask a neighbor for an invitation.")
    expect cy.attribute(role(:link, "Go to your villages"), "href") == "/"

    bo = game.person("Bo").open_tab(invitation)
    bo.click("Go to the village")
    expect bo.address() == home and bo.is_visible("The rains haven't come yet")

    visitor = open_tab(invitation, browser: "visitor")
    expect visitor.is_visible(
      "You've been invited to a village. Sign in or create an account to move in."
    )
    expect not (visitor.screen() + visitor.title() + visitor.received_text()).contains("Reed Bend")
  })
}

test "accepting an invitation twice takes one plot" with scenarios {
  play(() => {
    (ann, bo) = (joined("Ann"), joined("Bo"))
    id = settled(ann, [copy bo, bo])
    expect ann.send(Server.villages.show(id)).neighbors.size == 2
  })
}

test "when three people race for the last plot, one gets it" with scenarios {
  play(() => {
    ann = joined("Ann")
    id = settled(ann, ["Bo", "Cy", "Di", "Ed"].map(name => joined(name)))
    (racers, code) = (["Flo", "Gus", "Hal"].map(name => joined(name)), invitation_to(id, ann))
    replies = simulate(only: [], () => {
      tasks.map_index(racers.size, i => racers[i].post_call(Server.invitations.accept(code)))
    })

    expect replies.count(reply => reply.status() == 200) == 1
    expect replies.count(reply => reply.contains("This village is full.")) == 2
    expect ann.send(Server.villages.show(id)).neighbors.size == 6
  })
}

test "an invitation to a full village says so" with scenarios, test_tabs {
  play(() => {
    ann = joined("Ann")
    id = settled(ann, ["Bo", "Cy", "Di", "Ed", "Flo"].map(name => joined(name)))
    tab = joined("Gus").open_tab("/join/{invitation_to(id, ann)}")
    expect tab.is_visible("This village is full.") and not tab.is_visible("Move in")
  })
}

test "a new link shuts out someone who came, talked and left, and the season goes on"
    with scenarios {
  play(() => {
    (game, cy, dee) = (begun(["Ann", "Bo"]), joined("Cy"), joined("Dee"))
    (id, ann, bo) = (game.id, game.host(), game.person("Bo"))
    old_code = invitation_to(id, ann)
    _ = cy.send(Server.invitations.accept(old_code))
    cy.send(Server.talk.say(id, "Boo"))
    cy.send(Server.villages.leave(id))

    replacing = Server.villages.replace_invitation(id)
    expect bo.send(replacing) fails e and e.message == "Only the village's host can do that."
    expect invitation_to(id, bo) == old_code
    before = game.board()
    ann.send(replacing)
    expect game.board() == before
    game.take_turns([0, 0])

    refusal = "This invitation no longer works. Ask a neighbor for a new one."
    for code in [old_code, "a-guess"] {
      expect cy.send(Server.invitations.show(code)) fails e
        and (e.kind, e.message) == (:not_found, refusal)
      expect cy.send(Server.invitations.accept(code)) fails e
        and (e.kind, e.message) == (:not_found, refusal)
    }

    move_in(dee, id, bo)
    expect ann.send(Server.villages.mine())[0].neighbors == ["Ann", "Bo", "Dee"]
  })
}

test "only the host has a button for a new link, which asks first" with scenarios, test_tabs {
  play(() => {
    (ann, bo) = (joined("Ann"), joined("Bo"))
    id = settled(ann, [copy bo])
    (host, guest) = (ann.open_tab("/villages/{id}"), bo.open_tab("/villages/{id}"))
    old_code = invitation_to(id, ann)
    expect not guest.is_visible("New link")
    host.click("New link")
    host.click("Cancel")
    expect invitation_to(id, ann) == old_code

    host.click("New link")
    host.click("Replace")
    code = invitation_to(id, ann)
    expect code != old_code and host.value("Invitation link").ends_with("/join/{code}")
    expect becomes_true(2s, () => guest.value("Invitation link").ends_with("/join/{code}"))
  })
}

test "the host can replace the link during a season, even as the village fills"
    with scenarios, test_tabs {
  play(() => {
    (game, flo) = (begun(["Ann", "Bo", "Cy", "Di", "Ed"]), joined("Flo"))
    (id, ann) = (game.id, game.host())
    (tab, old_code) = (ann.open_tab("/villages/{id}"), invitation_to(id, ann))
    tab.click("New link")
    _ = flo.send(Server.invitations.accept(old_code))
    expect becomes_true(2s, () => tab.count(css(".invitation")) == 0)
    tab.click("Replace")
    expect tab.is_visible("New link") and tab.count(css(".neighbors li")) == 6

    flo.send(Server.villages.leave(id))
    expect flo.send(Server.invitations.accept(old_code)) fails e and e.kind is :not_found
  })
}

test "someone who joins just as the link is replaced is either in, or out for good" with scenarios {
  play(() => {
    (ann, bo) = (joined("Ann"), joined("Bo"))
    id = settled(ann, [])
    accepting = Server.invitations.accept(invitation_to(id, ann))
    (replaced, accepted) = simulate(
      only: [],
      () => tasks.all(
        () => ann.post_call(Server.villages.replace_invitation(id)),
        () => bo.post_call(accepting),
      ),
    )

    neighbors = ann.send(Server.villages.mine())[0].neighbors
    expect replaced.status() == 200 and bo.send(accepting) fails e and e.kind is :not_found
    expect (accepted.status(), neighbors.size) is (200, 2) | (404, 1)
  })
}

// The proofs trust src/invitations.stet and src/game/village.stet to add no second way in. This
// finds every export by itself, and so would see one.
test "no call gets a removed player back in, short of the current invitation" with scenarios {
  play(() => {
    game = begun(["Ann", "Bo"])
    (id, ann, bo) = (game.id, game.host(), game.person("Bo"))
    game.take_turns([0; 8])
    seen = bo.send(Server.villages.show(id))
    ann.send(Server.villages.remove_neighbor(id, seen.neighbors[1].id))

    texts: List<Text> = [id, seen.invitation, seen.neighbors[0].id, seen.neighbors[1].id]
    known = texts.map(text => "\"{text}\"") + ["1", "true"]
    for (_, path) in scenarios.served_routes() {
      if not path.starts_with("/_calls/") or path is "/_calls/sign_out" | "/_calls/live" {
        continue
      }

      call_every_way(bo, path, known)
      expect (path, ann.send(Server.villages.mine())[0].neighbors) == (path, ["Ann"])
    }

    // So it wasn't the way of calling that kept him out.
    call_every_way(bo, "/_calls/invitations/accept", ["\"{invitation_to(id, ann)}\""])
    expect ann.send(Server.villages.mine())[0].neighbors == ["Ann", "Bo"]
  })
}

// Calls an export with each of these JSON values in each argument that it turns out to need.
fn call_every_way(caller: TestClient, path: Str, values: [Text], arguments: List<Text> = []) {
  reply = caller.post(path, "\{{arguments.join(", ")}}")
  if not reply.contains(": is needed") { return }
  name = reply.text_at("field")
  for value in values {
    call_every_way(caller, path, values, arguments: arguments + ["\"{name}\": {value}"])
  }
}
