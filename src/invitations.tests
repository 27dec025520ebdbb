import tasks
import test_tabs { css, open_tab }
import server/scenarios { becomes_true }
import ./account { join_by_form, joined }
import ./main { play }
import ./villages { invitation_to, settled }

test "a friend with no account follows a copied link, and the host sees them arrive"
    with scenarios, test_tabs {
  play(() => {
    ann = joined("Ann")
    id = settled(ann, [])
    (host, path) = (ann.open_tab("/villages/{id}"), "/join/{invitation_to(id, ann)}")
    host.click("Copy")
    expect host.copied() is some(link) and link.starts_with("http") and link.ends_with(path)

    friend = open_tab(path, browser: "phone")
    join_by_form(friend, "Bo")
    expect friend.is_visible("Ann is the host, and 1 of its 6 plots is taken.")
    friend.click("Move in")
    expect friend.address() == "/villages/{id}"
    expect becomes_true(2s, () => host.texts(css(".neighbors .name")) == ["Ann", "Bo"])

    friend.visit(path)
    expect friend.is_visible("You already live here.") and not friend.is_visible("Move in")
    friend.visit("/join/a-guess")
    expect friend.is_visible("This invitation no longer works. Ask a neighbor for a new one.")
  })
}

test "accepting an invitation twice takes one plot" with scenarios {
  play(() => {
    (ann, bo) = (joined("Ann"), joined("Bo"))
    id = settled(ann, [copy bo, bo])
    expect ann.send(Server.villages.show(id)).neighbors.size == 2
  })
}

test "when three people race for the last plot, one gets it" with scenarios {
  play(() => {
    ann = joined("Ann")
    id = settled(ann, ["Bo", "Cy", "Di", "Ed"].map(name => joined(name)))
    (racers, code) = (["Flo", "Gus", "Hal"].map(name => joined(name)), invitation_to(id, ann))
    replies = simulate(only: [], () => {
      tasks.map_index(racers.size, i => racers[i].post_call(Server.invitations.accept(code)))
    })

    expect replies.count(reply => reply.status() == 200) == 1
    expect replies.count(reply => reply.contains("This village is full.")) == 2
    expect ann.send(Server.villages.show(id)).neighbors.size == 6
  })
}

test "an invitation to a full village says so" with scenarios, test_tabs {
  play(() => {
    ann = joined("Ann")
    id = settled(ann, ["Bo", "Cy", "Di", "Ed", "Flo"].map(name => joined(name)))
    tab = joined("Gus").open_tab("/join/{invitation_to(id, ann)}")
    expect tab.is_visible("This village is full.") and not tab.is_visible("Move in")
  })
}
