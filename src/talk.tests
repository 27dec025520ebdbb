import test_tabs { css }
import server/scenarios { anonymous, becomes_true, wait }
import server/two_worlds
import ./account { joined, signed_in }
import ./main { play }
import ./people { invited }
import ./scenes { gathered, settled }
import ./villages
import ./seasons

test "neighbors hear each other as they speak" with scenarios, test_tabs {
  play(() => {
    (ann, bo) = (joined("Ann"), joined("Bo"))
    path = "/villages/{settled(ann, [copy bo])}"
    (anns, bos) = (ann.open_tab(path), bo.open_tab(path))
    anns.type("Say something", " ")
    anns.click("Send")
    expect anns.is_visible("Say something, in up to 200 characters.")
    anns.type("Say something", "Build high!")
    anns.click("Send")
    bos.type("Say something", "Nice try.")
    bos.click("Send")
    expect becomes_true(
      2s,
      () => anns.texts(css(".remarks li")) == ["You Build high!", "Bo Nice try."],
    )
    expect anns.value("Say something") == ""
  })
}

test "a remark has up to 200 characters, however many bytes they take" with scenarios, test_tabs {
  play(() => {
    tab = gathered(["Ann"]).tab_of("Ann")
    tab.type("Say something", "\u{1f327}".repeat(201))
    tab.click("Send")
    expect tab.is_visible("Say something, in up to 200 characters.")
    tab.type("Say something", "\u{1f327}".repeat(200))
    tab.click("Send")
    expect tab.texts(css(".remarks li")) == ["You " + "\u{1f327}".repeat(200)]
  })
}

test "a village keeps its last hundred remarks, and only neighbors add to them" with scenarios {
  play(() => {
    (ann, bo) = (joined("Ann"), joined("Bo"))
    id = settled(ann, [copy bo])
    for number in 1..=102 { bo.send(Server.talk.say(id, "{number}")) }
    bo.send(Server.villages.leave(id))
    expect bo.send(Server.talk.say(id, "And another thing")) fails e and e.kind is :not_found
    heard = ann.send(Server.talk.recent(id))
    expect heard.size == 100 and heard[0].text == "3" and heard[99].text == "102"
  })
}

test "remarks outlast a new computer, a new link, a season and their author's removal"
    with scenarios {
  play(() => {
    (ann, bo) = (joined("Ann"), joined("Bo"))
    id = settled(ann, [copy bo])
    ann.send(Server.talk.say(id, "Build high!"))
    bo.send(Server.talk.say(id, "Nice try."))
    said = ann.send(Server.talk.recent(id))
    expect said.map(it => "{it.author}: {it.text}") == ["Ann: Build high!", "Bo: Nice try."]

    ann.send(Server.villages.add_computer(id, :otter))
    ann.send(Server.villages.replace_invitation(id))
    ann.send(Server.seasons.start(id, :brisk))
    wait(5m)
    ann.send(
      Server.villages.remove_neighbor(id, ann.send(Server.villages.show(id)).neighbors[1].id)
    )
    expect ann.send(Server.talk.recent(id)) == said
  })
}

test "nobody outside a village can tell what's said there, even an admin" with scenarios {
  set_time_limit(5m)
  two_worlds.run(play, worlds => {
    (ann, bo, admin) = (joined("Ann"), joined("Bo"), signed_in("admin"))
    (id, _) = (settled(ann, []), settled(bo, []))
    _ = worlds.secretly_either(
      owner: ann,
      outsiders: [bo, admin, anonymous()],
      () => ann.post_call(Server.talk.say(id, "It's pouring")),
      () => ann.post_call(Server.talk.say(id, "It's dry")),
    )

    // This sets a password by a mailed code, which `two_worlds` couldn't do by itself.
    _ = invited("cy")
  })
}
