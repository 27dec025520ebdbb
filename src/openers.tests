// Who opens a season, once neighbors have come and gone since the last.
import server/scenarios { TestClient, wait }
import ../share/computers { Computer }
import ./account { joined }
import ./main { play }
import ./scenes { invitation_to, settled }
import ./villages
import ./invitations
import ./seasons

// `accounts` is by name, and `people` names those who live there now. The first is the host.
type Friends { village_id: Text, accounts: Map<Text, TestClient>, people: List<Text> }

// Ann founds a village, and these people and computers take the seats after hers.
fn ann_with(guests: [Str]) -> Friends {
  var accounts = Map<Text, TestClient>()
  accounts["Ann"] = joined("Ann")
  var friends = Friends { village_id: settled(accounts["Ann"], []), accounts, people: ["Ann"] }
  for name in guests { friends.join(name) }
  friends
}

fn Friends.host(self) -> TestClient { @accounts[@people[0]] }

fn Friends.join(edit self, name: Str) {
  if Computer.all.first_where(it => it.title == name) is some(computer) {
    @host().send(Server.villages.add_computer(@village_id, computer))
    return
  }

  if not @accounts.has(name) { @accounts[name] = joined(name) }
  _ = @accounts[name].send(Server.invitations.accept(invitation_to(@village_id, @host())))
  @people.push(name)
}

fn Friends.leave(edit self, name: Str) {
  @accounts[name].send(Server.villages.leave(@village_id))
  @people.retain(other => other != name)
}

fn Friends.remove(edit self, name: Str) {
  neighbors = @host().send(Server.villages.show(@village_id)).neighbors
  leaver = neighbors.first_where(it => it.name == name) else panic("they live there")
  @host().send(Server.villages.remove_neighbor(@village_id, leaver.id))
  @people.retain(other => other != name)
}

// The clock plays a whole season. Returns its players by seat, and who started each round.
fn Friends.play_season(self) -> (List<Text>, List<Text>) {
  @host().send(Server.seasons.start(@village_id, :brisk))
  wait(15m)
  board = @host().send(Server.seasons.latest(@village_id)) else panic("a season has begun")
  seats = board.plots.map(plot => plot.name)
  (seats, List.filled_by(4, round => seats[board.moves[round * seats.size].seat]))
}

// Plays this many seasons, and returns who opened each.
fn Friends.openers(self, count: Int) -> List<Text> {
  List.filled_by(count, _ => @play_season().1[0])
}

test "the next player opens after someone in an earlier seat has left" with scenarios {
  play(() => {
    var friends = ann_with(["Bo", "Cy"])
    expect friends.openers(2) == ["Ann", "Bo"]
    friends.leave("Ann")
    (seats, round_starters) = friends.play_season()
    expect seats == ["Bo", "Cy"] and round_starters == ["Cy", "Bo", "Cy", "Bo"]
  })
}

test "the next player opens after a computer has been removed" with scenarios {
  play(() => {
    var friends = ann_with(["Otter", "Bo"])
    expect friends.openers(3) == ["Ann", "Otter", "Bo"]
    friends.remove("Otter")
    expect friends.openers(1) == ["Ann"]
  })
}

test "nobody is skipped when the last opener leaves or is removed" with scenarios {
  play(() => {
    var friends = ann_with(["Bo", "Cy", "Dee"])
    expect friends.openers(2) == ["Ann", "Bo"]
    if each(true, false) { friends.leave("Bo") } else { friends.remove("Bo") }
    expect friends.openers(1) == ["Cy"]
  })
}

test "if the next to open has left, the player after them does" with scenarios {
  play(() => {
    var friends = ann_with(["Bo", "Cy", "Dee"])
    expect friends.openers(2) == ["Ann", "Bo"]
    friends.leave("Cy")
    expect friends.openers(1) == ["Dee"]
  })
}

test "a newcomer opens before the turn goes back to the first seat" with scenarios {
  play(() => {
    var friends = ann_with(["Bo", "Cy"])
    expect friends.openers(3) == ["Ann", "Bo", "Cy"]
    friends.leave("Bo")
    friends.join("Dee")
    expect friends.openers(1) == ["Dee"]
  })
}

test "an opener who leaves and comes back sits at the end, and doesn't open again" with scenarios {
  play(() => {
    var friends = ann_with(["Bo", "Cy"])
    expect friends.openers(2) == ["Ann", "Bo"]
    friends.leave("Bo")
    friends.join("Bo")
    (seats, round_starters) = friends.play_season()
    expect seats == ["Ann", "Cy", "Bo"] and round_starters == ["Cy", "Bo", "Ann", "Cy"]
  })
}

test "an opener in the last seat who leaves and comes back isn't a newcomer" with scenarios {
  play(() => {
    var friends = ann_with(["Bo", "Cy"])
    expect friends.openers(3) == ["Ann", "Bo", "Cy"]
    friends.leave("Cy")
    friends.join("Cy")
    expect friends.openers(1) == ["Ann"]
  })
}

test "the next to open keeps their place if they leave and come back" with scenarios {
  play(() => {
    var friends = ann_with(["Bo", "Cy", "Dee"])
    expect friends.openers(1) == ["Ann"]
    friends.leave("Bo")
    friends.join("Bo")

    // Bo then opens from the last seat, so the line after his season starts again with Ann.
    expect friends.openers(4) == ["Bo", "Ann", "Cy", "Dee"]
  })
}

test "someone who sat a season out comes back as a newcomer" with scenarios {
  play(() => {
    var friends = ann_with(["Bo", "Cy"])
    expect friends.openers(2) == ["Ann", "Bo"]
    friends.leave("Bo")
    expect friends.openers(1) == ["Cy"]
    friends.join("Bo")
    expect friends.openers(2) == ["Bo", "Ann"]
  })
}

test "if all of last season's players have left, the first newcomer opens" with scenarios {
  play(() => {
    var friends = ann_with(["Bo"])
    expect friends.openers(1) == ["Ann"]
    for name in ["Cy", "Dee"] { friends.join(name) }
    for name in ["Ann", "Bo"] { friends.leave(name) }
    expect friends.openers(1) == ["Cy"]
  })
}
