# Notes

## Open questions
None.

## Rules that must always hold

### Who may see and do what
- A **visitor** may read how to play, create an account and sign in.
- Anyone who is **signed in** may found a village and be its host, or join one whose invitation they have. An invitation shows just the village's name, its host and how many live there.
- A **neighbor** may see their village, its houses, its talk, and its past seasons and matches. They may invite others, talk, build their own house on their turn, sit out, and leave. Nobody else can see any of that.
- Only the **host** may start a season or a match, add a computer neighbor, replace the invitation, or remove someone else. The host sees no more than any other neighbor.
- **Staff and admins** look after accounts. That gives them no way into a village.
- Nobody is put in a village by someone else.
- A person gets into a village only by founding it, or by its current invitation.
- Only a person decides whether they're sitting out. It lasts until they change it or leave, and never changes a season that has begun.
- Nothing that one person types changes how anyone else's words read.
- A remark never changes. It goes only with its village, or as the oldest of 100 when another is said.
- A season's players can't leave or be removed until the flood.
- A village is deleted when its last person leaves, and only then. All its records go with it.

### The game
- A new season's players are the neighbors who aren't sitting out, in seat order, unless it's a play-off. It needs two, and one of them must be a person.
- Nobody sees another valley's rainfall before the flood, on any page. Nor does a computer neighbor.
- Only the player whose turn has come is told "Your turn".
- A season has exactly one rainfall for each of its players, who owns it.
- Rainfall never changes once a season has begun.
- A valley gets 1 to 6 feet of rain, all equally likely.
- Timber already used can't be moved.
- Each round a player gets as much timber as there are players, and 2 more. A foot of stilts costs 1, and a room costs 2. A house begins as one room on the ground.
- Everyone builds once in each of four rounds, and spends exactly that round's timber. It may be split between stilts and rooms, but not saved.
- Neighbors take turns, and each build shows at once. Nobody builds out of turn, or on someone else's house.
- If a person's time runs out, their timber goes into stilts.
- Nobody can call a season off, not even the host.
- Each turn gets exactly its time, counted from the start or the build before it. A build is marked late just when a person's time ran out.
- The flood is the sum of every player's rainfall, and comes only after the last build.
- A house stays dry only when its stilts are strictly higher than the flood.
- Every room of a dry house scores a point, and a flooded house scores nothing.
- Nobody opens two seasons running in a village, whoever comes or goes.
- A village's first season opens with its first player. A later one is opened by the first in this line who plays in it, so the line passes over whoever has left or is sitting out:
  1. Last season's players who sat after its opener, in seat order.
  2. Neighbors who didn't play last season, in seat order.
  3. The rest of last season's players, from the first seat up to its opener.
- In that line, computers count like people, and being removed counts like leaving. Someone who played last season, left and came back keeps their place, though their seat is now at the end.
- A village plays one season at a time, has at most six neighbors, and has nobody in it twice.

### Matches
- A match is 3, 5 or 7 seasons, and its length never changes. It begins with its first season, and only when no other match is under way. Every season started before it ends belongs to it.
- A match's totals are just the points scored in its own seasons, apart from a play-off. Its leaders have the highest total, unless that's 0.
- Once a match has ended, its totals and champions never change, whoever comes or goes.
- At the last season's flood, a sole leader is champion, and with no leader there's no champion. If several lead, no other season starts until the host has let them share the match or started its one play-off.
- A play-off seats just the tied leaders, in seat order, and never anyone who's sitting out. So every leader has to live there, and one must be a person.
- A play-off's winners are the champions. If every house floods, its players share the match.
- Only the host ends a match by choice, never during a season, and never wins one by ending it early.

### The almanac's table of rain
- It counts each rainfall of the village's flooded seasons once, for the player who was dealt it. It counts nothing else, not even the viewer's own rain before its flood, so a newcomer has no row until then.
- Each row's average agrees with its counts, and "Everyone" agrees with the rows above it.

## Other rules
- The host picks the time for each turn as a season starts: 30 seconds, 2 minutes or a day. A computer takes 2 seconds. If the server is down, only the turn that was running is lost.
- Every start, a play-off's too, offers the time of the village's latest season, whoever hosts. A village's first offers 2 minutes. A length and a time that the host has picked stay picked through "Watch again", and are forgotten once a season starts.
- Each round starts one seat further along than the last.
- The most points win a season, and a tie is shared. Nobody wins if every house floods.
- Someone who joins during a season watches it, and plays from the next.
- A person may sit out or play again at any time, and every neighbor sees who's sitting out. They keep their seat, count toward the six, and watch and talk as a latecomer does. They can leave or be removed whenever they aren't playing.
- Coming and going may put off someone's turn to open. So may sitting out, since whoever missed a season stands in the line's second part.
- A village passes on only when its host leaves, and then to the person who has lived there longest, even one who is sitting out. A host who sits out still hosts, and may leave during a season that they aren't playing.
- The host may replace the invitation link at any time, even in a full village. The old one is then refused like one that never existed, and nobody is removed.
- Removing a person replaces the village's invitation link, even if they have just left. Leaving, or removing a computer, doesn't.
- Between seasons, every neighbor's page says why the next can't start, if it can't.
- The host's page offers no start while the water is rising there, even in a replay. The server doesn't wait for any page.
- In a match, a missed season scores nothing, and computers count like people. Whoever leaves or is removed keeps their total, can still win, and carries on from it if they come back.
- The host may end a match early between seasons, with some still to play, and the page asks first. The champions are then its leaders, apart from whoever is host at that moment. Nobody moves up in the host's place.
- A tie isn't ended early, so a host who is one of its leaders shares the match. If the host leaves, the choice passes on with the village.
- Ending a match, sharing it or starting its play-off is refused if another season has begun since the host's page was drawn.
- A match's table has everyone who has been dealt into one of its seasons, highest total first. Among equal totals a champion comes first, and then whoever first played.
- A season's points, a tie and the champions show on the village's page only once the water has finished rising there, even in a replay. The champions stay until the next season starts.
- The match's line counts its seasons in words, as in "The match's second season of three", so that "Season 2" is always the village's number.
- The game's page shows the neighbors, the season and the match as they all stood at one moment, however late its news is.
- A play-off has the usual timber, rain and opener, and the almanac counts it like any season. A shared match counts as won for each champion.
- On the game, the almanac and a past season's page, the title says "Your turn!" within 10 seconds of the viewer's turn starting in that village, and stops as promptly, even in a hidden tab. The last two also show "Your turn" at the foot of the screen, as a link to the game.
- The page lists the turns that are still to come in the round. On a phone, upright or sideways, Build stays at the foot of the screen all through the player's turn. Sideways, "Your turn" is beside it.
- In the list of neighbors, each has the color of their house in the picture. Anyone with no house there is gray.
- The gauge leaves out any label that the flood's badge could touch.
- While a season runs, its page says in one line how the one before ended, and links to it. That gives the flood's height, who won or that nobody did, and the viewer's own result if they played.
- Names may repeat, and a person may have a computer's name or be called "You".
- A name or a remark, a village's name too, reads in the direction of its first letter, and moves or reverses nothing around it. It's saved just as it was typed, and no script is refused.
- A village keeps every season. The almanac counts each finished one, and keeps the points of those who have left.
- The table of rain goes back to the village's first season, and counts single seasons, matches and play-offs alike. Computers count like people, and whoever leaves keeps their row and carries on with it. Before the first flood there's no table.
- A row of rain gives how often its player was dealt each of 1 to 6 feet, and their average to one decimal, where a half rounds up. The highest average comes first, judged before rounding. Among equals it's whoever first played, and then their seat in that season.
- The table of rain has all its rows on one page, and can't be sorted another way. "Everyone" comes last, with each column's sum and the average of all that rain. A line under it says that fair rain averages 3.5 feet.
- A village keeps its last 100 remarks, of up to 200 characters each. Newcomers can read them.
- Hunches stay in the player's browser, and last for one season. The chances that the page shows take them as true, and treat every other unknown valley as a fair die.
- Nobody lives in more than 50 villages.
