# Notes

## Open questions
None.

## Rules that must always hold

### Who may see and do what
- A **visitor** may read how to play, create an account and sign in.
- Anyone who is **signed in** may found a village and be its host, or join one by its current invitation. There's no other way in, even for staff and admins, and nobody is put in a village by someone else. An invitation shows just the village's name, its host and how many live there.
- A **neighbor** may see their village, its houses, its talk, and its past seasons and matches. They may invite others, talk, build, sit out and leave. Nobody else can see any of that.
- Only the **host** may start a season or a match, add a computer neighbor, replace the invitation, or remove someone else. The host sees no more than any other neighbor.

### Villages
- A village plays one season at a time, has at most six neighbors, and has nobody in it twice.
- A season's players can't leave or be removed until the flood, and nobody can call it off, not even the host.
- A village is deleted when its last person leaves, and only then. All its records go with it.
- A remark never changes. It goes only with its village, or as the oldest of 100 when another is said.
- Nothing that one person types changes how anyone else's words read. A name or a remark, a village's name too, is saved as it was typed, in any script, and reads in the direction of its first letter.
- **Sitting out** is each person's own choice, which they may make or change at any time, and every neighbor sees it. It lasts until they change it or leave, and never changes a season that has begun. Whoever sits out is dealt into no new season, but keeps their seat, counts toward the six, watches and talks. They can leave or be removed whenever they aren't playing, and can still be or become the host.

### Seasons
- A new season's players are the neighbors who aren't sitting out, in seat order, unless it's a play-off. It needs two, and one of them must be a person.
- A season has exactly one rainfall for each of its players, who owns it. It's from 1 to 6 feet, all equally likely, and never changes.
- Nobody sees another valley's rainfall before the flood, on any page. Nor does a computer neighbor.
- Everyone builds once in each of four rounds, in turn and on their own house, and each build shows at once. Only the player whose turn has come is told "Your turn".
- Each round a player gets as much timber as there are players, and 2 more, and spends exactly that. It may be split between stilts and rooms, but not saved. A foot of stilts costs 1, and a room costs 2. A house begins as one room on the ground.
- Timber already used can't be moved.
- Each turn gets exactly its time, counted from the start or the build before it. If a person's time runs out, their timber goes into stilts, and only such a build is marked late.
- The flood is the sum of every player's rainfall, and comes only after the last build.
- A house stays dry only when its stilts are strictly higher than the flood. Every room of a dry house scores a point, and a flooded house scores nothing.
- Nobody opens two seasons running in a village, whoever comes or goes. Its first season opens with its first player, and a later one with the first in this line who plays in it:
  1. Last season's players who sat after its opener, in seat order.
  2. Neighbors who didn't play last season, in seat order.
  3. The rest of last season's players, from the first seat up to its opener.

  Computers stand in the line like people. Someone who played last season, left or was removed, and came back keeps their place, though their seat is now at the end.

### Matches
- A match is 3, 5 or 7 seasons, and its length never changes. It begins with its first season, and only when no other match is under way. Every season started before it ends belongs to it.
- A match's totals are just the points scored in its own seasons, apart from a play-off. Its leaders have the highest total, unless that's 0.
- Once a match has ended, its totals and champions never change, whoever comes or goes.
- At the last season's flood, a sole leader is champion, and with no leader there's no champion. If several lead, no other season starts until whoever is then host has let them share the match or started its one play-off. A host who is one of them shares it too.
- A play-off seats just the tied leaders, in seat order. So every leader has to live there, none may be sitting out, and one must be a person. Its winners are the champions, and if every house floods, its players share the match.
- **Ending a match early** is for the host alone, between seasons and with some still to play, and the page asks first. The champions are then its leaders, apart from whoever is host at that moment, who never wins that way. Nobody moves up in the host's place.

### The almanac
- **The table of rain** counts each rainfall of all the village's flooded seasons once, for the person or computer who was dealt it, even if they have left since. It counts nothing else, not even the viewer's own rain before its flood, so until then a newcomer has no row and a new village has no table.
  - A row gives how often its player was dealt each of 1 to 6 feet, and the average of those counts to one decimal, where a half rounds up. "Everyone" comes last, with each column's sum and the average of all that rain.
  - The highest average comes first, judged before rounding. Among equals it's whoever first played, and then their seat in that season. The rows are all on one page, can't be sorted another way, and have a line under them which says that fair rain averages 3.5 feet.

## Other rules

### Villages
- When a host leaves, the village passes to the person who has lived there longest.
- The host may replace the invitation link at any time, even in a full village, and that removes nobody. Removing a person replaces it too, even if they have just left, but leaving or removing a computer doesn't. An old link is refused like one that never existed.
- Someone who joins during a season watches it, and plays from the next.
- A village's name has up to 40 characters, and a remark up to 200. Newcomers can read the remarks that are kept.
- Nobody lives in more than 50 villages.

### Seasons
- The host picks the time for each turn as a season starts: 30 seconds, 2 minutes or a day. A computer takes 2 seconds. If the server is down, only the turn that was running is lost.
- Each round starts one seat further along than the last.
- The most points win a season, and a tie is shared. Nobody wins if every house floods.

### Matches and the almanac
- In a match, a missed season scores nothing, and computers count like people. Whoever leaves or is removed keeps their total, can still win, and carries on from it if they come back.
- Ending a match, sharing it or starting its play-off is refused if another season has begun since the host's page was drawn.
- A match's table has everyone who has been dealt into one of its seasons, highest total first. Among equal totals a champion comes first, and then whoever first played.
- The almanac counts every finished season, and keeps the points of those who have left. A shared match counts as won for each champion.

### The page
- The game's page shows the neighbors, the season and the match as they all stood at one moment, however late its news is.
- Every start, a play-off's too, offers the time of the village's latest season, whoever hosts. A village's first offers 2 minutes. A length and a time that the host has picked stay picked through "Watch again", and are forgotten once a season starts.
- Between seasons, every neighbor's page says why the next can't start, if it can't.
- While the water is rising on a page, even in a replay, it offers no start, and doesn't show that season's points, a tie or the champions. The champions then stay until the next season starts.
- The match's line counts its seasons in words, as in "The match's second season of three", so that "Season 2" is always the village's number.
- While a season runs, its page says in one line how the one before ended, and links to it. That gives the flood's height, who won or that nobody did, and the viewer's own result if they played.
- On the game, the almanac and a past season's page, the title says "Your turn!" within 10 seconds of the viewer's turn starting in that village, and stops as promptly, even in a hidden tab. Where they can't build, "Your turn" is also at the foot of the screen, as a link to the game.
- The page lists the turns that are still to come in the round. On a phone, upright or sideways, Build stays at the foot of the screen all through the player's turn. Sideways, "Your turn" is beside it.
- In the list of neighbors, each has the color of their house in the picture. Anyone with no house there is gray.
- The gauge leaves out any label that the flood's badge could touch.
- Hunches stay in the player's browser, and last for one season in one village. The chances that the page shows take them as true, and treat every other unknown valley as a fair die.
