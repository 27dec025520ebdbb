# Notes

## Open questions
- **Should coming and going be able to put off someone's turn to open?** Today it can, by the line below. The alternative is that whoever has gone longest without opening is next.
  - Ann, Bo, Cy and Dee sit in that order, and Ann opens. Bo leaves and comes back, so he opens next, from the last seat. Ann then opens again, before Cy or Dee has.
  - Once the last seat has opened, a host who swaps one computer for another before each season makes a computer open every time. No person ever opens again.
- **Should a player be able to say "I'll leave after this flood"?** Today they can only leave between seasons. A host who starts each season as the last ends keeps them in the village for good.
- **Should the host be able to replace the invitation link at any time?** Today only removing a person does. Someone who joins, talks and leaves before the host sees them can keep doing so.
- **Should a village pass on when its host is disabled or never returns?** Today nobody else can start a season there, so the rest have to found a new village and lose their almanac.
- **Should the next season wait until everyone has seen the flood?** Today a start replaces it on every screen, even while the water is rising, and it's then only in the almanac.
- **Should names be told apart?** Today two neighbors can have the same name, and a person can be called "Heron", or "You", which is also what the page calls the viewer. Names could be refused, or numbered.
- **Should a village keep only so many seasons?** Today it keeps them all in memory. Two accounts can save about 20,000 a day, and their almanac is then 1 MB.

## Rules that must always hold

### Who may see and do what
- A **visitor** may read how to play, create an account and sign in.
- Anyone who is **signed in** may found a village and be its host, or join one whose invitation they have. An invitation shows just the village's name, its host and how many live there.
- A **neighbor** may see their village, its houses, its talk and its past seasons. They may invite others, talk, build their own house on their turn, and leave. Nobody else can see any of that.
- Only the **host** may start a season, add a computer neighbor, or remove someone else. The host sees no more than any other neighbor.
- **Staff and admins** look after accounts. That gives them no way into a village.
- Nobody is put in a village by someone else.
- A season's players can't leave or be removed until the flood.
- A village is deleted when its last person leaves, and only then. All its records go with it.

### The game
- Nobody sees another valley's rainfall before the flood. Nor does a computer neighbor.
- A season has exactly one rainfall for each of its players, who owns it.
- Rainfall never changes once a season has begun.
- A valley gets 1 to 6 feet of rain, all equally likely.
- Timber already used can't be moved.
- Each round a player gets as much timber as there are players, and 2 more. A foot of stilts costs 1, and a room costs 2. A house begins as one room on the ground.
- Everyone builds once in each of four rounds, and spends exactly that round's timber. It may be split between stilts and rooms, but not saved.
- Neighbors take turns, and each build shows at once. Nobody builds out of turn, or on someone else's house.
- If a person's time runs out, their timber goes into stilts.
- Nobody can call a season off, not even the host.
- Each turn gets exactly its time, counted from the start or the build before it. A build is marked late just when a person's time ran out.
- The flood is the sum of every player's rainfall, and comes only after the last build.
- A house stays dry only when its stilts are strictly higher than the flood.
- Every room of a dry house scores a point, and a flooded house scores nothing.
- Nobody opens two seasons running in a village, whoever comes or goes.
- A village's first season opens at its first seat. A later one is opened by the first in this line who lives in the village:
  1. Last season's players who sat after its opener, in seat order.
  2. Neighbors who didn't play last season, in seat order.
  3. The rest of last season's players, from the first seat up to its opener.
- In that line, computers count like people, and being removed counts like leaving. Someone who played last season, left and came back keeps their place, though their seat is now at the end.
- A village plays one season at a time, has at most six neighbors, and has nobody in it twice.

## Other rules
- The host picks the time for each turn as a season starts: 30 seconds, 2 minutes or a day. A computer takes 2 seconds. If the server is down, only the turn that was running is lost.
- Each round starts one seat further along than the last.
- The most points win a season, and a tie is shared. Nobody wins if every house floods.
- Someone who joins during a season watches it, and plays from the next.
- If the host leaves, the person who has lived there longest takes over.
- Removing a person replaces the village's invitation link, even if they have just left. Leaving, or removing a computer, doesn't.
- The almanac counts every finished season, and keeps the points of those who have left.
- A village keeps its last 100 remarks, of up to 200 characters each. Newcomers can read them.
- Hunches stay in the player's browser, and last for one season. The chances that the page shows take them as true, and treat every other unknown valley as a fair die.
- Nobody lives in more than 50 villages.
