# Notes

## Open questions
The brief leaves these open. Each says what the game does today.

- **What does "openly" mean for the order of play?** Neighbors take turns, and each build shows at once. If they built whenever they liked, everyone would wait to go last.
- **May a round's timber be split, or saved?** It may be split between stilts and rooms, but not saved. Otherwise everyone would keep it all for the last round, and there would be no stilts to read.
- **How much rain and timber is there?** A valley gets 1 to 6 feet, all equally likely. Each round a player gets as much timber as there are players, and 2 more. A foot of stilts costs 1, and a room costs 2. A house begins as one room on the ground.
- **What if someone stops playing?** Each turn has a time limit, after which its timber goes into stilts. Nobody can call a season off, not even the host.

## Rules that must always hold

### Who may see and do what
- A **visitor** may read how to play, create an account and sign in.
- Anyone who is **signed in** may found a village and be its host, or join one whose invitation they have. An invitation shows just the village's name, its host and how many live there.
- A **neighbor** may see their village, its houses, its talk and its past seasons. They may invite others, talk, build their own house on their turn, and leave. Nobody else can see any of that.
- Only the **host** may start a season, add a computer neighbor, or remove someone else. The host sees no more than any other neighbor.
- **Staff and admins** look after accounts. That gives them no way into a village.
- Nobody is put in a village by someone else.

### The game
- Nobody sees another valley's rainfall before the flood. Nor does a computer neighbor.
- Rainfall never changes once a season has begun.
- Timber already used can't be moved.
- Everyone builds once in each of four rounds, and spends exactly that round's timber.
- Nobody builds out of turn, or on someone else's house. If a person's time runs out, their timber goes into stilts.
- The flood is the sum of every player's rainfall, and comes only after the last build.
- A house stays dry only when its stilts are strictly higher than the flood.
- Every room of a dry house scores a point, and a flooded house scores nothing.
- A village plays one season at a time, has at most six neighbors, and has nobody in it twice.

## Other rules
