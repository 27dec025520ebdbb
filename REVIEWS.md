# Reviews

## 2027-01-08, of 79f0bee
I found two small bugs, both on the page. I found no lost data, no leak of rain and no wrong score.

### What I tried
- **The built server, against a model written from NOTES.md.** Random play in 16 villages at a time came to 8,167 seasons and 1,775 matches, with play-offs, early ends, computers, sitting out, removals and strangers. The server was killed 11 times, and cut-off calls were sent again. Every acceptance, opener, score, champion, standing and row of rain agreed.
- **Size and age.** A village of 16,000 matches gave its almanac in 0.24 s, and both restarting and deleting it took under a second. Data saved by 2a3145a, before sitting out and matches, opened and played on.
- **Odd input.** Huge, negative and empty arguments, markup and control characters in names and talk, names of 100 letters, and staff inviting an address that's in use.
- **The page in Chromium,** 390 and 1280 wide: six players, pages of floods and matches, lost replies, late requests, double presses, one player building from two tabs, a server that's down past a deadline, removal while typing, and random clicks.

### Bugs, worst first
1. **The village's page throws an error if it's opened just as a match's last season starts or floods.**
   - Input: Ann, Bo and Cy have played six seasons of a match of 7. Bo is on the almanac, with a slow connection: his `matches/latest` request takes 0.3 s to reach the server, and each `/_calls/live` takes 0.6 s. He presses Play, and 0.15 s later Ann starts the last season. It also happens if `seasons/latest` is the late one, and the last season's last build is made in that time.
   - Right answer: the village as it was just before, or just after. Nothing has failed, and a match of 3 has no fourth season.
   - What it did: it threw an uncaught error and said "Something went wrong." The game caught up about a second later, but the notice stayed. In a match of 3 it said "Next is the match's 4th season." for that second. I didn't see it when only the one request was late, or on a page that was already open.
2. **A name that's written right to left scrambles the words beside it.**
   - Input: a player called "محمد" says "6 ft in my valley", or one called "דנה" says "2 or 3, I think".
   - Right answer: the name, and then the remark as it was typed. These are ordinary names, and feet of rain are what players talk about.
   - What it did: it drew the remark's number to the left of the name, and the rest to its right, as in "6 NAME ft in my valley".
   - A name may also end in the invisible U+202E. The rest of the line is then backwards on everyone's page, other people's names included. "I have 12 ft of stilts" read "stlits fo tf 21 evah I", and the line about the last flood ended ".1 derocs uoY".

### For the owner to decide
I saw each of these, and none breaks a written rule.
- **A host can win a match by removing its leader.** Bo led Ann by 2 to 1 after one season of three. Ann removed him, invited Cy, played the other two and was champion with 3. NOTES.md only stops a host from winning by an early end. Should a match's players be safe from removal until it ends?
- **A host who leads can also hand over, and win by an early end.** Ann led after one season of seven, left, and came back by the same link. Bo, now the host, ended the match, and she was champion. It takes his help.
- **A match forgets its time for each turn.** After a first season at "A day", the next start offers "2 minutes". The host pressed Start, and within half an hour all twelve turns had run out. That season counts, and can't be called off. "Watch again" also puts a chosen length and time back to "One season" and "2 minutes".
- **One long word in a name pushes the almanac's figures out of view.** At 1280 wide, "Wolfeschlegelsteinhausenbergerdorff" pushes "Matches won" out of the standings' card. A name of 100 letters does that to every figure there, and to the floods' heights. The row stays after its player is removed. The table of rain fits either way.
- **README.md's three limits are as it says.**
  - With the host disabled in the middle of a match, nobody could go on with it, end it or remove them.
  - A second "Bo" can't be told from the first in the talk, and a player called "You" made the coming turns read "You › You".
  - Two accounts saved those 16,000 matches in three minutes, and anyone may make an account. While that almanac was open, ten saves a second in another village kept a quarter of a core busy, though they were no slower.

## 2027-01-08, a second look, of b72d7c7
I found no new bug. The code is as it was, so the two above are still open.

### What I tried
- **Accounts.** Joining from an invitation with a wrong code, a short password, a taken address or a reload halfway. A reset, a disabling and a demotion under an open page, signing in there as someone else, and Back after signing out. Staff acting on an invited admin, and a changed ADMIN_EMAIL. Nobody saw or did what they shouldn't.
- **Mail,** through a relay that refused, put off or stalled on some addresses, or was down across a restart. The good mail all came, within 3 seconds of the relay working.
- **The saved data,** with each file cut short, changed by a bit, emptied or missing, and the folder linked, missing or used by two servers. A journal that was cut short started without its lost end, and logged that. Other damage lost nothing or stopped the start. In a scene, ten minutes of a full or failing disk cost only the running turn.
- **The turn clock and the rain,** over 3,000 seasons with computers, 1,000 at a time, with restarts between. I saw no computer more than about 0.2 s late. The 7,500 rainfalls were even, and the first two valleys' were independent.
- **The page in Chromium.** Hidden and frozen tabs, nine tabs at once, and hunches across tabs, Back, seasons and blocked storage. Fast typing on a slow connection, typing before the script came, and talk past 100 remarks. A season by keyboard, dark mode, 320 wide, German and Arabic browsers, bad addresses, and a village that 141 people had played in.
- **Not tried:** out/backup and the Dockerfile, since this machine lacks the tool that `stet deploy docker` needs. `stet release --verify` made a release, but lacked the tool to verify it.

### For the owner to decide
- **A player who isn't looking at the game can lose turns with no warning.** Once a tab had been hidden for a minute, Chromium let it ask for news only once a minute. With 30-second turns, its title first said "Your turn!" 57 s after the player's first turn began, and they lost two. The almanac and a past season's page never say that it's your turn, though the game links to both. Should they?
- **Build doesn't stay in view on a phone that's held sideways.** At 844 by 390 and 667 by 375, both Build and "Your turn" are below the first screen. NOTES.md says "on a phone", but its ticket named only 390 by 800. Upright, "The link is copied" covers most of Build for 5 seconds.
- **Heron builds stilts that no flood could need.** In a game of two, with 1 foot in its valley, it built 10 feet, though the flood couldn't pass 7. That cost it a sure room, as it did in 20 of 40 such games. Is that still "Plays it safe"?
- **Nobody can change their name or delete their account.** Staff can't rename a member either, so a slip or an insult stays in every almanac, and the first admin plays as "Admin".
- **Signing out erases a player's hunches,** even in the middle of a season of day-long turns. NOTES.md says that they last for the season.
- **Setting the server's clock back stretches the running turn.** In a scene it went back an hour, and a 30-second turn was still open five minutes later. The next turn was right, and talk kept its order.
