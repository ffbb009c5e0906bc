# Reviews

## 2027-01-07: a second look, at many guests who don't read (ccb7765)
All of this was on the built server, over TCP. The code is the same as in the review below, whose
two bugs are still open. Those hurt the guest who reads slowly. These two hurt guests who keep up.

### Bugs
The options and socket buffers are the defaults. ann, bob, cy and dee come in first, each from an
address of their own, and read all that they're sent. Then 94 onlookers come in from one other
address, and stop reading. A *visit* gives a new name, and then sends `say` and 120 letters, `fill`
and `quit`. The onlookers' and visitors' names have 12 characters.

**1. A stranger can get other guests disconnected at their next command, even players in a game.**
- Input, from one address: each onlooker types `say` and 120 letters 42 times, 2.05 seconds apart.
  Their address then makes visits as fast as it's allowed, until five in a row are cut off. That's
  about 210 visits, and under two minutes in all. ann, bob and cy then each type `ready`.
- Input, in a game: the four are in round 1, and the onlookers say nothing. Twenty addresses take
  turns to make visits until five in a row are cut off, which is about 1,600 in 4 to 10 seconds.
  ann, bob and cy then each type `try bear camel`.
- Right answer: they get in line, or their lists are taken. They meet none of the reasons that
  NOTES.md gives for disconnecting a client, and rules 7, 10 and 16 protect them from what others
  do. README.md only warns that many addresses can get guests who aren't playing disconnected.
- What happened: from one address, two or all three of them were disconnected with no reply, in all
  five runs. In a game, two or all three were disconnected, and so forfeited it, in six runs of
  eight. The log said `task stopped: Memory (its limit is 16384 KB, …)`.
- It depends on the numbers and the timing, so keep to these. Nobody was cut off this way when the
  onlookers read, with 80 of them, with talk but no visits, or with visits that said nothing. Nor
  did I get it from one address during a game, or from twenty with 96 onlookers and nobody else.

**2. A guest who is cut off like that can stay in the hall, and can't get their name back.**
- Input: either of the above. Then close the onlookers' connections and those of whoever was cut
  off, and wait. dee types `who`, and a new client gives the name of one who was cut off.
- Right answer: they're gone from the hall and the game, and the name is accepted. NOTES.md says
  that "a name is free again once its connection ends", and that disconnecting forfeits the game.
- What happened: 150 seconds later, with only dee connected, `who` said `Here: ann, bob, dee.`, and
  `ann` got `! That name is taken. Try another.` In a game, cy was still shown as `(playing)`, and
  was still in `who` 200 seconds later, when the game was over. At least one of the three was left
  behind in four of the five runs from one address, and in five of the eight in a game. Some
  visitors were too. I never saw one of them go.

### For the owner to decide
These are besides the six in the review below. NOTES.md names the first two, and each did happen.
- The hour of silence also applies to a guest in line. ann typed `ready` and read all that she was
  sent. An hour later she was disconnected, with no warning beforehand.
- Anyone can speak under a name as soon as its connection drops. A tenth of a second after ann's
  did, another address took it. bob saw `ann leaves.`, `ann arrives.` and `ann says: hi`.
- A client that has sent over 256 bytes of a line is told nothing until it ends the line. With 304
  bytes sent, ann's clue didn't come until the round was over. With 104, it came on time. A client
  that sends whole lines won't meet this.

### Tried, with nothing found
- An hour of one guest talking to a full hall that kept up. The server stayed under 6 MB.
- 3,099 visits without talk from one address, over 48 minutes. Guests in line who read slowly or not
  at all kept their places.
- 5,000 clients with no name, all sending blank lines. A player's list was answered within 20 ms or
  so.
- Twenty clients asking for one name at once, 50 times, and a line of 35, which went into three
  games in order.
- A client that sends its commands and closes its sending side, and one that sends back all that
  it's told.
- Suspending the server past a deadline, a second server on the same port, and killing it and
  starting it again on that port at once.

## 2027-01-07: after `say` (757e24b)
All of this was on the built server, over TCP.

### Bugs
Both need a busy hall and a client that reads more slowly than the talk arrives. In each, 90 guests
from one address type `say` and 120 letters every 2.05 seconds, which is about 6 KB a second. The
options and socket buffers are the defaults.

**1. Talk disconnects a guest who is still reading, and they lose their place in line.**
- Input: a guest types `ready`, and then reads 125 bytes every quarter second without a break,
  while the 90 talk.
- Right answer: they stay in line, and at worst miss some talk. The ticket and rule 16 say that
  talking never changes a place in line. README.md says that a guest who is behind misses what's
  said until they catch up, and NOTES.md only excepts a client that reads nothing at all for a
  minute.
- What happened: after 132 seconds the others were told that the guest leaves, and `who` no longer
  had them. The log said that a peer "didn't read anything for 60000 ms", though it had read 66 KB.
  A guest in line who read 2 KB a second went the same way after 375 seconds. With nobody talking,
  both were still in line after 15 minutes.

**2. Talk holds up a slow reader's own commands, so others get ahead of them in line.**
- Input: ann reads 2 KB a second, while the 90 talk for 150 seconds and then stop. She types
  `ready`, and five seconds later bob does.
- Right answer: ann is first in line and bob second, as they are when nobody has talked (rules 10
  and 16).
- What happened: bob was "1 in line". ann's `ready` took effect 18 seconds after she sent it, and
  she was "2 in line". It took 13 seconds when she read 4 KB a second through five minutes of talk.
- It reaches into a game too. With ann in line before the talk, and a game that began 30 seconds
  after it had stopped, her `try bear camel` was taken 28 seconds after she sent it. She sent it
  blind: 100 seconds after round 1 began she was still being sent old talk, and hadn't seen her
  clue. With no talk, she saw the round and her list was taken within a second.

### For the owner to decide
README.md or NOTES.md names each of these, and each did happen.
- Players don't hear onlookers, though the ticket has every guest told. eve, who was watching, typed
  `say Go ann!` and was told `eve says: Go ann!`, with no sign that none of the players heard it.
- A guest in line who reads nothing, as when their client is suspended, was disconnected after 130
  seconds of the talk above. In a quiet hall they kept their place. That's against rule 16 as well.
- Reconnecting gets round the two-second wait. One address sent a guest 199 lines of talk in a tenth
  of a second, and there's no way to mute it.
- One address took all 100 places, and a guest from another was told that the fairground is full.
- 6,000 visits from 250 addresses got a guest who wasn't reading disconnected, and so out of the
  line, in 62 seconds.
- A `say` of 300 characters gets `! That line is too long.`, and not the ticket's refusal.

### Tried, with nothing found
- `say` at 120 and 121 characters and at 256 and 257 bytes, with CR LF, tabs, escapes, NUL and bad
  UTF-8, either side of the two seconds, in two pieces, cut short, and before a name.
- Names that look like commands, computers or HTTP, a 3 MB line, very long and very short times in
  the options, and a shutdown during a round.
- 1,294 games (3,475 rounds) of one to ten people, with computers, talk, votes, and players who left
  during a round and came back under the same name. A separate referee checked the clues, seats,
  ties, animals, tunes and winners from what the guests saw.
- 80 onlookers each sent 1,000 commands at once, and a player's list was still answered in 8 ms.
