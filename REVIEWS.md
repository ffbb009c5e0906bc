# Reviews

## 2027-01-07: after `say` (757e24b)
All of this was on the built server, over TCP.

### Bugs
Both need a busy hall and a client that reads more slowly than the talk arrives. In each, 90 guests
from one address type `say` and 120 letters every 2.05 seconds, which is about 6 KB a second. The
options and socket buffers are the defaults.

**1. Talk disconnects a guest who is still reading, and they lose their place in line.**
- Input: a guest types `ready`, and then reads 125 bytes every quarter second without a break,
  while the 90 talk.
- Right answer: they stay in line, and at worst miss some talk. The ticket and rule 16 say that
  talking never changes a place in line. README.md says that a guest who is behind misses what's
  said until they catch up, and NOTES.md only excepts a client that reads nothing at all for a
  minute.
- What happened: after 132 seconds the others were told that the guest leaves, and `who` no longer
  had them. The log said that a peer "didn't read anything for 60000 ms", though it had read 66 KB.
  A guest in line who read 2 KB a second went the same way after 375 seconds. With nobody talking,
  both were still in line after 15 minutes.

**2. Talk holds up a slow reader's own commands, so others get ahead of them in line.**
- Input: ann reads 2 KB a second, while the 90 talk for 150 seconds and then stop. She types
  `ready`, and five seconds later bob does.
- Right answer: ann is first in line and bob second, as they are when nobody has talked (rules 10
  and 16).
- What happened: bob was "1 in line". ann's `ready` took effect 18 seconds after she sent it, and
  she was "2 in line". It took 13 seconds when she read 4 KB a second through five minutes of talk.
- It reaches into a game too. With ann in line before the talk, and a game that began 30 seconds
  after it had stopped, her `try bear camel` was taken 28 seconds after she sent it. She sent it
  blind: 100 seconds after round 1 began she was still being sent old talk, and hadn't seen her
  clue. With no talk, she saw the round and her list was taken within a second.

### For the owner to decide
README.md or NOTES.md names each of these, and each did happen.
- Players don't hear onlookers, though the ticket has every guest told. eve, who was watching, typed
  `say Go ann!` and was told `eve says: Go ann!`, with no sign that none of the players heard it.
- A guest in line who reads nothing, as when their client is suspended, was disconnected after 130
  seconds of the talk above. In a quiet hall they kept their place. That's against rule 16 as well.
- Reconnecting gets round the two-second wait. One address sent a guest 199 lines of talk in a tenth
  of a second, and there's no way to mute it.
- One address took all 100 places, and a guest from another was told that the fairground is full.
- 6,000 visits from 250 addresses got a guest who wasn't reading disconnected, and so out of the
  line, in 62 seconds.
- A `say` of 300 characters gets `! That line is too long.`, and not the ticket's refusal.

### Tried, with nothing found
- `say` at 120 and 121 characters and at 256 and 257 bytes, with CR LF, tabs, escapes, NUL and bad
  UTF-8, either side of the two seconds, in two pieces, cut short, and before a name.
- Names that look like commands, computers or HTTP, a 3 MB line, very long and very short times in
  the options, and a shutdown during a round.
- 1,294 games (3,475 rounds) of one to ten people, with computers, talk, votes, and players who left
  during a round and came back under the same name. A separate referee checked the clues, seats,
  ties, animals, tunes and winners from what the guests saw.
- 80 onlookers each sent 1,000 commands at once, and a player's list was still answered in 8 ms.
