# Notes

## Rules that must always hold
1. No animal carries two riders, and no rider gets two animals.
2. I only ride an animal that I listed and could reach.
3. I never miss a listed animal within reach while it stays empty or goes to someone farther away,
   unless I got one that I preferred.
4. Every clue about the music is true.
5. Nobody sees my clue, my list or my pace, or when the music will stop, before it stops, unless a
   player gives it away with `say`. Neither the picture nor an earlier game says when that will be.
6. A game starts with four to ten players, and each round starts with one animal too few. If I get
   a seat I stay in, and once I'm out I get a vote on the tune but never a seat.
7. A round has the last round's animals, less those that the attendant is said to take away.
8. Nobody can hold up a game, even by going silent, not reading or disconnecting. Whatever its
   players do, one that starts with N players is over within 4 × (N − 1) rounds.
9. A game is never called off in a round in which somebody got a seat.
10. While I'm still in a game, nothing that anyone outside it does sends me a message.
11. No other guest can change my list or my vote, or get ahead of me in line.
12. A computer's list and pace depend only on the picture and its own clue, never on the stopping
    beat or anyone else's clue, list or pace.
13. A computer never takes a place that a person in line could have had.
14. Whatever I say reaches others as one line that begins with my name and `says:`.
15. Talk never changes a list, a vote, a place in line or a deadline, or costs me a list or a vote
    that I sent in time. That holds however slowly I read, with one limit: after an hour in which
    the network shows no reading, I'm disconnected, even if I keep typing and only talk is waiting.
16. No other guest, by leaving their messages unread, can get me disconnected.
17. Once my connection has ended, for any reason, I'm gone from the hall and my name is free.

## Other rules
These are the ones that neither SPEC.md nor README.md gives.

### Coming in
- The hall has room for 100 guests, not counting computers.
- A name is 1 to 12 ASCII letters and digits, a letter first, and is shown in lower case. There are
  no passwords.
- One address can give 200 names at once, and then one a second. After that it's told to wait.
- Guests hear who arrives, gets in line and leaves. Those who are still in a game only hear when one
  of them leaves.
- A refusal begins with `!`.

### The line
- A line has enough players if it holds four people, or anyone who has asked for computers. The game
  then starts at once if every guest is in line or ten are, and otherwise after the gathering time.
  It goes on hold if the line stops having enough.
- The size in a `fill` is one number in plain digits, and a bad one is refused before anything else.
  The other guests who'd hear of a `ready` hear of my request, but not its size. A further `fill`
  replaces the size, and tells only me. The request lapses when my game starts or I leave.
- If my `ready` gets me into a line of fewer than four, none with a request, I'm told about `fill`.
- With no game on the way, `look` says how many are in line, and suggests `fill`, and also `ready`
  if I'm not in line.

### Rounds
- A clue leaves three or four of the tune's eight beats open. Two players may get the same one.
- A list holds three animals, or two once four or fewer are left, and can't name one twice. If it
  could name them all, getting a seat wouldn't depend on the list or the clue.
- A pace is steady if a list doesn't give one. Everyone is told who has chosen.
- A command that the server takes after a deadline is too late for it.
- Players' numbers are drawn each round.
- A round is seatless if nobody gets a seat, though somebody had a list, even a computer. Everyone
  is warned after the third in a row, and the fourth leaves the game with no winner. Only a round in
  which somebody gets a seat sets the count back, and each game starts from nothing.
- A round in which nobody had a list puts everyone out, and nobody wins.
- The first tune is the waltz. Players who are out can vote at any time, and a vote stands until the
  next round starts, unless the voter changes it or leaves. The tune with the most votes is
  played. Chance settles a tied vote, and picks the animals to take away.
- Disconnecting forfeits the game, and coming back doesn't restore a place in it. If that leaves one
  player in, they win at once. Others' numbers close up, in the same order.

### Computers
- Computers are named, in order, bot-ada, bot-ben, bot-col, bot-dot, bot-eli, bot-fay, bot-gus,
  bot-hal and bot-ivy. `who` lists them after the guests until their game ends.
- A computer chooses as the round is dealt, with no `has chosen` line, and keeps that list even if
  somebody then leaves. Its list for a pace is as long as the round allows, highest score first and
  then alphabetical. A tie between paces goes to steady, then slow, then fast.
- When only computers are still in, the game ends at once, with no ballot or break. If there's just
  one, it's named as the winner.

### Talk
- `say` may be in any case, and it takes a space after it, not a tab or a comma. Spaces at either
  end of the words are dropped and a run of them becomes one. The words are checked before the wait.
- The two seconds count from my last accepted `say`, and end with my connection. Only I hear of a
  refusal.
- The line that tells a speaker that the players can't hear them counts as talk, so a speaker who is
  far behind misses it along with their own line.

### Connections
- If I send many commands at once, I get each answer in order.
- A client with no name is disconnected after a minute of silence, or of reading nothing that's
  sent, or for a line over 256 bytes.
- From a guest, any line over 256 bytes is refused as too long, even a `say`. It starts both the
  hour without typing and the hour without reading again.
- How far behind I am is what's waiting for me, beyond what the server has begun to send. Talk
  counts toward the 64 KB at which I miss what's said. Over 64 KB, not counting talk, my commands
  wait. If that much is neither talk nor answers to my own lines, I'm told why I'm disconnected.
- If I quit or close my sending side, I leave the hall at once. I'm still sent what was waiting,
  unless I go a minute without reading, or closed it partway through a line over 256 bytes.
