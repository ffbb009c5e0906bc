# Notes

## Open questions about the spec
- Should the hour without reading apply to a guest who keeps typing? It does today. TCP shows
  reading only in steps of up to a few hundred KB, so a guest who reads less than a step in an hour
  looks like one who has stopped. An hour of heavy talk then disconnects them, against rule 19.
  Lifting it would let a client that never reads keep its place for as long as it types.

## Rules that must always hold
1. No animal carries two riders, and no rider gets two animals.
2. I only ride an animal that I listed and could reach.
3. I never miss a listed animal within reach while it stays empty or goes to someone farther away,
   unless I got one that I preferred.
4. Every clue about the music is true.
5. Nobody sees my clue, my list or my pace, or when the music will stop, before it stops, unless a
   player gives it away with `say`. Neither the picture nor an earlier game says when that will be.
6. A game starts with four to ten players, and each round starts with one animal too few. If I get
   a seat I stay in, and once I'm out I get a vote on the tune but never a seat.
7. A player who goes silent, stops reading or disconnects can't hold up the game.
8. A round has the last round's animals, less those that the attendant is said to take away.
9. While I'm still in a game, nothing that anyone outside it does sends me a message.
10. No other guest can change my list or my vote, or get ahead of me in line.
11. Whatever its players do, a game that starts with N players is over within 4 × (N − 1) rounds.
12. A game is never called off in a round in which somebody got a seat.
13. A computer's list and pace depend only on the picture and its own clue, never on the stopping
    beat or anyone else's clue, list or pace.
14. A computer never takes a place that a person in line could have had.
15. Whatever I say reaches others as one line that begins with my name and `says:`.
16. Talking never changes a list, a vote, a place in line or a deadline.
17. No other guest, by leaving their messages unread, can get me disconnected.
18. Once my connection has ended, for any reason, I'm gone from the hall and my name is free.
19. However slowly I read, other people's talk never costs me a place in line, or a list or a vote
    that I sent in time.

## Other rules
- A server has one carousel, and room for 100 guests, not counting computers. Those who aren't
  playing only watch and talk.
- A name is 1 to 12 ASCII letters and digits, a letter first, and is shown in lower case. There are
  no passwords, and a name is free again once its connection ends.
- One address can give 200 names at once, and then one a second. After that it's told to wait.
- One address may hold every place in the hall or in a game, since a party can share one.
- A line has enough players if it holds four people, or anyone who has asked for computers. The game
  then starts at once if every guest is in line or ten are, and otherwise after the gathering time.
  It goes on hold if the line stops having enough.
- Guests hear who arrives, gets in line and leaves. Those who are still in a game only hear when one
  of them leaves, and can ask with `who`.
- Any guest may `say` something at any time, and the server doesn't judge it. Every guest is told,
  the speaker too, except that those who are still in a game only hear each other. Nothing is kept
  for later arrivals, and computers neither talk nor listen.
- The line that tells a speaker that the players can't hear them counts as talk. A speaker who is
  far behind misses it along with their own line. A refused `say` doesn't bring it.
- `say` may be in any case, and it takes a space after it, not a tab or a comma. Spaces at either
  end of the words are dropped and a run of them becomes one. What's left has to be 1 to 120
  printable ASCII characters, and that's checked before the wait.
- A guest may speak two seconds after their last accepted `say`. Only they hear of a refusal, and it
  doesn't restart the wait. The wait ends with their connection, so whoever next has the name
  doesn't inherit it.
- Anyone who isn't still in a game can get in line for the next. The first ten in line play, and
  computers bring the game up to the largest size that any of those ten asked for.
- `fill` gets me in line as `ready` does, or keeps my place, and asks for a game of 4 to 10 (4 if I
  don't say). The size is one number in plain digits, and a bad one is refused before anything else.
  The other guests who'd hear of a `ready` hear of my request, but not its size. A further `fill`
  replaces the size, and tells only me. The request lapses when my game starts or I leave.
- If my `ready` gets me into a line of fewer than four, none with a request, I'm told about `fill`.
  A `ready` that's refused brings no hint.
- With no game on the way, `look` says how many are in line, and suggests `fill`, and also `ready`
  if I'm not in line.
- Computers are named, in order, bot-ada, bot-ben, bot-col, bot-dot, bot-eli, bot-fay, bot-gus,
  bot-hal and bot-ivy, which no guest can be. `who` lists them after the guests until their game
  ends. They play by the same rules as people, but never vote.
- A computer chooses as the round is dealt, with no `has chosen` line, and keeps that list even if
  somebody then leaves. At each pace, an animal scores 2 for each starred cell of its chart and 1
  for each other cell within reach. The list for a pace is as long as the round allows, highest
  score first and then alphabetical. It takes the pace whose list has the highest total, and a tie
  goes to steady, then slow, then fast.
- As soon as two or more computers are still in and no person is, the computers win, with no ballot
  or break. That isn't a calling off. A computer that's the last one in wins as a person would.
- The first tune is the waltz. Players who are out can vote at any time, and votes are cleared as a
  round starts. Chance settles a tied vote, and picks the animals to take away.
- A clue leaves three or four of the tune's eight beats open. Two players may get the same one.
- The music stops as soon as everyone has a list, and until then a list can be replaced. Everyone is
  told who has chosen. A player with no list when time runs out gets no seat.
- A list holds three animals, or two once four or fewer are left, and can't name one twice. If it
  could name them all, getting a seat wouldn't depend on the list or the clue.
- Each player secretly picks one of three paces. It's steady if a list doesn't give one.
- A tie in distance goes to the lower number, and numbers are drawn each round.
- Several players may go out in one round. As many animals are then taken away as leave one too few.
- A round is seatless if nobody gets a seat, though somebody had a list, even a computer. It puts
  nobody out, and is replayed, up to three times in a row. Everyone is warned after the third, and
  the fourth calls the game off, with no winner. Only a round in which somebody gets a seat sets the
  count back. Leaving doesn't, and each game starts from nothing.
- A round in which nobody had a list puts everyone out, and nobody wins.
- Disconnecting forfeits the game, and coming back doesn't restore a place in it. If that leaves one
  player in, they win at once. Others' numbers close up, in the same order.
- A client is disconnected after a minute of silence, or of reading nothing that's sent, before it
  has a name, and after an hour of either with one. A line over 256 bytes starts both hours again.
- How far behind I am is what's waiting for me, beyond what the server has begun to send. At 64 KB,
  talk included, I miss what's said. Over 64 KB, not counting talk, my commands wait, and I have a
  minute to catch up or be disconnected. If that much is neither talk nor answers to my own lines,
  I'm disconnected even if I do catch up, and told why.
- If I quit or close my sending side, I leave the hall at once. I'm still sent what was waiting,
  unless I go a minute without reading.
- A refusal begins with `!`. A line over 256 bytes is refused as too long, even a `say`, and closes
  the connection if the client has no name yet.
