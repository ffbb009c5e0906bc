# Carousel Musical Chairs

A TCP server for a game of four to ten players, who walk beside a carousel that has one animal too
few. Its three rings turn at different speeds, and nobody knows just when the music will stop.

    stet build
    tmp/main --listen 127.0.0.1:9000

Each player connects with any line-by-line client, such as `nc 127.0.0.1 9000`, and types a name
and then `ready`, or `fill` to play with computers. Listen on `0.0.0.0:9000` to let other machines
in. `--choosing 60s`, `--pause 15s` and `--gathering 30s` set the time for a round, for the break
after it, and for more players to get ready. Nothing is saved.

Before you open the server to strangers, know that one address may hold every place in the hall or
in a game, since a party can share one. A stranger who keeps coming and going can also flood guests
who aren't playing with news: about 250 bytes a second from each address, after a first 50 KB.
Unlike talk, that can get a guest disconnected, if they read so slowly that they fall 64 KB behind.
There's no way to mute a guest, and one who reconnects may speak again at once.

## How to play
Each round shows everyone the carousel, unrolled into a loop of 24 steps. Only you see your clue,
and a chart of how far you'd be from each animal on the beats that it leaves open.

    The organ plays a contrary tango, to stop on one of beats 4 to 11.
      inner  |. . . . . . . . . . . . . . . . . . . . . . . D | <- 2 a beat
      middle |. . . . . . . . . . . . . . . . . . . . C . . . | -> 4 a beat
      outer  |. . . . . . B . . . . . . . . . . . . . . . . . | <- 1 a beat
      path   |1           2           3           4           | -> 1 to 3 a beat
              1 bob   2 ann   3 cy   4 dee
    Your clue: The music stops on one of beats 7 to 9.
    Your steps to each animal (- out of reach, * nearest if the rest walk steady):
      pace     | slow        | steady      | fast
      beat     |  7   8   9  |  7   8   9  |  7   8   9
      bear     |  2*  4   6  |  -   -   -  |  -   4   0*
      camel    |  2*  3   6  |  -   7   5  |  -   -   -
      dragon   |  -   7   4  |  3*  5   -  |  -   -   -

Secretly list your animals, best first, and your pace, as in `try camel bear slow`. When the music
stops, the nearest claimant takes each animal. The others fall back on their next choices, and may
bump someone else off. You can dash 7 steps, counting one to get in to the middle ring and two for
the inner.

Whoever is left standing is out, and helps choose the next tune, as in `vote tango`. An animal is
taken away for each of them, and the last rider wins. If somebody had a list but nobody got a seat,
the round is replayed, though the fourth such round in a row calls the game off. The other commands
are `say`, `look`, `who`, `help` and `quit`.

## Talking
Type `say Good luck, Bob!` at any time, and the guests, you included, are told
`ann says: Good luck, Bob!` You can say 1 to 120 printable ASCII characters, once extra spaces are
dropped, and speak once every two seconds. The server doesn't judge what's said, so you may give
your clue away, or lie about it.

Everyone hears the players, but those who are still in a game only hear each other, so that an
onlooker can't scroll their clues away. During a game, any other speaker is told
`Those still in the game can't hear you.` after their own line. Nothing is kept for guests who
arrive later. Computers neither talk nor listen.

## Slow clients
A `ready`, `fill`, `try` or `vote` takes effect within a second of reaching the server, however much
talk you have yet to read. You may still see the answer, or your clue, late, behind what was sent
before it. If you're 64 KB behind, you miss what's said until you catch up.

Once you have a name, you're disconnected after an hour without typing, even in line, or an hour
without reading. The network shows reading only in large steps, so a trickle can count as none. If
you fall 64 KB behind, not counting talk, you're gone within about a minute, unless it's the answers
to your own commands that put you there and you catch up in that time.

A line can be up to 256 bytes. A client that's partway through a longer one is told nothing until it
ends the line.

## Playing with computers
`fill 6` gets you in line and asks for a game of six, with computers in the empty places. The size
is 4 to 10, and `fill` alone means 4. One request is enough for a game, so you can practise alone.
People come first: up to ten in line play, and computers only bring the game up to the largest size
that any of them asked for.

Computers have names such as bot-ada, and play by your rules, but never vote. Each has a clue and a
chart of its own, and knows nothing more. It scores 2 for a starred cell and 1 for any other within
reach, and plays the pace and the list with the highest total. With the chart above, that's
`try bear camel slow`. Once only computers are still in, they've won.

## What's proved
The proofs are about what the server decides, and whom it tells. Reading commands, delivering
messages and most of their wording are only tested. The proofs don't rule out a panic, they say
nothing of how long anything takes, and they trust the system's random numbers.

**Seats.** These are about the result of a round, for the lists and paces that it holds.
- Nobody is dealt in twice. No animal gets two riders, and no rider gets two animals.
- A rider's animal is on the carousel, on their list and within their reach.
- Nobody misses a listed animal within reach while it stays empty or goes to someone farther away,
  unless they got one that they preferred. A tie goes to the lower number. The scramble always ends.
- A distance is the fewest steps, either way round, from where the player is on the stopping beat to
  where the animal is, plus the steps to get in to its ring.

**Rounds and games.**
- Every clue that's dealt is true of the beat on which the music stops.
- A game starts with four to ten players. Each round starts with everyone who is still in, and one
  animal too few. Whoever gets a seat stays in, and nobody who is out is dealt in again. Whoever is
  left standing is out, unless somebody had a list and nobody got a seat.
- Three such rounds in a row put nobody out, and the fourth ends the game with nobody still in.
  Leaving doesn't change that count, and each game starts it at zero. A game is never called off
  in a round in which somebody got a seat.
- Whatever its players do, a game that starts with N players has at most 4 × (N − 1) rounds.
- A round's animals are the last round's, less just those that the attendant is said to take away.
- Only players who are out have a vote, and no tune has more votes than the one that's played.
  A vote stands until the next round starts, unless the voter changes it or leaves.
- A valid list and pace replace that player's last. Nobody's list or departure changes the stopping
  beat, or another player's clue, list, pace, starting point or order in a tie.
- Anyone who isn't still in a game can join the back of the line. No command, arrival or departure
  itself takes anyone else out of the line or the game.
- Each round and break has a deadline, which no command, arrival or departure puts off.
- The server checks the clock before it acts on a command. At each check, it stops the music if time
  is up or everyone has chosen, and never otherwise, and it ends a break whose time is up.

**Computers.**
- A computer is dealt a full list, and its list and pace are worked out from the picture, its place
  in it and its own clue alone. No guest's command, arrival or departure changes them.
- `fill` joins the back of the line or keeps a guest's place, and replaces the size that they asked
  for. It changes nobody else's place or request. Someone who is still in a game can't get in line.
- A game's players are the first ten in line, and then just enough computers to make up the largest
  size that those people asked for. If it has a computer, everyone who was in line is in it.
- After each check of the clock, any game that goes on has a person still in it.

**Talk.**
- What a guest says is written as one line of printable ASCII, which begins with their name and
  `says:`. It's addressed to every guest, except that those who are still in a game only hear each
  other. During a game, a speaker who isn't still in it is told that the players can't hear them,
  and nobody else is. None of it need arrive, since a guest who is 64 KB behind misses it.
- Talking must never change a list, a vote, a place in line or a deadline. It's proved that a `say`
  itself changes none of them, and that talk doesn't count toward the 64 KB that disconnects a
  guest. That unread talk doesn't hold up a guest's commands, or get them disconnected within the
  hour, is only tested.
- An accepted `say` starts a two-second wait for that guest, and no other command does. A `say`
  during the wait is refused, and nobody else hears of it. That nothing but leaving ends the wait
  early is only tested.

**Floods.**
- Those who are still in a game are sent nothing when anyone else arrives, leaves or types a
  command.
- Each arrival is counted against the address that it comes from, and nobody gets in once that
  address is over its limit.
- Once a guest's mail says that they've fallen too far behind, nothing is added to it. Each of a
  guest's requests is carried out only after a check that they aren't too far behind.

**Secrets.** These hold for every guest, whether they're playing, out or only watching.
- Until the music stops, nothing that a guest is told depends on the stopping beat or on anyone
  else's clue, list or pace, apart from their own clue and who has a list. That covers the deal,
  every command and refusal, and guests who come and go. Players can still tell secrets with `say`.
- The picture is drawn from one random generator, and the stopping beat from another. Both get new
  seeds from the system for every deal.

## What's only tested
- Reading commands, knowing who typed them, passing votes on to the game, and delivering each
  message to the right connection.
- That a visit sends the other guests only a few lines besides its talk, and that a full hall can
  still come in at once. That one address can come in while another is refused.
- That a guest who falls 64 KB behind, not counting talk, is gone from the hall in a minute, even if
  they never read again. That a client which sends many commands at once gets each answer in order.
- That guests who are far behind don't get anyone else's connection stopped for want of memory, and
  that a guest is gone however their connection ends.
- Tidying the spaces in what's said. That a slow or suspended reader stays in line through minutes
  of talk, and that their commands take effect within a second.
- Putting clues, pictures, charts and results into words, naming the winner, and counting votes.
  That includes the warning before a game is called off, and the line that says it has been.
  A referee that shares no code with the server judges whole games from what every guest sees,
  including ties, each cell of each chart, the "Out:" line, votes and the animals taken away.
- That a computer's list and pace are the best by its chart. The referee works them out again from
  the picture and the clue, and also judges games with computers. Their names, their place in `who`,
  and what guests are told about `fill` and about the computers' win are only tested too.
- That the draws are fair: the music may stop on any beat, a clue favors none of the beats that it
  leaves open, the clues owe nothing to the picture's generator, and two players get the same clue
  only by chance.
- Starting a game from the line, waking up at a deadline, and players who act at once, fall silent,
  stop reading or disconnect. test/run.stet talks and plays on the built server with a full hall,
  plays nine computers, and plays on through 3,000 visits while 94 onlookers don't read.

## The code
The rules are in src/carousel.stet, scramble.stet, clue.stet, round.stet and game.stet, and take
their chance from dice.stet. player.stet names the computers, and computer.stet plays for them.
hall.stet and hosting.stet run games for whoever is connected, with the words from screen.stet. None
of those does any input or output, which is left to session.stet and state.stet. round_proofs.stet, game_proofs.stet and
secrecy.stet hold only proofs.
