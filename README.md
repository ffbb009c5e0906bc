# Carousel Musical Chairs

This is a server for a game of musical chairs, which people play by typing lines over TCP. Four to
ten players walk beside a carousel that has one animal too few. Its three rings turn at different
speeds, and each player has a private clue about when the music will stop. Everyone secretly lists
the animals that they'll try for, and whoever is left standing is out. The last rider wins.
Computers can take the empty places, so you can also play alone.

## A first game
Build the server, and start it. It prints `listening on 127.0.0.1:9000` when it's ready.

    stet build
    tmp/main --listen 127.0.0.1:9000

In another terminal, connect with any line-by-line client, such as `nc 127.0.0.1 9000`. Type the
three lines that are marked with `>` here, without that mark.

    Welcome to Carousel Musical Chairs! What's your name?
    > ann
    Hello, ann. Type `help` for the rules, or `ready` to play the next game.
    Here: ann.
    > fill
    ann is ready for the next game (1 in line, 4 needed).
    You ask for a game of 4, with computers in the empty places.

    === Round 1 ===
    The organ plays a lilting waltz, to stop on one of beats 5 to 12.
      inner  |. . . . . . . D . . . . . . . . . . . . . . . . | -> 5 a beat
      middle |. . . . . . . . . . C . . . . . . . . . . . . . | -> 4 a beat
      outer  |. B . . . . . . . . . . . . . . . . . . . . . . | -> 3 a beat
      path   |1           2           3           4           | -> 1 to 3 a beat
              1 bot-col   2 bot-ada   3 bot-ben   4 ann
    Your clue: The music stops on one of beats 9 to 11.
    Your steps to each animal (- out of reach, * nearest if the rest walk steady):
      pace     | slow        | steady      | fast
      beat     |  9  10  11  |  9  10  11  |  9  10  11
      bear     |  1*  3   5  |  -   7   6  |  7   7   7
      camel    |  6   3   2* |  -   -   -  |  2*  3   4
      dragon   |  3*  7   -  |  -   7   4* |  -   -   -
    List up to 2 animals, best first, and a pace, as in: try bear camel slow
    The music stops when everyone has chosen, or in 60 seconds.
    > try bear camel slow
    You'll walk at a slow pace and try for the bear, then the camel.
    ann has chosen.

    *** The music stops on beat 11! ***
      bot-col kept a slow pace.
      ann kept a slow pace.
      bot-col grabs the camel (6 steps).
      bot-ada bumps bot-col off the camel (3 steps)!
      bot-ben grabs the bear (0 steps).
      ann loses the bear (5 steps) to bot-ben.
      bot-col loses the bear (1 step) to bot-ben.
      ann bumps bot-ada off the camel (2 steps)!
      bot-ada loses the bear (6 steps) to bot-ben.
    bot-ben rides the bear.
    ann rides the camel.
    Out: bot-col, bot-ada.
    The next round starts in 15 seconds.

Those three lines always work, but the deal is random. The animals' places, the players' numbers,
your clue, your chart and everything from `*** The music stops` on will be different for you.

## How to play
| Command | What it does |
|-|-|
| `ready` | It gets you in line for the next game, unless you're still in one. |
| `fill 6` | It does the same, or keeps your place, and asks for a game of six with computers. |
| `try lion swan slow` | It lists your animals, best first, and sets a `slow`, `steady` or `fast` pace. |
| `vote tango` | It helps choose the next tune, once you're out. |
| `say Good luck!` | It talks to the other guests. |
| `look`, `who` | They show the round again, and who is here. |
| `help` or `?`, `quit` | They show the rules, and leave. |

Each round shows everyone the carousel, unrolled into a loop of 24 steps. The letters are animals,
and the numbers on the path are players. Only you see your clue, and a chart of how far you'd be
from each animal on the beats that it leaves open. You can dash 7 steps, counting one to get in to
the middle ring and two for the inner.

You can replace your list and pace until the music stops, which is when everyone has a list or time
runs out. The nearest claimant then takes each animal, and a tie goes to the lower number. The
others fall back on their next choices, and may bump someone else off. With no list, you get no
seat.

Everyone who is left standing is out, and votes on the next tune. Animals are taken away until there
is again one too few. If somebody had a list but nobody got a seat, nobody is out and the round is
replayed, though the fourth such round in a row calls the game off.

### Computers
The size in a `fill` is 4 to 10, and `fill` alone means 4. One request is enough for a game. People
come first: the first ten in line play, and computers only bring the game up to the largest size
that any of them asked for. Once only computers are still in, they've won.

Computers play by your rules, but never vote. Each has a clue and a chart of its own, and knows
nothing more. It scores 2 for a starred cell and 1 for any other within reach, and plays the pace
and the list with the highest total.

### Talking
Type `say Good luck, Bob!` at any time, and the guests, you included, are told
`ann says: Good luck, Bob!` You can say 1 to 120 printable ASCII characters, once extra spaces are
dropped, and speak once every two seconds. The server doesn't judge what's said, so you may give
your clue away, or lie about it.

Everyone hears the players, but those who are still in a game only hear each other, so that an
onlooker can't scroll their clues away. During a game, any other speaker is told
`Those still in the game can't hear you.` after their own line. Nothing is kept for guests who
arrive later. Computers neither talk nor listen.

## Hosting
A server runs one game at a time, and the other guests can watch it. Nothing is saved.

| Option | What it sets |
|-|-|
| `--listen 127.0.0.1:9000` | This is the address, and is required. Use `0.0.0.0:9000` to let other machines in. |
| `--choosing 60s` | This is how long players have to make their lists. |
| `--pause 15s` | This is how long the break between rounds lasts. |
| `--gathering 30s` | This is how long a game that has enough players waits for more. |

The times shown are the defaults. The server exits with 2 for a missing or bad option, and with 1 if
it can't listen.

Before you open the server to strangers, know that one address may hold every place in the hall or
in a game, since a party can share one. A stranger who keeps coming and going can also flood guests
who aren't playing with news: about 250 bytes a second from each address, after a first 50 KB.
Unlike talk, that can get a guest disconnected, if they read so slowly that they fall 64 KB behind.
There's no way to mute a guest, and one who reconnects may speak again at once.

### Slow clients
A `ready`, `fill`, `try` or `vote` takes effect within a second of reaching the server, however much
talk you have yet to read. You may still see the answer, or your clue, late, behind what was sent
before it. If you're 64 KB behind, you miss what's said until you catch up.

Once you have a name, you're disconnected after an hour without typing, even in line, or an hour
without reading, even if you keep typing. The network shows reading only in large steps, so a
trickle can count as none. If you fall 64 KB behind, not counting talk, you're gone within about a
minute, unless it's the answers to your own commands that put you there and you catch up in that
time.

A line can be up to 256 bytes. A client that's partway through a longer one is told nothing until it
ends the line.

## What's proved
The proofs are about what the server decides, and whom it tells. They don't rule out a panic, they
say nothing of how long anything takes, and they trust the system's random numbers. These are the
main results, and `stet prove --list-claims` prints every claim exactly.

- **Seats are fair.** No animal gets two riders, and no rider gets two animals. A rider's animal is
  on their list and within their reach. Nobody misses a listed animal within reach while it stays
  empty or goes to someone farther away, unless they got one that they preferred. This is about the
  result of a round, for the lists and paces that it holds.
- **Every clue is true** of the beat on which the music stops.
- **Secrets are kept.** Until the music stops, nothing that a guest is told depends on the stopping
  beat or on anyone else's clue, list or pace, apart from their own clue and who has a list. Players
  can still tell secrets with `say`.
- **Games follow the rules, and end.** A game starts with four to ten players, and each round with
  one animal too few. Whoever gets a seat stays in, and nobody who is out gets back in. A game of N
  players has at most 4 × (N − 1) rounds.
- **Nobody can meddle.** No command, arrival or departure itself puts off a deadline, changes
  another player's clue, list or pace, or takes anyone else out of the line or the game. Those who
  are still in a game are sent nothing when anyone outside it arrives, leaves or types a command.
- **Computers don't cheat.** A computer's list and pace come from the picture and its own clue
  alone. It never takes a place that a person in line could have had.
- **Talk is only talk.** What's said is written as one line of printable ASCII that begins with the
  speaker's name, and is addressed to just those who should hear it. It needn't arrive, since a
  guest who is 64 KB behind misses it. A `say` itself changes no list, vote, place in line or
  deadline.
- **Floods are checked.** Each arrival is counted against its address, and nobody gets in once that
  is over its limit. A guest's request is only carried out after a check that they aren't too far
  behind.

## What's only tested
- **Input and output** are only tested. That covers reading commands, knowing who typed them,
  passing votes on to the game, waking up at a deadline, and delivering each message to the right
  connection.
- **Most of the wording** is only tested, including clues, pictures, charts, results and the
  winner's name, and so is counting votes. A referee that shares no code with the server judges
  whole games from what every guest sees.
- **The computers' skill** is only tested. The referee works out their best list and pace again.
- **The fairness of the draws** is only tested. The music may stop on any beat, a clue favors none
  of the beats that it leaves open, and two players get the same clue only by chance.
- **Slow clients and crowds** are only tested. That covers the times and sizes under Hosting, that
  unread talk neither holds up a guest's commands nor disconnects them within the hour, and that
  only leaving ends a speaker's wait early. It also covers that guests who are far behind can't use
  up another's memory, and that a guest is gone however their connection ends.

To check it all, run `stet prove --thorough`, and then `stet test --thorough --scripts`.

## The code
These files are in src/. Only those in the last three rows do any input or output, or read the
clock.

| Files | What they do |
|-|-|
| carousel.stet, scramble.stet, clue.stet, round.stet, game.stet | They hold the rules, and take their chance from dice.stet. |
| player.stet, computer.stet | They name the computers, and play for them. |
| hall.stet, hosting.stet | They run games for whoever is connected, and decide who is told what. |
| command.stet | It reads what a guest types. |
| screen.stet | It has all the words that guests are sent, except a clue's sentence, which is in clue.stet. |
| mail.stet | It has the kinds of letter, and the rules for a guest who is behind. |
| promises.stet, secrecy.stet, game_proofs.stet, round_proofs.stet | They hold only proofs, and the terms that claims use. |
| state.stet, guest.stet, timekeeper.stet | They share the hall and the outboxes among connections, and keep time. |
| session.stet, sender.stet | They serve one connection. |
| main.stet | It reads the options, and starts the server. |

A module's tests are beside it. Those in src/scenes/ run the whole server on a simulated network,
with a file for each subject, and src/referee.tests is the referee. test/run.stet runs the built
server with a full hall, with nine computers, and through 3,000 visits while 94 onlookers don't
read.
