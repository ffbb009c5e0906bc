# Carousel Musical Chairs

A TCP server for a game of four to ten players, who walk beside a carousel that has one animal too
few. Its three rings turn at different speeds, and nobody knows just when the music will stop.

    stet build
    tmp/main --listen 127.0.0.1:9000

Each player connects with any line-by-line client, such as `nc 127.0.0.1 9000`, and types a name
and then `ready`. Listen on `0.0.0.0:9000` to let other machines in. `--choosing 60s`, `--pause 15s`
and `--gathering 30s` set the time for a round, for the break after it, and for more players to
get ready. Nothing is saved.

## How to play
Each round shows everyone the carousel, unrolled into a loop of 24 steps. Only you see your clue,
and a chart of how far you'd be from each animal on the beats that it leaves open.

    The organ plays a contrary tango, to stop on one of beats 4 to 11.
      inner  |. . . . . . . . . . . . . . . . . . . . . . . D | <- 2 a beat
      middle |. . . . . . . . . . . . . . . . . . . . C . . . | -> 4 a beat
      outer  |. . . . . . B . . . . . . . . . . . . . . . . . | <- 1 a beat
      path   |1           2           3           4           | -> 1 to 3 a beat
              1 bob   2 ann   3 cy   4 dee
    Your clue: The music stops on one of beats 7 to 9.
    Your steps to each animal (- out of reach, * nearest if the rest walk steady):
      pace     | slow        | steady      | fast
      beat     |  7   8   9  |  7   8   9  |  7   8   9
      bear     |  2*  4   6  |  -   -   -  |  -   4   0*
      camel    |  2*  3   6  |  -   7   5  |  -   -   -
      dragon   |  -   7   4  |  3*  5   -  |  -   -   -

Secretly list your animals, best first, and your pace, as in `try camel bear slow`. When the music
stops, the nearest claimant takes each animal. The others fall back on their next choices, and may
bump someone else off. You can dash 7 steps, counting one to get in to the middle ring and two for
the inner.

Whoever is left standing is out, and helps choose the next tune, as in `vote tango`. An animal is
taken away for each of them, and the last rider wins. The other commands are `look`, `who`, `help`
and `quit`.

## What's proved
- No animal gets two riders, and no rider gets two animals.
- A rider's animal is on the carousel, on their list and within their reach.
- Nobody misses a listed animal within reach while it stays empty or goes to someone farther away,
  unless they got one that they preferred. The scramble always ends.
- Every clue that's dealt is true of the beat on which the music stops.
- A game starts with four to ten players. Each round starts with everyone who is still in, and one
  animal too few. Whoever gets a seat stays in, and nobody who is out is dealt in again.
- Only players who are out have a vote, and no tune has more votes than the one that's played.

## What's only tested
- Working out the distances that those rules use, and putting clues, charts and results into words.
  A referee that shares no code with the server judges whole games from what the players see.
- That nobody sees another's clue, list or pace, or the stopping beat, before the music stops.
- Commands, the line for the next game, the timers, and players who act at once, fall silent, stop
  reading or disconnect. test/run.stet plays the built server with a full hall.

## The code
The rules are in src/carousel.stet, scramble.stet, clue.stet, round.stet and game.stet. hall.stet
and hosting.stet run games for whoever is connected, with the words from screen.stet. None of those
does any input or output, which is left to talk.stet and state.stet.
