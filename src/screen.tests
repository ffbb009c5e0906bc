import random
import ./dice { Dice }

fn sample_round() -> Round {
  var dice = Dice { open: random.new(21852), secret: random.new(15) }
  round.deal(edit dice, :tango, ["ann", "bob", "cy", "dee"], [:bear, :camel, :dragon])
}

test "the board shows where everything starts" {
  expect board(sample_round().picture()) == """
    The organ plays a contrary tango, to stop on one of beats 4 to 11.
      inner  |. . . . . . . . . . . . . . . . . . . . . . . D | <- 2 a beat
      middle |. . . . . . . . . . . . . . . . . . . . C . . . | -> 4 a beat
      outer  |. . . . . . B . . . . . . . . . . . . . . . . . | <- 1 a beat
      path   |1           2           3           4           | -> 1 to 3 a beat
              1 bob   2 ann   3 cy   4 dee
    """
}

test "a chart has a column for each beat that the clue leaves open" {
  expect chart(sample_round(), "eve") is none
  expect chart(sample_round(), "dee") == """
    Your clue: The music stops on one of beats 7 to 9.
    Your steps to each animal (- out of reach, * nearest if the rest walk steady):
      pace     | slow        | steady      | fast
      beat     |  7   8   9  |  7   8   9  |  7   8   9
      bear     |  2*  4   6  |  -   -   -  |  -   4   0*
      camel    |  2*  3   6  |  -   7   5  |  -   -   -
      dragon   |  -   7   4  |  3*  5   -  |  -   -   -
    List up to 2 animals, best first, and a pace, as in: try bear camel slow
    """
}

test "the story tells each try" {
  var sample = sample_round()
  sample.choose("ann", [:bear, :camel], :steady)
  sample.choose("bob", [:camel, :bear], :steady)
  sample.choose("cy", [:camel, :dragon], :steady)
  expect story(sample.stop_music()) == """
    *** The music stops on beat 9! ***
      bob can't reach the camel (11 steps).
      ann grabs the bear (3 steps).
      cy grabs the camel (3 steps).
      bob bumps ann off the bear (3 steps) on the tie-break!
      ann can't reach the camel (9 steps).
      dee just keeps walking.
    bob rides the bear.
    cy rides the camel.
    """

  sample.choose("dee", [:camel], :steady)
  expect story(sample.stop_music()).contains("  dee loses the camel (5 steps) to cy.\n")
  sample.choose("dee", [:bear], :fast)
  expect story(sample.stop_music()).contains("***\n  dee kept a fast pace.\n")
}
