// Who can be in a game: guests, and the computers who take the empty places.
import ./command { Name, is_name }

// No guest's name has a hyphen, so nobody can pass for one of these.
const computer_names: List<Text> = [
  "bot-ada", "bot-ben", "bot-col", "bot-dot", "bot-eli", "bot-fay", "bot-gus", "bot-hal", "bot-ivy",
]

// A `Name` is only ever a guest's, so whatever takes one can't be done by or sent to a computer.
pub type PlayerName = Text where is_name(it) or computer_names.has(it)

pub fn is_computer(name: PlayerName) -> Bool { not is_name(name) }

// These people, and then as many computers as bring them up to this size.
pub fn with_computers(people: [Name], size: Size) -> List<PlayerName> {
  proved require size <= people.size + computer_names.size
  claim result.size == max(people.size, size)
  claim every place, name in result {
    if place < people.size { name == people[place] } else { is_computer(name) }
  }

  claim if people.all_distinct(name => name) { result.all_distinct(name => name) }

  var players: List<PlayerName> = people.map(name => name)
  for name in computer_names[..max(size - people.size, 0)] { players.push(name) }
  players
}

expect with_computers(["ann", "bob"], 4) == ["ann", "bob", "bot-ada", "bot-ben"]
expect with_computers(["a", "b", "c", "d", "e"], each(4, 5)) == ["a", "b", "c", "d", "e"]
expect with_computers(["ann"], 10).filter(is_computer) == computer_names
