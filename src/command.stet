// What a player may type.
import ./carousel { Animal, Pace, Tune }
import ./game { GameSize, min_players }

pub const max_name_size = 12

// Everyone sees a name, so it's plain enough that it can't pass for a message or for another name.
pub type Name = Text where is_name(it)

pub fn is_name(text: Str) -> Bool {
  1 <= text.size <= max_name_size
    and text.bytes.all(byte => byte is 'a'..='z' | '0'..='9')
    and not text[0].is_digit()
}

pub fn parse_name(line: [u8]) -> Name? { Name.of(line.utf8_lossy().trim().lower_ascii()) }

pub const max_speech_size = 120

// What a guest says. With no control characters, it can't start a new line or redraw a screen.
pub type Speech = Text
  where 1 <= it.size <= max_speech_size and it.bytes.all(byte => byte is ' '..='~')

// A Request is for the hall, and the connection deals with the other commands itself.
pub type Command = request(Request) | help | quit

pub type Request =
  | who
  | look
  | ready
  | fill(GameSize)
  | try_for(List<Animal>, Pace)
  | vote(Tune)
  | say(Speech)

pub type Mistake =
  | unknown_command
  | bad_size
  | no_animals
  | unknown_animal
  | two_paces
  | unknown_tune
  | bad_speech

pub fn parse(line: [u8]) -> Command fails Mistake {
  (verb, rest) = line.trim_start().cut(' ')
  if verb.equals_no_case_ascii("say") { return :request(:say(parse_speech(rest else ""))) }

  text = line.utf8_lossy().lower_ascii().replace(",", " ")
  words = text.words().list()
  match words {
    ["who"] => :request(:who)
    ["look"] => :request(:look)
    ["ready"] => :request(:ready)
    ["fill"] => :request(:fill(min_players))
    ["fill", word] => :request(:fill(parse_size(word) else fail Mistake.bad_size))
    ["fill", ..] => fail Mistake.bad_size
    ["try", ..] => :request(parse_try(words[1..]))
    ["vote", word] => :request(:vote(parse_tune(word)))
    ["vote", ..] => fail Mistake.unknown_tune
    ["help" | "?"] => :help
    ["quit"] => :quit
    else => fail Mistake.unknown_command
  }
}

// Only spaces are tidied away, so a tab or a stray carriage return is refused.
fn parse_speech(typed: [u8]) -> Speech fails Mistake {
  text = typed.utf8_lossy()
  words = text.split(' ').filter(word => not word.is_empty())
  Speech.of(words.join(" ")) else fail Mistake.bad_speech
}

fn parse_size(word: Str) -> GameSize? { GameSize.of(try word.bytes.parse_digits(10)) }

// A pace may stand anywhere among the animals. It's spelled out, since `s` and `f` are animals.
fn parse_try(words: [Str]) -> Request fails Mistake {
  paces = words.filter_map(word => Pace.from_name(word))
  if paces.size > 1 { fail Mistake.two_paces }
  animals = words.filter(word => Pace.from_name(word) is none).map(word => parse_animal(word))
  if animals.is_empty() { fail Mistake.no_animals }
  :try_for(animals, paces.first() else :steady)
}

// Any start of an animal's name will do.
fn parse_animal(word: Str) -> Animal fails Mistake {
  Animal.all.first_where(animal => animal.name.starts_with(word)) else fail Mistake.unknown_animal
}

fn parse_tune(word: Str) -> Tune fails Mistake {
  Tune.all.first_where(tune => tune.name.starts_with(word)) else fail Mistake.unknown_tune
}

expect parse_name(" Ann2 ") == "ann2"
expect parse_name(each("", "2nd", "ann lee", "abcdefghijklm", "a\rb", "zoë")) is none
expect parse(" WHO ") == :request(:who)
expect parse("who me") fails :unknown_command
expect parse(each("fill", "FILL 4")) == :request(:fill(4))
expect parse("fill 10") == :request(:fill(10))
expect parse("fill {each("3", "11", "six", "5 6", "+5", "5.0", "9".repeat(30))}") fails :bad_size
expect parse("try Lion, s ele") == :request(:try_for([:lion, :swan, :elephant], :steady))
expect parse(each("try f fast", "try fast f")) == :request(:try_for([:frog], :fast))
expect parse("try slow lion fast") fails :two_paces
expect parse("try lions") fails :unknown_animal
expect parse(each("try", "try ,", "try slow")) fails :no_animals
expect parse("vote gal") == :request(:vote(:galop))
expect parse(each("vote", "vote jig", "vote waltz tango")) fails :unknown_tune
expect parse(" SAY   Wait for Cy,   Bob!  ") == :request(:say("Wait for Cy, Bob!"))
expect parse("say  {"x  ".repeat(59)}xy ") == :request(:say("{"x ".repeat(59)}xy"))
expect parse(each("say", "say   ", "say {"x".repeat(121)}")) fails :bad_speech
expect parse(each("sayhi", "say,hi", "say\thi")) fails :unknown_command

test "only printable ASCII can be said, wherever it stands" {
  byte = u8(each(0..256))
  (before, after) = each(("", "a"), ("a", "b"), ("a", ""))
  line = concat(["say {before}", [byte], after])
  if 32 <= byte <= 126 {
    expect parse(line) is :request(:say(speech)) and speech == "{before}{Char(byte)}{after}".trim()
  } else {
    expect parse(line) fails :bad_speech
  }
}
