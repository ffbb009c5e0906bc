// What a player may type.

pub const max_name_size = 12

// Everyone sees a name, so it's plain enough that it can't pass for a message or for another name.
pub type Name = Text where is_name(it)

fn is_name(text: Str) -> Bool {
  1 <= text.size <= max_name_size
    and text.bytes.all(byte => byte is 'a'..='z' | '0'..='9')
    and not text[0].is_digit()
}

pub fn parse_name(line: [u8]) -> Name? { Name.of(line.utf8_lossy().trim().lower_ascii()) }

pub type Command = who | quit
pub type Mistake = unknown_command

pub fn parse(line: [u8]) -> Command fails Mistake {
  text = line.utf8_lossy().lower_ascii()
  match text.words().list() {
    ["who"] => :who
    ["quit"] => :quit
    else => fail Mistake.unknown_command
  }
}

expect parse_name(" Ann2 ") == "ann2"
expect parse_name(each("", "2nd", "ann lee", "abcdefghijklm", "a\rb", "zoë")) is none
expect parse(" WHO ") == :who
expect parse("who me") fails :unknown_command
