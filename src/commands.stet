// Reads the lines that players type.

const max_name_size = 20

// Everyone sees a name, so it mustn't be able to pass for a message.
pub type Name = Text
  where 1 <= it.size <= max_name_size and it.bytes.all(byte => byte is 'a'..='z' | '0'..='9' | '-')

pub type Command = join(picnic: Name, name: Name) | quit

// A request that changed nothing, and what to tell the player who made it.
pub data Refused { why: Text }

pub fn parse(line: Str) -> Command {
  lowered = line.lower_ascii()
  match lowered.words().list() {
    ["join", picnic, name] => :join(parse_name(picnic), parse_name(name))
    ["join", ..] => fail Refused { why: "Type: join PICNIC NAME" }
    ["quit"] => :quit
    else => fail Refused { why: "I don't know that command." }
  }
}

fn parse_name(word: Str) -> Name {
  Name.of(word) else fail Refused {
    why: "A name is up to {max_name_size} letters (a to z), digits or hyphens.",
  }
}

expect parse(" JOIN Hill  Ann ") == :join("hill", "ann")
expect parse("join hill") fails Refused { .. }
expect parse("join hill ann:") fails Refused { .. }
expect parse("join hill {"a".repeat(21)}") fails Refused { .. }
