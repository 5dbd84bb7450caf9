// Reads the lines that players type.
import ./kinds { Kind }
import ./picnic { Minutes }
import ./weather

const max_name_size = 20
const lay_usage = "Type: lay THING [on FRIEND] [with FRIEND]"

// Everyone sees a name, so it mustn't be able to pass for a message.
pub type Name = Text
  where 1 <= it.size <= max_name_size and it.bytes.all(byte => byte is 'a'..='z' | '0'..='9' | '-')

// A thing as a player names it. With no owner, the game chooses one.
pub data Mention { owner: Owner?, kind: Kind }
pub type Owner = me | friend(Name)

// A move as a player asks for it. A lay with no `on` is on the grass.
pub type Order =
  | lay(kind: Kind, on: Mention?, using: Mention?)
  | pack(Mention)
  | pack_next
  | pack_up
  | relax(Minutes)

// What a guest may ask of their party.
pub type Request = start | look | plan | wake | get_up | say(Text) | play(Order)

pub type Command = join(picnic: Name, name: Name) | ask(Request) | help | hamper | leave | quit

// A request that changed nothing, and what to tell the player who made it.
pub data Refused { why: Text }

pub fn parse(line: Str) -> Command {
  lowered = line.lower_ascii()
  words = lowered.words().list()
  match words {
    ["join", picnic, name] => :join(parse_name(picnic), parse_guest_name(name))
    ["join", ..] => fail Refused { why: "Type: join PICNIC NAME" }
    ["start"] => :ask(:start)
    ["wake"] => :ask(:wake)
    ["get", "up"] => :ask(:get_up)
    ["look"] => :ask(:look)
    ["plan"] => :ask(:plan)
    ["lay", ..] => :ask(:play(parse_lay(without_filler(words[1..]))))
    ["pack"] => :ask(:play(:pack_next))
    ["pack", "up"] => :ask(:play(:pack_up))
    ["pack", ..] => :ask(:play(:pack(parse_mention(without_filler(words[1..]), none))))
    ["relax"] => :ask(:play(:relax(1)))
    ["relax", minutes] => :ask(:play(:relax(parse_minutes(minutes))))
    ["say", _, ..] => :ask(:say(parse_speech(line.trim()["say".size..].trim())))
    ["say"] => fail Refused { why: "Type: say WORDS" }
    ["help"] => :help
    ["hamper"] => :hamper
    ["leave"] => :leave
    ["quit"] => :quit
    else => fail Refused { why: "I don't know that command. Type: help" }
  }
}

fn parse_name(word: Str) -> Name {
  Name.of(word) else fail Refused {
    why: "A name is up to {max_name_size} letters (a to z), digits or hyphens.",
  }
}

// In "lay cake on NAME", these words already mean something else.
fn parse_guest_name(word: Str) -> Name {
  if word is "my" | "the" | "with" or Kind.from_name(word) is not none {
    fail Refused { why: "The game uses the word \"{word}\", so please choose another name." }
  }

  parse_name(word)
}

// With a control character, such as CR, speech could pass for news or take over a terminal.
fn parse_speech(text: Str) -> Text {
  if text.char_list().any(char => char.is_unsafe_to_print()) {
    fail Refused { why: "You can't say control characters." }
  }

  text
}

fn parse_kind(word: Str) -> Kind {
  Kind.from_name(word) else fail Refused {
    why: "A hamper holds only these: {Kind.all.map(kind => kind.name).join(", ")}.",
  }
}

fn parse_minutes(word: Str) -> Minutes {
  if word.to_int() is some(number) and Minutes.of(number) is some(minutes) { return minutes }
  fail Refused { why: "You can relax for 1 to {weather.latest_storm} minutes." }
}

// The news has "the" before a thing's name and a comma before "with". Neither changes a move.
fn without_filler(typed: [Str]) -> List<Str> {
  var words = List<Str>()
  for word in without_commas(typed) {
    if words.last() == "the" and Kind.from_name(word) is not none { _ = words.pop() }
    words.push(word)
  }

  words
}

// Leaves out a comma before "with", which may have a space on either side, both or neither.
fn without_commas(typed: [Str]) -> List<Str> {
  var words = List<Str>()
  for at, whole in typed {
    word = if typed.get(at + 1) == "with" { whole.trim_suffix(",") } else { whole }
    if word.strip_suffix(",with") is some(before) {
      words.extend([before, "with"])
    } else {
      words.push(word)
    }
  }

  words.filter(word => word != "")
}

// What a lay says of where its thing goes. `on` has the words that name a base.
type Place = unsaid | grass | on([Str]) | garbled

fn place_of(words: [Str]) -> Place {
  match words {
    [] => :unsaid
    ["on", "the", "grass"] => :grass
    ["on", ..] => :on(words[1..])
    else => :garbled
  }
}

// Reads what follows "lay" in "lay cake on bob's plate with ann's knife".
fn parse_lay(words: [Str]) -> Order {
  kind = parse_kind(words.first() else fail Refused { why: lay_usage })
  with_at = words.find("with")
  place = place_of(words[1..with_at else words.size])
  if place is :on(_) and kind.base() is none { fail Refused { why: wrong_base(kind) } }
  if with_at is not none and kind.need() is none { fail Refused { why: wrong_need(kind) } }

  base: Mention? = match place {
    :unsaid => anyones(kind.base())
    :grass => none
    :on(named) => parse_mention(named, kind.base())
    :garbled => fail Refused { why: lay_usage }
  }

  need: Mention? = match with_at {
    none => anyones(kind.need())
    some(at) => parse_mention(words[at + 1..], kind.need())
  }

  :lay(kind, base, need)
}

// A base or a need that's left out may be anyone's thing of the right kind.
fn anyones(wanted: Kind?) -> Mention? { wanted.map(kind => Mention { owner: none, kind }) }

// Why a thing can't be laid on what was named, whether the words or the lawn show that.
pub fn wrong_base(kind: Kind) -> Text {
  match kind.base() {
    some(base) => "Lay the {kind.name} on a {base.name} that's staying out."
    none => "The {kind.name} goes on the grass. Type: lay {kind.name}"
  }
}

// Why a thing can't be laid with what was named.
pub fn wrong_need(kind: Kind) -> Text {
  match kind.need() {
    some(need) => "Lay the {kind.name} with a {need.name} that's staying out."
    none => "You need nothing to go with the {kind.name}. Type: lay {kind.name}"
  }
}

// Reads "plate", "my plate" or "bob's plate", or just "bob" where the kind is implied.
fn parse_mention(words: [Str], implied: Kind?) -> Mention {
  match words {
    [word] if implied is some(kind) and Kind.from_name(word) is none => Mention {
      owner: parse_owner(word),
      kind,
    }
    [word] => Mention { owner: none, kind: parse_kind(word) }
    [owner, word] => Mention { owner: parse_owner(owner), kind: parse_kind(word) }
    else => fail Refused { why: "Name a thing like this: plate, or bob's plate." }
  }
}

fn parse_owner(word: Str) -> Owner {
  if word == "my" {
    :me
  } else {
    :friend(parse_name(word.trim_suffix("'s").trim_suffix("’s")))
  }
}
