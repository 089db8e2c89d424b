// Turns a player's line into a command. Case doesn't matter.
import ./players { Name }
import ./refusal { Refusal }

pub type Command = help | quit | sign_up(Name) | sign_in(name: Name, key: Text)

pub const help = """
  join NAME             become a player, and get a key
  join NAME KEY         come back as that player
  help, quit
  """

pub fn parse(line: [u8]) -> Command fails Refusal {
  text = (line.utf8() else fail Refusal.unknown).lower_ascii()
  words = text.words().list()
  [verb, ..] = words else fail Refusal.unknown
  arguments = words[1..]
  match verb {
    "help" => :help
    "quit" => :quit
    "join" => parse_join(arguments) else fail Refusal.join_usage
    else => fail Refusal.unknown
  }
}

fn parse_join(arguments: [Str]) -> Command? {
  match arguments {
    [name] => :sign_up(try Name.of(name))
    [name, key] => :sign_in(try Name.of(name), key)
    else => none
  }
}

expect parse("  JOIN Ann ") == :sign_up("ann")
expect parse("join ann 00ff") == :sign_in("ann", "00ff")
expect parse(each("join", "join a-b", "join abcdefghijklmnopq", "join a b c")) fails :join_usage
expect parse(each("", "dance")) fails :unknown
