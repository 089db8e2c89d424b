// Turns a player's line into a command. Case doesn't matter.
import ./arrangements { Arrangement }
import ./plans { Step }
import ./players { Name }
import ./refusal { Refusal }
import ./tubes { Bubble, Height, Link, Row, Tube }

pub type Command =
  | help
  | quit
  | sign_up(Name)
  | sign_in(name: Name, key: Text)
  | look
  | build(Link)
  | remove(Link)
  | renew(Link)
  | plan(PlanCommand)
  | commit
  | challenge(Row)
  | failures
  | replay(Arrangement)
  | scores
  | watch
  | unwatch

pub type PlanCommand = show | add(Step) | trial(Row) | drop(number: Int) | clear

pub const help = """
  Rows of six numbers rise through tubes A to F. Each gate sends its smaller number left.
  Earn points by finding rows that surface out of order, or by fixing those of others.
  An arrangement of numbers pays you at most once for finding it, and once for fixing it.
    join NAME               become a player, and get a key
    join NAME KEY           come back as that player
    look                    see the gates
    build 3 A D             connect tubes A and D at height 3
    remove 3 A D            take out a gate of your own, or an idle one
    renew 3 A D             make a gate as good as new, once it has 10 swaps left or fewer
    plan build 3 A D        add a step to your private plan, and see what it would do
    plan remove 3 A D       add a removal to it
    plan                    see its steps, and the gates that they would leave
    plan try 6 5 4 3 2 1    see a row rise through those gates
    plan drop 2             take out that step
    plan clear              take out every step
    commit                  make all the steps as one move
    challenge 6 5 4 3 2 1   release a row of your own
    failures                list the rows that are waiting for a fix
    replay 213456           see that failure rise, height by height
    watch, unwatch          start or stop seeing every row that rises
    scores, help, quit
  """

pub fn parse(line: [u8]) -> Command fails Refusal {
  text = (line.utf8() else fail Refusal.unknown).lower_ascii()
  words = text.words().list()
  [verb, ..] = words else fail Refusal.unknown
  arguments = words[1..]
  match verb {
    "help" => :help
    "quit" => :quit
    "join" => parse_join(arguments) else fail Refusal.join_usage
    "look" => :look
    "build" => :build(parse_link(arguments) else fail Refusal.gate_usage)
    "remove" => :remove(parse_link(arguments) else fail Refusal.gate_usage)
    "renew" => :renew(parse_link(arguments) else fail Refusal.gate_usage)
    "plan" => :plan(parse_plan(arguments))
    "commit" if arguments.is_empty() => :commit
    "commit" => fail Refusal.plan_usage
    "challenge" => :challenge(parse_row(arguments) else fail Refusal.row_usage)
    "failures" => :failures
    "replay" => :replay(parse_arrangement(arguments) else fail Refusal.replay_usage)
    "scores" => :scores
    "watch" => :watch
    "unwatch" => :unwatch
    else => fail Refusal.unknown
  }
}

fn parse_join(arguments: [Str]) -> Command? {
  match arguments {
    [name] => :sign_up(try Name.of(name))
    [name, key] => :sign_in(try Name.of(name), key)
    else => none
  }
}

fn parse_plan(words: [Str]) -> PlanCommand {
  match words {
    [] => :show
    ["build", ..] => :add(:build(parse_link(words[1..]) else fail Refusal.gate_usage))
    ["remove", ..] => :add(:remove(parse_link(words[1..]) else fail Refusal.gate_usage))
    ["try", ..] => :trial(parse_row(words[1..]) else fail Refusal.row_usage)
    ["drop", number] => :drop(number.to_int() else fail Refusal.no_such_step)
    ["drop", ..] => fail Refusal.no_such_step
    ["clear"] => :clear
    else => fail Refusal.plan_usage
  }
}

// The tubes may come in either order, since a gate always sends the smaller number left.
fn parse_link(arguments: [Str]) -> Link? {
  [height, first, second] = arguments else return none
  (a, b) = (try parse_tube(first), try parse_tube(second))
  if a == b { return none }
  Link { height: try Height.of(try height.to_int()), left: min(a, b), right: max(a, b) }
}

fn parse_tube(word: Str) -> Tube? {
  [letter] = word.bytes else return none
  Tube.of(Int(letter) - 'a')
}

fn parse_row(arguments: [Str]) -> Row? {
  if arguments.size != tubes.tube_count { return none }
  var row: Row = [0; tubes.tube_count]
  for tube, word in arguments { row[tube] = try Bubble.of(try word.to_int()) }
  row
}

fn parse_arrangement(arguments: [Str]) -> Arrangement? {
  [digits] = arguments else return none
  Arrangement(try digits.to_int())
}

expect parse("  JOIN Ann ") == :sign_up("ann")
expect parse("join ann 00ff") == :sign_in("ann", "00ff")
expect parse(each("join", "join a-b", "join abcdefghijklmnopq", "join a b c")) fails :join_usage
expect parse(each("", "dance")) fails :unknown
expect parse(each("build 8 A F", "build 8 f a")) == :build(Link { height: 8, left: 0, right: 5 })

expect parse(
  "build {each("", "0 a b", "9 a b", "1 a a", "1 a g", "1 1 2", "1 ab c", "1 a b c")}"
) fails :gate_usage

expect parse("RENEW 4 f e") == :renew(Link { height: 4, left: 4, right: 5 })
expect parse("renew {each("", "9 a b", "1 a a", "1 a b c")}") fails :gate_usage

expect parse("challenge 99 0 7 7 1 2") == :challenge([99, 0, 7, 7, 1, 2])

expect parse(
  "challenge 1 2 3 4 5 {each("", "6 7", "100", "-1", "x", "99999999999999999999")}"
) fails :row_usage

expect parse("replay 213456") == :replay(Arrangement(213456))
expect parse(each("replay", "replay x", "replay 2 1 3 4 5 6")) fails :replay_usage

expect parse("PLAN Remove 8 f a") == :plan(:add(:remove(Link { height: 8, left: 0, right: 5 })))
expect parse("plan {each("build", "remove")} {each("", "9 a b", "1 a b c")}") fails :gate_usage
expect parse("plan try {each("", "1 2 3 4 5", "1 2 3 4 5 100")}") fails :row_usage
expect parse("plan drop {each("", "x", "1 2", "1.0", "99999999999999999999")}") fails :no_such_step
expect parse("plan {each("look", "commit", "clear 1", "3 a d")}") fails :plan_usage
