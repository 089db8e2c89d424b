// Plays generated games on the fountain and on a slow, plain model, which is written from the
// rules in words and calls none of the game's code.
import random
import ./fountain { Fountain, Verdict }
import ./news { Event, events_since }
import ./plans { Plan, Step }
import ./tubes { Link, Row }

// ## The model

data ModelGate { link: Link, builder: Text?, swaps: Int = 0, unused_rows: Int = 0 }
data Known { row: Row, finder: Text, worth: Int }

type Model {
  gates: List<ModelGate>,
  known: List<Known> = [],
  paid: List<(Text, Row)> = [],
  paid_for_fixing: List<(Text, Row)> = [],
  points: Map<Text, Int> = Map(),
  plans: Map<Text, Plan> = Map(),  // These are the game's own. The model only reads their steps.
  last_number: Text = "",
  has_just_returned: Bool = false,
}

// Returns the row at the surface, and the gates that swapped.
fn Model.rise(self, released: Row) -> (Row, List<Link>) {
  var row = copy released, swapped = List<Link>()
  for link in @gates.map(gate => gate.link).sorted_by(link => link.height) {
    if row[link.left] > row[link.right] {
      row.swap(link.left, link.right)
      swapped.push(link)
    }
  }

  (row, swapped)
}

fn Model.gets_wrong(self, row: Row) -> Bool { @rise(row).0[..] != row.sorted() }

// The tubes, from that of the smallest number to that of the largest. The sort is stable.
fn order(row: Row) -> List<Int> { [0, 1, 2, 3, 4, 5].sorted_by(tube => row[tube]) }

// A failure's number, as its six digits.
fn number(row: Row) -> Text {
  [0, 1, 2, 3, 4, 5].map(tube => "{(order(row).find(tube) else panic("no place")) + 1}").join("")
}

const every_order: List<Row> = list_every_order()

fn list_every_order() -> List<Row> {
  var rows = List<Row>()
  for number in 0..6.pow(6) {
    var row: Row = [0; 6]
    for tube in 0..6 { row[tube] = number / 6.pow(tube) % 6 }
    if Set.of(row).size == 6 { rows.push(row) }
  }

  rows
}

// The row whose numbers are the digits of this one's number.
fn untied(row: Row) -> Row {
  var digits: Row = [0; 6]
  for tube, digit in number(row).bytes { digits[tube] = Int(digit) - '0' }
  digits
}

fn Model.still_fails(self, failure: Known) -> Bool {
  @gets_wrong(failure.row) or @gets_wrong(untied(failure.row))
}

fn Model.has_paid_fixer(self, name: Str, row: Row) -> Bool {
  @paid_for_fixing.any(((who, other)) => who == name and order(other) == order(row))
}

fn Model.close_fixed(edit self, fixer: Str?) {
  for failure in @known.filter(failure => not @still_fails(failure)) {
    if fixer is some(name) and name != failure.finder and not @has_paid_fixer(name, failure.row) {
      @paid_for_fixing.push((name, failure.row))
      @points.get_or_insert(name, 0) += failure.worth
    }
  }

  @known = @known.filter(failure => @still_fails(failure))
}

fn Model.put_in(edit self, name: Str, link: Link) -> Bool {
  taken = @gates
    .filter(gate => gate.link.height == link.height)
    .flat_map(gate => [gate.link.left, gate.link.right])
  if taken.has(link.left) or taken.has(link.right) { return false }
  @gates.push(ModelGate { link, builder: name })
  true
}

fn Model.take_out(edit self, name: Str, index: Int) -> Bool {
  if @gates[index].builder != name and @gates[index].unused_rows < 20 { return false }
  _ = @gates.remove(index)
  true
}

// A build or a removal is a move with one step. Only a move's final gates fix anything.
fn Model.rebuild(edit self, name: Str, steps: [Step]) -> Bool {
  before = copy @gates
  for step in steps {
    is_made = match step {
      :build(link) => @put_in(name, link)
      :remove(link) =>
        @gates.find_where(gate => gate.link == link) is some(index) and @take_out(name, index)
    }

    if not is_made {
      @gates = before
      return false
    }
  }

  @close_fixed(name)
  true
}

// Returns the swaps that the gate had left, or none if it can't be renewed.
fn Model.renew(edit self, name: Str, index: Int) -> Int? {
  was = copy @gates[index]
  if was.swaps < 40 { return none }
  @gates[index] = ModelGate { link: was.link, builder: name }
  if was.builder is not none and was.unused_rows < 20 { @gates[index].builder = was.builder }
  50 - was.swaps
}

// Returns the news of what the row did to the gates.
fn Model.wear(edit self, row: Row, is_random: Bool) -> List<Event> {
  swapped = @rise(row).1
  var events = List<Event>()
  for edit gate in @gates {
    if is_random { gate.unused_rows += 1 }
    if swapped.has(gate.link) {
      gate.swaps += 1
      gate.unused_rows = 0
    }

    if is_random and gate.unused_rows == 20 { events.push(:went_idle(gate.link)) }
  }

  for gate in @gates.filter(gate => gate.swaps == 50) { events.push(:wore_out(gate.link)) }
  @gates.retain(gate => gate.swaps < 50)
  known_before = @known.size
  @close_fixed(none)
  if @known.size < known_before { events.push(:fixed_by_wear(known_before - @known.size)) }
  events
}

fn Model.judge(edit self, name: Str, row: Row) -> Verdict {
  if not @gets_wrong(row) { return :in_order }
  if @known.first_where(failure => order(failure.row) == order(row)) is some(failure) {
    return :known(failure.finder)
  }

  wrong = every_order.count(other => @gets_wrong(other))
  worth = if wrong > 360 { 1 } else if wrong > 120 { 2 } else if wrong > 36 { 5 } else { 10 }
  @known.push(Known { row, finder: name, worth })
  if @paid.any(((who, other)) => who == name and order(other) == order(row)) { return :found_again }
  @paid.push((name, row))
  @points.get_or_insert(name, 0) += worth
  :found(worth)
}

// Returns the failure that comes back at this beat, if it isn't the turn of a random row.
fn Model.take_turn(edit self) -> Row? {
  @has_just_returned = not @has_just_returned and not @known.is_empty()
  if not @has_just_returned { return none }
  rows = @known.map(failure => failure.row).sorted_by(row => number(row))
  row = rows.first_where(row => number(row) > @last_number) else rows[0]
  @last_number = number(row)
  if @gets_wrong(row) { row } else { untied(row) }
}

// ## Playing the same game on both

type Who = ann | bo | cy
type Repeats = Int where 1 <= it <= 60

// With so few rows, challenges often meet the same failure.
table Favorite | row: Row {
  high_second  | [1, 6, 2, 3, 4, 5]
  renumbered   | [0, 9, 0, 3, 3, 7]
  low_last     | [1, 2, 4, 5, 6, 3]
  backward     | [6, 5, 4, 3, 2, 1]
}

// With a gate in each of these places, a new fountain would sort every row.
const gaps = [Link { height: 1, left: 1, right: 3 }, Link { height: 3, left: 2, right: 5 }]

type Action =
  | build(Who, Link)
  | fill_first_gap(Who)
  | remove(Who, from_newest: u8)
  | renew(Who, from_most_worn: u8)
  | plan(Who, Step)
  | plan_replacement(Who, from_newest: u8)
  | commit(Who)
  | challenge(Who, Row)
  | challenge_favorite(Who, Favorite)
  | beats(Row, Repeats)

fn act(edit state: Fountain, edit model: Model, action: Action) {
  match action {
    :build(who, link) => make_step(edit state, edit model, who, :build(link))
    :fill_first_gap(who) => make_step(edit state, edit model, who, :build(gaps[0]))
    :remove(who, from_newest) => {
      link = pick_gate(model, from_newest) else return
      make_step(edit state, edit model, who, :remove(link))
    }
    :renew(who, from_most_worn) => renew_gate(edit state, edit model, who, from_most_worn)
    :plan(who, step) => add_to_plan(state, edit model, who, step)
    :plan_replacement(who, from_newest) => {
      link = pick_gate(model, from_newest) else return
      add_to_plan(state, edit model, who, :remove(link))
      add_to_plan(state, edit model, who, :build(link))
    }
    :commit(who) => commit_plan(edit state, edit model, who)
    :challenge(who, row) => release(edit state, edit model, who, row)
    :challenge_favorite(who, favorite) => release(edit state, edit model, who, favorite.row)
    :beats(row, repeats) => for _ in 0..repeats { take_beat(edit state, edit model, row) }
  }
}

fn pick_gate(model: Model, from_newest: u8) -> Link? {
  if model.gates.is_empty() { return none }
  model.gates[model.gates.size - 1 - Int(from_newest) % model.gates.size].link
}

// Builds or removes a gate, as a move of its own.
fn make_step(edit state: Fountain, edit model: Model, who: Who, step: Step) {
  was_made = {
    _ = match step {
      :build(link) => state.build(who.name, link)
      :remove(link) => state.remove(who.name, link)
    }

    true
  } catch _ {
    false
  }

  expect was_made == model.rebuild(who.name, [step])
}

fn renew_gate(edit state: Fountain, edit model: Model, who: Who, from_most_worn: u8) {
  if model.gates.is_empty() { return }
  by_wear = List.filled_by(model.gates.size, i => i).sorted_by(i => -model.gates[i].swaps)
  index = by_wear[Int(from_most_worn) % by_wear.size]
  link = model.gates[index].link
  seen = state.news.count
  if model.renew(who.name, index) is some(swaps_before) {
    renewal = state.renew(who.name, link)
    expect renewal.swaps_before == swaps_before
    holder = model.gates[index].builder else panic("a renewed gate is someone's")
    expect "{renewal.kept_by else ""}" == if holder == who.name { "" } else { holder }
    expect events_since(state.news, seen) == [:renewed(who.name, link)]
  } else {
    expect state.renew(who.name, link) fails :not_worn
    expect state.news.count == seen
  }
}

fn add_to_plan(state: Fountain, edit model: Model, who: Who, step: Step) {
  var trial = copy model
  edit plan = model.plans.get_or_insert(who.name, Plan())
  is_allowed = plan.steps.size < 24 and trial.rebuild(who.name, plan.steps + [step])
  expected = if is_allowed { plan.steps + [step] } else { copy plan.steps }
  _ = plan.add(step, state.gates, who.name) catch _ {}
  expect plan.steps == expected
}

// A plan that's blocked is given up.
fn commit_plan(edit state: Fountain, edit model: Model, who: Who) {
  plan = model.plans.swap_remove(who.name) else return
  before = copy model
  if not model.rebuild(who.name, plan.steps) {
    expect state.commit(who.name, plan) fails plans.Blocked { .. }
    return
  }

  forecast = state.forecast(who.name, plan.applied_to(state.gates, who.name))
  expect state.commit(who.name, plan) == forecast
  expect forecast.wrong_after == every_order.count(row => model.gets_wrong(row))
  expect forecast.fixes.count == before.known.size - model.known.size
  expect forecast.fixes.points == model.points.values().sum() - before.points.values().sum()
}

fn release(edit state: Fountain, edit model: Model, who: Who, row: Row) {
  seen = state.news.count
  expect state.challenge(who.name, row).verdict == model.judge(who.name, row)
  expect events_since(state.news, seen + 1) == model.wear(row, is_random: false)
}

fn take_beat(edit state: Fountain, edit model: Model, random_row: Row) {
  seen = state.news.count
  links = model.gates.map(gate => gate.link)
  state.beat(random_row)
  if model.take_turn() is some(row) {
    expect events_since(state.news, seen)[0] == :returned(row, links)
    expect events_since(state.news, seen + 1) == model.wear(row, is_random: false)
  } else {
    expect events_since(state.news, seen)[0] == :rose(random_row, links)
    expect events_since(state.news, seen + 1) == model.wear(random_row, is_random: true)
  }
}

fn play(actions: [Action]) {
  var state = Fountain()
  var model = Model { gates: state.gates.links().map(link => ModelGate { link, builder: none }) }
  for who in Who.all { state.sign_up(who.name, [0; 32]) }

  for action in actions {
    act(edit state, edit model, action)
    expect state.gates.all.map(gate => (gate.link, Int(gate.swaps_left), gate.is_idle()))
      == model.gates.map(gate => (gate.link, 50 - gate.swaps, gate.unused_rows >= 20))
    expect state.gates.all.map(gate => "{gate.builder else ""}")
      == model.gates.map(gate => "{gate.builder else ""}")
    expect Set.of(state.failures.all().values().map(failure => failure.row))
      == Set.of(model.known.map(failure => failure.row))
    for who in Who.all {
      expect state.points(who.name) == (model.points.get(who.name) else 0)
    }
  }
}

test "the fountain agrees with a plain model" (actions: List<Action>) { play(actions) }

// ## Long games
// Generated games are short, and seldom get as far as a failure that's found, fixed and found
// again.

// How often each kind of action is drawn, in each of the three mixes. Other moves and beats fall
// between a plan's steps and its commit.
table Kind           | basic: Size | with_plans: Size | with_renewals: Size {
  build              | 3           | 3                | 3
  fill_first_gap     | 6           | 6                | 6
  remove             | 6           | 6                | 6
  challenge          | 3           | 3                | 3
  challenge_favorite | 9           | 9                | 9
  beats              | 3           | 3                | 3
  plan_build         | 0           | 10               | 10
  plan_remove        | 0           | 5                | 5
  plan_replacement   | 0           | 5                | 5
  commit             | 0           | 10               | 10
  renew              | 0           | 0                | 20
}

fn random_game(seed: Int, length: Size, weight: fn(Kind) -> Size) -> List<Action> {
  var rng = random.new(seed)
  deck = Kind.all.flat_map(kind => List.filled(weight(kind), kind))
  List.filled_by(length, _ => {
    kind = deck[rng.below(deck.size)]
    random_action(edit rng, kind)
  })
}

fn random_action(edit rng: random.Rng, kind: Kind) -> Action {
  who = Who.all[rng.below(Who.all.size)]
  left = rng.below(5)
  link = Link { height: 1 + rng.below(8), left, right: left + 1 + rng.below(5 - left) }
  var row: Row = [0; 6]
  for edit bubble in row { bubble = rng.below(9) }

  match kind {
    :build => :build(who, link)
    :fill_first_gap => :fill_first_gap(who)
    :remove => :remove(who, u8(rng.below(3)))
    :challenge => :challenge(who, row)
    :challenge_favorite => :challenge_favorite(who, Favorite.all[rng.below(4)])
    :beats => :beats(row, 1 + rng.below(20))
    :plan_build => :plan(who, :build(gaps[rng.below(2)]))
    :plan_remove => :plan(who, :remove(gaps[rng.below(2)]))
    :plan_replacement => :plan_replacement(who, u8(rng.below(12)))
    :commit => :commit(who)
    :renew => :renew(who, u8(rng.below(3)))
  }
}

test "the fountain agrees with a plain model through long games" {
  play(random_game(each(0..30), 200, kind => kind.basic))
}

test "the fountain agrees with a plain model through long games with plans" {
  play(random_game(each(0..20), 300, kind => kind.with_plans))
}

// It takes this many games for an idle gate to be renewed, both with a builder and without.
test "the fountain agrees with a plain model through long games with renewals" {
  play(random_game(each(0..60), 400, kind => kind.with_renewals))
}
