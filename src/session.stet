// Runs one connection's commands, and returns their replies. A move gets its reply only once it's
// safely on disk.
import error
import net
import server/rate { Rate }
import server/saved_state
import ./bulletins { Audience }
import ./fountain { Fountain, Judgment, Progress, database, save }
import ./gates { Renewal }
import ./joining { SignUpInDoubt }
import ./pace
import ./plans { Blocked, Plan }
import ./players { Name }
import ./protocol { Command, PlanCommand }
import ./refusal { Refusal }
import ./reports

pub type Session {
  address_key: u64,
  player: Name? = none,
  plan: Plan = Plan(),
  pub readonly is_watching: Bool = false,
  has_sent_command: Bool = false,
  pub readonly is_over: Bool = false,
}
  // Only joining changes a connection's name. The methods that lead to it have claims of their own.
  claim every method except [answer, run, play_as] { @player == old @player }

pub data Reply {
  text: Text,
  events_before: Int? = none,  // For a move that was made, how many events came before it.
}

fn Reply.new(take text: Text) -> Reply { Reply { text } }

pub fn Session.new(address_key: u64) -> Session { Session { address_key } }

pub fn Session.audience(self) -> Audience {
  Audience { player: @player, is_watching: @is_watching }
}

pub fn Session.answer(edit self, line: [u8], socket: net.Conn) -> Reply {
  claim @player == old @player or joining.sign_up returned _ or joining.sign_in returned _

  @run(protocol.parse(line), socket) catch e {
    text = match e {
      Refusal(reason) => @refuse(reason)
      Blocked(step) => reports.blocked(step)
      SignUpInDoubt(doubt) => {
        Log.line("can't save a sign-up: {doubt.cause}")
        "! That may not have been saved. In case it was, {reminder(doubt.name, doubt.key)}"
      }
      error.Error(failure) => {
        Log.line("can't save a move: {failure}")
        if failure.had_no_effect() {
          "! That couldn't be saved, so nothing has changed. Try again later."
        } else {
          "! That may not have been saved. Look before you try again."
        }
      }
    }

    Reply(text)
  }
}

fn Session.refuse(edit self, reason: Refusal) -> Text {
  // People mistype, but a client that begins with nonsense may be speaking another protocol, so
  // its later lines mustn't run as commands.
  if reason is :unknown and not @has_sent_command {
    @is_over = true
    return "! That isn't a command. Connect again, and begin with: help"
  }

  if reason is :wrong_key { @is_over = true }
  "! {reason.message}"
}

fn Session.run(edit self, command: Command, socket: net.Conn) -> Reply {
  // A move is made under the name that this connection has joined with, and is the one asked for.
  claim before Fountain.build(_, name, link) { name == old @player and command == :build(link) }
  claim before Fountain.remove(_, name, link) { name == old @player and command == :remove(link) }
  claim before Fountain.renew(_, name, link) { name == old @player and command == :renew(link) }
  claim before Fountain.challenge(_, name, row) {
    name == old @player and command == :challenge(row)
  }

  claim before Fountain.commit(_, name, plan) {
    name == old @player and plan == old @plan and command == :commit
  }

  // No command is split over two changes, where a row or a crash could come between them.
  claim saved_state.Database.change.calls.size <= 1

  // Planning changes no gate, failure, score or news.
  claim if command is :plan(_) { saved_state.Database.change never called }

  // A commit only draws on the pace if the saved gates allow its whole plan.
  claim before rate.spend(_, _, _) {
    if command is :commit {
      old @player is some(builder)
        and last saved_state.Database<Fountain>.state returned state
        and plans.can_make_all(old @plan.steps, state.gates.all, builder)
    }
  }

  // A player whose plan doesn't get that far is told that it's blocked.
  claim if command is :commit and old @player is not none and not (old @plan).steps.is_empty() {
    rate.spend called or fails Blocked
  }

  // A name is only the connection's once it has been signed up for, or signed in to with this key.
  claim match command {
    :sign_up(name) if succeeds => @player == name and joining.sign_up(name) returned _
    :sign_in(name, key) if succeeds => @player == name and joining.sign_in(name, key) returned _
    else => @player == old @player
  }

  // A player is only told what a move earned once it has been saved.
  claim before reports.rebuilt(_, _, told) {
    last save<(Int, Progress)> returned saved and saved.1 == told
  }

  claim before reports.committed(_, told) {
    last save<(Int, Progress)> returned saved and saved.1 == told
  }

  claim before reports.challenged(_, told) {
    last save<(Int, Judgment)> returned saved and saved.1 == told
  }

  // Nor are they told of a renewal before then.
  claim before reports.renewed(_, told) {
    last save<(Int, Renewal)> returned saved and saved.1 == told
  }

  @has_sent_command = true
  match command {
    :help => Reply(protocol.help)
    :quit => {
      @is_over = true
      Reply("Goodbye.")
    }
    :sign_up(name) => {
      key = joining.sign_up(name, @address_key)
      @play_as(name)
      Reply("Welcome, {name}. To come back, {reminder(name, key)}")
    }
    :sign_in(name, key) => {
      joining.sign_in(name, key, socket)
      @play_as(name)
      Reply("Welcome back, {name}.")
    }
    :look => Reply(reports.look(database.state()))
    :failures => Reply(reports.failures(database.state()))
    :replay(arrangement) => Reply(reports.replay(database.state(), arrangement))
    :scores => Reply(reports.scores(database.state(), @player))
    :watch => {
      @is_watching = true
      Reply("You'll see every row that rises. To stop: unwatch")
    }
    :unwatch => {
      @is_watching = false
      Reply("You'll only hear of finds and of changes to the gates.")
    }
    :build(link) => {
      builder = @paced_name(pace.rebuilding)
      make_move(
        state => state.build(builder, link),
        progress => reports.rebuilt("Built", link, progress),
      )
    }
    :remove(link) => {
      builder = @paced_name(pace.rebuilding)
      make_move(
        state => state.remove(builder, link),
        progress => reports.rebuilt("Removed", link, progress),
      )
    }
    :renew(link) => {
      player = @paced_name(pace.rebuilding)
      make_move(state => state.renew(player, link), renewal => reports.renewed(link, renewal))
    }
    :plan(planning) => Reply(@work_on_plan(planning))
    :commit => @commit()
    :challenge(row) => {
      challenger = @paced_name(pace.challenges)
      make_move(
        state => state.challenge(challenger, row),
        judgment => reports.challenged(row, judgment),
      )
    }
  }
}

// Saves a move, and then puts its outcome into words. Other moves may be saved along with it, so
// only the change itself can tell which events came first.
fn make_move<T: Copy + Owned>(
  move: pure fn(edit Fountain) -> T fails Refusal | Blocked uses nothing,
  report: fn(T) -> Text,
) -> Reply {
  (events_before, outcome) = save(state => {
    count = state.news.count
    (count, move(edit state))
  })

  Reply { text: report(outcome), events_before }
}

fn Session.work_on_plan(edit self, command: PlanCommand) -> Text {
  builder = @name()
  state = database.state()
  match command {
    :show => reports.look_at_plan(state, builder, @nonempty_plan())
    :add(step) => {
      planned = @plan.add(step, state.gates, builder)
      reports.step_added(@plan.steps.size, step, state.forecast(builder, planned))
    }
    :trial(row) => {
      plan = @nonempty_plan()
      pace.keep_to(pace.challenges, builder)
      reports.tried(plan.applied_to(state.gates, builder).links(), row)
    }
    :drop(number) => {
      @plan.drop(number)
      "Dropped step {number}."
    }
    :clear => {
      @plan = Plan()
      "Your plan is empty."
    }
  }
}

fn Session.commit(edit self) -> Reply {
  builder = @name()
  plan = @nonempty_plan()

  // A plan that's already blocked costs nothing. The move tries it again, as the gates may change.
  _ = plan.applied_to(database.state().gates, builder)
  pace.keep_to(pace.rebuilding, builder, moves: plan.steps.size)
  reply = make_move(
    state => state.commit(builder, plan),
    progress => reports.committed(plan.steps.size, progress),
  )
  @plan = Plan()
  reply
}

// A plan doesn't outlast a join, even one under the same name.
fn Session.play_as(edit self, name: Name) {
  claim @player == name

  @player = name
  @plan = Plan()
}

fn reminder(name: Name, key: Str) -> Text { "keep this line: join {name} {key}" }

fn Session.name(self) -> Name { @player else fail Refusal.not_joined }

// Returns the player's name, once this move has been counted toward their pace. The limit is on the
// name, so it's no use connecting twice.
fn Session.paced_name(self, limit: Rate) -> Name {
  name = @name()
  pace.keep_to(limit, name)
  name
}

fn Session.nonempty_plan(self) -> read Plan {
  if @plan.steps.is_empty() { fail Refusal.empty_plan }
  @plan
}
