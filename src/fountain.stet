// The fountain's saved state, and the moves that change it. Nothing here waits. Each move edits a
// draft, which is thrown away if the move is refused.
import server/saved_state
import server/store
import ./arrangements
import ./gates { Gates }
import ./players { KeyHash, Name, Player }
import ./refusal { Refusal }
import ./tubes { Link }

const max_players = 100_000

pub type Fountain {
  pub readonly players: store.Table<Name, Player> = store.Table(max_rows: max_players),
  pub readonly gates: Gates = gates.starting_gates(),
}

pub Fountain is store.Tables

pub const database = saved_state.Database<Fountain>.new()

pub Fountain is saved_state.Stored {
  // This runs after every change, and nothing is saved if a rule is broken.
  fn rules(before: Fountain, after: Fountain, edit tx: saved_state.Tx) {
    names_are_kept = after.players.all_changes(before.players, (_, was, now) => {
      was is none or was?.key_hash == now?.key_hash
    })

    tx.guard_rule("a name stays with its first key", names_are_kept)
  }
}

// ## Players

pub fn Fountain.sign_up(edit self, name: Name, key_hash: KeyHash) {
  if @players.has(name) { fail Refusal.name_taken }
  if @players.size() >= max_players { fail Refusal.no_more_names }
  @players.insert(name, Player { key_hash })
}

pub fn Fountain.recognizes(self, name: Name, key: Str) -> Bool {
  @players.get(name) is some(player) and player.has_key(key)
}

// ## Building

// What a builder's move has done to the fountain.
pub data Progress { wrong_before: Size, wrong_after: Size }

pub fn Fountain.build(edit self, builder: Name, link: Link) -> Progress {
  wrong_before = @count_wrong()
  @gates.build(link, builder)
  Progress { wrong_before, wrong_after: @count_wrong() }
}

pub fn Fountain.count_wrong(self) -> Size { arrangements.count_wrong(@gates.links()) }
