// The two ways to get a name: signing up for a new one, and signing in with its key.
import error
import net
import server/auth_throttle
import ./fountain { Fountain, database, save }
import ./pace
import ./players { Name }
import ./refusal { Refusal }

// A sign-up that may have been saved. If it was, only this key can ever get the name.
pub data SignUpInDoubt { name: Name, key: Text, cause: error.Error }

// Returns the new player's key.
pub fn sign_up(name: Name, address_key: u64) -> Text {
  // It only succeeds once the name has been saved as a new one.
  claim if succeeds {
    save returned _ and any Fountain.sign_up(_, saved, _) returned _ { saved == name }
  }

  claim before Fountain.sign_up(_, _, key_hash) {
    any players.new_key() returned key { key_hash == players.hash_key(key) }
  }

  pace.keep_to(pace.sign_ups, "{address_key}")
  key = players.new_key()
  save(state => state.sign_up(name, players.hash_key(key))) catch error.Error(cause) {
    if cause.had_no_effect() { fail cause }
    fail SignUpInDoubt { name, key, cause }
  }

  key
}

pub fn sign_in(name: Name, key: Str, socket: net.Conn) {
  // It only succeeds if the fountain has recognized the name by this key.
  claim if succeeds {
    any Fountain.recognizes(_, asked, given) returned true { asked == name and given == key }
  }

  match try_key(auth_throttle.from_conn(socket), database.state(), name, key) {
    :valid(_) => {}
    :invalid => fail Refusal.wrong_key
    :try_later => fail Refusal.too_fast
  }
}

// A real key is too long to guess, so it's always checked, whatever others at its address have
// tried.
fn try_key(
  origin: auth_throttle.Source,
  state: Fountain,
  name: Name,
  key: Str,
) -> auth_throttle.Outcome<Name> {
  auth_throttle.attempt(origin.unless_long_token_text(key), () => {
    if state.recognizes(name, key) { some(name) } else { none }
  })
}
