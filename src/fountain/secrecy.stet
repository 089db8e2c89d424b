// Proves that what a visitor is shown doesn't depend on anyone's key. Nothing calls this code.
part of fountain

import ../reports

type Replay = shown(Text) | refused(Refusal)

fn replay_of(state: Fountain, arrangement: Arrangement) -> Replay {
  :shown(reports.replay(state, arrangement) catch refusal { return :refused(refusal) })
}

// Giving a player another key changes nothing in `look`, `failures` or `replay`.
pub fn key_is_hidden(edit state: Fountain, name: Name, other: KeyHash, asked: Arrangement) -> Bool
    fails nothing {
  claim result

  player = state.players.get(name) else return true
  before = (reports.look(state), reports.failures(state), replay_of(state, asked))
  state.players.put(name, Player { ..player, key_hash: other })
  before == (reports.look(state), reports.failures(state), replay_of(state, asked))
}
