// Who has joined, and how many points each has.
part of fountain

pub fn Fountain.sign_up(edit self, name: Name, key_hash: KeyHash) {
  // Anyone can have a name that's free, while there's room, and nobody can have one that's taken.
  claim succeeds == ((old @players).row(name) is none and (old @players).size() < 100_000)
  claim if succeeds {
    @players.row(name) == Player { key_hash, points: 0 }
      and @players.differs_only_at(old @players, name)
  }

  claim identical(@gates, old @gates) and @has_same_turn(old self)

  if @players.has(name) { fail Refusal.name_taken }
  if @players.size() >= max_players { fail Refusal.no_more_names }
  @players.insert(name, Player { key_hash })
  @news.tell(:joined(name))
}

pub fn Fountain.recognizes(self, name: Name, key: Str) -> Bool {
  // A name is recognized by a key with the hash that it signed up with, and by no other.
  claim result == (@players.row(name)?.key_hash == players.hash_key(key))

  @players.get(name) is some(player) and player.has_key(key)
}

pub fn Fountain.points(self, name: Name) -> Points? { @players.get(name)?.points }

spec fn Fountain.score(self, name: Name) -> Int { @players.row(name)?.points else 0 }

// Whether this player has gained these points since `before`, and nobody else has gained or lost.
spec fn Fountain.has_paid_only(self, name: Name, points: Int, before: Fountain) -> Bool {
  @score(name) == before.score(name) + points and @players.differs_only_at(before.players, name)
}

// The players with the most points, best first, and by name where they tie.
pub fn Fountain.leaders(self, count: Size) -> List<(Name, Points)> {
  best = @players.all_by(it => it.points).limit(count).to_list()
  best.map(((name, player)) => (name, player.points))
}

fn Fountain.pay(edit self, name: Name, points: Points) {
  if not @players.update(name, player => { player.points += points }) {
    panic("only players who have joined make moves")
  }
}
