// The moves by which a player changes the gates. What they pay is in fixes.stet.
part of fountain

pub fn Fountain.build(edit self, builder: Name, link: Link) -> Progress {
  claim if succeeds { @has_paid_for_fixes(builder, result, old self) }
  claim if succeeds { @has_recorded_fixes(builder, old self) }
  claim @has_same_turn(old self)

  // The gate is the builder's, and building it wears no other.
  claim succeeds == (old @gates).has_room_for(link)
  claim if succeeds {
    @gates.all == old @gates.all + [gates.Gate { link, builder }]
  }

  wrong_before = @count_wrong()
  @gates.build(link, builder)
  progress = @finish_rebuilding(builder, wrong_before)
  @news.tell(:built(builder, link, progress.fixes))
  progress
}

pub fn Fountain.remove(edit self, builder: Name, link: Link) -> Progress {
  claim if succeeds { @has_paid_for_fixes(builder, result, old self) }
  claim if succeeds { @has_recorded_fixes(builder, old self) }
  claim @has_same_turn(old self)

  // Only the player's own gate or an idle one can go, and the rest are left as they were.
  claim succeeds
    == ((old @gates).at(link) is some(gate) and (gate.builder == builder or gate.is_idle()))
  claim every other: Link {
    @gates.at(other) == if succeeds and other == link { none } else { (old @gates).at(other) }
  }

  wrong_before = @count_wrong()
  @gates.remove(link, builder)
  progress = @finish_rebuilding(builder, wrong_before)
  @news.tell(:removed(builder, link, progress.fixes))
  progress
}

// Makes every step, or none. Only the final gates are ever put in place.
pub fn Fountain.commit(edit self, builder: Name, plan: Plan) -> Progress {
  // It's made whole if each step would be allowed after those before it. If not, nothing changes.
  claim succeeds == plans.can_make_all(plan.steps, (old @gates).all, builder)
  claim if succeeds {
    @gates.all == plans.left_by(plan.steps, (old @gates).all, builder)
  }

  claim if fails { identical(self, old self) }

  // Only the final gates decide which failures are fixed, and they pay as for a build.
  claim if succeeds { @has_closed_fixes(old self) }
  claim if succeeds { @has_paid_for_fixes(builder, result, old self) }
  claim if succeeds { @has_recorded_fixes(builder, old self) }
  claim @has_same_turn(old self)

  // It sorts, fixes and pays exactly what the forecast for those gates said.
  claim if succeeds { result == (old self).forecast(builder, @gates) }
  claim if succeeds { result.wrong_after == @count_wrong() }

  wrong_before = @count_wrong()
  @gates = plan.applied_to(@gates, builder)
  progress = @finish_rebuilding(builder, wrong_before)
  @news.tell(:committed(builder, plan.steps, progress.fixes))
  progress
}

// The gate stays in place, so there's nothing to fix or pay.
pub fn Fountain.renew(edit self, player: Name, link: Link) -> Renewal {
  // Any gate with ten swaps left or fewer can be renewed, and no other can.
  claim succeeds == ((old @gates).at(link) is some(gate) and gate.swaps_left <= 10)
  claim if fails { identical(self, old self) }

  // It's then as if the player had just built it, except that a builder keeps one that wasn't idle.
  claim if succeeds {
    (old @gates).at(link) is some(was)
      and result.swaps_before == was.swaps_left
      and @gates.at(link) == gates.Gate {
        link,
        builder: if was.builder is none or was.is_idle() { player } else { was.builder },
        swaps_left: 50,
        rows_since_swap: 0,
      }
  }

  // The result names the gate's builder exactly when that isn't the player.
  claim if succeeds {
    @gates.at(link) is some(now)
      and result.kept_by == if now.builder == player { none } else { now.builder }
  }

  // Nobody can use it to get hold of a builder's working gate, or to leave that open to removal.
  claim every place: Link {
    if (old @gates).at(place) is some(was) and was.builder is not none and not was.is_idle() {
      @gates.at(place) is some(now) and now.builder == was.builder and not now.is_idle()
    }
  }

  // Every row rises as it did, and no other gate, no failure and no score changes.
  claim @gates.links() == (old @gates).links()
  claim every other: Link {
    if other != link { @gates.at(other) == (old @gates).at(other) }
  }

  claim identical(self, Fountain { ..old self, gates: @gates, news: @news })

  renewal = @gates.renew(link, player)
  @news.tell(:renewed(player, link))
  renewal
}
