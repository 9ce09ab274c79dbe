// The terms in which the mutations' claims are written. None of this is built.
part of state

// ## Lines
// The prover follows a batch of lines one at a time.

pub spec fn State.follows_line_rules(self, before: State, id: Text, tx: saved_state.Tx) -> Bool {
  change = Change { was: unwrapped(before.lines.row(id)), now: unwrapped(@lines.row(id)) }
  is_officer = tx.role >= Role.officer.rank()
  change.is_by_its_contractor(if is_officer { none } else { before.crews.row(tx.user_id) })
    and change.is_decided_fairly(tx.user_id, is_officer)
    and change.moves_in_order()
    and change.is_recorded(tx.user_id, tx.now)
    and change.is_as_seen(@sightings.by(tx.user_id, id))
    and change.is_about_the_past(tx.now)
    and @findings.row(id) == finding_of(@lines.row(id))
}

pub spec fn State.follows_warning_rule(self, before: State, id: Text, tx: saved_state.Tx) -> Bool {
  was_warned(before, id, @lines.row(id), @sightings.by(tx.user_id, id))
}

pub spec fn State.may_be_in_a_batch(self, before: State, id: Text) -> Bool {
  needs_no_warning(before, id, @lines.row(id))
}

// Says that if the line `id` has a half's credit, no other line has.
pub spec fn State.is_only_credit(self, id: Text) -> Bool {
  if @findings.row(id) is some(it) and it.work.is_replaced {
    @findings.rows_with(indexes => indexes.credit, keys.of_half(it.home_id, it.work.half)).size()
      <= 1
  }
}

pub spec fn State.follows_credit_rule(self, before: State) -> Bool {
  every id: Text {
    identical(@findings.row(id), before.findings.row(id)) or @is_only_credit(id)
  }
}

pub proof fn credit_rule_carries_on(first: State, last: State, next: State, moved_id: Text) {
  require last.follows_credit_rule(first) and next.differs_only_at_line(last, moved_id)
  require next.is_only_credit(moved_id)
  require every id: Text {
    if last.is_only_credit(id) { next.is_only_credit(id) }
  }

  claim next.follows_credit_rule(first)
}

pub spec fn line_of(stored: Private<Line>?) -> Line? { unwrapped(stored)?.1 }

pub spec fn State.line(self, id: Text) -> Line? { line_of(@lines.row(id)) }

pub spec fn State.has_same_line(self, before: State, id: Text) -> Bool {
  identical(@lines.row(id), before.lines.row(id))
    and identical(@findings.row(id), before.findings.row(id))
}

pub spec fn State.differs_only_at_line(self, before: State, id: Text) -> Bool {
  @lines.differs_only_at(before.lines, id)
    and @findings.differs_only_at(before.findings, id)
    and @sightings.differ_only_at(before.sightings, id)
}

// ## Orders

pub spec fn order_of(stored: Private<Order>?) -> Order? { unwrapped(stored)?.1 }

// A home's standing, the best and worst case and everyone's credit come from the other tables.
pub spec fn State.differs_only_in_orders(self, before: State) -> Bool {
  identical(self, State { ..before, open_orders: @open_orders, closed_orders: @closed_orders })
}

pub spec fn State.has_only_made_rightly(self, before: State, tx: saved_state.Tx) -> Bool {
  identical(@closed_orders, before.closed_orders) and every key: HalfKey {
    identical(@open_orders.row(key), before.open_orders.row(key))
      or (before.open_orders.row(key) is none
        and @may_be_new_order(key, @open_orders.row(key), tx.user_id, tx.now))
  }
}

pub spec fn State.has_only_closed_rightly(self, before: State, tx: saved_state.Tx) -> Bool {
  (every key: HalfKey {
    identical(@open_orders.row(key), before.open_orders.row(key))
      or (@open_orders.row(key) is none and @has_closed(before, key, before.open_orders.row(key)))
  })
    and every key: ClosedKey {
      (half, _) = keys.half_and_order(key)
      identical(@closed_orders.row(key), before.closed_orders.row(key))
        or (before.closed_orders.row(key) is none
          and @closed_orders.row(key) is not none
          and @open_orders.row(half) is none
          and @may_be_closed_order(before, key, @closed_orders.row(key), tx.user_id, tx.now))
    }
}
