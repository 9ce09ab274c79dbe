// The rules about orders. order_rules.stet says what each asks of one order.
part of state

// Only an officer changes the orders.
fn Save.may_change_orders(self) -> Bool {
  @is_officer
    or (@after.open_orders.all_changes(@before.open_orders, (_, _, _) => false)
      and @after.closed_orders.all_changes(@before.closed_orders, (_, _, _) => false))
}

// A reopened or new order is for work that's left.
fn Save.opens_rightly(self) -> Bool {
  @after.open_orders.all_changes(@before.open_orders, (key, _, stored) => {
    @after.may_be_new_order(key, stored, @user_id, @now)
      or @after.has_reopened(@before, key, @user_id, @now)
  })
}

pub fn State.may_be_new_order(
  self,
  key: HalfKey,
  stored: Private<Order>?,
  user_id: Str,
  now: Moment,
) -> Bool {
  (contractor_id, made) = unwrapped(stored) else return true
  key == keys.of_half(made.home_id, made.half)
    and @contractors.has(contractor_id)
    and @homes.get(made.home_id)?.address == made.address
    and order_rules.is_rightly_made(made, @condition_at(key), user_id, now)
}

// Says whether the half's open order is one that was cancelled, and has just been moved back.
pub fn State.has_reopened(self, before: State, key: HalfKey, user_id: Str, now: Moment) -> Bool {
  (contractor_id, open) = unwrapped(@open_orders.get(key)) else return false
  (home_id, _) = keys.home_and_half(key)
  closed_key = keys.of_closed(key, open.id)
  (owner, closed) = unwrapped(before.closed_orders.get(closed_key)) else return false
  owner == contractor_id
    and not before.open_orders.has(key)
    and not @closed_orders.has(closed_key)
    and @homes.get(home_id)?.address == open.address
    and order_rules.is_left_to_do(open.job, @condition_at(key))
    and order_rules.is_rightly_reopened(closed, open, user_id, now)
}

// An open order only changes by being done or cancelled.
fn Save.closes_rightly(self) -> Bool {
  @after.open_orders.all_changes(
    @before.open_orders,
    (key, was, _) => @after.has_closed(@before, key, was),
  )
    and @after.closed_orders.all_changes(@before.closed_orders, (key, _, stored) => {
      @after.may_be_closed_order(@before, key, stored, @user_id, @now)
    })
}

pub fn State.has_closed(self, before: State, key: HalfKey, was: Private<Order>?) -> Bool {
  (_, open) = unwrapped(was) else return true
  closed_key = keys.of_closed(key, open.id)
  @closed_orders.has(closed_key) and not before.closed_orders.has(closed_key)
}

pub fn State.may_be_closed_order(
  self,
  before: State,
  key: ClosedKey,
  stored: Private<Order>?,
  user_id: Str,
  now: Moment,
) -> Bool {
  (owner, closed) = unwrapped(stored) else return true
  (half, id) = keys.half_and_order(key)
  (contractor_id, open) = unwrapped(before.open_orders.get(half)) else return false
  (owner, id) == (contractor_id, open.id)
    and unwrapped(@open_orders.get(half))?.1.id != open.id
    and order_rules.is_rightly_closed(open, closed, @condition_at(half), user_id, now)
}

// Done is final, and a cancelled order can only be reopened.
fn Save.keeps_endings(self) -> Bool {
  @after.closed_orders.all_changes(@before.closed_orders, (key, was, _) => {
    (half, id) = keys.half_and_order(key)
    was is none
      or (unwrapped(@after.open_orders.get(half))?.1.id == id
        and @after.has_reopened(@before, half, @user_id, @now))
  })
}

fn State.condition_at(self, key: HalfKey) -> Condition {
  (home_id, half) = keys.home_and_half(key)
  @pipe_at(home_id).condition(half)
}

// ## Invariants

// No order stays open once its work is done. A half's condition only changes when one of its lines
// is accepted, or stops being.
fn State.orders_have_work(self, before: State) -> Bool {
  @open_orders.all_changes(before.open_orders, (key, _, _) => @has_no_spent_order(key))
    and @lines.all_changes(before.lines, (_, was, now) => {
      @has_no_spent_order_for(was) and @has_no_spent_order_for(now)
    })
}

pub fn State.has_no_spent_order(self, key: HalfKey) -> Bool {
  (_, open) = unwrapped(@open_orders.get(key)) else return true
  order_rules.is_left_to_do(open.job, @condition_at(key))
}

fn State.has_no_spent_order_for(self, stored: Private<Line>?) -> Bool {
  Finding { home_id, work, .. } = finding_of(stored) else return true
  @has_no_spent_order(keys.of_half(home_id, work.half))
}
