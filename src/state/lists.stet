// The rules about people, contractors and addresses.
part of state

// Only an officer can set someone else's name.
fn Save.may_set_names(self) -> Bool {
  @is_officer or @after.names.all_changes(@before.names, (member_id, _, _) => member_id == @user_id)
}

// Only an officer keeps the lists.
fn Save.may_change_lists(self) -> Bool {
  @is_officer
    or (@after.homes.all_changes(@before.homes, (_, _, _) => false)
      and @after.contractors.all_changes(@before.contractors, (_, _, _) => false)
      and @after.crews.all_changes(@before.crews, (_, _, _) => false))
}

// A contractor is never removed.
fn Save.keeps_contractors(self) -> Bool {
  @after.contractors.all_changes(@before.contractors, (_, _, now) => now is not none)
}

// An address that a line or its history names stays as it is.
fn Save.keeps_named_homes(self) -> Bool {
  @after.homes.all_changes(@before.homes, (id, was, now) => {
    was is none or was?.address == now?.address or @after.lines.count_by(it => it.named, id) == 0
  })
}

// That rule asks an index, so it would say nothing of a line that the index missed.
pub proof fn every_naming_line_is_counted(db: State, line_id: Text, home_id: Text) {
  require unwrapped(db.lines.row(line_id)) is some((_, line)) and line.names(home_id)
  claim db.lines.count_by(it => it.named, home_id) > 0
}

// An address that has an open order stays as it is.
fn Save.keeps_ordered_homes(self) -> Bool {
  @after.homes.all_changes(@before.homes, (id, was, now) => {
    was is none or was?.address == now?.address or not @after.has_open_order(id)
  })
}
