// What the server saves, and the rules that it follows. Rows are held in memory, and each change is
// synced to a log on disk before the reply is sent.
import unicode
import server/members
import server/saved_state
import server/store
import ./address { Address, Neighborhood }
import ./roles { Role }

// A form shows the message that follows each `where`.
pub type UserName = Text
  where not it.is_blank() and it.char_count() <= 100, "Enter a name of up to 100 characters."

pub type ContractorName = Text
  where not it.is_blank() and it.char_count() <= 80, "Enter a name of up to 80 characters."

pub data Contractor { name: ContractorName }

pub data ContractorIndexes { name: store.Index<Text> }

pub ContractorIndexes is store.Indexes<Text, Contractor> {
  fn add_keys(edit self, _id: Text, contractor: Contractor) {
    @name.add_unique(unicode.name_key(contractor.name))
  }
}

pub data Home { address: Address, neighborhood: Neighborhood }

pub data HomeIndexes { address: store.Index<Text> }

pub HomeIndexes is store.Indexes<Text, Home> {
  // No address is listed twice, however it's spelled.
  fn add_keys(edit self, _id: Text, home: Home) { @address.add_unique(address.key(home.address)) }
}

pub type State {
  // By user id. Show these to others, and not email addresses.
  pub names: store.Table<Text, UserName> = store.Table(),
  pub contractors: store.Table<Text, Contractor, store.InMemory, ContractorIndexes> = store.Table(),
  pub crews: store.Table<Text, Text> = store.Table(),  // whom each person works for, by user id
  pub homes: store.Table<Text, Home, store.InMemory, HomeIndexes> = store.Table(),
}

pub State is store.Tables

pub const database = saved_state.Database<State>.new()

// Users sign in with an email address that they've shown is theirs. Their session is in a cookie.
pub const store_options: saved_state.Options = saved_state.Options {
  members: members.Options {
    token_transport: :cookie,
    names: :confirmed_emails,
    // So that an admin who leaves can be removed by another. Any admin can then demote or disable
    // the rest, so say that in your README.
    top_role: Role.admin.rank(),
  },
}

pub State is saved_state.Stored {
  keeps_members = true
  keeps_jobs = true
  staff_role = Role.officer.rank()  // The lowest rank for an export that takes `Staff`.

  // This runs after every change, whichever mutation, job or sign-up made it. If a rule is broken,
  // nothing is saved.
  fn rules(before: State, after: State, edit tx: saved_state.Tx) {
    State { names, contractors, crews, homes } = after
    is_officer = tx.role >= Role.officer.rank()

    only_own_name = names.all_changes(before.names, (member_id, _, _) => member_id == tx.user_id)
    tx.guard_rule("only an officer can set someone else's name", only_own_name or is_officer)

    same_lists = homes.all_changes(before.homes, (_, _, _) => false)
      and contractors.all_changes(before.contractors, (_, _, _) => false)
      and crews.all_changes(before.crews, (_, _, _) => false)
    kept_lists = tx.keeps_rule("only an officer keeps the lists", same_lists or is_officer)
    proved require kept_lists
  }
}
