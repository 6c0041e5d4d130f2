// What the server saves. Rows are held in memory, and each change is synced to a log on disk before
// the reply is sent.
import unicode
import server/members
import server/saved_state
import server/store
import ../share/units { Packing, Packs }
import ./roles { Role }

// A form shows the message that follows each `where`.
pub type Name = Text
  where not it.is_blank() and it.char_count() <= 100, "Enter a name of up to 100 characters."

pub type Location = Text where it.char_count() <= 60, "Keep the location to 60 characters."

pub data Department { name: Name }

pub data DepartmentIndexes { name: store.Index<Text> }

pub DepartmentIndexes is store.Indexes<Text, Department> {
  fn add_keys(edit self, _id: Text, department: Department) {
    @name.add_unique(unicode.name_key(department.name))
  }
}

pub data Supply {
  name: Name,
  location: Location,
  packing: Packing,
  stock: Packs = Packs {},
  is_retired: Bool = false,
}

pub data SupplyIndexes { name: store.Index<Text> }

pub SupplyIndexes is store.Indexes<Text, Supply> {
  fn add_keys(edit self, _id: Text, supply: Supply) {
    @name.add_unique(unicode.name_key(supply.name))
  }
}

pub type State {
  // By user id. Others are shown these, and not email addresses.
  pub names: store.Table<Text, Name> = store.Table(),
  pub departments: store.Table<Text, Department, store.InMemory, DepartmentIndexes> = store.Table(),
  pub postings: store.Table<Text, Text> = store.Table(),  // the id of each user's department
  pub supplies: store.Table<Text, Supply, store.InMemory, SupplyIndexes> = store.Table(),
}

pub State is store.Tables

pub const database = saved_state.Database<State>.new()

// Users sign in with an email address that they've shown is theirs. Their session is in a cookie.
pub const store_options: saved_state.Options = saved_state.Options {
  members: members.Options {
    token_transport: :cookie,
    names: :confirmed_emails,
    top_role: Role.admin.rank(),  // so that an admin who leaves can be removed by another
  },
}

pub State is saved_state.Stored {
  keeps_members = true
  keeps_jobs = true
  staff_role = Role.storekeeper.rank()

  // This runs after every change, whichever mutation, job or sign-up made it. If a rule is broken,
  // nothing is saved.
  fn rules(before: State, after: State, edit tx: saved_state.Tx) {
    // A new table won't compile until it's listed here.
    State { names, departments, postings, supplies } = after
    keeps_store = roles.keeps_store(tx.role)

    only_own_name = names.all_changes(before.names, (member_id, _, _) => member_id == tx.user_id)
    tx.guard_rule("only a storekeeper sets someone else's name", only_own_name or keeps_store)

    is_store_untouched = supplies.all_changes(before.supplies, (_, _, _) => false)
      and departments.all_changes(before.departments, (_, _, _) => false)
      and postings.all_changes(before.postings, (_, _, _) => false)
    kept_store =
      tx.keeps_rule("only a storekeeper changes the store", is_store_untouched or keeps_store)
    proved require kept_store
  }
}
