// What the server saves. Rows are held in memory, and each change is synced to a log on disk before
// the reply is sent.
import server/members
import server/private_rows { Private }
import server/saved_state
import server/store
import ../share/units { Packing, Packs, Pieces, Quantity }
import ../share/usual { Recent }
import ./names { key_of }
import ./order { Event, Filed, Order }
import ./roles { Role }
import ./rules

// A form shows the message that follows each `where`.
pub type Name = Text
  where not it.is_blank() and it.char_count() <= 100, "Enter a name of up to 100 characters."

pub type Location = Text where it.char_count() <= 60, "Keep the location to 60 characters."

pub data Department { name: Name }

// Neither index of names is unique. Older data may have two that differ only in their spaces, and
// the server wouldn't start on it. `rules.new_names_are_free` refuses any more.
pub data DepartmentIndexes { name: store.Index<Text> }

pub DepartmentIndexes is store.Indexes<Text, Department> {
  fn add_keys(edit self, _id: Text, department: Department) { @name.add(key_of(department.name)) }
}

pub data Supply {
  name: Name,
  location: Location,
  packing: Packing,
  stock: Packs = Packs {},
  is_retired: Bool = false,
  pack_changes: Int = 0,  // how often it has come in new packs, which a correction doesn't count
}

pub data SupplyIndexes { name: store.Index<Text> }

pub SupplyIndexes is store.Indexes<Text, Supply> {
  fn add_keys(edit self, _id: Text, supply: Supply) { @name.add(key_of(supply.name)) }
}

pub data StartingAmount {
  quantity: Quantity,  // as it was entered, which may have been in packs that have since changed
  pieces: Pieces,
  pack_changes: Int,  // its supply's count of those at the time
  set_by: Text,
  set_at: Moment,
}

// Takes a department's place in the key of the ship's starting amount. No id is empty.
pub const whole_ship = ""

pub data OrderIndexes {
  open_by_department: store.Index<Text>,
  open_by_supply: store.Index<Text>,
  closed_by_department: store.Index<(Text, Moment)>,
}

pub OrderIndexes is store.Indexes<Text, Private<Order>> {
  fn add_keys(edit self, _id: Text, row: Private<Order>) {
    spec inside = row.read_for_index(old @open_by_supply)

    // The rule about pack sizes finds open orders by this index, as the code that it checks does.
    claim if inside.outcome is none { @open_by_supply.has(inside.supply_id) }

    // The limit on open orders counts them by this one.
    claim if inside.outcome is none { @open_by_department.has(row.owner) }

    saved = row.read_for_index(@open_by_supply)
    if saved.outcome is none {
      @open_by_department.add(row.owner)
      @open_by_supply.add(saved.supply_id)
    } else {
      @closed_by_department.add((row.owner, saved.last_changed()))
    }
  }
}

pub type State {
  // By user id. Others are shown these, and not email addresses.
  pub names: store.Table<Text, Name> = store.Table(),
  pub departments: store.Table<Text, Department, store.InMemory, DepartmentIndexes> = store.Table(),
  pub postings: store.Table<Text, Text> = store.Table(),  // the id of each user's department
  pub supplies: store.Table<Text, Supply, store.InMemory, SupplyIndexes> = store.Table(),

  // Each order is owned by its department. Its remarks may mention a patient.
  pub orders: store.Table<Text, Private<Order>, store.InMemory, OrderIndexes> = store.Table(),
  pub recent_fills: store.Table<(Text, Text), Recent> = store.Table(),  // by department and supply

  // By supply, and then by department or `whole_ship`.
  pub starting_amounts: store.Table<(Text, Text), StartingAmount> = store.Table(),
}

pub State is store.Tables

// Saves what has become of an order, with the event that explains it.
pub fn State.save_order(edit self, filed: Filed, take next: Order, take event: Event) {
  next.trail.push(event)
  @orders.put(filed.id, Private(filed.department_id, next))
}

pub const database = saved_state.Database<State>.new()

// Users sign in with an email address that they've shown is theirs. Their session is in a cookie.
pub const store_options: saved_state.Options = saved_state.Options {
  members: members.Options {
    token_transport: :cookie,
    names: :confirmed_emails,
    top_role: Role.admin.rank(),  // so that an admin who leaves can be removed by another
  },
}

pub State is saved_state.Stored {
  keeps_members = true
  keeps_jobs = true
  staff_role = Role.storekeeper.rank()

  // This runs after every change, whichever mutation, job or sign-up made it. If a rule is broken,
  // nothing is saved, and the log has its sentence. Each variable is named for its rule's function.
  fn rules(before: State, after: State, edit tx: saved_state.Tx) {
    // A new table won't compile until it's listed here.
    State {
      names: _,
      departments: _,
      postings: _,
      supplies: _,
      orders: _,
      recent_fills: _,
      starting_amounts: _,
    } = after

    // ## People, supplies and departments

    people_set_their_own_names = tx.keeps_rule(
      "only a storekeeper sets someone else's name",
      rules.people_set_their_own_names(before, after, tx),
    )
    proved require people_set_their_own_names

    store_is_the_storekeepers = tx.keeps_rule(
      "only a storekeeper changes the store",
      rules.store_is_the_storekeepers(before, after, tx),
    )
    proved require store_is_the_storekeepers

    references_hold = tx.keeps_rule(
      "no supply or department is removed, and people are put in real ones",
      rules.references_hold(before, after),
    )
    proved require references_hold

    new_names_are_free = tx.keeps_rule(
      "no supply or department is given another's name",
      rules.new_names_are_free(before, after),
    )
    proved require new_names_are_free

    // ## Orders

    orders_last = tx.keeps_rule(
      "an order is never deleted, made into another, or changed once it's closed",
      rules.orders_last(before, after),
    )
    proved require orders_last

    orders_are_signed = tx.keeps_rule(
      "people order in their own name, for their own department",
      rules.orders_are_signed(before, after, tx),
    )
    proved require orders_are_signed

    orders_match_supplies = tx.keeps_rule(
      "an order is for a supply that's carried, in its present pack sizes",
      rules.orders_match_supplies(before, after),
    )
    proved require orders_match_supplies

    closers_are_entitled = tx.keeps_rule(
      "its department cancels an order, and a storekeeper fills it or turns it down",
      rules.closers_are_entitled(before, after, tx),
    )
    proved require closers_are_entitled

    open_orders_are_few = tx.keeps_rule(
      "a new order leaves its department with at most 500 open",
      rules.open_orders_are_few(before, after),
    )
    proved require open_orders_are_few

    edits_are_few =
      tx.keeps_rule("an order is edited at most 50 times", rules.edits_are_few(before, after))
    proved require edits_are_few

    // ## Holds and confirmations

    quantities_are_judged = tx.keeps_rule(
      "each quantity is judged by the last five fills, with any starting amount for those missing",
      rules.quantities_are_judged(before, after),
    )
    proved require quantities_are_judged

    held_orders_wait = tx.keeps_rule(
      "a held order isn't filled until it's confirmed",
      rules.held_orders_wait(before, after),
    )
    proved require held_orders_wait

    colleagues_confirm = tx.keeps_rule(
      "only a colleague confirms an order, and never their own",
      rules.colleagues_confirm(before, after, tx),
    )
    proved require colleagues_confirm

    edits_clear_confirmations = tx.keeps_rule(
      "editing the quantity clears a confirmation",
      rules.edits_clear_confirmations(before, after),
    )
    proved require edits_clear_confirmations

    confirmations_stand = tx.keeps_rule(
      "a confirmation stands until the quantity is edited",
      rules.confirmations_stand(before, after),
    )
    proved require confirmations_stand

    confirmations_answer_holds = tx.keeps_rule(
      "an order can't be confirmed unless it's held",
      rules.confirmations_answer_holds(before, after),
    )
    proved require confirmations_answer_holds

    // ## Fills

    fills_are_recorded = tx.keeps_rule(
      "the recent fills are the orders that were filled, in turn",
      rules.fills_are_recorded(before, after, tx),
    )
    proved require fills_are_recorded

    stock_follows_fills = tx.keeps_rule(
      "what's sent leaves the stock, and is no more than was ordered",
      rules.stock_follows_fills(before, after),
    )
    proved require stock_follows_fills

    fills_keep_packs_whole = tx.keeps_rule(
      "a fill sends the largest packs first, and opens no more than those need",
      rules.fills_keep_packs_whole(before, after),
    )
    proved require fills_keep_packs_whole

    only_fills_move_stock = tx.keeps_rule(
      "an order changes only its own supply's stock, and only by being filled",
      rules.only_fills_move_stock(before, after),
    )
    proved require only_fills_move_stock

    fills_come_singly =
      tx.keeps_rule("orders are filled one at a time", rules.fills_come_singly(before, after))
    proved require fills_come_singly

    // ## Pack sizes

    open_orders_fix_packs = tx.keeps_rule(
      "pack sizes don't change under an open order",
      rules.open_orders_fix_packs(before, after),
    )
    proved require open_orders_fix_packs

    corrections_keep_counts = tx.keeps_rule(
      "a corrected size leaves the counts of cartons, boxes and pieces alone",
      rules.corrections_keep_counts(before, after),
    )
    proved require corrections_keep_counts

    corrections_reach_fills = tx.keeps_rule(
      "a corrected size counts each department's fills as they were ordered",
      rules.corrections_reach_fills(before, after),
    )
    proved require corrections_reach_fills

    new_packs_keep_pieces = tx.keeps_rule(
      "new packs leave the pieces in stock and the usual amounts alone",
      rules.new_packs_keep_pieces(before, after),
    )
    proved require new_packs_keep_pieces

    // ## Starting amounts

    starting_amounts_are_signed = tx.keeps_rule(
      "a starting amount is saved as it was entered, with who set it and when",
      rules.starting_amounts_are_signed(before, after, tx),
    )
    proved require starting_amounts_are_signed

    starting_amounts_change_alone = tx.keeps_rule(
      "setting or clearing a starting amount changes no order, fill or stock",
      rules.starting_amounts_change_alone(before, after),
    )
    proved require starting_amounts_change_alone

    corrections_reach_starting_amounts = tx.keeps_rule(
      "a corrected size counts each starting amount as its number and unit",
      rules.corrections_reach_starting_amounts(before, after),
    )
    proved require corrections_reach_starting_amounts

    // ## Trails

    trails_only_grow =
      tx.keeps_rule("an order's trail is never rewritten", rules.trails_only_grow(before, after))
    proved require trails_only_grow

    trails_are_true = tx.keeps_rule(
      "each change to an order is in its trail, with who made it and when",
      rules.trails_are_true(before, after, tx),
    )
    proved require trails_are_true

    refusals_have_reasons = tx.keeps_rule(
      "turning an order down takes a reason",
      rules.refusals_have_reasons(before, after),
    )
    proved require refusals_have_reasons
  }
}
