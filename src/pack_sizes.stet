// Changing a supply's pack sizes, and what a correction does to its fills and starting amounts.
part of supplies

// `seen` is the stock from which the page showed what it would become.
export mutation resize(
  staff: Staff,
  edit db: State,
  id: Text,
  seen: Seen<Packs>,
  change: Edit<Details>,
  reason: Reason,
) -> Details {
  // The rules can't see the request, and tell the two kinds apart by this count.
  claim if succeeds and (old db).supplies.row(id) is some(was) {
    db.supplies.row(id) is some(now)
      and now.packing != was.packing
      and now.pack_changes == was.pack_changes + (if reason is :new_packs { 1 } else { 0 })
  }

  // The proof of the rule about names needs this.
  claim if succeeds
      and db.supplies.row(id) is some(now)
      and (old db).supplies.row(id)?.name != now.name {
    db.supplies.count_by(it => it.name, names.key_of(now.name)) <= 1
  }

  saved = access.supply(db, id)
  details = change.over(Details(saved))
  packing = details.packing()
  if packing == saved.packing {
    fail calls.invalid("Those are the sizes that it already has.")
  }

  if db.orders.count_by(it => it.open_by_supply, id) > 0 {
    fail calls.invalid(
      "New pack sizes would change what its open orders mean. Fill those or turn them down first."
    )
  }

  seen.check_unchanged(saved.stock, "The stock has just changed. Check it, and save again.")
  stock = resizing.stock_after(reason, saved.packing, packing, saved.stock)
    else fail calls.invalid(resizing.too_many_to_count)
  var supply = Supply { ..relabeled(db, id, saved, details), packing, stock }
  match reason {
    :listed_wrong => {
      correct_fills(edit db, access.storekeeper(db, User.of_staff(staff)), id, supply)
      correct_starting_amounts(edit db, id, supply)
    }
    :new_packs => supply.pack_changes += 1
  }

  db.supplies.put(id, supply)
  Details(supply)
}

// Counts every department's fills of the supply in its corrected sizes.
fn correct_fills(edit db: State, viewer: Viewer, id: Str, supply: Supply) {
  spec before = old db

  claim identical(db, State { ..before, recent_fills: db.recent_fills })
  claim if succeeds {
    every key: (Text, Text) {
      if key.1 == id and db.departments.row(key.0) is not none {
        rules.is_recount(before, supply, before.recent_fills.row(key), db.recent_fills.row(key))
      } else {
        identical(db.recent_fills.row(key), before.recent_fills.row(key))
      }
    }
  }

  department_ids = db.departments.all().keys()
  for done, department_id in department_ids {
    invariant identical(db, State { ..before, recent_fills: db.recent_fills })
    invariant every key: (Text, Text) {
      if key.1 == id and department_ids[..done].has(key.0) {
        rules.is_recount(before, supply, before.recent_fills.row(key), db.recent_fills.row(key))
      } else {
        identical(db.recent_fills.row(key), before.recent_fills.row(key))
      }
    }

    recent = db.recent_fills.get((department_id, id)) else continue
    db.recent_fills.put((department_id, id), corrected(db, viewer, recent, supply))
  }
}

fn corrected(db: State, viewer: Viewer, recent: Recent, supply: Supply) -> Recent {
  claim if succeeds { rules.is_recount(db, supply, recent, result) }

  var fills = copy recent.fills
  for i, fill in recent.fills {
    invariant every j in 0..i { fills[j] == rules.recounted(db, supply, recent.fills[j]) }

    // The sizes that were wrong say nothing about the packs that came before them.
    if fill.pack_changes != supply.pack_changes { continue }
    fills[i].pieces = supply.packing.pieces(access.order(db, viewer, fill.order_id).order.quantity)
  }

  Recent { fills }
}

// These follow the rule for fills.
fn correct_starting_amounts(edit db: State, id: Str, supply: Supply) {
  spec before = old db

  claim identical(db, State { ..before, starting_amounts: db.starting_amounts })
  claim every key: (Text, Text) {
    if key.0 == id and before.starting_amounts.row(key) is some(was) {
      db.starting_amounts.row(key) == rules.recounted_amount(supply, was)
    } else {
      identical(db.starting_amounts.row(key), before.starting_amounts.row(key))
    }
  }

  keys = db.starting_amounts.all().under(id).keys()
  for done, next in keys {
    invariant identical(db, State { ..before, starting_amounts: db.starting_amounts })
    invariant every key: (Text, Text) {
      if keys[..done].has(key) and before.starting_amounts.row(key) is some(was) {
        db.starting_amounts.row(key) == rules.recounted_amount(supply, was)
      } else {
        identical(db.starting_amounts.row(key), before.starting_amounts.row(key))
      }
    }

    _ = db.starting_amounts.update(next, amount => {
      if amount.pack_changes == supply.pack_changes {
        amount.pieces = supply.packing.pieces(amount.quantity)
      }
    })
  }
}
