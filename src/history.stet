// The closed orders that someone may see, a page at a time.
import fields
import text_search
import extra/data_table { Query, ServerPage }
import server/backend { User }
import ./access
import ./account
import ./departments
import ./order { Filed, Stage }
import ./state { State }

// What happened to an order on its way, besides being picked.
pub type Review = confirmed | changed

pub data Row {
  key id: Text,
  supply: Text,
  department: Text,
  quantity: Text,
  pieces: Int,
  missing: Int,
  placed_by: Text,
  stage: Stage,
  review: Review?,
  closed: Moment,
}

pub Row is fields.Fields

fn Row.new(db: State, filed: Filed) -> Row {
  saved = filed.order
  was_changed = saved.trail.any(event => event.step is :changed(_))
  Row {
    id: filed.id,
    supply: access.supply(db, saved.supply_id).name,
    department: departments.name_of(db, filed.department_id),
    quantity: saved.quantity.text(),
    pieces: saved.pieces(),
    missing: saved.missing(),
    placed_by: account.name_of(db, saved.placed_by),
    stage: filed.stage(),
    review: if saved.confirmed_by is not none {
      :confirmed
    } else if was_changed {
      :changed
    } else {
      none
    },
    closed: saved.last_changed(),
  }
}

fn Row.has_word(self, word: Str) -> Bool {
  text_search.contains("{@supply} {@department} {@placed_by}", word)
}

export query page(user: User, db: State, query: Query) -> ServerPage<Row> {
  (words, stages) = (query.search_words(), query.filter_values("stage"))
  var rows = access.closed_orders(db, access.viewer(db, user), filed => Row(db, filed))
  rows.retain(row => stages.is_empty() or stages.has(row.stage.name))
  rows.retain(row => words.all(word => row.has_word(word)))

  sort = query.order("-closed")
  rows.sort_by(row => (row.closed, row.id[..]))
  match sort.field {
    "supply" => rows.sort_by(row => text_search.fold(row.supply))
    "pieces" => rows.sort_by(row => row.pieces)
    else => {}
  }

  if sort.is_descending { rows.reverse() }
  query.page_of(rows)
}
