// The names of supplies and departments, however they're spaced.
import calls { CallError, Edit, Seen }
import server/scenarios { TestClient }
import ../share/units { Packs }
import ./account { signed_in }
import ./departments
import ./main { play }
import ./ship { gloves }
import ./supplies { Details }

table Gap      | text: Str  | shows: Bool {
  space        | " "        | true
  tab          | "\t"       | true
  new_line     | "\n"       | true
  windows_line | "\r\n"     | true
  line_break   | "\u{2028}" | true
  no_break     | "\u{a0}"   | true
  zero_width   | "\u{200b}" | false
  word_joiner  | "\u{2060}" | false
  order_mark   | "\u{feff}" | false
}

fn written(gaps: [Gap]) -> Text {
  gaps[..min(gaps.size, 10)].map(gap => Text(gap.text)).join("")
}

// Every way in which a name is saved.
type Way = add_supply | rename_supply | resize_supply | add_department | rename_department

// Returns the name as it's then listed.
fn save(admin: TestClient, way: Way, name: Str) -> Text fails CallError {
  if way is :add_department | :rename_department {
    id = admin.send(Server.departments.add(if way is :add_department { name } else { "Spare" }))
    if way is :rename_department {
      _ = admin.send(Server.departments.rename(id, Edit.of("Spare", name)))
    }

    listed = admin.send(Server.departments.list())
    return listed.first_where(it => it.id == id)?.name else panic("it isn't listed")
  }

  named = Details { ..gloves, name }
  id = admin.send(Server.supplies.add(if way is :add_supply { named } else { gloves }))
  if way is :rename_supply {
    _ = admin.send(Server.supplies.update(id, Edit.of(gloves, named)))
  }

  if way is :resize_supply {
    resized = Edit.of(gloves, Details { ..named, pieces_per_box: 5 })
    _ = admin.send(Server.supplies.resize(id, Seen.of(Packs {}), resized, :new_packs))
  }

  admin.send(Server.supplies.one(id)).listing.name
}

test "a name is saved as it reads, and is taken just if another reads the same" (
  before: List<Gap>,
  between: List<Gap>,
  after: List<Gap>,
) with scenarios {
  set_time_limit(5m)
  (way, rival) = (each(Way.all), each("face masks", "facemasks"))
  typed = "{written(before)}Face{written(between)}Masks{written(after)}"
  reads = if between[..min(between.size, 10)].any(gap => gap.shows) {
    "Face Masks"
  } else {
    "FaceMasks"
  }

  play(() => {
    admin = signed_in("admin")
    _ = (save(admin, :add_supply, rival), save(admin, :add_department, rival))
    if reads.lower_ascii() == rival {
      expect save(admin, way, typed) fails e and e.message.contains("already")
    } else {
      expect save(admin, way, typed) == reads
    }
  })
}
