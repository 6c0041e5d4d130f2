// A ship for scenes to start from, and the calls that its people make.
import calls { Edit, ExportCall, Seen }
import server/scenarios { TestClient }
import ../share/resizing { Reason }
import ../share/units { Count, PackSize, Packing, Packs, Quantity, Unit }
import ./departments
import ./filling
import ./ordering
import ./orders { Card }
import ./people { invited }
import ./starting_amounts { Outlook, Target }
import ./stock
import ./supplies { Details }
import ./pick_list

pub const gloves = Details { name: "Gloves", pieces_per_box: 100, boxes_per_carton: 10 }

pub fn sizes(pieces_per_box: PackSize, boxes_per_carton: PackSize = 10) -> Packing {
  Packing { pieces_per_box, boxes_per_carton }
}

// Sam keeps the store, Ann and Bo work on the ward, and Lee works in the lab. Gloves come 100 to a
// box and 10 boxes to a carton, and there are 50 cartons.
pub type Ship {
  pub sam: TestClient,
  pub ann: TestClient,
  pub bo: TestClient,
  pub lee: TestClient,
  pub ward: Text,
  pub lab: Text,
  pub gloves: Text,
}

pub fn Ship.new() -> Ship {
  (sam, _) = invited("Sam", :storekeeper)
  (ward, lab) = (sam.send(Server.departments.add("Ward")), sam.send(Server.departments.add("Lab")))
  id = sam.send(Server.supplies.add(gloves))
  sam.send(Server.stock.receive(id, 50, none, none))
  ((ann, _), (bo, _)) = (invited("Ann", :crew, ward), invited("Bo", :crew, ward))
  Ship { sam, ann, bo, lee: invited("Lee", :crew, lab).0, ward, lab, gloves: id }
}

// Gloves are in Rack 1, masks in Rack 2 and syringes in Rack 3, with five cartons of each. This
// returns the ids of the masks and the syringes too.
pub fn stocked_ship() -> (Ship, Text, Text) {
  ship = Ship()
  racked = Edit.of(gloves, Details { ..gloves, location: "Rack 1" })
  _ = ship.sam.send(Server.supplies.update(ship.gloves, racked))
  ship.set_stock(Packs { cartons: 5 })
  (masks, syringes) = (ship.add_supply("Masks", "Rack 2"), ship.add_supply("Syringes", "Rack 3"))
  (ship, masks, syringes)
}

// Lists another supply that's packed as the gloves are, with five cartons, and returns its id.
pub fn Ship.add_supply(self, name: Str, location: Str = "") -> Text {
  id = @sam.send(Server.supplies.add(Details { ..gloves, name, location }))
  @sam.send(Server.stock.receive(id, 5, none, none))
  id
}

// Orders gloves, or else the supply that's given, and returns the order's id.
pub fn Ship.order(
  self,
  who: TestClient,
  count: Count,
  unit: Unit,
  supply_id: Text? = none,
  remark: Str = "",
) -> Text {
  id = supply_id else @gloves
  packing = @sam.send(Server.supplies.one(id)).listing.packing
  who.send(Server.ordering.place(id, Seen.of(packing), Quantity { count, unit }, remark))
}

pub fn Ship.card(self, id: Str) -> Card { @sam.send(Server.orders.one(id)) }

pub fn Ship.stock(self) -> Packs { @stock_of(@gloves) }

pub fn Ship.stock_of(self, supply_id: Str) -> Packs {
  @sam.send(Server.supplies.one(supply_id)).listing.stock
}

// The call that Sam's page would make now, to fill this order.
pub fn Ship.filling(self, id: Str) -> ExportCall<()> { filling_as_listed(@sam, id) }

pub fn filling_as_listed(storekeeper: TestClient, id: Str) -> ExportCall<()> {
  lines = storekeeper.send(Server.pick_list.current()).ready
  line = lines.first_where(it => it.card.terms.id == id) else panic("it isn't ready")
  Server.filling.fill(
    Seen.of(line.card.terms),
    Seen.of(line.plan.pick else panic("there's no stock")),
  )
}

// Orders each of these amounts of gloves, and has Sam fill it.
pub fn Ship.fill_pieces(self, who: TestClient, amounts: [Int]) {
  for pieces in amounts { @sam.send(@filling(@order(who, pieces, :piece))) }
}

// Orders this quantity of gloves several times, and has Sam fill each.
pub fn Ship.fill_times(self, who: TestClient, times: Int, count: Count, unit: Unit) {
  for _ in 0..times { @sam.send(@filling(@order(who, count, unit))) }
}

pub fn Ship.set_stock(self, counted: Packs) { _ = @sam.send(@counting(@gloves, counted)) }

pub fn Ship.counting(self, supply_id: Str, counted: Packs) -> ExportCall<Packs> {
  Server.stock.recount(supply_id, Edit.of(@stock_of(supply_id), counted))
}

// The call that Sam's page would make now, to give the gloves these sizes.
pub fn Ship.resizing(self, reason: Reason, packing: Packing) -> ExportCall<Details> {
  details = @sam.send(Server.supplies.one(@gloves)).details
  Packing { pieces_per_box, boxes_per_carton } = packing
  resized = Details { ..details, pieces_per_box, boxes_per_carton }
  Server.supplies.resize(@gloves, Seen.of(@stock()), Edit.of(details, resized), reason)
}

// A department's starting amount, or with none the ship's. It's of gloves, or else of the supply
// that's given.
pub fn Ship.target(self, department_id: Text?, supply_id: Text? = none) -> Target {
  Target { supply_id: supply_id else @gloves, department_id }
}

pub fn Ship.outlook(
  self,
  quantity: Quantity?,
  department_id: Text? = none,
  supply_id: Text? = none,
) -> Outlook {
  @sam.send(Server.starting_amounts.outlook(@target(department_id, supply_id), quantity))
}

// The calls that Sam's page would make now, to set that amount and to clear it.
pub fn Ship.starting(
  self,
  quantity: Quantity,
  department_id: Text? = none,
  supply_id: Text? = none,
) -> ExportCall<()> {
  seen = Seen.of(@outlook(quantity, department_id, supply_id))
  Server.starting_amounts.set(@target(department_id, supply_id), seen, quantity)
}

pub fn Ship.clearing(self, department_id: Text? = none) -> ExportCall<()> {
  Server.starting_amounts.clear(@target(department_id), Seen.of(@outlook(none, department_id)))
}

pub fn Ship.start_at(
  self,
  count: Count,
  unit: Unit,
  department_id: Text? = none,
  supply_id: Text? = none,
) {
  @sam.send(@starting(Quantity { count, unit }, department_id, supply_id))
}

// Gives the ward a usual amount of 10 gloves, and has Ann order 10 cartons.
pub fn Ship.held_order(self) -> Text {
  @fill_pieces(@bo, [8, 30, 10, 12, 9])
  @order(@ann, 10, :carton)
}

// These are the calls that a page would make if it showed the order as it is now.
pub fn Ship.confirming(self, id: Str) -> ExportCall<()> {
  Server.ordering.confirm(Seen.of(@card(id).terms))
}

pub fn Ship.canceling(self, id: Str) -> ExportCall<()> {
  Server.ordering.cancel(Seen.of(@card(id).terms))
}

pub fn Ship.changing(
  self,
  id: Str,
  count: Count,
  unit: Unit,
  remark: Str = "",
) -> ExportCall<Quantity> {
  Server.ordering.change(id, Edit.of(@card(id).terms.quantity, Quantity { count, unit }), remark)
}
