// One order, and where it stands. Who may do what to it is in access.stet.
import ../share/units { Packing, Packs, Pieces, Quantity }
import ../share/usual { Basis }

pub type Remark = Text where it.char_count() <= 300, "Keep it to 300 characters."

pub type Step =
  | placed(Quantity)
  | changed(Quantity)
  | confirmed
  | filled(Packs)
  | canceled
  | turned_down

pub data Event { step: Step, user_id: Text, at: Moment, remark: Remark = "" }

// A filled order has the packs that were sent.
pub type Outcome = filled(Packs) | canceled | turned_down

pub data Order {
  supply_id: Text,
  packing: Packing,  // as it was when the order was placed
  quantity: Quantity,
  placed_by: Text,
  placed_at: Moment,
  set_by: Text,          // who chose the present quantity
  was_over_limit: Bool,  // when they did
  confirmed_by: Text? = none,
  outcome: Outcome? = none,  // none while it's open
  trail: List<Event>,        // oldest first
}

pub fn Order.pieces(self) -> Pieces {
  // The rules call this too, so they'd share a slip.
  claim result == @quantity.count * @packing.pieces_in(@quantity.unit)

  @packing.pieces(@quantity)
}

// How many pieces short it was sent.
pub fn Order.missing(self) -> Int {
  if @outcome is some(:filled(sent)) { @pieces() - @packing.total(sent) } else { 0 }
}

pub fn Order.last_changed(self) -> Moment { @trail.last()?.at else @placed_at }

pub fn Order.edits(self) -> Int { @trail.count(event => event.step is :changed(_)) }

pub fn Order.is_own(self, user_id: Str) -> Bool { user_id == @placed_by or user_id == @set_by }

// An order with what it's filed under, and what its department's orders of that supply go by.
pub data Filed { id: Text, department_id: Text, order: Order, basis: Basis }

pub type Stage = held | ready | filled | canceled | turned_down

// This isn't saved, since filling one order can put another over the limit.
pub fn Filed.stage(self) -> Stage {
  spec is_unusual = @order.was_over_limit or @basis.is_over_limit(@order.pieces())

  // An open order goes straight to the storekeeper, unless it's unusual and unconfirmed.
  claim (result is :held | :ready) == (@order.outcome is none)
  claim (result is :held) == (@order.outcome is none and is_unusual and @order.confirmed_by is none)

  match @order.outcome {
    some(:filled(_)) => :filled
    some(:canceled) => :canceled
    some(:turned_down) => :turned_down
    none if @order.confirmed_by is not none => :ready
    none if @order.was_over_limit or @basis.is_over_limit(@order.pieces()) => :held
    none => :ready
  }
}
