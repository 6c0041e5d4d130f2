// One order, and the steps that it can take. Who may take them is in access.stet.
import ../share/units { Packing, Pieces, Quantity }

pub type Remark = Text where it.char_count() <= 300, "Keep it to 300 characters."

pub type Step = placed(Quantity)

pub data Event { step: Step, user_id: Text, at: Moment, remark: Remark = "" }

pub data Order {
  supply_id: Text,
  packing: Packing,  // as it was when the order was placed
  quantity: Quantity,
  placed_by: Text,
  placed_at: Moment,
  trail: List<Event>,  // oldest first
}

pub fn Order.pieces(self) -> Pieces { @packing.pieces(@quantity) }

// An order with what it's filed under.
pub data Filed { id: Text, department_id: Text, order: Order }
