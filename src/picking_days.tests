// Generated days in one storekeeper's tab, while other people change the stock and the orders.
// Beside the tab, a plain model keeps track of which presses have to be stopped.
import test_tabs { BrowserTab, css }
import server/scenarios { TestClient, wait }
import ../share/picking { Pick }
import ../share/units { Count, Packs, Quantity }
import ./account { signed_in }
import ./main { play }
import ./screens { cautions_at, fill_button, is_told_of_change }
import ./ship { Ship, filling_as_listed }
import ./stock
import ./orders
import ./trolley

with scenarios, test_tabs

type Few = Int where 0 <= it <= 3

// An order is named by its position among the open ones.
type Deed =
  | delivers(boxes: Few, cartons: Bool)
  | counts(boxes: Few, hundreds_loose: Few)
  | places(is_wards: Bool, boxes: Few)
  | changes(order: Few, boxes: Few)
  | holds(order: Few)
  | confirms(order: Few)
  | cancels(order: Few)
  | fills(order: Few)

type Screen = pick_list | history | question

type Move = stays | goes_to(Screen) | accepts | presses(order: Few)

// Other people do something or nothing, and then Sam makes his move.
data Step { deed: Deed?, move: Move }

data Wanted { quantity: Quantity, pick: Pick? }

type Day {
  ship: Ship,
  admin: TestClient,
  tab: BrowserTab,
  screen: Screen = :pick_list,
  ids: List<Text>,

  // Each line that the tab has shown with a pick, as it would be if only Sam had acted since.
  known: Map<Text, Wanted> = Map(),

  // The packs that a question last showed for each line, unless Sam has filled something since.
  asked: Map<Text, Pick> = Map(),

  // A press has to be stopped if it's in the first, and may be only if it's in the second.
  must_stop: Set<Text> = Set(),
  may_stop: Set<Text> = Set(),

  // Others have done something since the tab last showed the pick list.
  is_behind: Bool = false,
}

// There's one supply, so that every line's pick depends on the others.
fn Day.new(shelf: Packs) -> Day {
  ship = Ship()
  ship.set_stock(shelf)
  ship.start_at(1, :box)
  ids = [
    ship.order(ship.lee, 2, :box),
    ship.order(ship.ann, 1, :box),
    ship.order(ship.ann, 2, :box),
  ]
  var day = Day { tab: ship.sam.open_tab("/picking"), ship, admin: signed_in("admin"), ids }
  day.catch_up()
  day
}

fn Day.open_ids(self) -> List<Text> { @ids.filter(id => @ship.card(id).stage is :ready | :held) }

fn Day.open_id(self, position: Int) -> Text? {
  open = @open_ids()
  if open.is_empty() { none } else { open[position % open.size] }
}

fn Day.wanted(self, id: Str) -> Wanted {
  (card, shelf) = (@ship.card(id), @ship.stock())
  pieces = min(Int(card.pieces), card.packing.total(shelf))
  pick = if pieces == 0 { none } else { some(picking.pick(card.packing, shelf, pieces).0) }
  Wanted { quantity: card.terms.quantity, pick }
}

fn Day.has_button(self, id: Str) -> Bool {
  @ship.card(id).stage is :ready and @ship.stock() != Packs {}
}

// Returns the known lines that aren't as they were, and goes by how they are from now on.
fn Day.take_changes(edit self) -> List<Text> {
  changed = @open_ids().filter(id => @known.get(id) is some(was) and was != @wanted(id))
  for id in changed { @known[id] = @wanted(id) }
  changed
}

// A change of stock that's undone before the tab could show it needs no stop.
fn Day.catch_up(edit self) {
  for id in @open_ids() {
    if not @known.has(id) and @has_button(id) { @known[id] = @wanted(id) }
    if @ship.card(id).stage is :ready and @known.get(id) is some(was) and was != @wanted(id) {
      _ = @must_stop.add(id)
      @known[id] = @wanted(id)
    }
  }

  @is_behind = false
}

fn Day.others_do(edit self, deed: Deed) {
  before = @open_ids().map(id => (copy id, @wanted(id)))
  @carry_out(deed)
  for (id, was) in before {
    if @known.has(id) and was != @wanted(id) { _ = @may_stop.add(id) }
  }

  @is_behind = true
  wait(5s)
  if @screen is :pick_list { @catch_up() }
}

fn Day.carry_out(edit self, deed: Deed) {
  ship = copy @ship
  match deed {
    :delivers(boxes, cartons) =>
      @admin.send(Server.stock.receive(ship.gloves, if cartons { 1 } else { 0 }, boxes, 1))
    :counts(boxes, hundreds) =>
      _ = @admin.send(ship.counting(ship.gloves, Packs { boxes, pieces: hundreds * 100 }))
    :places(is_wards, boxes) =>
      @ids.push(ship.order(if is_wards { ship.bo } else { ship.lee }, boxes + 1, :box))
    :changes(order, boxes) => @change(order, boxes + 1)
    :holds(order) => @change(order, 17)
    :confirms(order) => {
      id = @open_id(order) else return
      if ship.card(id).department == "Ward"
          and ship.bo.send(Server.orders.one(id)).allowed.has(:confirm) {
        ship.bo.send(ship.confirming(id))
      }
    }
    :cancels(order) => {
      id = @open_id(order) else return
      @crew_of(id).send(ship.canceling(id))
    }
    :fills(order) => {
      id = @open_id(order) else return
      if @has_button(id) { @admin.send(filling_as_listed(@admin, id)) }
    }
  }
}

fn Day.change(edit self, position: Int, boxes: Count) {
  id = @open_id(position) else return
  if @ship.card(id).terms.quantity.count == boxes { return }  // The server refuses that.
  _ = @crew_of(id).send(@ship.changing(id, boxes, :box))
  if @known.has(id) { _ = @must_stop.add(id) }
}

fn Day.crew_of(self, id: Str) -> TestClient {
  if @ship.card(id).department == "Ward" { @ship.ann } else { @ship.lee }
}

fn Day.go_to(edit self, screen: Screen) {
  if screen is :history {
    @tab.click("History")
    @screen = :history
    return
  }

  if @screen is :history { @tab.click(css("nav a[href='/picking']")) }
  if @screen is :question { @tab.click("Back to the pick list") }
  @screen = :pick_list
  @catch_up()
  wait(1s)
  if screen is :question and @tab.is_visible("Mark all filled for Ward") {
    @tab.click("Mark all filled for Ward")
    @screen = :question
    @check_question()
  }
}

// A line has a caution just if its own press would be stopped.
fn Day.check_question(edit self) {
  var marked = 0
  for i, line in @ship.sam.send(Server.trolley.of_department(@ship.ward)) {
    id = line.card.terms.id
    if line.turn is :fill(pick) {
      if @asked.get(id) is some(was) and was != pick { _ = (@must_stop.add(id), @may_stop.add(id)) }
      @asked[id] = pick
    }

    is_marked = cautions_at(@tab, i + 1).any(text => text.contains("has changed"))
    if @must_stop.has(id) and @has_button(id) { expect is_marked }
    if is_marked {
      expect @may_stop.has(id) and @has_button(id)
      _ = @must_stop.add(id)
      marked += 1
    }
  }

  counts = @tab.texts(css("footer .changes")).map(text => text.cut(' ').0.to_int())
  expect counts == if marked == 0 { [] } else { [some(marked)] }
}

// What Sam's fills do to the picks is no reason for a stop, and doesn't hide what others did first.
fn Day.sam_fills(edit self, button: Str) {
  for id in @take_changes() { _ = @must_stop.add(id) }

  // The tab can't tell whether what it hasn't heard of came before his fills or after.
  if @is_behind {
    for id, _ in copy @known { _ = @may_stop.add(id) }
  }

  stock = @ship.stock()
  @tab.click(button)
  if @tab.is_visible("Send it short") { @tab.click("Send it short") }
  if @ship.stock() != stock { @asked = Map() }
  _ = @take_changes()
  @screen = :pick_list
  @catch_up()
}

fn Day.accept(edit self) {
  if @screen is not :question { @go_to(:question) }
  if @tab.is_visible(css("footer .primary")) { @sam_fills(css("footer .primary")) }
}

fn Day.press(edit self, id: Str) {
  @go_to(:pick_list)
  if not @has_button(id) { return }
  @sam_fills(fill_button(id))
  was_stopped = @ship.card(id).stage is :ready
  (must_stop, may_stop) = (@must_stop.swap_remove(id), @may_stop.swap_remove(id))
  _ = @asked.swap_remove(id)
  if must_stop { expect was_stopped }
  if was_stopped { expect may_stop and is_told_of_change(@tab) }
}

test "a press is stopped once if others have changed its line, and never for Sam's own fills" (
  steps: List<Step>,
  cartons: Few,
  boxes: Few,
  hundreds_loose: Few,
) {
  set_time_limit(10m)
  play(() => {
    var day = Day(Packs { cartons, boxes, pieces: hundreds_loose * 100 })
    for step in steps[..min(steps.size, 8)] {
      if step.deed is some(deed) { day.others_do(deed) }
      match step.move {
        :stays => {}
        :goes_to(screen) => day.go_to(screen)
        :accepts => day.accept()
        :presses(order) => if day.open_id(order) is some(id) { day.press(id) }
      }
    }

    for id in day.open_ids() {
      for _ in 0..2 { day.press(id) }
    }
  })
}
