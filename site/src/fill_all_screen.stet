// The question that "Mark all filled" asks, and the fills that follow. It's a screen and not a
// dialog, since a pick list behind it would be fetched again after every fill.
import calls { Seen }
import router
import widgets/toasts
import ../../share/picking { Pick }
import ../../share/units { Unit }
import ../../src/filling
import ../../src/trolley { Item, Turn }
import ./layout { Shell }
import ./pick_details { Caution, MixUpCaution, PickDetails, too_little_for_all, will_be_held }

view FillAllScreen(department_id: Text) at "/picking/{department_id}" in Shell {
  var items: List<Item>? = none
  var failure: Text? = none

  // It's fetched once and not kept up to date, so what's accepted is what was read.
  task load {
    @items = await Server.trolley.of_department(department_id) catch error {
      @failure = error.message
      return
    }
  }

  <title>"Mark all filled"</title>
  if @items is some(items) and items.first() is some(first) {
    <Question department_id={department_id} department={first.card.department} items={items}/>
  } else if @items is not none or @failure is not none {
    <h1>{@failure else "There's nothing to pick for this department."}</h1>
    <div class="row"><BackButton/></div>
  } else {
    <span class="spinner" role="status" aria-label="Loading"></span>
  }
}

view Question(department_id: Text, department: Text, items: List<Item>) {
  live to_fill = items.count(item => item.turn is :fill(_))
  var is_accepted = false
  var filled = 0

  action accept() {
    skip if running

    @is_accepted = true
    for item in items {
      :fill(pick) = item.turn else continue
      // allow(unchecked-edit): the question is never refreshed, so these are the values that were read.
      await Server.filling.fill(Seen.of(item.card.terms), Seen.of(pick))
      @filled += 1
    }

    toasts.show(summary(department, @filled, items.size - @filled), kind: :success)
    router.return_to("/picking")
  }

  <hgroup>
    if @to_fill == 0 {
      <h1>"None of these can be filled for {department}"</h1>
    } else {
      <h1>"Mark all filled for {department}?"</h1>
    }
    <p>"Each is worked out from what's on the shelf now, less what the lines above it take."</p>
  </hgroup>
  <ol class="list trolley">
    for i, item in items key item.card.terms.id {
      <li>
        <span class="muted number">"{i + 1}."</span>
        <strong class="supply">{item.card.supply}</strong>
        <PickDetails card={item.card} pick={pick_of(item.turn)}>
          <MixUpCaution card={item.card}/>
          if caution(item) is some(text) { <Caution text={text}/> }
        </PickDetails>
      </li>
    }
  </ol>
  <footer class="row">
    if @is_accepted {
      <label>
        "Filled {@filled} of {@to_fill}" <progress value={@filled} max={@to_fill}></progress>
      </label>
    }
    if not accept.running { <BackButton/> }
    if @to_fill > 0 and not @is_accepted {
      <button class="primary" on.click={accept()}>
        "Mark {@to_fill} filled"
        if @to_fill < items.size { ", and leave {items.size - @to_fill} open" }
      </button>
    }
  </footer>
}

view BackButton() {
  <button on.click={router.return_to("/picking")}>"Back to the pick list"</button>
}

fn pick_of(turn: Turn) -> Pick? {
  if turn is :fill(pick) { pick } else { none }
}

fn caution(item: Item) -> Text? {
  match item.turn {
    :fill(_) => if item.is_scarce { too_little_for_all } else { none }
    :short(missing) =>
      "Left open for lack of stock. It would be {Unit.piece.counted(missing)} short."
    :behind_short => "Left open for lack of stock. A line above is waiting for the same supply."
    :held => "Left open. {will_be_held}"
  }
}

fn summary(department: Str, filled: Int, open: Int) -> Text {
  "{department}: {filled.with_noun("order was", "orders were")} filled, and {open.with_noun("is", "are")} still open."
}
