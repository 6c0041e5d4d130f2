// The question that "Mark all filled" asks, and the fills that follow. It's a screen and not a
// dialog, since a pick list behind it would be fetched again after every fill.
import calls { CallError }
import router
import widgets/toasts
import ../../share/picking { Pick }
import ../../share/units { Packs, Unit }
import ../../src/filling
import ../../src/orders { Card }
import ../../src/pick_list { Line, Turn }
import ../../src/trolley
import ./fill_queue
import ./fills
import ./layout { Shell }
import ./order_parts { WhoOrdered }
import ./pick_details {
  Caution, MixUpCaution, PickDetails, too_little_for_all, what_changed, will_be_held,
}
import ./pick_memory
import ./seen_picks { SeenPicks }
import ./trolley_reports

view FillAllScreen(department_id: Text) at "/picking/{department_id}" in Shell {
  var lines: List<Line>? = none
  var failure: Text? = none

  // It's fetched once and not kept up to date, so what's accepted is what was read.
  task load {
    @lines = await load_question(department_id) catch error {
      @failure = error.message
      return
    }
  }

  <title>"Mark all filled"</title>
  if @lines is some(lines) and lines.first() is some(first) {
    <Question department_id={department_id} department={first.card.department} lines={lines}/>
  } else if @lines is not none or @failure is not none {
    <h1>{@failure else "There's nothing to pick for this department."}</h1>
    <div class="row"><BackButton/></div>
  } else {
    <span class="spinner" role="status" aria-label="Loading"></span>
  }
}

// It waits so that the shelves allow for all of this tab's fills.
fn load_question(department_id: Str) -> List<Line> {
  await fill_queue.wait_for_all()
  lines = await Server.trolley.of_department(department_id)
  pick_memory.note_question(lines)
  lines
}

view Question(department_id: Text, department: Text, lines: List<Line>) {
  live to_fill = lines.count(line => line.turn is :fill(_))
  var changes = changes_in(lines, pick_memory.seen)  // It's a var so that it stays as it was read.
  var is_accepted = false
  var filled = 0

  action accept() {
    skip if running

    @is_accepted = true
    supply_ids = lines.map(line => copy line.card.supply_id)
    await fill_queue.after_earlier(supply_ids, () => await fill_and_report())
  }

  fn fill_and_report() {
    early_end = await fill_in_turn(lines, () => {
      @filled += 1
      trolley_reports.drop(department_id)
    })

    // Without the server, the question is all that there is to go by.
    is_cut_off = early_end?.error.kind is some(:unreachable | :uncertain)
    counted = if is_cut_off { none } else { await count_open(department_id, lines) }
    open = counted else (lines.size - @filled)
    if early_end is some(it) {
      trolley_reports.show(department_id, it.report(department, @filled, open))
    } else {
      toasts.show("{department}: {counts(@filled, open)}", kind: :success)
    }

    if counted is not none { router.return_to("/picking") }
  }

  <hgroup>
    if @to_fill == 0 {
      <h1>"None of these can be filled for {department}"</h1>
    } else {
      <h1>"Mark all filled for {department}?"</h1>
    }
    <p>"Each is worked out from what's on the shelf now, less what the lines above it take."</p>
  </hgroup>
  <ol class="list trolley">
    for i, line in lines key line.card.terms.id {
      <li>
        <span class="muted number">"{i + 1}."</span>
        <div class="titled">
          <strong class="supply">{line.card.supply}</strong>
          <WhoOrdered card={line.card}/>
        </div>
        <PickDetails card={line.card} pick={pick_of(line.turn)}>
          if @changes.get(line.card.terms.id) is some(text) { <Caution text={text}/> }
          <MixUpCaution card={line.card}/>
          if caution(line) is some(text) { <Caution text={text}/> }
        </PickDetails>
      </li>
    }
  </ol>
  <footer class="row">
    if @is_accepted {
      <label>
        "Filled {@filled} of {@to_fill}" <progress value={@filled} max={@to_fill}></progress>
      </label>
    }
    if not accept.running { <BackButton/> }
    if @to_fill > 0 and not @is_accepted {
      <button class="primary" on.click={accept()}>
        "Mark {@to_fill} filled"
        if @to_fill < lines.size { ", and leave {lines.size - @to_fill} open" }
      </button>
    }
    if @changes.size > 0 and not @is_accepted {
      changed = @changes.size.with_noun("line has", "lines have")
      <strong class="warning changes">
        "{changed} changed since you saw {if @changes.size == 1 { "it" } else { "them" }}."
      </strong>
    }
  </footer>
}

view BackButton() {
  <button on.click={router.return_to("/picking")}>"Back to the pick list"</button>
}

// The line that couldn't be filled, and why. `number` counts from 1.
data EarlyEnd { number: Int, card: Card, error: CallError }

// Returns none if it got to the end.
fn fill_in_turn(lines: [Line], after_each: fn()) -> EarlyEnd? {
  // It only asks to fill a line that was shown with packs, and with just those.
  claim before Server.filling.fill(seen, seen_pick) {
    any line in lines {
      line.card.terms == seen.value and line.turn == :fill(seen_pick.value)
    }
  } except [after_each]

  for i, line in lines {
    :fill(pick) = line.turn else continue

    // Without the timeout, a lost reply would be waited for until the outage was over, and the rest
    // would then be filled with nobody looking.
    await fills.fill(line.card, pick, timeout: 30s) catch error {
      return EarlyEnd { number: i + 1, card: line.card, error }
    }

    await after_each()
  }

  none
}

// The department's lines now, and those of the question that are held. It's none if there's no
// answer.
fn count_open(department_id: Str, lines: [Line]) -> Int? {
  list = await Server.pick_list.current() catch _ { return none }
  asked = Set.of(lines.map(line => copy line.card.terms.id))
  list.ready.count(line => line.department_id == department_id)
    + list.held.count(card => asked.has(card.terms.id))
}

fn EarlyEnd.report(self, department: Str, filled: Int, open: Int) -> Text {
  place =
    "{department}: stopped at line {@number}, {@card.terms.quantity.text()} of {@card.supply}."
  if @error.kind is not :uncertain { return "{place} {@error.message} {counts(filled, open)}" }
  "{place} The connection failed, so check whether that one was filled. Apart from it, {counts(filled, open - 1)}"
}

fn counts(filled: Int, open: Int) -> Text {
  "{filled.with_noun("order was", "orders were")} filled, and {open.with_noun("is", "are")} still open."
}

// The caution for each order whose own press would be stopped. With no stock it has no button.
fn changes_in(lines: [Line], seen: SeenPicks) -> Map<Text, Text> {
  var changes = Map<Text, Text>()
  for Line { card, turn, shelf, .. } in lines {
    if shelf != Packs {} and seen.before_change(card.terms.id) is some(was) {
      changes[card.terms.id] = what_changed(card, was, pick_of(turn))
    }
  }

  changes
}

fn pick_of(turn: Turn) -> Pick? {
  if turn is :fill(pick) { pick } else { none }
}

fn caution(line: Line) -> Text? {
  match line.turn {
    :fill(_) => if line.is_scarce { too_little_for_all } else { none }
    :short(plan) =>
      "Left open for lack of stock. It would be {Unit.piece.counted(plan.missing)} short."
    :behind_short => "Left open for lack of stock. A line above is waiting for the same supply."
    :held => "Left open. {will_be_held}"
  }
}
