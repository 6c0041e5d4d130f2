// A line's own "Mark filled" or "Send short".
import calls { CallError }
import widgets/dialog
import widgets/toasts
import ../../share/picking { Pick }
import ../../share/units { Unit }
import ../../src/orders { Card }
import ../../src/pick_list { Line }
import ./fill_queue
import ./fills
import ./pick_details { what_changed }
import ./pick_memory
import ./trolley_reports

pub view FillButton(line: Line, pick: Pick) {
  live card = line.card
  live missing = line.plan.missing
  live label = if @missing > 0 { "Send short" } else { "Mark filled" }
  var pressed_at = 0.0
  var stop: CallError? = none  // if the last press was stopped

  fn stop_if_changed() {
    was = pick_memory.seen.before_change(@card.terms.id) else return
    pick_memory.note_stop(@card.terms.id)
    advice = "Check what you've fetched, and press again."
    refusal = calls.invalid("That wasn't saved. {what_changed(@card, was, pick)} {advice}")
    @stop = refusal
    fail refusal
  }

  fn press(event: PointerEvent) {
    // The page only drops the rest of a double press after one that reached the server.
    if @stop is some(refusal) and is_double_press(event, @pressed_at) { fail refusal }
    @pressed_at = event.time_stamp
    @stop = none

    // A change that's already known is stopped at once, before any question or wait.
    stop_if_changed()
    (pressed, fetched) = (copy @card, copy pick)
    if @missing > 0 {
      question = "Send {sending(pressed, fetched)}?"
      detail = "That closes the order, {Unit.piece.counted(@missing)} short."
      if not await dialog.confirm(question, detail, accept: "Send it short") { return }
    }

    await fill_queue.after_earlier([pressed.supply_id], () => {
      // Another may have come during the question or the wait. The draw notes the latest list.
      await next_draw()
      stop_if_changed()

      latest = pick_memory.seen.pick_in_place_of(pressed, fetched)
      await fills.fill(pressed, latest) catch error {
        // The server knew of the change first, so its refusal is the stop.
        if error.code == "changed_elsewhere" {
          await next_draw()
          pick_memory.note_stop(pressed.terms.id)
        }

        fail error
      }

      trolley_reports.drop(line.department_id)
      toasts.show("Sent {sending(pressed, latest)}.", kind: :success)
    })
  }

  <button
    class="small"
    class.primary={@missing == 0}
    aria-label="{@label}: {@card.supply} for {@card.department}"
    on.click={await press(event)}
  >
    {@label}
  </button>
}

const double_press_ms = 500.0

// The browser counts a mouse's clicks. Taps, and keys, whose count is 0, have to be timed.
fn is_double_press(event: PointerEvent, last_pressed_at: F64) -> Bool {
  is_quick = event.time_stamp - last_pressed_at < double_press_ms
  event.click_count > 1 or (is_quick and (event.touch or event.click_count == 0))
}

fn sending(card: Card, pick: Pick) -> Text {
  "{pick.packs.text()} of {card.supply} to {card.department}"
}
