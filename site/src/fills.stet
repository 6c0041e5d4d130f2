// Sends a fill, and finds out whether it was saved if the reply is lost.
import calls { Seen }
import ../../share/picking { Pick }
import ../../src/filling
import ../../src/orders { Card, Terms }
import ./pick_memory

// The fills that may or may not have been saved yet.
pub var unanswered: List<Card> = []

// Call this inside `fill_queue.after_earlier`.
pub fn fill(card: Card, pick: Pick, timeout: Duration? = none) {
  @unanswered.push(card)
  await send(card.terms, pick, timeout) catch error {
    if error.kind is :uncertain {
      find_out(card, pick)
    } else {
      settle(card, pick, is_saved: false)
    }

    fail error
  }

  settle(card, pick, is_saved: true)
}

// A fill that has timed out is canceled, and the next try at it is only told so, which is why
// there's a second.
fn send(terms: Terms, pick: Pick, timeout: Duration?) {
  limit = timeout else return await send_once(terms, pick)
  await calls.with_timeout(
    limit,
    () => await calls.with_retries(tries: 2, () => await send_once(terms, pick)),
  )
}

fn send_once(terms: Terms, pick: Pick) {
  // allow(unchecked-edit): `pick_memory` has what has changed since these were shown.
  await Server.filling.fill(Seen.of(terms), Seen.of(pick))
}

// A fill that was saved is the tab's own, even if its reply was lost.
action find_out(card: Card, pick: Pick) {
  overlap if running

  loop {
    saved = await Server.orders.one(card.terms.id) catch error {
      if error.kind is not :unreachable { return settle(card, pick, is_saved: false) }
      await sleep(2s)
      continue
    }

    return settle(card, pick, is_saved: saved.trail.last()?.step == some(:filled(pick.packs)))
  }
}

fn settle(card: Card, pick: Pick, is_saved: Bool) {
  if @unanswered.find(card) is some(at) { _ = @unanswered.remove(at) }
  if is_saved { pick_memory.note_fill(card, pick) }
}
