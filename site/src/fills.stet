// This tab's fills, and what it has shown of each line. They outlast any screen, but not a reload.
import calls { Seen }
import widgets/toasts
import ../../share/picking { Pick }
import ../../src/filling
import ../../src/orders { Card, Terms }
import ../../src/pick_list { PickList }
import ../../src/trolley { Item }
import ./seen_picks { SeenPicks }

pub var seen = SeenPicks()

// The fills that may or may not have been saved yet.
pub var unanswered: List<Card> = []

// A supply's lines are passed over unless the list is in step with this tab's fills of it. So call
// this again when `unanswered` changes.
pub fn note_list(list: PickList) {
  var noted = @seen
  listed = Set.of(list.ready.map(line => copy line.card.terms.id))
  ahead = @unanswered.filter(card => not listed.has(card.terms.id)).map(card => copy card.supply_id)
  behind = list.ready
    .filter(line => noted.has_filled(line.card.terms.id))
    .map(it => copy it.card.supply_id)
  out_of_step = Set.of(ahead + behind)
  for line in list.ready {
    if out_of_step.has(line.card.supply_id) { continue }
    noted.note_line(line.card, line.shelf, line.plan.pick)
  }

  @seen = noted
}

// Fetches a department's lines, once that's sure to be in step with this tab's fills.
pub fn load_question(department_id: Str) -> List<Item> {
  await until @jobs.is_empty() and @unanswered.is_empty()
  items = await Server.trolley.of_department(department_id)
  var noted = @seen
  for item in items {
    pick = if item.turn is :fill(it) { some(it) } else { none }
    noted.note_line(item.card, item.shelf, pick)
    if pick is some(in_turn) { noted.note_in_turn(item.card, in_turn) }
  }

  @seen = noted
  items
}

pub fn note_stop(id: Str) { @seen.note_stop(id) }

// A press, or an accepted question, whose fills haven't ended.
data Job { number: Int, supply_ids: Set<Text> }

var jobs: List<Job> = []
var jobs_begun = 0

// A fill changes the other picks of its supply, so `work` waits for any earlier fills of these.
pub fn after_earlier<E>(supply_ids: [Text], work: fn() fails E) {
  @jobs_begun += 1
  number = @jobs_begun
  @jobs.push(Job { number, supply_ids: Set.of(supply_ids) })
  on_exit(() => @jobs.retain(job => job.number != number))
  await until not @jobs.any(
    job => job.number < number and supply_ids.any(id => job.supply_ids.has(id))
  )
  await until not @unanswered.any(card => supply_ids.has(card.supply_id))
  await work()
}

pub fn fill(card: Card, pick: Pick, timeout: Duration? = none) {
  @unanswered.push(card)
  await send(card.terms, pick, timeout) catch error {
    if error.kind is :uncertain {
      find_out(card, pick)
    } else {
      settle(card, pick, is_saved: false)
    }

    fail error
  }

  settle(card, pick, is_saved: true)
}

// A fill that has timed out is canceled, and the next try at it is only told so, which is why
// there's a second.
fn send(terms: Terms, pick: Pick, timeout: Duration?) {
  limit = timeout else return await send_once(terms, pick)
  await calls.with_timeout(
    limit,
    () => await calls.with_retries(tries: 2, () => await send_once(terms, pick)),
  )
}

fn send_once(terms: Terms, pick: Pick) {
  // allow(unchecked-edit): `seen` has what has changed since these were shown.
  await Server.filling.fill(Seen.of(terms), Seen.of(pick))
}

// A fill that was saved is the tab's own, even if its reply was lost.
action find_out(card: Card, pick: Pick) {
  overlap if running

  loop {
    saved = await Server.orders.one(card.terms.id) catch error {
      if error.kind is not :unreachable { return settle(card, pick, is_saved: false) }
      await sleep(2s)
      continue
    }

    return settle(card, pick, is_saved: saved.trail.last()?.step == some(:filled(pick.packs)))
  }
}

fn settle(card: Card, pick: Pick, is_saved: Bool) {
  if @unanswered.find(card) is some(at) { _ = @unanswered.remove(at) }
  if is_saved and not @seen.has_filled(card.terms.id) { @seen.note_fill(card, pick) }
}

// The departments whose trolley has stopped since the tab last filled one of their orders.
var stopped = Set<Text>()

// Shows why a trolley stopped, until that's dismissed or dropped. Only a toast with a button can be
// taken back, so it has a blank one, which isn't drawn.
pub action report_stop(department_id: Text, report: Text) {
  overlap if running

  _ = @stopped.add(department_id)
  await race(
    () => {
      _ = await toasts.show_with_button(report, "", kind: :error, duration: 0s)
    },
    () => { await until not @stopped.has(department_id) },
  )
}

pub fn drop_reports(department_id: Str) { _ = @stopped.swap_remove(department_id) }
