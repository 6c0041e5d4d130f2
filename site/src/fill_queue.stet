// Takes this tab's fills of each supply in turn, since each changes the picks of the others.
import ./fills

// A press, or an accepted question, whose fills haven't ended.
data Job { number: Int, supply_ids: Set<Text> }

var jobs: List<Job> = []
var jobs_begun = 0

// Runs `work` once the earlier fills of these supplies have ended, and their outcomes are known.
pub fn after_earlier<E>(supply_ids: [Text], work: fn() fails E) {
  @jobs_begun += 1
  number = @jobs_begun
  @jobs.push(Job { number, supply_ids: Set.of(supply_ids) })
  on_exit(() => @jobs.retain(job => job.number != number))
  await until not @jobs.any(
    job => job.number < number and supply_ids.any(id => job.supply_ids.has(id))
  )
  await until not fills.unanswered.any(card => supply_ids.has(card.supply_id))
  await work()
}

pub fn wait_for_all() { await until @jobs.is_empty() and fills.unanswered.is_empty() }
