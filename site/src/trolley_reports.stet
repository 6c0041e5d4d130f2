// The reports of trolleys that ended early, which stay on every screen until they're out of date.
import widgets/toasts

// The departments that have had a report since the tab last filled one of their orders.
var reported = Set<Text>()

// Shows a report until it's dismissed or dropped. Only a toast with a button can be taken back, so
// it has a blank one, which isn't drawn.
pub action show(department_id: Text, report: Text) {
  overlap if running

  _ = @reported.add(department_id)
  await race(
    () => {
      _ = await toasts.show_with_button(report, "", kind: :error, duration: 0s)
    },
    () => { await until not @reported.has(department_id) },
  )
}

pub fn drop(department_id: Str) { _ = @reported.swap_remove(department_id) }
