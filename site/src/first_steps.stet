// What a new ship's storekeeper has to do before anyone can order.
import icons { Icon }
import ../../src/pick_list { Setup }

pub view FirstSteps(setup: Setup) {
  if not (setup.has_supplies and setup.has_departments and setup.has_crew) {
    <div class="card stack first-steps">
      <h2>"Open the store"</h2>
      <ol class="list">
        <Step is_done={setup.has_supplies} href="/supplies">
          "List your supplies, with their pack sizes and stock"
        </Step>
        <Step is_done={setup.has_departments} href="/people">
          "Name the departments that order from you"
        </Step>
        <Step is_done={setup.has_crew} href="/people">
          "Invite the crew, and put each in their department"
        </Step>
      </ol>
    </div>
  }
}

view Step(is_done: Bool, href: Href, children: view()) {
  <li>
    if is_done {
      <Icon name={icons.circle_check} class="success"/>
      <s class="muted">children()</s>
    } else {
      <Icon name={icons.circle}/>
      <a href={href}>children()</a>
    }
  </li>
}
