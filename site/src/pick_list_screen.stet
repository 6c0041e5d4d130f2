// The storekeeper's first screen: what to fetch for each department.
import icons { Icon }
import router
import ../../share/units { Unit }
import ../../src/pick_list { Line, Plan }
import ./fill_button { FillButton }
import ./fills
import ./first_steps { FirstSteps }
import ./layout { Shell }
import ./order_parts { Amount, OrderTitle, WhoCanConfirm }
import ./pick_details { Caution, MixUpCaution, PickDetails, too_little_for_all, will_be_held }
import ./pick_memory
import ./turn_down { TurnDownButton }

view PickListScreen() at "/picking" in Shell {
  live list = await Server.pick_list.current()
  live department_names = Set.of(@list.ready.map(line => line.card.department))

  task note_picks {
    restart on @list, fills.unanswered

    pick_memory.note_list(@list, fills.unanswered)
  }

  <title>"Pick list"</title>
  <header>
    <hgroup>
      <h1>"Pick list"</h1>
      <p class="screen-only">"Each order is worked out from what's on the shelf now."</p>
      <p class="paper-only">
        "Pick these and mark them filled in this order, from top to bottom. Each is worked out from what the lines above it leave."
      </p>
    </hgroup>
    <button class="screen-only wide-only" on.click={Window.print()}>
      <Icon name={icons.printer}/>"Print"
    </button>
  </header>
  <FirstSteps setup={@list.setup}/>
  if @list.ready.is_empty() { <p class="empty">"There's nothing to pick."</p> }
  for name in @department_names {
    lines = @list.ready.filter(line => line.card.department == name)
    <section>
      <header>
        <h2>{name}</h2>
        if lines is [first, _, ..] {
          <button
            class="small screen-only"
            aria-label="Mark all filled for {name}"
            on.click={router.push("/picking/{first.department_id}")}
          >
            "Mark all filled"
          </button>
        }
      </header>
      <ul class="list picks">
        for line in lines key line.card.terms.id {
          <PickRow line={line}/>
        }
      </ul>
    </section>
  }
  if not @list.held.is_empty() {
    <section id="held" class="screen-only">
      <h2>"Held, and not to be picked yet"</h2>
      <ul class="list picks">
        for card in @list.held key card.terms.id {
          <li>
            <OrderTitle card={card}/>
            <div class="titled">
              <Amount card={card}/><small>"{card.department}: " <WhoCanConfirm card={card}/></small>
            </div>
            <div class="row"><TurnDownButton card={card}/></div>
          </li>
        }
      </ul>
    </section>
  }
}

view PickRow(line: Line) {
  live card = line.card

  <li>
    <div class="titled">
      <OrderTitle card={@card}/>
      if not line.location.is_blank() {
        <small class="location"><Icon name={icons.map_pin}/>{line.location}</small>
      }
    </div>
    <div class="screen-only"><PlanDetails line={line} plan={line.plan}/></div>
    <div class="paper-only"><TurnOnPaper line={line}/></div>
    <div class="row screen-only">
      <TurnDownButton card={@card}/>
      if line.plan.pick is some(pick) {
        <FillButton line={line} pick={pick}/>
      } else {
        <a class="button small" href="/supplies/{@card.supply_id}">"Add stock"</a>
      }
    </div>
  </li>
}

view TurnOnPaper(line: Line) {
  match line.turn {
    :fill(pick) => <PlanDetails line={line} plan={Plan { pick, missing: 0 }}/>
    :short(plan) => <PlanDetails line={line} plan={plan}/>
    :held => <PickDetails card={line.card} pick={none}>
      <Caution text="Don't pick this. {will_be_held}"/>
    </PickDetails>
    :behind_short => {}  // Only a trolley keeps a line back.
  }
}

view PlanDetails(line: Line, plan: Plan) {
  <PickDetails card={line.card} pick={plan.pick}>
    <MixUpCaution card={line.card}/>
    if stock_caution(plan, line.is_scarce) is some(text) { <Caution text={text}/> }
  </PickDetails>
}

fn stock_caution(plan: Plan, is_scarce: Bool) -> Text? {
  if plan.pick is none { return "There's none in stock." }
  if plan.missing > 0 {
    return "That's all there is, and {Unit.piece.counted(plan.missing)} short."
  }

  if is_scarce { too_little_for_all } else { none }
}
