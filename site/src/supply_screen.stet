// One supply, as the storekeeper sees it: its stock, and the forms that change it.
import editing { Draft }
import icons { Icon }
import widgets/toasts
import ../../share/usual { fills_compared }
import ../../src/habits
import ../../src/starting_amounts
import ../../src/stock
import ../../src/supplies { Listing }
import ./layout { Field, Shell }
import ./starting_amounts_table { StartingAmountsTable }
import ./supply_forms { SupplyEditor }
import ./usage_table { UsageTable }

view SupplyScreen(id: Text) at "/supplies/{id}" in Shell {
  live sheet = await Server.supplies.one(id)
  live supply = @sheet.listing
  live usage = await Server.habits.of_supply(id)
  live amount_rows = await Server.starting_amounts.of_supply(id)
  var is_editing = false
  var suggests_recount = false

  <title>{@supply.name}</title>
  <header>
    <hgroup>
      <h1>
        {@supply.name}
        if @supply.is_retired { " " <span class="badge">"Retired"</span> }
      </h1>
      <p>
        {@supply.packing.text()}
        if not @supply.location.is_blank() { " · {@supply.location}" }
      </p>
    </hgroup>
    <button on.click={@is_editing = true}>"Edit"</button>
    <button on.click={await Server.supplies.set_retired(id, not @supply.is_retired)}>
      if @supply.is_retired { "Bring back" } else { "Retire" }
    </button>
  </header>
  if @suggests_recount {
    <p class="alert warning" role="status">
      <Icon name={icons.info}/>
      <span>
        "The pack sizes have changed, so it's worth a recount. Enter it under “Correct the count”."
      </span>
    </p>
  }
  <dl class="stats">
    <div><dt>"Unopened cartons"</dt><dd>{@supply.stock.cartons.with_commas()}</dd></div>
    <div><dt>"Unopened boxes"</dt><dd>{@supply.stock.boxes.with_commas()}</dd></div>
    <div><dt>"Loose pieces"</dt><dd>{@supply.stock.pieces.with_commas()}</dd></div>
    <div><dt>"Pieces in all"</dt><dd>{@supply.in_stock.with_commas()}</dd></div>
  </dl>
  <div class="columns">
    <DeliveryForm id={id}/>
    <RecountForm supply={@supply} on.count={@suggests_recount = false}/>
  </div>
  <section id="starting">
    <hgroup>
      <h2>"Starting amounts"</h2>
      <p>
        "Roughly what one order should be, until a department has {fills_compared} fills. Its own comes before the ship's."
      </p>
    </hgroup>
    <StartingAmountsTable rows={@amount_rows} supply={@supply}/>
  </section>
  <section id="usage">
    <h2>"Who takes it"</h2><UsageTable rows={@usage} packing={@supply.packing}/>
  </section>
  if @is_editing {
    <SupplyEditor
      supply={@supply}
      details={@sheet.details}
      on.resize={@suggests_recount = true}
      on.close={@is_editing = false}
    />
  }
}

view DeliveryForm(id: Text) {
  <form
    class="card"
    on.submit={
      await Server.stock.receive(id, form)
      form.reset()
      toasts.show("The delivery is in stock.", kind: :success)
    }
  >
    <hgroup><h2>"Receive a delivery"</h2><p>"This is added to what's there."</p></hgroup>
    <div class="side-by-side">
      <Field label="Cartons" aria-label="Cartons delivered" name="cartons" inputmode="numeric"/>
      <Field label="Boxes" aria-label="Boxes delivered" name="boxes" inputmode="numeric"/>
      <Field label="Pieces" aria-label="Pieces delivered" name="pieces" inputmode="numeric"/>
    </div>
    <footer><button class="primary">"Add to stock"</button></footer>
  </form>
}

view RecountForm(supply: Listing, on.count) {
  var draft = Draft.of(supply.stock)

  <form
    class="card"
    edits={edit @draft}
    key={supply.id}
    on.submit={
      await Server.stock.recount(supply.id, form)
      toasts.show("The count has been saved.", kind: :success)
      await on.count()
    }
  >
    <hgroup><h2>"Correct the count"</h2><p>"Enter what's really on the shelf."</p></hgroup>
    <div class="side-by-side">
      <Field
        label="Cartons"
        aria-label="Cartons counted"
        inputmode="numeric"
        value={edit @draft.cartons}
      />
      <Field
        label="Boxes"
        aria-label="Boxes counted"
        inputmode="numeric"
        value={edit @draft.boxes}
      />
      <Field
        label="Pieces"
        aria-label="Pieces counted"
        inputmode="numeric"
        value={edit @draft.pieces}
      />
    </div>
    <footer><button>"Save the count"</button></footer>
  </form>
}
