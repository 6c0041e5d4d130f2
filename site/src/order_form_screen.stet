// The second step of placing an order, where the quantity is checked as it's typed.
import calls
import editing { Draft }
import icons { Icon }
import router
import ../../share/units { Quantity }
import ../../src/habits { Slip }
import ../../src/ordering
import ./fills_chart { FillsChart }
import ./layout { Field, Shell }
import ./quantity_fields { QuantityFields }

view OrderSupply(supply_id: Text) at "/new/{supply_id}" in Shell {
  live slip = await Server.habits.slip(supply_id)
  live supply = @slip.supply

  <title>"Order {@supply.name}"</title>
  <header>
    <hgroup><h1>{@supply.name}</h1><p>{@supply.packing.text()}</p></hgroup>
    <a class="button ghost wide-only" href="/new">"Choose another supply"</a>
  </header>
  for card in @slip.open key card.terms.id {
    <p class="alert">
      <Icon name={icons.info}/>
      <span>
        "{card.placed_by} has already ordered "
        <a href="/orders/{card.terms.id}">{card.terms.quantity.text()}</a>
        " of this, and it hasn't come yet."
      </span>
    </p>
  }
  if @supply.is_retired {
    <p class="empty">"The store no longer carries this."</p>
  } else {
    <OrderForm slip={@slip}/>
  }
}

view OrderForm(slip: Slip) {
  live supply = slip.supply
  live decision = calls.deciding_on(@supply.packing)
  var draft = Draft<Quantity>.blank()
  live pieces = @draft.value().map(typed => @supply.packing.pieces(typed))
  live is_over = @pieces is some(amount) and slip.basis.is_over_limit(amount)

  <div class="columns top">
    <form
      class="card"
      edits={edit @draft}
      key={@supply.id}
      on.submit={
        id = await Server.ordering.place(@supply.id, @decision.seen, form)
        form.reset()
        router.push("/orders/{id}")
      }
    >
      <QuantityFields draft={edit @draft} packing={@supply.packing} basis={slip.basis}/>
      <Field
        label="Note"
        name="remark"
        placeholder={if @is_over { "Tell your colleague why" } else { "Optional" }}
        autocomplete="off"
      />
      <footer>
        <button class.primary={not @is_over}>
          if @is_over { "Order it anyway" } else { "Place the order" }
        </button>
      </footer>
    </form>
    <div class="card stack">
      <h2>"Your department's last filled orders, in pieces"</h2>
      <FillsChart
        basis={slip.basis}
        packing={@supply.packing}
        ordered={@pieces.map(amount => Int(amount))}
      />
      <p class="muted">"In the store now: {@supply.stock.text()}"</p>
    </div>
  </div>
}
