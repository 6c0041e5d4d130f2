// The fields for a quantity, and what the app makes of it as it's typed.
import editing { Draft }
import icons { Icon }
import ../../share/units { Packing, Pieces, Quantity, Unit }
import ../../share/usual { Basis }
import ./amounts
import ./layout { Field }

pub view QuantityFields(edit draft: Draft<Quantity>, packing: Packing, basis: Basis) {
  <CountAndUnit draft={edit @draft} packing={packing}/>
  <div class="verdict" role="status">
    if @draft.value() is some(typed) {
      <Verdict typed={typed} packing={packing} basis={basis} on.pick={@draft.set(value)}/>
    }
  </div>
  if amounts.goes_by(packing, basis) is some(sources) {
    <p class="muted goes-by">"The usual amount goes by {sources}."</p>
  }
}

pub view CountAndUnit(edit draft: Draft<Quantity>, packing: Packing) {
  <Field
    label="How many"
    class="count"
    inputmode="numeric"
    autocomplete="off"
    value={edit @draft.count}
    required
    autofocus
  />
  <fieldset class="units">
    <legend>"Of what"</legend>
    for unit in Unit.all {
      <label>
        <input
          type="radio"
          name="unit"
          value={unit}
          aria-label={unit.plural}
          checked={edit @draft.unit}
          required
        />
        <UnitIcon unit={unit}/>
        <strong class="capitalized">{unit.plural}</strong>
        <small>
          if unit is :piece {
            "one by one"
          } else {
            "of {Unit.piece.counted(packing.pieces_in(unit))}"
          }
        </small>
      </label>
    }
  </fieldset>
}

pub view UnitIcon(unit: Unit) {
  match unit {
    :piece => <Icon name={icons.circle_dot}/>
    :box => <Icon name={icons.package}/>
    :carton => <Icon name={icons.boxes}/>
  }
}

view Verdict(typed: Quantity, packing: Packing, basis: Basis, on.pick: Quantity) {
  live pieces = packing.pieces(typed)
  live is_odd = basis.usual() is some(amount) and usual.compare(@pieces, amount) is not :near

  <div class="notice" class.odd={@is_odd}>
    if basis.suggestion(packing, typed) is some(meant) {
      <h3>"Did you mean {meant.text()}?"</h3>
      <p>{explanation(@pieces, packing, basis)}</p>
      <button type="button" class="primary" on.click={on.pick(meant)}>
        "Yes, make it {meant.text()}"
      </button>
    } else {
      <p>{explanation(@pieces, packing, basis)}</p>
      if basis.usual_instead(packing, typed) is some(as_usual) {
        <button type="button" on.click={on.pick(as_usual)}>
          "Make it the usual {as_usual.text()}"
        </button>
      }
    }
  </div>
}

fn explanation(pieces: Pieces, packing: Packing, basis: Basis) -> Text {
  opening = "That's {Unit.piece.counted(pieces)}"
  amount = basis.usual()
    else return "{opening}. Your department hasn't had this before, so check the unit yourself."
  the_usual = "the usual {amounts.in_packs(packing, amount)}"
  match usual.compare(pieces, amount) {
    :near => "{opening}, in line with {the_usual}."
    :far_below => "{opening}, far less than {the_usual}."
    :far_above => {
      outlook = if basis.is_over_limit(pieces) {
        "A colleague will have to confirm it."
      } else {
        "It won't be held, so check it yourself."
      }

      "{opening}, {amounts.multiple(pieces, amount)} {the_usual}. {outlook}"
    }
  }
}
