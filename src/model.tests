// A plain model of a ship, written from SPEC.md and NOTES.md. It shares no code with the app, and
// days.tests compares the two.

pub type Person = ann | bo | cy | lee | sam  // Sam keeps the store.
pub type Place = ward | lab
pub type Item = gloves | gauze
pub type Pack = piece | box | carton
pub type Few = Int where 1 <= it <= 12
pub type Reason = listed_wrong | new_packs
pub type Back = Int where 0 <= it <= 3  // which order, counted back from the newest

pub data Amount { count: Few, pack: Pack }

pub type Move =
  | order(Person, Item, Few, Pack)
  | change(Person, Back, Few, Pack)
  | confirm(Person, Back)
  | cancel(Person, Back)
  | fill(Person, Back)
  | fill_all(Person, Place)
  | turn_down(Person, Back)
  | post(Person, Place?)
  | deliver(Item, Few, Pack)
  | recount(Item, Few, Pack)         // finds just that on the shelf
  | resize(Item, Reason?, Few, Few)  // to a box, and to a carton
  | set_retired(Item, Bool)
  | start_at(Person, Item, Place?, Amount?)  // for a place or the ship, and none clears it
  | restart

pub type Answer = ok | forbidden | not_found | invalid

pub data Goods { cartons: Int = 0, boxes: Int = 0, pieces: Int = 0 }

pub fn Goods.adding(take self, count: Int, pack: Pack) -> Goods {
  match pack {
    :piece => @pieces += count
    :box => @boxes += count
    :carton => @cartons += count
  }

  self
}

pub data Shelf { per_box: Int, per_carton: Int, goods: Goods, is_retired: Bool = false }

fn Shelf.pieces_in(self, pack: Pack) -> Int {
  match pack {
    :piece => 1
    :box => @per_box
    :carton => @per_box * @per_carton
  }
}

pub data Trolley {
  goods: Goods = Goods {},
  cartons_opened: Int = 0,
  boxes_opened: Int = 0,
  missing: Int,
}

// Fetches one pack at a time, as a person would: the largest that fits and can be had.
fn Shelf.fetch(edit self, wanted: Int) -> Trolley {
  var trolley = Trolley { missing: wanted }
  while trolley.missing > 0 and @goods != Goods {} {
    pack: Pack = if trolley.missing >= @pieces_in(:carton) and @goods.cartons > 0 {
      :carton
    } else if trolley.missing >= @per_box and @goods.cartons + @goods.boxes > 0 {
      :box
    } else {
      :piece
    }

    needs_loose = pack is :piece and @goods.pieces == 0
    if (pack is :box or needs_loose) and @goods.boxes == 0 {
      @goods = @goods.adding(-1, :carton).adding(@per_carton, :box)
      trolley.cartons_opened += 1
    }

    if needs_loose {
      @goods = @goods.adding(-1, :box).adding(@per_box, :piece)
      trolley.boxes_opened += 1
    }

    @goods = @goods.adding(-1, pack)
    trolley.goods = trolley.goods.adding(1, pack)
    trolley.missing -= @pieces_in(pack)
  }

  trolley
}

pub data Slip {
  place: Place,
  item: Item,
  count: Few,
  pack: Pack,
  pieces: Int,
  authors: List<Person>,  // who placed it, and who chose its quantity
  looked_odd: Bool,
  confirmer: Person? = none,
  closed_as: Text = "",
  missing: Int = 0,
  trail: List<Text>,
}

// An order that was filled. It's old once the packs have changed since.
pub data Taken { slip: Slip, pieces: Int, is_old: Bool = false }

// A starting amount, which grows old in the same way.
pub data Guess { amount: Amount, pieces: Int, is_old: Bool = false }

pub data Model {
  postings: Map<Person, Place?>,
  shelves: List<Shelf>,  // one for each Item
  slips: List<Slip> = [],
  filled: List<Taken> = [],
  guesses: Map<(Item, Place?), Guess> = Map(),
}

pub fn Model.place_of(self, who: Person) -> Place? { try @postings.get(who) }

pub fn Model.index(self, back: Back) -> Int { @slips.size - 1 - back % @slips.size }

pub fn Model.last_five(self, place: Place, item: Item) -> List<Int> {
  theirs = @filled.filter(taken => taken.slip.place == place and taken.slip.item == item)
  amounts = theirs.map(taken => taken.pieces)
  amounts[max(0, amounts.size - 5)..]
}

pub fn Model.limit(self, place: Place, item: Item) -> Int? {
  var amounts = @last_five(place, item)
  while amounts.size < 5 {
    amounts.push(
      @guesses.get((item, some(place)))?.pieces else try @guesses.get((item, none))?.pieces
    )
  }

  4 * amounts.sorted()[2]
}

fn Model.looks_odd(self, place: Place, item: Item, pieces: Int) -> Bool {
  @limit(place, item) is some(most) and pieces > most
}

pub fn Model.stage(self, slip: Slip) -> Text {
  if slip.closed_as != "" { return slip.closed_as }
  is_odd = slip.looked_odd or @looks_odd(slip.place, slip.item, slip.pieces)
  if is_odd and slip.confirmer is none { "held" } else { "ready" }
}

// What would be fetched for the order now.
pub fn Model.trolley_for(self, slip: Slip) -> Trolley {
  var shelf = copy @shelves[Int(slip.item)]
  shelf.fetch(slip.pieces)
}

// Makes the move, if it's allowed.
pub fn Model.play(edit self, move: Move) -> Answer {
  match move {
    :order(who, item, count, pack) => return @order(who, item, count, pack)
    :change(who, back, _, _)
        | :confirm(who, back)
        | :cancel(who, back)
        | :fill(who, back)
        | :turn_down(who, back) => {
      return @act(who, @index(back), move)
    }
    :fill_all(who, place) => {
      if who is not :sam { return :forbidden }
      _ = @fill_all(place)
    }
    :post(who, place) => @postings[who] = place
    :deliver(item, count, pack) => {
      @shelves[Int(item)].goods = @shelves[Int(item)].goods.adding(count, pack)
    }
    :recount(item, count, pack) => @shelves[Int(item)].goods = Goods {}.adding(count, pack)
    :resize(item, reason, per_box, per_carton) => return @resize(item, reason, per_box, per_carton)
    :set_retired(item, is_retired) => @shelves[Int(item)].is_retired = is_retired
    :start_at(who, item, place, amount) => {
      if who is not :sam { return :forbidden }
      _ = @guesses.swap_remove((item, place))
      if amount is some(it) {
        pieces = it.count * @shelves[Int(item)].pieces_in(it.pack)
        @guesses[(item, place)] = Guess { amount: it, pieces }
      }
    }
    :restart => {}
  }

  :ok
}

pub type Fate = sent(Trolley) | short(Trolley) | kept_back | held

// Fills a place's lines from top to bottom, and returns each one's index and what became of it.
// Both items are kept in one spot, so the lines are in the order that they were placed.
pub fn Model.fill_all(edit self, place: Place) -> List<(Int, Fate)> {
  var lines = List<Int>(), fates = List<(Int, Fate)>(), lacking = List<Item>()
  for at, slip in @slips {
    if slip.place == place and @stage(slip) == "ready" { lines.push(at) }
  }

  for at in lines {
    slip = copy @slips[at]
    trolley = @trolley_for(slip)
    if lacking.has(slip.item) {
      fates.push((at, :kept_back))
    } else if trolley.missing > 0 {
      lacking.push(slip.item)
      fates.push((at, :short(trolley)))
    } else if @act(:sam, at, :fill(:sam, 0)) is :ok {
      fates.push((at, :sent(trolley)))
    } else {
      fates.push((at, :held))
    }
  }

  fates
}

fn Model.resize(edit self, item: Item, reason: Reason?, per_box: Int, per_carton: Int) -> Answer {
  was = copy @shelves[Int(item)]
  var shelf = Shelf { ..was, per_box, per_carton }
  if shelf == was {
    return if reason is none { :ok } else { :invalid }
  }

  if reason is none or @slips.any(slip => slip.item == item and slip.closed_as == "") {
    return :invalid
  }

  // Whatever is in a pack of an old size is tipped out of it.
  if reason is some(:new_packs) {
    shelf.goods.boxes += shelf.goods.cartons * was.per_carton
    shelf.goods.cartons = 0
    if per_box != was.per_box {
      shelf.goods.pieces += shelf.goods.boxes * was.per_box
      shelf.goods.boxes = 0
    }
  }

  for edit taken in @filled {
    if taken.slip.item != item { continue }
    if reason is some(:new_packs) { taken.is_old = true }
    if not taken.is_old {
      taken.pieces = taken.slip.count * shelf.pieces_in(taken.slip.pack)
    }
  }

  for key, edit guess in @guesses {
    if key.0 != item { continue }
    if reason is some(:new_packs) { guess.is_old = true }
    if not guess.is_old {
      guess.pieces = guess.amount.count * shelf.pieces_in(guess.amount.pack)
    }
  }

  @shelves[Int(item)] = shelf
  :ok
}

fn Model.order(edit self, who: Person, item: Item, count: Few, pack: Pack) -> Answer {
  place = @place_of(who) else return :forbidden
  if @shelves[Int(item)].is_retired { return :invalid }
  pieces = count * @shelves[Int(item)].pieces_in(pack)
  looked_odd = @looks_odd(place, item, pieces)
  @slips.push(Slip {
    place,
    item,
    count,
    pack,
    pieces,
    authors: [who],
    looked_odd,
    trail: ["{who.name} placed"],
  })

  :ok
}

pub fn Model.act(edit self, who: Person, at: Int, move: Move) -> Answer {
  var slip = copy @slips[at]
  (stage, is_theirs) = (@stage(slip), @place_of(who) == slip.place)
  if who is not :sam and @place_of(who) is none { return :forbidden }
  if who is not :sam and not is_theirs { return :not_found }
  if slip.closed_as != "" { return :forbidden }
  match move {
    :change(_, _, count, pack) if is_theirs => {
      if (count, pack) == (slip.count, slip.pack) { return :invalid }
      pieces = count * @shelves[Int(slip.item)].pieces_in(pack)
      looked_odd = @looks_odd(slip.place, slip.item, pieces)
      slip = Slip {
        ..slip,
        count,
        pack,
        pieces,
        authors: [slip.authors[0], who],
        looked_odd,
        confirmer: none,
      }

      slip.trail.push("{who.name} changed")
    }
    :confirm(_, _) if is_theirs and stage == "held" and not slip.authors.has(who) => {
      slip.confirmer = who
      slip.trail.push("{who.name} confirmed")
    }
    :cancel(_, _) if is_theirs => slip.closed_as = "canceled"
    :turn_down(:sam, _) => slip.closed_as = "turned_down"
    :fill(:sam, _) if stage == "ready" => {
      if @shelves[Int(slip.item)].goods == Goods {} { return :invalid }
      slip.missing = @shelves[Int(slip.item)].fetch(slip.pieces).missing
      slip.closed_as = "filled"
      @filled.push(Taken { slip, pieces: slip.pieces })
    }
    else => return :forbidden
  }

  if slip.closed_as != "" { slip.trail.push("{who.name} {slip.closed_as}") }
  @slips[at] = slip
  :ok
}
