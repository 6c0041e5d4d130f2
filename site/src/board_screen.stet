// The first screen: the orders of the person's own department.
import icons { Icon }
import router
import ../../src/account
import ../../src/board { Board }
import ../../src/orders { Card }
import ./layout { Shell }
import ./order_actions { ChangeButtons, HoldNotice }
import ./order_parts { Amount, OrderTitle, OutcomeBadges }

view BoardScreen() at "/" in Shell {
  live me = await Server.account.me()
  live lists = await Server.board.mine()

  task start_in_store {
    if @me.keeps_store and @me.department is none { router.replace("/picking") }
  }

  if @me.department is some(name) {
    <title>"{name}'s orders"</title>
    <header>
      <hgroup><h1>{name}</h1><p>"Your department's orders from the ship's store."</p></hgroup>
      <a class="button primary" href="/new"><Icon name={icons.plus}/>"Order supplies"</a>
    </header>
    <Sections lists={@lists}/>
  } else if not @me.keeps_store {
    <div class="empty">
      <Icon name={icons.anchor}/>
      <h1>"Welcome aboard, {@me.name}"</h1>
      <p>"Ask the storekeeper to put you in your department. Its orders will then appear here."</p>
    </div>
  }
}

view Sections(lists: Board) {
  if not lists.held.is_empty() {
    <section id="held">
      <h2>"Held for a second look"</h2>
      <ul class="held-cards">
        for card in lists.held key card.terms.id { <HeldCard card={card}/> }
      </ul>
    </section>
  }
  <section id="ready">
    <h2>"With the storekeeper"</h2>
    if lists.ready.is_empty() { <p class="muted">"Nothing is waiting to be picked."</p> }
    <ul class="list orders">
      for card in lists.ready key card.terms.id {
        <li>
          <OrderTitle card={card}/>
          <Amount card={card}/>
          <div class="row"><ChangeButtons card={card}/></div>
        </li>
      }
    </ul>
  </section>
  if not lists.closed.is_empty() {
    <section id="closed">
      <header><h2>"Lately"</h2><a href="/history">"See the whole history"</a></header>
      <ul class="list orders">
        for card in lists.closed key card.terms.id { <ClosedRow card={card}/> }
      </ul>
    </section>
  }
}

view HeldCard(card: Card) {
  <li class="card stack">
    <div class="row spread top"><OrderTitle card={card}/><Amount card={card}/></div>
    <HoldNotice card={card}/>
    <div class="row"><ChangeButtons card={card}/></div>
  </li>
}

view ClosedRow(card: Card) {
  <li>
    <OrderTitle card={card}/>
    <Amount card={card}/>
    <div class="row"><OutcomeBadges stage={card.stage} missing={card.missing}/></div>
  </li>
}
