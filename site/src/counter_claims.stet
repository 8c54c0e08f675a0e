// The open board as staff see it, where they claim squares for a customer who is at the counter.
import locale
import text_search
import widgets/combobox { Combobox }
import widgets/toasts
import ../../share/grid { Square }
import ../../src/board { Board }
import ../../src/people { Customer }
import ../../src/squares
import ./board_facts { holding_at, random_free_square }
import ./claiming { Allowance, Players, ask_to_free }
import ./grid_view { Grid }
import ./quarters { Quarters }

pub view CounterBoard(game: Board) {
  var chosen: Customer? = none

  fn pick(square: Square) {
    if holding_at(game, square) is some(held) {
      await ask_to_free(game.id, held, "Take square {square} from {held.name}?", "Free it")
    } else if @chosen is some(customer) {
      await Server.squares.claim_for(game.id, square, customer.id)
    } else {
      toasts.show("First choose the customer that it's for.")
      Window.focus("customer")
    }
  }

  <div class="game-layout">
    <section class="card stack lead screen-only">
      // Names can be alike. The address is above the field, where its open list can't cover it.
      <h2 class="claiming-for">
        "Claim for "
        if @chosen is some(customer) {
          <span class="email">{customer.email}</span>
        } else {
          "a customer"
        }
      </h2>
      <CustomerPicker has_choice={@chosen is not none} on.choose={@chosen = value}/>
      if @chosen is some(customer) {
        <Allowance
          game={game}
          customer_id={customer.id}
          on.pick_at_random={await pick(random_free_square(game) else return)}
        />
      } else {
        <p class="muted">
          "Choose a customer, then tap their squares. If they're new, "
          <a href="/people">"invite them"</a>
          " first."
        </p>
      }
    </section>
    <div class="grid-area">
      <Grid game={game} marked_id={@chosen?.id else ""} on.pick={await pick(value)}/>
    </div>
    <div class="stack panels"><Quarters game={game}/><Players game={game}/></div>
  </div>
}

// Typing takes back the last choice, so a square never goes to someone other than the one shown.
// Once there's a choice no option starts out active, or Enter would swap it for a namesake.
view CustomerPicker(has_choice: Bool, on.choose: Customer?) {
  live customers = Server.people.customers()
  var typed = ""

  <Combobox
    id="customer"
    aria-label="Customer"
    placeholder="Name or email"
    mode={if has_choice { :suggest } else { :auto_highlight }}
    no_options="No customer matches."
    text={@typed}
    options={matching(@customers else [], @typed)}
    on.input={
      @typed = value
      on.choose(none)
    }
    on.pick={
      @typed = value.name
      on.choose(value)
    }
  >
    view row(customer) {
      <span>{customer.name} " " <small class="muted">{customer.email}</small></span>
    }
  </Combobox>
}

fn matching(customers: [Customer], typed: Str) -> List<Customer> {
  var found = customers.filter(it => text_search.contains("{it.name} {it.email}", typed))
  locale.sort_by(edit found, customer => customer.name)
  found
}
