// The first step of placing an order.
import router
import text_search
import unicode
import widgets/combobox { Combobox }
import ../../src/habits { Habit }
import ../../src/supplies { Listing }
import ./amounts
import ./layout { Shell }

const most_tiles = 16
const most_matches = 50

data Choice { supply: Listing, habit: Habit?, words: List<Text> }

// Capitals don't count. Accents do, since two supplies may differ by just those.
fn words_of(text: Str) -> List<Text> { unicode.words(text).map(word => unicode.name_key(word)) }

// What the department has had most recently comes first.
fn choices_from(listings: [Listing], all_habits: [Habit]) -> List<Choice> {
  by_supply = Map.of(all_habits, habit => (habit.supply_id, habit))
  listings
    .filter(supply => not supply.is_retired)
    .map(supply => Choice { supply, habit: by_supply.get(supply.id), words: words_of(supply.name) })
    .sorted_by(choice => -(choice.habit?.last_filled?.ms() else 0))
}

fn Choice.fits(self, typed: Str) -> Bool {
  typed.words().list().all(word => text_search.contains(@supply.name, word))
}

// Enter opens the first, so that's the one whose whole name was typed. The rest go by how many of
// the typed words are whole words of theirs.
fn best_first(choices: [Choice], typed: Str) -> List<Choice> {
  words = words_of(typed)
  choices
    .filter(choice => choice.fits(typed))
    .sorted_by(choice => (choice.words != words, -words.count(word => choice.words.has(word))))
}

view ChooseSupply() at "/new" in Shell {
  live listings = await Server.supplies.list()
  live all_habits = await Server.habits.list()
  live choices = choices_from(@listings, @all_habits)
  var typed = ""
  live matches = best_first(@choices, @typed)

  <title>"New order"</title>
  <header>
    <hgroup><h1>"What do you need?"</h1><p>"Find it by name, or choose it below."</p></hgroup>
  </header>
  <div class="finder">
    <Combobox
      aria-label="Find a supply"
      placeholder="Find a supply"
      mode={:auto_highlight}
      text={@typed}
      options={@matches[..min(@matches.size, most_matches)]}
      on.input={@typed = value}
      on.pick={router.push("/new/{value.supply.id}")}
    >
      view row(choice) { {choice.supply.name} }
    </Combobox>
  </div>
  if @choices.is_empty() {
    <p class="empty">"The storekeeper hasn't listed any supplies yet."</p>
  }
  <ul class="tiles">
    for choice in @choices[..min(@choices.size, most_tiles)] key choice.supply.id {
      <SupplyTile choice={choice}/>
    }
  </ul>
  if @choices.size > most_tiles { <p><a href="/supplies">"See all the supplies"</a></p> }
}

view SupplyTile(choice: Choice) {
  <li>
    <a
      class="card titled"
      class.known={choice.habit?.last_filled is not none}
      href="/new/{choice.supply.id}"
    >
      <strong>{choice.supply.name}</strong>
      <small>
        if choice.habit is some(habit) {
          "Usually {amounts.in_packs(choice.supply.packing, habit.usual)}"
        } else {
          "None filled yet"
        }
      </small>
    </a>
  </li>
}
