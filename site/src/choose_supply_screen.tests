import ../../share/units { Packing, Packs }

// Several of these are part of another.
table Word    | text: Str {
  glove       | "Glove"
  gloves      | "Gloves"
  small       | "S"
  extra_small | "XS"
  five        | "5"
  fifty       | "50"
}

data Phrase { first: Word, rest: List<Word> }

fn Phrase.text(self) -> Text {
  ([@first] + @rest[..min(@rest.size, 2)]).map(word => Text(word.text)).join(" ")
}

// `tiles` has every supply, in the order that ties keep.
fn expected_options(tiles: [Text], typed: Str) -> List<Text> {
  words = typed.lower_ascii().words().list().map(word => Text(word))
  matches = tiles.filter(name => words.all(word => name.lower_ascii().contains(word)))
  var options = matches.filter(name => name.lower_ascii() == words.join(" "))
  for count in reverse 0..=words.size {
    for name in matches {
      whole_words = words.count(word => " {name.lower_ascii()} ".contains(" {word} "))
      if whole_words == count and not options.has(name) { options.push(name) }
    }
  }

  options
}

fn listing(name: Str) -> Listing {
  packing = Packing { pieces_per_box: 100, boxes_per_carton: 10 }
  Listing { id: name, name, location: "", packing, stock: Packs {}, in_stock: 0, is_retired: false }
}

fn options(choices: [Choice], typed: Str) -> List<Text> {
  best_first(choices, typed).map(choice => Text(choice.supply.name))
}

test "every supply opens by its own name, and the other matches go by their whole words" (
  listed: List<Phrase>,
  search: Phrase,
) {
  var names = List<Text>()
  for phrase in listed {
    if not names.has(phrase.text()) { names.push(phrase.text()) }
  }

  choices = choices_from(names.map(name => listing(name)), [])
  for name in names {
    expect options(choices, name.upper_ascii().replace(" ", "  ")).first() == name
  }

  expect options(choices, search.text()) == expected_options(names, search.text())
}
