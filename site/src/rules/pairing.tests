import ../fixtures { march }
import ./tree { Profile, Tree }

// The ids count up from 1, and a name that ends in "*" is a made-up tree's.
fn named(names: [Text]) -> Notebook {
  var book = Notebook.empty()
  for name in names {
    id = book.add_tree(Tree(Profile { name: name.replace("*", "") }))
    book.trees[id].is_example = name.ends_with("*")
  }

  book
}

fn destinations(pairing: Pairing) -> List<Destination> {
  pairing.choices.map((_, it) => it.destination)
}

fn starts(mine: [Text], file: [Text]) -> List<Destination> {
  destinations(Pairing(named(mine), named(file)))
}

test starts {
  ["Gate", "Elder"], [" elder", "Young"]   => [:mine(2), :new]
  ["Elder", "ELDER"], ["Elder"]            => [:left_out]
  ["Elder"], ["Elder", "elder "]           => [:left_out, :left_out]
  ["Gate"], ["Elder", "Elder"]             => [:new, :new]
  ["Elder*"], ["Elder"]                    => [:new]
  ["Elder"], ["Elder*", "Gate*"]           => [:left_out, :left_out]
  ["Elder*", "Elder"], ["Elder", "Elder*"] => [:mine(2), :left_out]
}

test "a tree can go to any real tree of mine that no other is paired with" {
  var pairing = Pairing(named(["Elder", "Gate", "Ferry*"]), named(["Elder", "Young", "Ferry*"]))
  for target in [1, 3, 4] { pairing.send(2, :mine(target)) }
  pairing.send(3, each(Destination.new, :mine(2)))
  expect destinations(pairing) == [:mine(1), :new, :left_out]

  pairing.send(1, :mine(2))
  pairing.send(2, :mine(1))
  expect destinations(pairing) == [:mine(2), :mine(1), :left_out]
}

test "taking their visit over one tree's doesn't carry over to another tree" {
  var pairing = Pairing(named(["Elder", "Gate"]), named(["Elder"]))
  for day in [20, 27] { pairing.settle_clash(1, march(day), true) }
  pairing.settle_clash(1, march(20), false)
  expect pairing.choices[1].taken == [march(27)]
  pairing.send(1, :mine(2))
  expect pairing.choices[1].taken.is_empty()
}
