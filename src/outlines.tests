// Checks searches of messages whose choices depend on each other far more than a catalog's random
// ones do, so that the first value that seems to fit a name often has to be taken back.
import random { Rng }

const name_count = 5
const value_count = 3

// A choice has a branch for each value.
type Tree = words(Text) | choice(name: Size, branches: List<Tree>)

fn Outline.add_tree(edit self, tree: Tree) {
  match tree {
    :words(words) => @add_words(words)
    :choice(name, branches) => {
      picks = List.filled_by(branches.size, at => Size(at))
      @add_choice(name, picks, (edit inner, at) => { inner.add_tree(branches[at]) })
    }
  }
}

fn outline_of(trees: [Tree]) -> Outline {
  var outline = Outline()
  for tree in trees { outline.add_tree(tree) }
  outline
}

// `values` has a digit for each name.
fn text_of(tree: Tree, values: Int) -> Text {
  match tree {
    :words(words) => words
    :choice(name, branches) =>
      text_of(branches[values / value_count.pow(name) % value_count], values)
  }
}

// A paragraph whose words depend on two names.
fn paragraph(first: Size, second: Size, words_for: fn(Int, Int) -> Text) -> Tree {
  :choice(first, List.filled_by(value_count, a => {
    Tree.choice(second, List.filled_by(value_count, b => Tree.words(words_for(a, b))))
  }))
}

// Each pair of digits is a paragraph, which only says "ja" if those two names differ.
fn can_all_differ(pairs: Str) -> Bool {
  trees = pairs.words().map(pair => {
    paragraph(pair[0] - '0', pair[1] - '0', (a, b) => if a == b { "nei " } else { "ja " })
  })

  outline_of(trees).has(Query("ja ".repeat(trees.size)))
}

test "three values can't keep four names apart, though they can any three of them" {
  expect can_all_differ("01 02 03 12 13")
  expect not can_all_differ("01 02 03 12 13 23")
}

fn random_paragraph(edit rng: Rng, usual: Str) -> Tree {
  words = List.filled_by(value_count * value_count, _ => match rng.below(12) {
    0..=3 => "b"
    4 => ""
    else => copy usual
  })

  (first, second) = (rng.below(name_count), rng.below(name_count))
  paragraph(first, second, (a, b) => words[a * value_count + b])
}

test "an outline has a query exactly when some values give a text that has it" (seed: u32) {
  set_time_limit(120s)
  var rng = random.new(seed)
  for _ in 0..8 {
    // The longer phrase makes a query of several sections.
    usual = ["a", "a", "en ganske lang frase;"][rng.below(3)]
    trees = List.filled_by(4 + rng.below(8), _ => random_paragraph(edit rng, usual))
    texts = List.filled_by(value_count.pow(name_count), values => {
      trees.map(tree => text_of(tree, values)).join("")
    })

    outline = outline_of(trees)
    for count in trees.size / 2..=trees.size {
      typed = usual.repeat(count)
      expect outline.has(Query(typed)) == texts.any(text => text.contains(typed))
    }
  }
}
