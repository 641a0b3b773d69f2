// Works out how a family's cake recipe was passed around.
import stemma { Options, Witness, reconstruct }

// Each card has a name, and then its wording at ten places. A ? is a place that can't be read.
const cards = """
  Grandma | butter    | 3 eggs | sugar | milk   | lemon  | raisins | 180C | 1 hour | tin | warm
  Ann     | margarine | 3 eggs | sugar | milk   | orange | raisins | 180C | 70 min | pan | warm
  Ann Jr  | margarine | 2 eggs | sugar | milk   | orange | raisins | 170C | 1 hour | pan | warm
  Ben     | butter    | 3 eggs | honey | yogurt | lemon  | dates   | 180C | 50 min | tin | warm
  Bea     | butter    | 3 eggs | honey | yogurt | lemon  | dates   | 180C | 1 hour | tin | cold
  Cal     | margarine | 2 eggs | honey | yogurt | orange | dates   | 170C | 50 min | pan | warm
  Scrap   | ?         | ?      | honey | yogurt | ?      | ?       | ?    | ?      | ?   | ?
  """

fn read_card(line: Str) -> Witness {
  cells = line.split('|').map(cell => copy cell.trim())
  Witness {
    name: cells[0],
    wording: cells[1..].map(cell => if cell == "?" { none } else { some(copy cell) }),
  }
}

fn main() {
  witnesses = cards.lines().map(line => read_card(line))
  options = Options { origin: :original("Grandma") }
  tree = reconstruct(witnesses, options)
  Console.print(tree.report())

  // No tree can show two sources, so a mixed copy bends it. The rest are clearer without it.
  unmixed = witnesses.filter(card => not tree.mixtures.any(it => it.copies.has(card.name)))
  Console.print("Without the mixed copies: {reconstruct(unmixed, options).report()}")
}
