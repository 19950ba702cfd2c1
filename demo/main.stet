// A program that uses the package. It words a Polish message for some counts, and then shows what a
// translator would need to finish it.

import plurals { Count, Message, Rules }

const polish = """
  one: i = 1 and v = 0
  few: v = 0 and i % 10 = 2..4 and i % 100 != 12..14
  many: v = 0 and i != 1 and i % 10 = 0..1 or v = 0 and i % 10 = 5..9
    or v = 0 and i % 100 = 12..14
  """

fn listed(counts: [Count]) -> Text { counts.map(count => "{count}").join(", ") }

fn main() {
  rules = Rules(polish)
  liters = Message([("=0", "pusto"), ("one", "# litr"), ("few", "# litry"), ("*", "# litra")])

  for written in ["0", "1", "1.0", "22", "2–4"] {
    wording = liters.choose(rules, [Count(written)])
    Console.print(wording.replace("#", written.replace(".", ",")))
  }

  Console.print("\nSamples:")
  for found in plurals.samples(rules, 4) {
    Console.print("  {found.category.name}: {listed(found.integers + found.decimals)}")
  }

  Console.print("\nStill to translate:")
  for missing in plurals.missing_variants(liters, rules) {
    wording = liters.choose(rules, missing.example)
    Console.print("  {missing.keys}, since {listed(missing.example)} gets \"{wording}\"")
  }
}
