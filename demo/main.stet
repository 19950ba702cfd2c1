// A program that uses the package. It words a Polish message for some counts, and then shows what a
// translator would need to finish it, and to mend another.

import plurals { Count, Message, PreparedMessage, Rules, Style }

const polish = """
  one: i = 1 and v = 0
  few: v = 0 and i % 10 = 2..4 and i % 100 != 12..14
  many: v = 0 and i != 1 and i % 10 = 0..1 or v = 0 and i % 10 = 5..9
    or v = 0 and i % 100 = 12..14
  """

fn listed(counts: [Count]) -> Text { counts.map(count => "{count}").join(", ") }

fn main() {
  rules = Rules(polish)
  style = Style(decimal_mark: ",", group_mark: " ", min_digits_to_group: 5)
  liters = Message([("=0", "pusto"), ("one", "# litr"), ("few", "# litry"), ("*", "# litra")])
  prepared = PreparedMessage(liters)

  for written in ["0", "1", "1.0", "22", "2–4", "12345.5"] {
    Console.print(prepared.fill(rules, [Count(written)], style))
  }

  Console.print("\nWith two decimals:")
  for written in ["1", "2–4.5"] {
    Console.print("  {prepared.fill(rules, [Count(written)], style, min_decimals: [2])}")
  }

  Console.print("\nSamples:")
  for found in plurals.samples(rules, 4) {
    Console.print("  {found.category.name}: {listed(found.integers + found.decimals)}")
  }

  Console.print("\nStill to translate:")
  for missing in plurals.missing_variants(liters, rules) {
    wording = liters.choose(rules, missing.example)
    Console.print("  {missing.keys}, since {listed(missing.example)} gets \"{wording}\"")
  }

  Console.print("\nHiding a number:")
  bottles =
    PreparedMessage(Message([("one", "butelka"), ("few", "dwie butelki"), ("*", "# butelek")]))
  for hidden in plurals.hidden_numbers(bottles, rules) {
    (first, second) = hidden.example
    text = bottles.fill(rules, first, style)
    Console.print("  {hidden.keys}, since {listed(first)} and {listed(second)} both get \"{text}\"")
  }
}
