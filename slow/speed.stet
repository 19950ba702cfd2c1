// Does one kind of work for speed.py. It prints its answers, and then the microseconds they took.
// A search's answer is just the size of its list.
//
// Its input is a line of rules, a line of "keys:wording" for each variant, "---", and then a line
// of counts for each call.

import io
import plurals { Count, Message, PreparedMessage, Rules, Search }

type Work = choose | fill | make | missing | hidden | samples

const all_counts = Search { include_negatives: true, include_ranges: true }

fn main() {
  [name] = Env.args() else panic("name the work")
  work = Work.from_name("{name}") else panic("there's no such work")
  input = io.read_stdin().into_text() else panic("the input isn't UTF-8")
  lines = input.lines()
  divider = lines.find("---") else panic("the input has no ---")
  variants = lines[1..divider].map(line => {
    (keys, wording) = line.cut(':')
    (keys, wording else panic("a variant has no wording"))
  })

  rules = Rules(lines[0])
  prepared = PreparedMessage(Message(variants))
  message = prepared.message

  start = Clock.monotonic()
  for line in lines[divider + 1..] {
    counts = line.words().map(word => Count(word))
    match work {
      :choose => Console.print(message.choose(rules, counts))
      :fill => Console.print(prepared.fill(rules, counts))
      :make => Console.print("{Message(variants).argument_count}")
      :missing => Console.print("{plurals.missing_variants(message, rules, all_counts).size}")
      :hidden => Console.print("{plurals.hidden_numbers(prepared, rules, all_counts).size}")
      :samples => Console.print("{plurals.samples(rules, 1000).size}")
    }
  }

  Console.print("{(Clock.monotonic() - start).micros()}")
}
