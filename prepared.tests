import ./helpers { filled }
import ./languages { arabic, english, russian }

const files: [(Str, Str); 2] = [("one", "# file"), ("*", "# files")]

fn files_for(count: Str) -> Text { filled(files, count) }

test files_for {
  "1"        => "1 file"
  "1.0"      => "1.0 files"
  "+007"     => "7 files"
  "-0.0"     => "0.0 files"
  "1..3"     => "1–3 files"
  "-1234.50" => "-1234.50 files"
}

test "the style is optional, and choosing still returns the wording as it was given" {
  prepared = PreparedMessage(Message(files))
  expect prepared.fill(Rules(english), [Count("-1234.5..1")]) == "-1234.5–1 file"
  expect prepared.message.choose(Rules(english), [Count("1")]) == "# file"
}

test "filling needs one count for each argument" {
  expect filled(files, "1 2") fails WrongArgumentCount { expected: 1, given: 2 }
  expect filled([("* *", "#1")], "1") fails WrongArgumentCount { expected: 2, given: 1 }
  expect filled([("", "no ##s")], "") == "no #s"
}

test "what's put in is never read for placeholders" {
  expect filled(files, "2..3", Style(range_mark: " # ")) == "2 # 3 files"
  expect filled([("* *", "#1#2")], "-2 1", Style(minus_sign: "##")) == "##21"
  expect filled([("* *", "#1 #2")], "10 3", Style(digits: "1#23456789")) == "#1 3"
}

test "a style leaves the wording's own text alone" {
  style = Style(minus_sign: "−", group_mark: ",", digits: "०१२३४५६७८९")
  expect filled([("*", "A4: #")], "-1234.50", style) == "A4: −१,२३४.५०"
}

test "a wording may show an argument several times or never, in any order" {
  expect filled([("* *", "#2 of #1 (###2, ##1), #2")], "10 3") == "3 of 10 (#3, #1), 3"
  expect filled([("* *", "")], "10 3") == ""
  expect filled([("*", "#1, # and #٣")], "7") == "7, 7 and 7٣"
  expect filled([("* ".repeat(12), "#12/#10/#1")], "1 2 3 4 5 6 7 8 9 20 21 22") == "22/20/1"
}

test "any other placeholder fails, even in a variant that no counts get" {
  placeholder = each("#", "#0", "#3", "#01", "#12", "#18446744073709551617")
  message = Message([("* *", "#2 of #1 (###2, ##1), #2"), ("few few", "é {placeholder}é")])
  expect PreparedMessage(message) fails InvalidPlaceholder { placeholder, keys: "few few" }
}

test "a lone # needs exactly one argument" {
  expect filled([("", "#")], "") fails InvalidPlaceholder { placeholder: "#", keys: "" }
  expect filled([("* *", "###")], "1 2") fails InvalidPlaceholder { placeholder: "#", keys: "* *" }
  expect filled([("* *", "#+1")], "1 2") fails InvalidPlaceholder { placeholder: "#", keys: "* *" }
}

test "the first bad placeholder is given, with its variant's keys in their standard spelling" {
  expect filled(
    [("one *", "#1"), ("01  few", "#2 #9 #3"), ("* *", "#4")],
    "1 1",
  ) fails InvalidPlaceholder { placeholder: "#9", keys: "=1 few" }
}

test "the number that's shown is the one that chose the wording, however long it is" {
  prepared = PreparedMessage(Message([("one", "# файл"), ("few", "# файла"), ("*", "# файлов")]))
  long = "1234567890".repeat(10_000)
  (last, noun) = each(("1", "файл"), ("2", "файла"), ("11", "файлов"))
  expect prepared.fill(Rules(russian), [Count(long + last)]) == "{long}{last} {noun}"
}

test "filling among many exact keys" {
  keys = List.filled_by(300, at => "={at}")
  days = PreparedMessage(Message(keys.map(key => (key[..], "day #")) + [("*", "# days")]))
  rules = Rules(arabic)
  expect days.fill(rules, [Count("299")]) == "day 299"
  expect days.fill(rules, [Count("300")]) == "300 days"
  expect days.fill(rules, [Count("299")], min_decimals: [2]) == "299.00 days"
}

table Mark | text: Str {
  hash     | "#"
  zero     | "0"
  one      | "1"
  two      | "2"
  letter   | "é"
}

// Reads a wording one character at a time. The count for each argument is minus its number.
fn model_fill(marks: [Mark], argument_count: Int) -> Text {
  var text = "", at = 0
  while at < marks.size {
    if marks[at] != :hash {
      text.add(marks[at].text)
      at += 1
    } else if marks.get(at + 1) == :hash {
      text.add("#")
      at += 2
    } else {
      var written = "#"
      at += 1
      while marks.get(at) is some(:zero | :one | :two) {
        written.add(marks[at].text)
        at += 1
      }

      if written == "#" and argument_count == 1 { written = "#1" }
      names = List.filled_by(argument_count, i => "#{i + 1}")
      text.add("-{(names.find(written) else return "refused {written}") + 1}")
    }
  }

  text
}

test "wordings are read as the slow model reads them" (marks: List<Mark>) {
  argument_count = each(0, 1, 2, 12)
  message = Message([("* ".repeat(argument_count), marks.map(mark => mark.text).join(""))])
  counts = List.filled_by(argument_count, at => Count.of_int(-at - 1))
  text = PreparedMessage(message).fill(Rules(english), counts) catch InvalidPlaceholder(e) {
    "refused {e.placeholder}"
  }

  expect text == model_fill(marks, argument_count)
}
