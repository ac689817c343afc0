import random

fn mistake_in(text: Str) -> Text {
  _ = Grammar.parse(text) catch e { return "{e.line}:{e.column} {e.message}" }
  "none"
}

test "a rule has alternatives, whose labels may be declared later" {
  grammar = Grammar.parse("""
    part Shelf  # A comment.
      -> split y (2 Board, ~30 min 20 empty,)
      -> Board
    part Board
    """)

  expect grammar.rules.map(rule => rule.label) == ["empty", "Shelf", "Board"]
  [first, second] = grammar.rules[1].alternatives.value else panic("there are two")
  expect first.split.toward == :top
  expect first.split.before.map(piece => (piece.sizing, piece.rule))
    == [(fixed(2), 2), (stretchy(30, 20), 0)]
  expect second.split.before == [Piece { sizing: stretchy(1), rule: 2 }]
}

test "several labels can share a rule" {
  grammar = Grammar.parse("part A, B -> empty")
  expect grammar.rules.map(rule => rule.alternatives.value.size) == [0, 1, 1]
}

test "each label that shares a rule gets all of it" {
  rule = "needs open top and open left detail 2 -> split y (1 A, ~2 B) if width >= 3 -> empty"
  expect Grammar.parse("part A, B {rule}").rules
    == Grammar.parse("part A {rule} part B {rule}").rules
}

test "a mistake is reported where it is" {
  expect mistake_in("part A\n  -> Wal\npart Wall") == "2:6 Wal is used, but there's no `part Wal`"
  expect mistake_in("part A part A") == "1:13 A is declared twice"
  expect mistake_in("part empty") == "1:6 expected a label, which begins with a capital letter"
  expect mistake_in("A -> B") == "1:1 expected `part`, `guide` or `->`"
  expect mistake_in("part A -> split w (1 A)") == "1:17 expected x, y or z"
  expect mistake_in("part A -> split x (1 A 2 A)") == "1:24 expected `,` or `)`"
  expect mistake_in("part A -> split x (~3 min 4 A)") == "1:23 min 4 is more than the size, ~3"
  expect mistake_in("part A -> split x (1 A snap g)") == "1:29 there's no `guide g` above this"
  expect mistake_in("guide g part A") == "1:9 expected `within` and a distance"
  expect mistake_in("guide g within 1 guide g within 2") == "1:24 g is declared twice"
  expect mistake_in("part A -> A facing top") == "1:20 expected front, right, back or left"
  expect mistake_in("part A needs front") == "1:14 expected `open` and a face"
  expect mistake_in("part A needs open up")
    == "1:19 expected left, right, bottom, top, front or back"
  expect mistake_in("part A -> A if tall") == "1:16 expected open, hidden, width, height or depth"
  expect mistake_in("part A -> split x (repeat(1 A), repeat(1 A))")
    == "1:33 a split has one `repeat`, so give this one a rule of its own"
}

test "a guide has to be declared above its uses, and reach at least 1" {
  expect mistake_in("part A -> A {each("snap", "mark")} g  guide g within 1")
    == "1:18 there's no `guide g` above this"
  expect mistake_in("guide g within 0") == "1:16 expected a size from 1 to 2,000,000,000"
}

test "a name has to be ASCII" {
  expect mistake_in("part Étage") == "1:6 expected a label, which begins with a capital letter"
  expect mistake_in("part Tür") == "1:7 expected `part`, `guide` or `->`"
  expect mistake_in("guide étage within 1") == "1:7 expected a guide's name"
  expect mistake_in("guide Top_2 within 1  part Door_2  # Tür") == "none"
}

test "a mirror's axis has to be x" {
  expect mistake_in("part A -> mirror {each("y", "z", "xx", "(")} (~1 empty)")
    == "1:18 expected x, since a mirror swaps left and right"
}

test "a middle can't repeat or snap, and only a mirror has one" {
  expect mistake_in("part A -> mirror x (~1 empty) around repeat(1 empty)")
    == "1:38 a middle is one piece, so give this `repeat` a rule of its own"
  expect mistake_in("""
    guide g within 5
    part Lower -> mirror x (~1 A snap g mark g, ~1 B) around 10 C snap g
    part A, B, C
    """)
    == "2:63 a middle can't `snap`, since it stays in the center"
  expect mistake_in("part A -> mirror x (1 A) around 1 A facing left snap unknown")
    == "1:49 a middle can't `snap`, since it stays in the center"
  expect mistake_in("part A -> split x (1 A) around 1 A") == "1:25 expected `part`, `guide` or `->`"
}

test "a step comes after a stretchy size and any min" {
  grammar = Grammar.parse("part A -> split x (~26 min 20 step 8 A, ~3 step 2000000000 A, ~2 A)")
  pieces = grammar.rules[1].alternatives.value[0].split.before
  expect pieces.map(piece => (piece.sizing, piece.step))
    == [(stretchy(26, 20), some(8)), (stretchy(3), some(2_000_000_000)), (stretchy(2), none)]
  expect mistake_in("part A -> split x (~8 step 4 min 2 A, ~1 A)")
    == "1:30 expected a label, which begins with a capital letter"
}

test "a min can't be over its size, though its step may round it up past that" {
  expect mistake_in("part A -> split x (~9 min 10 {each("", "step 8")} A, ~1 A)")
    == "1:23 min 10 is more than the size, ~9"
  expect mistake_in("part A -> mirror x (1 A) around ~1 min 10 A")
    == "1:36 min 10 is more than the size, ~1"
  expect mistake_in("part A -> split x (~9 min 9 step 8 A, ~1 A)") == "none"
}

test "a fixed piece or a middle can't have a step" {
  expect mistake_in("part A -> split x (8 step 4 empty, ~1 empty)")
    == "1:22 only a stretchy piece can have a `step`"
  expect mistake_in("part A -> mirror x (~1 empty) around {each("~8", "18")} step 4 empty")
    == "1:41 a middle can't have a `step`, since it takes what the halves leave"
}

test "brackets with a step need a stretchy piece with none, or their first step is the mistake" {
  (alternative, column) = each(
    ("split x (2 empty, ~8 step 4 empty)", 32),
    ("split x (~8 step 4 A, repeat(~8 step 4 A), ~8 step 4 A)", 23),
    ("split x (1 A, repeat(1 A, ~8 step 4 A), ~8 step 4 A)", 40),
    ("split x (repeat(1 A), ~8 step 4 A)", 36),
    ("mirror x (~8 step 4 A) around ~1 A", 24),
    ("split x (~8 step 4 A, ~1 A) -> split x (~8 step 4 A)", 54),
  )

  expect mistake_in("part A -> {alternative}")
    == "1:{column} these brackets need a stretchy piece with no `step`, to take the rest"
}

test "of two mistakes, the one that's known first is reported" {
  expect mistake_in("part A -> split x (~8 step 4 A snap g)")
    == "1:37 there's no `guide g` above this"
  expect mistake_in("part A -> split x (~8 step 4 B)")
    == "1:23 these brackets need a stretchy piece with no `step`, to take the rest"
  expect mistake_in("part A -> B part c")
    == "1:18 expected a label, which begins with a capital letter"
}

test "the stretchy piece that a step needs may be inside or outside the repeat" {
  pieces = each(
    "~1 A, repeat(~8 step 4 A)",
    "repeat(~8 step 4 A), ~1 A",
    "repeat(~8 step 4 A, ~1 A)",
    "~8 step 4 A, repeat(~1 A)",
  )

  expect mistake_in("part A -> {each("split", "mirror")} x ({pieces})") == "none"
}

test "a step has the same range as a size" {
  step = each("0", "A", "-1", "2000000001")
  expect mistake_in("part A -> split x (~8 step {step} empty, ~1 empty)")
    == "1:28 expected a size from 1 to 2,000,000,000"
}

test "a guide can be called step" {
  expect mistake_in("guide step within 2 part A -> split x (~8 step 4 A snap step mark step, ~1 A)")
    == "none"
}

test "a size has to be a whole number in range" {
  piece = each("", "0 A", "-1 A", "2000000001 A", "99999999999999999999 A", "3cm A")
  expect mistake_in("part A -> split x ({piece})") == "1:20 expected a size from 1 to 2,000,000,000"
}

test "no text crashes the parser" (text: Str) { _ = mistake_in(text) }

const every_feature = """
  guide g within 2 part A , B needs open top and open left detail 1 -> split x ( ~ 4 min 2 A
  facing left snap g mark g , repeat ( 1 empty , 2 B , ~ 3 step 2 B ) ) if width >= 3 and hidden back -> B
  -> mirror x ( 1 B ) around ~ 2 A mark g
  """

// Random text rarely gets past the first word, so this damages a grammar that uses every feature.
test "no damaged grammar crashes the parser" (changes: List<(u8, u8)>) {
  words = every_feature.words().list()
  var damaged = copy words
  expect mistake_in(damaged.join(" ")) == "none"
  for (to, from) in changes {
    damaged[Int(to) % words.size] = words.get(Int(from) % 90) else ""
    _ = mistake_in(damaged.join(" "))
  }
}

test "of two labels that are never declared, the first is reported" {
  expect mistake_in("part R -> split x (1 A, 1 B, 1 C) part A")
    == "1:27 B is used, but there's no `part B`"
}

test "the earliest undeclared label is reported, whichever are declared" (declared: List<u8>) {
  numbers = Set.of(declared.map(n => Int(n) % 8))
  uses = List.filled_by(8, n => "-> L{n}")
  text = (uses + numbers.map(n => "part L{n}")).join("\n")
  missing = List.filled_by(8, n => n).find_where(n => not numbers.has(n))
  expect mistake_in("part Root\n{text}")
    == (missing.map(n => "{n + 2}:4 L{n} is used, but there's no `part L{n}`") else "none")
}

test "a byte order mark at the very start is skipped" {
  expect Grammar.parse("\u{FEFF}{each("", "# A comment.\n")}part Wall")
    == Grammar.parse("part Wall")
  expect mistake_in("\u{FEFF}part wall")
    == "1:6 expected a label, which begins with a capital letter"
}

test "a byte order mark anywhere else is a mistake, except in a comment" {
  expect mistake_in("\u{FEFF}\u{FEFF}part Wall") == "1:1 expected `part`, `guide` or `->`"
  expect mistake_in("\n\u{FEFF}part Wall") == "2:1 expected `part`, `guide` or `->`"
  expect mistake_in("part \u{FEFF}Wall")
    == "1:6 expected a label, which begins with a capital letter"
  expect mistake_in("part Wall # \u{FEFF}") == "none"
}

type Reading = accepted(Grammar) | refused(ParseError)

fn reading_of(text: Str) -> Reading {
  :accepted(Grammar.parse(text) catch mistake { return :refused(mistake) })
}

test "a byte order mark changes neither a text's rules nor its mistake" (ending: Str) {
  sample = "part A, B -> split x (~2 B, 1 C)  # é\r\nguide g within 2\npart C -> A snap g"
  text = sample.first_bytes(each(0..sample.size + 1)) + each("", ending.replace("\u{FEFF}", ""))
  expect reading_of("\u{FEFF}{text}") == reading_of(text)
}

test "LF, CR LF and a lone CR each end one line" {
  lines: List<Text> = ["part Wall", each("# a comment", ""), "part wall"]
  expect mistake_in(lines.join(each("\n", "\r\n", "\r")))
    == "3:6 expected a label, which begins with a capital letter"
}

// The grammar has comments and line ends anywhere, and may be damaged or cut short.
fn random_text(seed: Int) -> Text {
  var rng = random.new(seed), words = every_feature.words().list(), text = ""
  if rng.chance(0.5) { words[rng.below(words.size)] = words[rng.below(words.size)] }
  if rng.chance(0.3) { words.truncate(rng.below(words.size)) }
  gaps: List<Text> = [" ", " ", " ", "\n", "\n\n", " \n  ", "#\n", " # é -> B\n"]
  for word in words { text.add("{word}{gaps[rng.below(gaps.size)]}") }
  text
}

test "how a text's lines end changes neither its rules nor its mistake's line and column" {
  (text, line_end) = (random_text(each(0..2000)), each("\r\n", "\r"))
  var expected = reading_of(text)

  // An offset counts the bytes of the text as it's written.
  if edit expected is :refused(mistake) {
    mistake.offset = text[..mistake.offset].replace("\n", line_end).size
  }

  expect reading_of(text.replace("\n", line_end)) == expected
}

test "a text may mix its line ends" {
  expect mistake_in("part A # 1\r\r\n# 3\n\rpart B # 5\r\n part wall")
    == "6:7 expected a label, which begins with a capital letter"
}
