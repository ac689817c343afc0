// Reads a grammar's text. README.md describes the language.

import scan { ParseError, Scanner }
import ./geometry { Face, Facing, Length, max_coordinate }
import ./rules {
  Alternative, Condition, Detail, GuideId, Piece, Rule, RuleId, Split, any_gives_way, are_linked,
  empty_rule,
}
import ./sizing { Sizing, fixed, stretchy }

const name_bytes = ascii_set_where(c => c is 'a'..='z' | 'A'..='Z' | '0'..='9' | '_')

// Some editors begin a file with this. It's unseen, so it doesn't count toward a mistake's place.
const byte_order_mark = "\u{FEFF}"

pub type Grammar {
  internal readonly rules: List<Rule>,
  ids: Map<Text, RuleId>,
  internal readonly guide_reaches: List<Length> = [],
  guide_ids: Map<Text, GuideId> = Map(),
}
  // Each label has one rule, which is found by that label.
  claim every label, id in @ids { id < @rules.size and @rules[id].label == label }
  claim every id, rule in @rules { @ids.get(rule.label) == id }
  // The first rule is open air, and no text can give it pieces or needs.
  claim @rules.size > 0 and @rules[empty_rule] == Rule { label: "empty" }
  // No rule or name refers to something that's missing.
  claim are_linked(@rules, @rules.size, @guide_reaches.size)
  claim every _, id in @guide_ids { id < @guide_reaches.size }

// Fails with the line and column of the first mistake. A label is only known to be undeclared at
// the end, so any other mistake comes before that. Likewise, brackets are only known to lack a
// stretchy piece with no step where they close.
pub fn Grammar.parse(text: Str) -> Grammar fails ParseError {
  claim terminates
  claim never panics

  source = with_lf_line_ends(text.trim_prefix(byte_order_mark))
  var parser = Parser {
    input: scan.new(source, scan.Comments { line: "#" }),
    grammar: Grammar {
      rules: [Rule { label: "empty" }],
      ids: Map.of_pairs([("empty", empty_rule)]),
    },
  }

  while parser.input.skip_to_token() is not none { parser.declaration() }

  // Otherwise a misspelled label would pass for a finished part.
  if parser.undeclared.entry_list().min_by(entry => entry.value) is some(first) {
    (label, at) = (first.key, first.value)
    fail parser.input.error_at(at, "{label} is used, but there's no `part {label}`")
  }

  parser.grammar
}

// A Scanner only ends a line at LF. The CR of a CR LF becomes a space, so that no offset moves.
fn with_lf_line_ends(text: Str) -> Text { text.replace("\r\n", " \n").replace("\r", "\n") }

pub fn rule_id(grammar: Grammar, label: Str) -> RuleId? { try grammar.ids.get(label) }

pub fn guide_id(grammar: Grammar, name: Str) -> GuideId? { try grammar.guide_ids.get(name) }

type Parser {
  input: Scanner,
  grammar: Grammar,
  // A label may be used above its rule. This has the offset where each such label was first used.
  undeclared: Map<Text, Size> = Map(),
  // The offset of the first `step` in the brackets that are being read, for a mistake that's only
  // known where they close.
  first_step: Size? = none,
}
  claim every method { @input.remaining() <= (old self).input.remaining() }
  // So an id stays valid once it's given out.
  claim every method {
    @grammar.rules.size >= (old self).grammar.rules.size
      and @grammar.guide_reaches.size >= (old self).grammar.guide_reaches.size
  }

// The part of a split that's been read so far.
data Brackets { before: List<Piece> = [], repeated: List<Piece> = [], after: List<Piece> = [] }

spec fn Parser.has_read(self, brackets: Brackets) -> Bool {
  every piece in brackets.before + brackets.repeated + brackets.after {
    @knows_piece(piece) and (piece.step is none or @first_step is not none)
  }
}

spec fn Parser.knows(self, split: Split) -> Bool {
  split.is_linked(@grammar.rules.size, @grammar.guide_reaches.size)
}

spec fn Parser.knows_alternative(self, alternative: Alternative) -> Bool {
  alternative.is_linked(@grammar.rules.size, @grammar.guide_reaches.size)
}

spec fn Parser.knows_piece(self, piece: Piece) -> Bool {
  piece.is_linked(@grammar.rules.size, @grammar.guide_reaches.size)
}

fn Parser.declaration(edit self) {
  if @eat("part") { return @declare_part() }
  if @eat("guide") { return @declare_guide() }
  fail @input.error("expected `part`, `guide` or `->`")
}

fn Parser.declare_guide(edit self) {
  at = @next_offset()
  name = @guide_name()
  if @grammar.guide_ids.has(name) { fail @input.error_at(at, "{name} is declared twice") }
  if not @eat("within") { fail @input.error("expected `within` and a distance") }
  reach = @length()
  @grammar.guide_ids[name] = @grammar.guide_reaches.size
  @grammar.guide_reaches.push(reach)
}

fn Parser.declare_part(edit self) {
  var ids: List<RuleId> = [@declare_label()]
  while @input.eat_token(",") {
    invariant every id in ids { empty_rule < id < @grammar.rules.size }

    ids.push(@declare_label())
  }

  var open_faces = List<Face>()
  while @eat(if open_faces.is_empty() { "needs" } else { "and" }) {
    if not @eat("open") { fail @input.error("expected `open` and a face") }
    open_faces.push_unique(@face())
  }

  detail = if @eat("detail") { @detail() } else { 0 }
  var alternatives = List<Alternative>()
  while @input.eat_token("->") {
    invariant every alternative in alternatives { @knows_alternative(alternative) }

    alternatives.push(@alternative())
  }

  in_common = Frozen.of(alternatives)
  for id in ids {
    invariant every each in ids { empty_rule < each < @grammar.rules.size }
    invariant every alternative in in_common.value { @knows_alternative(alternative) }
    invariant @grammar.rules.size > 0 and @grammar.rules[empty_rule] == Rule { label: "empty" }

    label = @grammar.rules[id].label
    @grammar.rules[id] = Rule { label, open_faces, detail, alternatives: in_common }
  }
}

fn Parser.alternative(edit self) -> Alternative {
  claim if succeeds { @knows_alternative(result) }

  var alternative = if @eat("split") {
    Alternative { split: @split(@direction()) }
  } else if @eat("mirror") {
    @mirror()
  } else {
    // Giving a box another label is a split into one piece.
    Alternative { split: Split(:right, [@labeled_piece(stretchy(1))]) }
  }

  while @eat(if alternative.conditions.is_empty() { "if" } else { "and" }) {
    alternative.conditions.push(@condition())
  }

  alternative
}

fn Parser.mirror(edit self) -> Alternative {
  claim if succeeds { @knows_alternative(result) }

  at = @next_offset()
  if not @eat("x") {
    fail @input.error_at(at, "expected x, since a mirror swaps left and right")
  }

  split = @split(:right)
  Alternative { split, symmetry: if @eat("around") { :mirror_around(@middle()) } else { :mirror } }
}

fn Parser.middle(edit self) -> Piece {
  claim if succeeds { @knows_piece(result) and result.step is none }

  @refuse("repeat", "a middle is one piece, so give this `repeat` a rule of its own")
  sizing = @sizing()
  @refuse("step", "a middle can't have a `step`, since it takes what the halves leave")
  (rule, facing) = (@use_label(), @facing())
  @refuse("snap", "a middle can't `snap`, since it stays in the center")
  Piece { sizing, rule, facing, mark: @guide_after("mark") }
}

fn Parser.condition(edit self) -> Condition {
  at = @next_offset()
  match @input.eat_word(name_bytes) {
    "open" => :open(@face())
    "hidden" => :hidden(@face())
    "width" => :at_least(:x, @lower_limit())
    "height" => :at_least(:y, @lower_limit())
    "depth" => :at_least(:z, @lower_limit())
    else => fail @input.error_at(at, "expected open, hidden, width, height or depth")
  }
}

fn Parser.lower_limit(edit self) -> Length {
  @input.expect_token(">=")
  @length()
}

fn Parser.face(edit self) -> Face {
  at = @next_offset()
  Face.from_name(@input.eat_word(name_bytes))
    else fail @input.error_at(at, "expected left, right, bottom, top, front or back")
}

fn Parser.direction(edit self) -> Face {
  at = @next_offset()
  match @input.eat_word(name_bytes) {
    "x" => :right
    "y" => :top
    "z" => :back
    else => fail @input.error_at(at, "expected x, y or z")
  }
}

fn Parser.split(edit self, toward: Face) -> Split {
  claim if succeeds { @knows(result) }

  @input.expect_token("(")
  @first_step = none
  var brackets = Brackets {}
  loop {
    @add_item(edit brackets)
    if @is_list_over() { break }
  }

  Brackets { before, repeated, after } = take brackets
  if @first_step is some(at) and not any_gives_way(before, repeated, after) {
    fail @input.error_at(
      at,
      "these brackets need a stretchy piece with no `step`, to take the rest",
    )
  }

  Split(toward, before, repeated, after)
}

fn Parser.add_item(edit self, edit brackets: Brackets) {
  proved require @has_read(brackets)
  claim @has_read(brackets)

  at = @next_offset()
  if not @eat("repeat") {
    piece = @piece()
    if brackets.repeated.is_empty() {
      brackets.before.push(piece)
    } else {
      brackets.after.push(piece)
    }

    return
  }

  // With two, nothing would say how much of the length each one gets.
  if not brackets.repeated.is_empty() {
    fail @input.error_at(at, "a split has one `repeat`, so give this one a rule of its own")
  }

  @input.expect_token("(")
  loop {
    brackets.repeated.push(@piece())
    if @is_list_over() { return }
  }
}

// Reads what follows an item in parentheses. The last one may have a comma too.
fn Parser.is_list_over(edit self) -> Bool {
  has_comma = @input.eat_token(",")
  if @input.eat_token(")") { return true }
  if not has_comma { fail @input.error("expected `,` or `)`") }
  false
}

fn Parser.piece(edit self) -> Piece {
  claim if succeeds { @knows_piece(result) }

  sizing = @sizing()
  step = @step(sizing)
  Piece { ..@labeled_piece(sizing), step }
}

fn Parser.step(edit self, sizing: Sizing) -> Length? {
  at = @next_offset()
  if not @eat("step") { return none }
  if not sizing.stretches {
    fail @input.error_at(at, "only a stretchy piece can have a `step`")
  }

  if @first_step is none { @first_step = at }
  @length()
}

fn Parser.sizing(edit self) -> Sizing {
  if not @input.eat_token("~") { return fixed(@length()) }

  ideal = @length()
  at = @next_offset()
  minimum = if @eat("min") { @length() } else { 1 }
  if minimum > ideal {
    fail @input.error_at(at, "min {minimum} is more than the size, ~{ideal}")
  }

  stretchy(ideal, minimum)
}

// Reads the rest of a piece that has this size: its label, and any `facing`, `snap` and `mark`
// after it.
fn Parser.labeled_piece(edit self, sizing: Sizing) -> Piece {
  claim if succeeds {
    @knows_piece(result) and result.sizing == sizing and result.step is none
  }

  (rule, facing) = (@use_label(), @facing())
  (snap, mark) = (@guide_after("snap"), @guide_after("mark"))
  Piece { sizing, rule, facing, snap, mark }
}

// Returns none if the keyword doesn't come next.
fn Parser.guide_after(edit self, keyword: Str) -> GuideId? {
  claim if succeeds and result is some(id) { id < @grammar.guide_reaches.size }

  if not @eat(keyword) { return none }

  at = @next_offset()
  name = @guide_name()
  guide_id(@grammar, name) else fail @input.error_at(at, "there's no `guide {name}` above this")
}

fn Parser.guide_name(edit self) -> Text {
  name = @input.eat_word(name_bytes)
  if name.is_empty() { fail @input.error("expected a guide's name") }
  name
}

fn Parser.facing(edit self) -> Facing {
  if not @eat("facing") { return :front }

  at = @next_offset()
  Facing.from_name(@input.eat_word(name_bytes))
    else fail @input.error_at(at, "expected front, right, back or left")
}

fn Parser.declare_label(edit self) -> RuleId {
  claim if succeeds { empty_rule < result < @grammar.rules.size }

  at = @next_offset()
  label = @label()
  id = rule_id(@grammar, label) else return @add_rule(label)
  if @undeclared.swap_remove(label) is none {
    fail @input.error_at(at, "{label} is declared twice")
  }

  id
}

fn Parser.use_label(edit self) -> RuleId {
  claim if succeeds { result < @grammar.rules.size }

  if @eat("empty") { return empty_rule }

  at = @next_offset()
  label = @label()
  if rule_id(@grammar, label) is some(id) { return id }
  @undeclared[label] = at
  @add_rule(label)
}

fn Parser.add_rule(edit self, label: Str) -> RuleId {
  proved require not @grammar.ids.has(label)
  claim empty_rule < result < @grammar.rules.size

  id = @grammar.rules.size
  @grammar.ids[label] = id
  @grammar.rules.push(Rule { label })
  id
}

// The capital letter keeps labels apart from keywords, including any that are added later.
fn Parser.label(edit self) -> Text {
  claim if succeeds { result != "empty" }

  at = @next_offset()
  word = @input.eat_word(name_bytes)
  if word.get(0) is some('A'..='Z') { return word }
  fail @input.error_at(at, "expected a label, which begins with a capital letter")
}

fn Parser.length(edit self) -> Length { @number("a size", 1, 2 * max_coordinate) }

fn Parser.detail(edit self) -> Detail { @number("a level of detail", 0, Int.max_value()) }

fn Parser.number(edit self, what: Str, low: Int, high: Int) -> Int {
  claim if succeeds { low <= result <= high }

  at = @next_offset()
  if @input.eat_word(name_bytes).to_int() is some(number) and low <= number <= high {
    return number
  }

  fail @input.error_at(at, "expected {what} from {low} to {high.with_commas()}")
}

fn Parser.eat(edit self, keyword: Str) -> Bool { @input.eat_keyword(keyword, name_bytes) }

// Fails if the keyword comes next.
fn Parser.refuse(edit self, keyword: Str, message: Str) {
  at = @next_offset()
  if @eat(keyword) { fail @input.error_at(at, message) }
}

fn Parser.next_offset(edit self) -> Size {
  _ = @input.skip_to_token()
  @input.offset()
}
