// A plain model of the server, and the steps that tapes are drawn from. It's written from the words
// of the spec and README.md, shares no code with the server, and works every statistic out again
// from a list of prints.

pub type Few = Int where 0 <= it <= 3  // With so few values, prices tie and numbers collide.
pub type ModelCode = regular | a | b | c | d | unlisted
pub type ModelCodes = List<ModelCode> where it.size <= 4
pub data Terms { price: Few, size: Few, codes: ModelCodes }

// A message's number is counted from the highest that was sent before it, or is one that an earlier
// cancel or correction named.
pub type Number = next | after_gap(Few) | lower(Few) | named(back: Few)

// A cancel or a correction counts back through the prints that were sent, through all numbers, or
// through those that were skipped.
pub type Target = print(back: Few) | number(back: Few) | skipped(back: Few)

pub type Step =
  | print(number: Number, is_a: Bool, is_late: Bool, terms: Terms)
  | stand_in(number: Number, is_a: Bool, price: Few)  // A print's drawn codes seldom make one.
  | cancel(number: Number, target: Target)
  | correct(number: Number, target: Target, terms: Terms)
  | unused(first: Number, more: Few)
  | repeat(back: Few)
  | edit_matrix

type Report = print(symbol: Text, is_late: Bool, terms: Terms) | cancel(Int) | correct(Int, Terms)
data Sent { seq: Int, report: Report }

data Early { sent: Sent, target: Int, edition: Int }

data ModelPrint {
  seq: Int,
  symbol: Text,
  is_late: Bool,
  terms: Terms,
  edition: Int,  // Which matrix judged it.
  as_of: Int,
  is_cancelled: Bool = false,
}

pub type Model {
  sent: List<Sent> = [],
  unused: List<Int> = [],
  accepted: List<Sent> = [],
  waiting: List<Early> = [],
  pub readonly without_effect: List<Int> = [],
  prints: List<ModelPrint> = [],
  edition: Int = 0,
}

pub fn Model.new() -> Model { Model {} }

// ## The matrix

// Three of the codes a to d each withhold one right, and the fourth says `first` for last. Each
// edit moves them on to the next.
fn code_without(right: Int, edition: Int) -> ModelCode {
  [ModelCode.a, :b, :c, :d][(right + edition) % 4]
}

fn code_with_first(edition: Int) -> ModelCode { code_without(3, edition) }

pub fn Model.matrix_csv(self) -> Text {
  """
    code,last,high_low,volume
    regular,yes,yes,yes
    {code_without(0, @edition).name},no,yes,yes
    {code_without(1, @edition).name},yes,no,yes
    {code_without(2, @edition).name},yes,yes,no
    {code_with_first(@edition).name},first,yes,yes
    """
}

fn ModelPrint.has_right(self, right: Int) -> Bool {
  not @terms.codes.has(code_without(right, @edition)) and not @terms.codes.has(:unlisted)
}

fn ModelPrint.says_first(self) -> Bool { @terms.codes.has(code_with_first(@edition)) }

// ## The tape

// Takes the step, and returns the line to send for it, if any, and the reply that it should get.
pub fn Model.take_step(edit self, step: Step) -> (Text, Text) {
  sent = match step {
    :print(number, is_a, is_late, terms) => {
      Sent { seq: @seq(number), report: :print(if is_a { "A" } else { "B" }, is_late, terms) }
    }
    :stand_in(number, is_a, price) => {
      terms = Terms { price, size: 0, codes: [code_with_first(@edition)] }
      return @take_step(:print(number, is_a, false, terms))
    }
    :cancel(number, target) => Sent { seq: @seq(number), report: :cancel(@target_seq(target)) }
    :correct(number, target, terms) => {
      Sent { seq: @seq(number), report: :correct(@target_seq(target), terms) }
    }
    :unused(number, more) => {
      first = @seq(number)
      for seq in first..=first + more { @unused.push(seq) }

      return ("UNUSED {first} {first + more}\n", "")
    }
    :repeat(back) => @sent.get(@sent.size - 1 - back) else return ("", "")
    :edit_matrix => {
      @edition += 1
      return ("", "")
    }
  }

  @sent.push(sent)
  (sent.line(), @receive(sent).map(reason => "ERR {reason} {sent.seq}\n") else "")
}

fn Model.highest_sent(self) -> Int { @sent.map(sent => sent.seq).max() else 9 }

fn Model.seq(self, number: Number) -> Int {
  match number {
    :next => @highest_sent() + 1
    :after_gap(gap) => @highest_sent() + 2 + gap
    :lower(by) => max(@highest_sent() - by, 0)
    :named(back) => count_back(@sent.filter_map(sent => sent.target()), back)
  }
}

fn Model.target_seq(self, target: Target) -> Int {
  match target {
    :print(back) => {
      count_back(@sent.filter(sent => sent.target() is none).map(sent => sent.seq), back)
    }
    :number(back) => max(@highest_sent() - back, 0)
    :skipped(back) => {
      numbers = List.filled_by(@highest_sent(), seq => Int(seq))
      count_back(numbers.filter(seq => not @sent.any(sent => sent.seq == seq)), back)
    }
  }
}

fn count_back(numbers: [Int], back: Few) -> Int {
  if numbers.is_empty() { 10 } else { numbers[numbers.size - 1 - back % numbers.size] }
}

fn Sent.target(self) -> Int? {
  if @report is :cancel(target) | :correct(target, _) { target } else { none }
}

fn Sent.line(self) -> Text {
  match @report {
    :print(symbol, is_late, terms) => {
      "PRINT {@seq} {symbol} {terms.words(if is_late { "out" } else { "in" })}\n"
    }
    :cancel(target) => "CANCEL {@seq} {target}\n"
    :correct(target, terms) => "CORRECT {@seq} {target} {terms.words("")}\n"
  }
}

fn Terms.words(self, flag: Str) -> Text {
  "{@price} {@size + 1} {flag} {@codes.map(code => code.name).join(" ")}"
}

// Returns why the message is refused, if it is.
fn Model.receive(edit self, sent: Sent) -> Text? {
  if @accepted.has(sent) { return none }
  if @accepted.any(earlier => earlier.seq == sent.seq) { return "number_in_use" }

  match sent.report {
    :print(symbol, is_late, terms) => {
      seq = sent.seq
      @prints.push(ModelPrint { seq, symbol, is_late, terms, edition: @edition, as_of: seq })
    }
    :cancel(target) | :correct(target, _) => {
      if target < sent.seq and not @accepted.any(earlier => earlier.seq == target) {
        @waiting.push(Early { sent, target, edition: @edition })
      } else if @amend(sent, target, @edition) is some(reason) {
        return reason
      }
    }
  }

  @accepted.push(sent)
  ready = @waiting.filter(early => early.target == sent.seq)
  @waiting.retain(early => early.target != sent.seq)
  for early in ready.sorted_by(early => early.sent.seq) {
    if @amend(early.sent, early.target, early.edition) is not none {
      @without_effect.push(early.sent.seq)
    }
  }

  none
}

// Applies a cancel or a correction, or returns why it can't be.
fn Model.amend(edit self, sent: Sent, target: Int, edition: Int) -> Text? {
  at = @prints.find_where(print => print.seq == target) else return "no_such_print"
  if @prints[at].is_cancelled { return "already_cancelled" }
  if sent.seq < target { return "outdated" }
  if sent.report is :correct(_, terms) {
    if sent.seq < @prints[at].as_of { return "outdated" }
    @prints[at] = ModelPrint { ..@prints[at], terms, edition, as_of: sent.seq }
  } else {
    @prints[at].is_cancelled = true
  }

  none
}

// ## The answers

pub fn Model.reply_to_sync(self) -> Text {
  "SAVED {shown(@accepted.map(sent => sent.seq).max())}\n"
}

pub fn Model.reply_to_get(self, symbol: Str) -> Text {
  own = @standing(symbol)
  lasts = own.filter(print => print.has_right(0) and not print.is_late)
  latest = lasts.filter(print => not print.says_first()).max_by(print => print.seq)
  stand_in = lasts.filter(print => print.says_first()).min_by(print => print.seq)
  last = (latest else stand_in).map(print => Int(print.terms.price))
  prices = own.filter(print => print.has_right(1)).map(print => Int(print.terms.price))
  volume = own.filter(print => print.has_right(2)).sum(print => print.terms.size + 1)
  range = "high={shown(prices.max())} low={shown(prices.min())}"
  "STAT {symbol} last={shown(last)} {range} volume={volume}\n"
}

pub fn Model.reply_to_list(self) -> Text {
  symbols = ["A", "B"].filter(symbol => not @standing(symbol).is_empty())
  "{symbols.map(symbol => @reply_to_get(symbol)).join("")}END\n"
}

pub fn Model.reply_to_status(self) -> Text {
  var complete = 0
  while @is_accounted_for(complete + 1) { complete += 1 }

  "STATUS complete={complete} missing={@missing().size} waiting={@waiting.size}\n"
}

pub fn Model.reply_to_gaps(self, start: Int) -> Text {
  missing = @missing().filter(seq => seq >= start)
  var reply = ""
  for seq in missing {
    if not missing.has(seq - 1) { reply.add("GAP {seq}") }
    if not missing.has(seq + 1) { reply.add(" {seq}\n") }
  }

  "{reply}END\n"
}

fn Model.is_accounted_for(self, seq: Int) -> Bool {
  @unused.has(seq) or @sent.any(sent => sent.seq == seq)
}

fn Model.missing(self) -> List<Int> {
  highest = (@sent.map(sent => sent.seq) + @unused).max() else 0
  List.filled_by(highest, seq => Int(seq)).filter(seq => seq >= 1 and not @is_accounted_for(seq))
}

fn Model.standing(self, symbol: Str) -> List<ModelPrint> {
  @prints.filter(print => print.symbol == symbol and not print.is_cancelled)
}

fn shown(number: Int?) -> Text { number.map(value => "{value}") else "-" }
