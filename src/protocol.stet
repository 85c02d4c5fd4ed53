// The lines that the two ports read and write. README.md describes them.
import ./entry { Refusal }
import ./gaps { GapPage }
import ./instrument { Statistics }
import ./market { Page }
import ./message {
  Code, Codes, Message, NonFlagCode, Price, Print, Quantity, Seq, Span, Symbol, Trade,
}
import ./query { Finding, Query, Status }

pub const max_line_size = 1024

// ## Reading lines

// Says whether the next line can be read, or found to be too long, without waiting.
pub fn can_read_line(buffered: [u8]) -> Bool {
  buffered.size >= max_line_size + "\r\n".size or buffered.has('\n')
}

// A line is :malformed if it starts with a command and goes wrong later. It's :foreign if it
// doesn't start with one, and then its sender may be speaking some other protocol. One that's
// :too_long is found as it's read, and is never parsed.
pub type TapeLine = message(Message) | unused(Span) | sync | blank | malformed | foreign | too_long
pub type AnalystLine = query(Query) | blank | malformed | foreign

pub fn parse_tape_line(line: [u8]) -> TapeLine {
  // A flag is never taken for a code, which would take the trade out of every figure.
  claim if result is :message(message) {
    every code in message.codes() { code != "in" and code != "out" }
  }

  text = line.utf8_lossy()
  words = text.words().list()
  message = match words {
    ["PRINT", ..] => parse_print(words[1..])
    ["CANCEL", ..] => parse_cancel(words[1..])
    ["CORRECT", ..] => parse_correction(words[1..])
    ["UNUSED", ..] => return :unused(parse_span(words[1..]) else return :malformed)
    ["SYNC"] => return :sync
    ["SYNC", ..] => none
    [] => return :blank
    else => return :foreign
  }

  :message(message else return :malformed)
}

fn parse_print(fields: [Str]) -> Message? {
  [seq, symbol, price, size, flag, ..] = fields else return none
  print = Print {
    symbol: try Symbol.of(symbol),
    is_out_of_sequence: match flag {
      "in" => false
      "out" => true
      else => return none
    },
    trade: try parse_trade(price, size, fields[5..]),
  }

  Message { seq: try parse_seq(seq), report: :print(print) }
}

fn parse_cancel(fields: [Str]) -> Message? {
  [seq, target] = fields else return none
  Message { seq: try parse_seq(seq), report: :cancel(try parse_seq(target)) }
}

fn parse_correction(fields: [Str]) -> Message? {
  [seq, target, price, size, ..] = fields else return none
  trade = try parse_trade(price, size, fields[4..])
  Message { seq: try parse_seq(seq), report: :correct(try parse_seq(target), trade) }
}

fn parse_span(fields: [Str]) -> Span? {
  [first_word, last_word] = fields else return none
  first = try parse_seq(first_word)
  last = try parse_seq(last_word)
  if first <= last { Span { first, last } } else { none }
}

fn parse_trade(price: Str, size: Str, code_words: [Str]) -> Trade? {
  var codes = List<Code>()
  for word in code_words { codes.push(try NonFlagCode.of(word)) }

  Trade {
    price: try parse_price(price),
    size: try Quantity.of(try size.parse_digits(10)),
    codes: try Codes.of(codes),
  }
}

// `Price.read` alone would also take 1e3, +5, .5, 5. and any number of trailing zeros.
fn parse_price(word: Str) -> Price? {
  (whole, fraction) = word.trim_prefix("-").cut('.')
  if not is_digits(whole) { return none }
  if fraction is some(places) and (not is_digits(places) or places.size > 8) { return none }
  Price.read(word)
}

fn is_digits(text: Str) -> Bool {
  not text.is_empty() and text.bytes.all(byte => byte.is_digit())
}

fn parse_seq(word: Str) -> Seq? { Seq.of(try word.parse_digits(10)) }

pub fn parse_analyst_line(line: [u8]) -> AnalystLine {
  text = line.utf8_lossy()
  query: Query = match text.words().list() {
    ["GET", symbol] => :statistics(Symbol.of(symbol) else return :malformed)
    ["LIST"] => :page(none)
    ["LIST", start] => :page(Symbol.of(start) else return :malformed)
    ["GAPS"] => :gaps(1)
    ["GAPS", start] => :gaps(parse_seq(start) else return :malformed)
    ["STATUS"] => :status
    ["GET" | "LIST" | "GAPS" | "STATUS", ..] => return :malformed
    [] => return :blank
    else => return :foreign
  }

  :query(query)
}

// ## Writing lines

// What an ERR line can say, other than why a message was refused.
pub type Problem = malformed | unknown_command | too_long | unfinished | busy | down

pub fn error_line(problem: Problem) -> Text { "ERR {problem.name}\n" }

pub fn refusal_line(seq: Seq, refusal: Refusal) -> Text { "ERR {refusal.name} {seq}\n" }

// Stands for the refusals that were only counted.
pub fn more_refusals_line(count: Int) -> Text { "ERR more {count}\n" }

pub fn finding_lines(finding: Finding, has_saving_failed: Bool) -> Text {
  match finding {
    :statistics(symbol, statistics) => statistics_line(symbol, statistics)
    :page(page) => page_lines(page)
    :highest_seq(highest) => saved_line(highest)
    :status(status) => status_line(status, has_saving_failed)
    :gaps(page) => gap_lines(page)
  }
}

pub fn saved_line(highest: Seq?) -> Text {
  if highest is some(seq) { "SAVED {seq}\n" } else { "SAVED -\n" }
}

pub fn statistics_line(symbol: Symbol, statistics: Statistics) -> Text {
  Statistics { last, high, low, volume } = statistics
  prices = "last={price_text(last)} high={price_text(high)} low={price_text(low)}"
  "STAT {symbol} {prices} volume={volume}\n"
}

pub fn page_lines(page: Page) -> Text {
  lines = page.rows.map(((symbol, statistics)) => statistics_line(symbol, statistics)).join("")
  if page.next is some(symbol) { "{lines}MORE {symbol}\n" } else { "{lines}END\n" }
}

fn gap_lines(page: GapPage) -> Text {
  lines = page.runs.map(run => "GAP {run.first} {run.last}\n").join("")
  if page.next is some(seq) { "{lines}MORE {seq}\n" } else { "{lines}END\n" }
}

fn status_line(status: Status, has_saving_failed: Bool) -> Text {
  mark = if has_saving_failed { " saving=failed" } else { "" }
  "STATUS complete={status.complete} missing={status.missing} waiting={status.waiting}{mark}\n"
}

fn price_text(price: Price?) -> Text { price?.text().without_trailing_zeros() else "-" }
