// What the tape reports.

pub type Seq = Int where it >= 0  // A sequence number, which names one message on the tape.
pub type Symbol = Text where is_word(it), "must be 1 to 64 visible ASCII characters"
pub type Code = Text where is_word(it), "must be 1 to 64 visible ASCII characters"
pub type Codes = List<Code> where it.size <= 4
pub type Price = Decimal(8)
pub type Quantity = Int where it >= 1

// What a line or the matrix may give as a code. A message holds plain Codes, since an older build
// may have saved a flag among them.
pub type NonFlagCode = Code where it != "in" and it != "out", "can't be in or out, which are flags"

fn is_word(text: Str) -> Bool {
  1 <= text.size <= 64 and text.bytes.all(byte => byte is '!'..='~')
}

pub data Trade { price: Price, size: Quantity, codes: Codes }
pub data Print { symbol: Symbol, is_out_of_sequence: Bool, trade: Trade }

// A `target` is the sequence number of the print to cancel or correct, which may not have come yet.
pub type Report = print(Print) | cancel(target: Seq) | correct(target: Seq, trade: Trade)

// The numbers from `first` to `last`, both included.
pub data Span { first: Seq, last: Seq } where first <= last

pub spec fn Span.has(self, number: Int) -> Bool { @first <= number <= @last }

pub data Message { seq: Seq, report: Report }

pub fn Message.codes(self) -> [Code] {
  match @report {
    :print(print) => print.trade.codes
    :cancel(_) => []
    :correct(_, trade) => trade.codes
  }
}
