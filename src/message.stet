// What the tape reports.
import bytes { Bytes }

pub type Seq = Int where it >= 0  // A sequence number, which names one message on the tape.
pub type Symbol = Text where 1 <= it.size <= 64 and it.bytes.all(byte => byte is '!'..='~')
pub type Price = Decimal(8)
pub type Quantity = Int where it >= 1

pub data Print { symbol: Symbol, price: Price, size: Quantity }

pub data Message { seq: Seq, print: Print }

pub Message is Bytes
