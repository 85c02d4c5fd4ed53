// A message as it's saved, and why one can be refused.
import bytes { Bytes }
import ./instrument { Sale }
import ./matrix { Matrix, Rights }
import ./message { Message, Print }

// A message, with the rights that its codes had when it arrived. They're saved with it, so that an
// edit to the matrix can't change what a restart restores.
pub data Entry { message: Message, rights: Rights }
pub Entry is Bytes { is_saved = true }

pub fn Entry.of(take message: Message, matrix: Matrix) -> Entry {
  claim result.message == old message
  claim if result.message.report is :print(Print { trade, .. }) | :correct(_, trade) {
    result.rights == matrix.rights(trade.codes)
  }

  rights = matrix.rights(message.codes())
  Entry { message, rights }
}

// How `print` counts after this entry, which is that print, its cancel or its correction.
pub fn Entry.sale(self, print: Print) -> Sale? {
  trade = match @message.report {
    :print(Print { trade, .. }) | :correct(_, trade) => trade
    :cancel(_) => return none
  }

  Sale {
    price: trade.price,
    size: trade.size,
    rights: @rights,
    is_out_of_sequence: print.is_out_of_sequence,
    as_of: @message.seq,
  }
}

// Why a message was refused.
pub type Refusal =
  | number_in_use
  | no_such_print
  | already_cancelled
  | outdated  // It has a lower number than its print, or than the correction that it would replace.
