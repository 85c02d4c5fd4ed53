# Notes

## Rules that must always hold
1. A print marked out of sequence may move high and low, but it never changes last.
2. A print updates last, high-low or volume only if every one of its codes allows that. `first`
   allows last only as a stand-in, which never takes last away from a regular print. Nothing else
   makes a stand-in.
3. A print and then its cancel leave every statistic exactly as it was before the print.
4. Last, high, low and volume always come from the eligible prints that haven't been cancelled, as
   last corrected. Volume is their summed size.
5. A message counts once, and only from a whole line. Sending it again changes nothing, and neither
   half a line nor any part of a skipped one is ever taken as a message.
6. A restart loses nothing that the tape was told is saved, or that an analyst was shown.
7. A tape that never sends SYNC and never reads, and closes normally, has every good line counted,
   wherever it pauses and whatever is refused, so long as it begins with a command and the server
   can save.
8. Under one matrix, messages with different numbers leave the same figures, in whatever order they
   come.
9. No query sees a print without the cancels and corrections that waited for it.
10. GAPS and STATUS report every missing number, and no other.
11. While the latest attempt to save the tape has failed, STATUS says so.
12. After SIGTERM and exit code 0, another build can open the folder. One that the previous build
    wrote opens with the same figures.

## Other rules that a user would notice
These are the ones that neither SPEC.md nor README.md gives.

Prints and figures:
- A print with a code that isn't in the matrix is still recorded, so it can be cancelled or
  corrected.
- Only the flag marks a print as out of sequence, so one that's `in` with the sample matrix's Z,
  "Sold out of sequence", is a stand-in.
- A cancel or a correction waits even if the number that it refers to is 0, was refused or is in an
  UNUSED range. So messages can be waiting while none is missing.
- A message is a repeat however its numbers are spelled, but not if its codes are in another order.
- GET answers for an unknown symbol as it does for one whose prints were all cancelled, and LIST
  leaves both out. The tape goes on between the pages of a listing.

Lines:
- A line ends with LF or CR LF. A blank one is ignored, so it can serve as a heartbeat.
- A symbol or a code is 1 to 64 visible ASCII characters, and case matters, as it does in commands.
- A price may be zero, and is within about 92 billion of zero. It's never rounded, so one with a
  ninth decimal place is malformed, even if that's a 0. So are `.5`, `5.`, `+5` and `1e3`. It's
  shown without trailing zeros.
- A line is refused as soon as it's too long, without waiting for its end. A last line of 1,025
  bytes with no ending is unfinished, and a longer one is too long. One that the tape stops in the
  middle of is logged as a cut-off.
- A SYNC with anything after it on its line is malformed. It makes a tape known, but doesn't show
  that it reads.

Connections:
- Several tapes may be connected at once, and they share one run of sequence numbers.
- A tape may be silent for any length of time. An analyst is disconnected after an idle hour. When a
  port is full, a connection that has never sent anything gives its place to a new one.
- A connection gets one closing error at most, so `ERR down` takes the place of `ERR unfinished`.
- A connection whose very first line is an HTTP request is closed with no reply, even if its method
  is a command, as in `PRINT / HTTP/1.1`.

Saving and stopping:
- Saving a repeated or refused message clears `saving=failed`, as any other does. A save that began
  before the one that failed doesn't, even if it ends later.
- SIGTERM gives exit code 1 whenever the last snapshot fails, even if no message has come since the
  one before. While the folder is still being loaded, SIGTERM ends the server as a kill does.
- A folder from before GAPS has no record of its refused messages, so their numbers aren't accounted
  for until the tape sends them again.
