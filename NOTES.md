# Notes

## Rules that must always hold
1. A print marked out of sequence may move high and low, but it never changes last.
2. A print updates last, high-low or volume only if every one of its codes allows that. `first`
   allows last only as a stand-in.
3. A print and then its cancel leave every statistic exactly as it was before the print.
4. Volume is always the summed size of the eligible prints that haven't been cancelled.
5. Last, high and low always come from the eligible prints that still stand, as last corrected.
6. No print is counted twice, however often the tape sends it, and half a line is never a print.
   A tape changes nothing by sending any message again.
7. A restart loses nothing that the tape was told is saved, or that an analyst was shown.
8. A tape that never sends SYNC and never reads, and closes normally, has every good line counted,
   wherever it pauses and whatever is refused, so long as it begins with a command and the server
   can save.
9. No part of a skipped line is ever taken as a message.
10. Under one matrix, messages with different numbers leave the same figures, in whatever order they
    come.
11. No query sees a print without the cancels and corrections that waited for it.
12. GAPS and STATUS report every missing number, and no other.
13. A stand-in never takes last away from a print whose codes all say `yes` to last.
14. On a day when the matrix never says `first`, no print is a stand-in.
15. While the latest attempt to save the tape has failed, STATUS says so.
16. A folder that the previous build wrote opens with the same figures.
17. After SIGTERM and exit code 0, another build can open the folder.

## Other rules that a user would notice
- The tape connects to the listener, as analysts do.
- A data folder holds one trading day, with one run of sequence numbers. Nothing resets by itself.
- A code that isn't in the matrix grants nothing. The print is still recorded, so the tape can
  cancel or correct it.
- A print that's in sequence is a stand-in if one of its codes says `first` for last, and the rest
  say `first` or `yes`. An instrument that would otherwise have no last takes the price of its
  lowest-numbered stand-in that still stands, as last corrected.
- A print that's marked `out` is never a stand-in, even once corrected. Only the flag marks a print,
  so one that's `in` with the sample matrix's Z, "Sold out of sequence", is a stand-in.
- An edited matrix applies only to later messages. A print keeps the rights that it was given when
  it arrived, and a correction is judged by the matrix that's loaded when the correction arrives,
  even if it then waits for its print.
- A correction can't change the symbol, the print's place on the tape or its out-of-sequence flag.
- A sequence number is believed, however high. A limit on gaps could shut the real tape out after
  an outage.
- Sequence numbers start anywhere from 0, may have gaps and may arrive in any order. SYNC's number
  doesn't say that every lower one has come, and STATUS's `complete` does.
- A cancel or a correction waits if it refers to a lower number that no accepted message has. It
  waits for as long as that's so, even if the number is 0, was refused or is in an UNUSED range. So
  messages can be waiting while none is missing.
- A refused message accounts for its number, and leaves it free. Nothing makes a number missing
  again once it's accounted for, so an UNUSED can't be taken back.
- A folder from before GAPS has no record of its refused messages, so their numbers aren't accounted
  for until the tape sends them again.
- SIGTERM gives exit code 1 whenever the last snapshot fails, even if no message has come since the
  one before. While the folder is still being loaded, SIGTERM ends the server as a kill does.
- `DATA_NEW_RULES=1` may give other figures from an old crash's log.
- Cancels and corrections name the print's own number, and never that of an earlier correction.
- A symbol or a code is 1 to 64 visible ASCII characters, and case matters, as it does in commands.
- A price may be zero or negative, and is within about 92 billion of zero. It's never rounded, so
  one with a ninth decimal place is malformed, even if that's a 0. It's shown without trailing
  zeros.
- A price has digits on both sides of any point, and no plus sign or exponent. So `.5`, `5.`, `+5`
  and `1e3` are malformed.
- GET answers for an unknown symbol as it does for one whose prints were all cancelled, and LIST
  leaves both out. Each page of a listing is of one moment, but the tape goes on between pages.
- A line ends with LF or CR LF. A blank one is ignored, so it can serve as a heartbeat.
- A line is refused as soon as it's too long, without waiting for its end. One that the tape stops
  in the middle of is logged as a cut-off.
- A connection gets one closing error at most, so `ERR down` takes the place of `ERR unfinished`. A
  last line of 1,025 bytes with no ending is unfinished, and a longer one is too long.
- A SYNC with anything after it on its line is malformed. It makes a tape known, but doesn't show
  that it reads.
- A connection whose very first line is an HTTP request is closed with no reply, even if its method
  is a command, as in `PRINT / HTTP/1.1`.
- Saving a repeated or refused message clears `saving=failed`, as any other does. A save that began
  before the one that failed doesn't, even if it ends later.
- Several tapes may be connected at once, and they share one run of sequence numbers.
- A tape may be silent for any length of time. An analyst is disconnected after an idle hour. When a
  port is full, a connection that has never sent anything gives its place to a new one.
