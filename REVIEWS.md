# Reviews

## 2027-01-07, at 7803dad: no bug found

### What was tried
All of it was done to the built server, over TCP.
- 280 random days against a model written for this review, with stand-ins, late, repeated and unused
  numbers, two tapes, kills and edits to the matrix. Every reply agreed.
- The edges of prices, sizes, sequence numbers and line lengths, lines split at the limit, odd
  bytes, HTTP requests, half-closed connections, a full tape port, and 15 odd matrices.
- 24 kills and stops while two tapes sent the same prints. Nothing that an analyst had seen was
  lost.
- A full disk, and full memory at three limits. Nothing that was confirmed was lost.
- Data files that were cut, changed or removed, a folder that was moved or replaced while in use,
  and a second server on the same folder, also through a link.
- Folders from the build before `first`, after a stop and after a kill. The figures were the same.
- A million each of cancelled instruments, gaps, bad lines and corrections waiting for one print,
  and a day of five million prints. None was slow. That day took about 330 bytes a message, where
  README.md says about 250.

### For the owner to decide
These look deliberate, but each could hurt a user. README.md or NOTES.md names all but the last.
1. **A print marked `out` is never a stand-in.** `PRINT 1 THIN 20 100 out P` gives `last=-`. SPEC.md
   asks for that, but the ticket's definition would give `last=20`. If the real tape sends Z as
   `out`, Z's `first` does nothing. If it sends Z as `in`, a trade that was "sold out of sequence"
   is shown as last.
2. **One wrong, high sequence number does lasting harm, with no warning.** After
   `PRINT 900000000 A 99 1 in`, `PRINT 3 A 11 100 in` leaves `last=99`. Even once it's cancelled,
   SYNC answers 900000001, so a tape that resumes from there skips the rest of its day. A correction
   does the like: after `CORRECT 800000000 2 12 100`, the real `CORRECT 5002 2 13 100` is
   `outdated`. A print numbered 9223372036854775807 can't be cancelled at all.
3. **A tape that leaves a SYNC's reply unread loses prints when it closes.** One that sent SYNC and
   300,000 prints had 164,898 counted. The log says so, but analysts see `missing=0`.
4. **A code that isn't in the matrix takes a print out of every figure, and only the log says so.**
   `PRINT 4 B 5 100 in @F`, with two codes run together, gets no refusal and gives `volume=0`. A
   matrix with a header and no rows is accepted, and does that to every print that has a code.
5. **A print whose number another message has taken is lost, and STATUS doesn't show it.** It gets
   `ERR number_in_use`, which a tape that doesn't read never sees. That would also be the fate of a
   new day's prints, if the numbers start again and yesterday's folder is used by mistake.
6. **A cancel of a correction's number is refused, and the trade stands.** After `PRINT 5003 C …`
   and `CORRECT 5004 5003 11 100`, `CANCEL 5005 5004` gets `ERR no_such_print`. That matters if the
   real tape names a trade by its latest correction.
7. **Confirmed prints can be lost if something else changes the data folder.** A killed server's log
   that was then cut in half opened with 1,000 of its 2,000 confirmed prints, and one line in the
   log. A folder that's replaced while in use gives `ERR down`, but SYNC still confirmed prints for
   up to 7 ms, which were only in the old folder. Both are documented limits of Stet's log.
