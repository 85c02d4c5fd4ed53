# Reviews

## 2027-01-07, at 7803dad: no bug found

### What was tried
All of it was done to the built server, over TCP.
- 280 random days against a model written for this review, with stand-ins, late, repeated and unused
  numbers, two tapes, kills and edits to the matrix. Every reply agreed.
- The edges of prices, sizes, sequence numbers and line lengths, lines split at the limit, odd
  bytes, HTTP requests, half-closed connections, a full tape port, and 15 odd matrices.
- 24 kills and stops while two tapes sent the same prints. Nothing that an analyst had seen was
  lost.
- A full disk, and full memory at three limits. Nothing that was confirmed was lost.
- Data files that were cut, changed or removed, a folder that was moved or replaced while in use,
  and a second server on the same folder, also through a link.
- Folders from the build before `first`, after a stop and after a kill. The figures were the same.
- A million each of cancelled instruments, gaps, bad lines and corrections waiting for one print,
  and a day of five million prints. None was slow. That day took about 330 bytes a message, where
  README.md says about 250.

### For the owner to decide
These look deliberate, but each could hurt a user. README.md or NOTES.md names all but the last.
1. **A print marked `out` is never a stand-in.** `PRINT 1 THIN 20 100 out P` gives `last=-`. SPEC.md
   asks for that, but the ticket's definition would give `last=20`. If the real tape sends Z as
   `out`, Z's `first` does nothing. If it sends Z as `in`, a trade that was "sold out of sequence"
   is shown as last.
2. **One wrong, high sequence number does lasting harm, with no warning.** After
   `PRINT 900000000 A 99 1 in`, `PRINT 3 A 11 100 in` leaves `last=99`. Even once it's cancelled,
   SYNC answers 900000001, so a tape that resumes from there skips the rest of its day. A correction
   does the like: after `CORRECT 800000000 2 12 100`, the real `CORRECT 5002 2 13 100` is
   `outdated`. A print numbered 9223372036854775807 can't be cancelled at all.
3. **A tape that leaves a SYNC's reply unread loses prints when it closes.** One that sent SYNC and
   300,000 prints had 164,898 counted. The log says so, but analysts see `missing=0`.
4. **A code that isn't in the matrix takes a print out of every figure, and only the log says so.**
   `PRINT 4 B 5 100 in @F`, with two codes run together, gets no refusal and gives `volume=0`. A
   matrix with a header and no rows is accepted, and does that to every print that has a code.
5. **A print whose number another message has taken is lost, and STATUS doesn't show it.** It gets
   `ERR number_in_use`, which a tape that doesn't read never sees. That would also be the fate of a
   new day's prints, if the numbers start again and yesterday's folder is used by mistake.
6. **A cancel of a correction's number is refused, and the trade stands.** After `PRINT 5003 C …`
   and `CORRECT 5004 5003 11 100`, `CANCEL 5005 5004` gets `ERR no_such_print`. That matters if the
   real tape names a trade by its latest correction.
7. **Confirmed prints can be lost if something else changes the data folder.** A killed server's log
   that was then cut in half opened with 1,000 of its 2,000 confirmed prints, and one line in the
   log. A folder that's replaced while in use gives `ERR down`, but SYNC still confirmed prints for
   up to 7 ms, which were only in the old folder. Both are documented limits of Stet's log.

## 2027-01-07, at c1bab15, a second look: no bug found

### What was tried
It was all done to the built server, in places that the review above left out.
- Folders from five older builds, back to the first, after a stop, and after a kill with
  `DATA_NEW_RULES=1`. Each was then sent its day again, and killed again. The figures were the same.
  A kill soon after such a start makes the next one need the setting too.
- A day of 36 million prints in 8,000 instruments. It came in at over 95,000 a second throughout, in
  12 GB, and no GET took over 1.4 s. It was restored whole in about two minutes.
- A day of 900,000 numbers with late, waiting and unused ones, against a server that was never
  stopped: 25 stops and kills, 75 more during start-up, and 25 copies of the folder while in use.
- Full memory with four kinds of tape at four limits, and then a restart at the same limit.
- Floods of quotes, blank lines, long lines, repeats and UNUSED, and one line of 60 GB. A log that
  nobody reads, and one that can't be written.
- 20,000 tapes that each send one print and close, and more of them beside 60 busy tapes, beside 200
  busy analysts, and while the server was paused. Every print was counted.
- Symbols that look like HTTP or like a reply, such as `/ES` and `END`, one message spelled two
  ways, 39 odd matrices, ports that are taken, and one data folder inside another.

### For the owner to decide
These go on from the seven above. Each is deliberate or a limit of Stet's library, but could hurt a
user.

8. **On a very large day, SIGTERM isn't enough before an upgrade, though README.md says it is.**
   With 36 million prints the last snapshot needs more than the 20 s that it's allowed. The server
   logs that and exits with 0, and a new build then refuses the folder, with exit code 2.
   Nothing is lost. Stopping the old build again doesn't help, unless it's first left idle until it
   logs `the log was rewritten`.
9. **Analysts can't tell when the server has stopped taking prints.** With its memory full
   (`STET_MEMORY=64M`), it stopped at print 210,000, and STATUS went on saying `complete=210000
   missing=0 waiting=0`. A tape that doesn't read sent 150,000 more, for 8 s, before a write failed.
   Cancels get `ERR down` too, so a bad print stays. README.md doesn't name `STET_MEMORY`.
10. **One wrong UNUSED hides real gaps for the rest of the day.** After print 1, `UNUSED 2 20000`
    and prints 3 and 9, STATUS gives `complete=20000 missing=0`. Nothing is logged when prints come
    with numbers that were called unused, and a tape that resumed from `complete` would skip to
    20,001. A refused message with a wrong number hides that one number in the same way.
11. **A tape's last line is dropped if it has no line ending,** as when a file is played to the
    port. With prints at 10 and 99 and then an unended `CANCEL 3 2`, GET gives `last=99` and STATUS
    gives `missing=0`. Only the log says so, and the tape gets no refusal even if it reads.
12. **Two easy slips in a correction change the figures, with no refusal.** One that repeats the
    print's flag, as in `CORRECT 2 1 11 100 in`, has `in` read as an unknown code, and the trade
    leaves every figure (see 4). One that leaves the codes out makes the print regular: after
    `PRINT 2 A 50 5 in I`, `CORRECT 3 2 51 5` makes that odd lot last and high.
13. **Columns of the matrix that are "ignored" can still matter.** A ditto mark (`"`) as the meaning
    of two rows in a row is read as one quoted cell, so the second row's code is left out and grants
    nothing. A Windows-1252 apostrophe in a meaning, or two columns named `note`, gives exit code 2.
