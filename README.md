# Last Sale Eligibility

This server listens to a market's trades, and keeps each instrument's official last price, high, low
and volume, so that a surveillance analyst can ask for them at any time.

The trades come from a *tape*, which is a feed that connects over TCP and sends one message on each
line. A message that reports a trade is a *print*. Every message has a *sequence number*, by which a
later one can cancel or correct a print. A print may have up to four condition *codes*, such as `I`
for an odd lot, and a file called the *matrix* says which figures each code lets it update. A print
that's marked `out` was reported out of sequence, so it may move high and low, but never last.

Cancels and corrections are applied exactly, even if they come ahead of their prints. Analysts can
ask which sequence numbers are missing, and a restart restores everything.

## Running it
Build the server, and start it with the sample matrix and a folder for its data:

    stet build
    tmp/main --tape 127.0.0.1:7001 --query 127.0.0.1:7002 --matrix matrix.csv --data data

Then, in bash in another terminal, play the tape on the first port and ask as an analyst on the
second:

    exec 3<>/dev/tcp/127.0.0.1/7001 4<>/dev/tcp/127.0.0.1/7002
    printf '%s\n' 'PRINT 1 ACME 10.25 100 in' 'PRINT 2 ACME 11 50 out' \
      'PRINT 3 ACME 9 200 in F' 'CANCEL 4 3' SYNC >&3
    head -1 <&3          # SAVED 4
    echo 'GET ACME' >&4
    head -1 <&4          # STAT ACME last=10.25 high=11 low=10.25 volume=150

The first print is for 100 shares at 10.25. The second is out of sequence, so it raises the high
and leaves last alone. The third is cancelled, and counts for nothing. SYNC asks the server to
confirm that all of that is on disk.

There's no sign-in. Whoever can reach the tape port can report trades, so keep it private. A data
folder holds one trading day, and nothing resets by itself, so start each day with a new one.

The next three sections describe [the matrix](#the-matrix), [the tape port](#the-tape-port) and
[the query port](#the-query-port). After them come [operating the server](#operating-the-server),
[what's proved](#whats-proved) and [what's only tested](#whats-only-tested).

## The matrix
The matrix is a CSV file with the columns `code`, `last`, `high_low` and `volume`. Each row says
`yes` or `no` to a code's three *rights*, which are to update last, to update high and low, and to
add to volume. `last` alone may also be `first`. Other columns are ignored. matrix.csv is a sample,
and not any exchange's official table.

The file is read at startup, and a bad one ends the program with exit code 2. An edited one applies
only to later messages, since each keeps the rights that it was given when it arrived. That goes
for a correction too, even if it then waits for its print.

The file must be UTF-8, with no column name repeated. Each row, and the header, must be on one line.
A line break inside any cell is bad, even in quotes, and the error names the line where that row
begins. So a ditto mark has to be quoted and doubled, as `""""`.

A print has a right only if all of its codes grant it, so one with no codes has all three. A code
that isn't in the matrix grants nothing, and is logged. `in` and `out`, in lower case, are never
codes, so a matrix with a row for either is bad.

**`first` gives a thinly traded instrument a last price.** A print is a *stand-in* if at least one
of its codes says `first`, the rest say `yes`, and it isn't marked `out`. A *regular* print isn't
marked `out` either, and all of its codes say `yes` to last. While an instrument has no regular
print, its last is the price of its stand-in with the lowest sequence number, shown with no mark.
Otherwise stand-ins make no difference to last. A cancelled one doesn't count, and a correction can
make a print a stand-in, at the print's own number, or stop it being one.

## The tape port
A tape sends these lines:

    PRINT seq symbol price size in|out [code …]     out means out of sequence
    CANCEL seq print-seq
    CORRECT seq print-seq price size [code …]       replaces the price, the size and the codes
    UNUSED first last                               no message is due with these numbers
    SYNC                                            answers SAVED seq, or SAVED - if there's none

Each message has a sequence number of its own. The numbers start anywhere from 0, may have gaps and
may arrive in any order. A price is plain digits with up to eight decimal places, such as `10` or
`-0.25`. A size is a whole number from 1 up, and there are at most four codes. Last is the price of
the regular print with the highest sequence number, or else of the first stand-in. A PRINT or a
CORRECT with `in` or `out` among its codes is malformed, though either can be a symbol.

A cancel or a correction names the print's own number, and never that of an earlier correction. A
correction can't change the print's symbol, its flag or its place on the tape. It does replace all
of the codes, so **a correction with no codes makes its print regular,** unless that's marked `out`.
After `PRINT 2 A 50 5 in I`, `CORRECT 3 2 51 5` lets that odd lot set last and high.

A message that's accepted gets no reply. SYNC is answered once everything before it is on disk, with
the highest number that was accepted. After a disconnect, send SYNC and go on from there. It's safe
to go back further: a message that was accepted is ignored, and one that was refused is refused
again. SYNC's number doesn't say that every lower one has come. So a tape whose numbers don't always
rise, or that shares them with another, has to go back to its own last confirmed SYNC, or to the
number after STATUS's `complete`, which skips no gap.

**A cancel or a correction waits** if it refers to a number below its own that no accepted message
has. It's accepted and saved, and changes no figure yet. When the print comes, it and all that
waited for it take effect in one step, in the order of their numbers. One that follows a cancel has
no effect, and nor has one whose print's number is taken by an accepted cancel or correction. It
stops waiting, is logged, gets no reply and keeps its number.

**UNUSED** is for numbers that went to halts or heartbeats, or that lie below the tape's first. It
accounts for `first` to `last`, both included, so they aren't reported as missing. It has no number
of its own, gets no reply, and changes neither the figures nor SYNC's number, though SYNC confirms
that it's saved. It may overlap anything, and a message with one of its numbers is treated as any
other. It's malformed if `first` is above `last`.

### Wrong numbers
**A sequence number is believed, however high.** A print with a wrong one that's far too high stays
last, if it's regular, whatever comes after it. To take it out, cancel it with a still higher
number that the tape won't use: `CANCEL 900000001 900000000` for `PRINT 900000000 …`. Then send the
print again with its right number. SYNC answers with the highest number for the rest of the day,
even after that cancel, so a tape that went on from SYNC's number would skip its prints. It has to
go back to its own last confirmed SYNC instead. A print with the largest number,
9223372036854775807, can't be cancelled, and then only a new folder and the day's tape again will
mend the figures. The numbers below a wrong one are reported as missing until they come, even if its
message was refused. STATUS's `complete` is still safe to resume from.

**A wrong, high number on a correction makes later corrections of that print `outdated`.** After
`CORRECT 800000000 1 12 100`, the real `CORRECT 2 1 13 100` is refused. To mend the trade, cancel
the print and send it again with a new number.

**A wrong UNUSED hides real gaps** for the rest of the day, since it can't be taken back. After
print 1 and `UNUSED 2 20000`, STATUS says `complete=20000 missing=0`, and a tape that resumed from
there would skip its prints. Nothing is logged when a message comes with one of those numbers. A
refused message with a wrong number hides that one number in the same way.

### Refusals and replies
A line that's refused changes no figure, takes no sequence number, is logged, and gets one of these
replies:

| Reply | Why |
|-|-|
| `ERR unknown_command` | Its first word isn't one of the five above |
| `ERR too_long` | It has over 1,024 bytes, not counting its ending. It's skipped to its end |
| `ERR malformed` | A field is missing or invalid |
| `ERR number_in_use seq` | A different message has that number |
| `ERR no_such_print seq` | No print has the number that it refers to, and it can't wait for one |
| `ERR already_cancelled seq` | That print was cancelled |
| `ERR outdated seq` | It's numbered before its print, or it's a correction before the latest one |

**A tape has to begin with a command.** A connection is known to be a tape once it has sent a line,
within the size limit, whose first word is PRINT, CANCEL, CORRECT, UNUSED or SYNC. Until then,
`ERR unknown_command` or `ERR too_long` closes it, and nothing behind that line is counted, so that
another protocol's request can't report trades. After that, no refusal closes it.

A tape may never read, so **a connection is sent nothing before its first SYNC**, however long it
pauses. Its first 1,000 refusals are kept, and the rest are only counted and logged. At that SYNC it
gets those that were kept, in order, then `ERR more n` if n more were counted, and then `SAVED`.
From then on, replies go out at once, so a tape that wants every refusal begins with SYNC. If the
tape ends its side without a SYNC, or the server has to close the connection, the refusals and any
`ERR more n` are sent then, ahead of any closing error.

**Every line needs its ending, even the last,** since half a line is never applied. A connection
that ends its side in the middle of one gets `ERR unfinished` as its closing error, after any other
replies, whether or not it has sent SYNC or is known as a tape. It doesn't if that part of a line is
blank, or was already refused as too long.

**A tape that has sent SYNC has to read its replies, or it can lose prints.** If it closes with one
unread, its own system resets the connection and drops whatever was still on its way, which can be
thousands of prints. If it lets them pile up until the network's buffers are full, it's disconnected
a minute later. Either way the log says that it was cut off, and after which message. To be sure of
everything, end with SYNC, and read up to `SAVED` before you close.

## The query port
An analyst sends these lines:

    GET symbol        answers STAT symbol last=… high=… low=… volume=…, with - for no price
    LIST [symbol]     answers a STAT line for each instrument in order, from that symbol on
    GAPS [from]       answers GAP first last for each run of missing numbers, from that number on
    STATUS            answers STATUS complete=… missing=… waiting=…

A number is *accounted for* once a well-formed message with it has come, even one that's refused, or
an UNUSED has covered it. It's *missing* if it's 1 or more, isn't accounted for, and is below one
that is. GAPS gives the runs in rising order, and cuts one that begins below `from` to begin there.
`complete` is the highest number such that all from 1 to it are accounted for, or 0. `missing`
counts the missing numbers, and `waiting` the cancels and corrections that are waiting.

**STATUS ends with ` saving=failed` while the latest attempt to save the tape has failed,** as when
the disk or memory is full. The figures are then going stale, whatever `missing` says, and the log
says why. The mark is there by the time that the tape is sent `ERR down`. It stays until a message
or an UNUSED from any tape is next saved, or the server restarts. A SYNC alone doesn't clear it. If
the disk is so broken that the figures may not be on it, every query gets `ERR down` instead.

Each reply is of one moment. A listing ends with `END`, or after 1,000 lines with `MORE symbol` or
`MORE number`, which is where to ask from next. A command with bad fields gets `ERR malformed`. The
connection is closed after `ERR unknown_command` or `ERR too_long` (a line of over 1,024 bytes).

Either port closes the connection after `ERR busy` (too many connections) or `ERR down` (it can't
save, as when the disk or memory is full). After `ERR down`, a tape should connect again and send
SYNC.

## Operating the server

### Memory and disk
Every message stays in memory, and large days have taken 300 to 330 bytes for each. On the machine
that this was written on, a day of five million messages came in at about 70,000 a second, and took
18 s to restore.

`STET_MEMORY` sets the memory limit, as in `STET_MEMORY=16G tmp/main …`. Without it, the limit is
the container's, or else the machine's memory. Saving stops at about three quarters of the limit, so
allow 500 bytes for each message of the day. If it stops, start again with a higher one.

**Confirmed prints can be lost if something else changes the data folder.** If a killed server's log
is cut short, the folder opens without the prints that were cut, and only one logged line says so.
If the folder is replaced while it's in use, the tape gets `ERR down`, but for a few milliseconds
SYNC may still confirm prints that are only in the old folder.

### Exit codes

| Code | What it means |
|-|-|
| 0 | It was stopped with SIGTERM, and another build can open the folder |
| 1 | A port couldn't be opened, the last snapshot couldn't be saved, or something else failed |
| 2 | An option or the matrix is bad, or another build left the folder without a clean stop |
| 3 | Another server is using the data folder |
| 4 | The data folder is damaged |

### Upgrading
**Before you upgrade, stop the server with SIGTERM, and check that the exit code is 0.** It then has
saved the whole day as a *snapshot*, and another build can open the folder. That takes as long as
the day needs, so don't let a service manager kill it meanwhile. A day of 36 million prints took
47 s.

Exit code 1 after SIGTERM means that the snapshot couldn't be saved, as on a full disk. Nothing that
was confirmed is lost. Mend the cause, which the log gives, and leave room for a second copy of the
folder. Then start the same build, and once it's listening, stop it with SIGTERM again.

Another build won't start on the log of a crash, or of a stop that failed. `DATA_NEW_RULES=1`
overrides that, and judges the logged messages again by the new build's rules, which may give other
figures.

**Some older builds limit their stop to 20 seconds,** which is too little for a very large day. Such
a build logs that its snapshot ran out of time but still exits with 0, and the new one then refuses
the folder with exit code 2. Nothing is lost. Start the old build again, leave it idle until it logs
`the log was rewritten`, and only then stop it with SIGTERM.

A folder from an older build opens with the same figures, with these things to know:
- Once this build has run on a folder from before `first`, or from before GAPS and STATUS, the older
  one can't.
- A message that an older build saved with `in` or `out` among its codes keeps its effect. It's
  malformed if it's sent again, so mend the trade with a new correction.
- A folder in which an older build saved a cancel with a lower number than its print doesn't open.
  It's left as it was, for that build to finish the day.

## What's proved
The proofs are mostly about the figures in memory. Those begin once a line has been parsed, and end
before a reply is written out. That each line reaches these rules, and that what's saved comes back
from the disk, is only tested. No proof says that the server never panics or runs out of memory.

The figures, for every tape:
- A print that's marked `out` never changes last, and nor does its cancel or its correction.
- A print's codes give it a right exactly when every one of them has it, in the matrix that's loaded
  when it arrives. Unless it's marked `out`, it's a stand-in exactly when at least one says `first`,
  and the rest say `yes`.
- A new print and then its cancel, with a new and higher number, leave every instrument's statistics
  as they were. Both are accepted, unless another cancel was waiting for that print.
- Volume is the summed size of the eligible prints that haven't been cancelled. High and low are the
  highest and lowest price of the uncancelled prints that are eligible for them. Last is the price
  of the highest-numbered uncancelled regular print, or if there's none, of the lowest-numbered
  uncancelled stand-in. A corrected print counts by its highest-numbered correction.
- A stand-in never takes last away from a regular print. If none of the day's matrices says `first`,
  last comes from the regular prints alone.
- A message changes only the print that it's about. One that's repeated, refused or waiting changes
  no figure.
- A cancel or a correction waits for just as long as no accepted message has the lower number that
  it refers to. A print never counts without those that waited for it.
- Under one matrix, messages with different numbers leave the same statistics in whatever order they
  come.
- Sending a message again changes no figure, whatever has come since, even if it was refused the
  first time.
- Well-formed messages are taken in order. Just the refused ones are reported, each with its reason
  from the table above.

The answers:
- GET finds the statistics of the symbol that was asked for.
- A page of LIST has every instrument with an uncancelled print, from its start up to its `MORE`
  symbol or the end, once each and in order, and with the figures that GET would find just then.
  Only a page of 1,000 has a `MORE`.
- A message accounts for its own number, even if it's refused, and an UNUSED for its range. Neither
  accounts for any other number.
- A page of GAPS has every missing number from its start up to its `MORE` number or the end, and no
  other, in whole runs and in order. Only a page of 1,000 has a `MORE`.
- STATUS's `complete` and `missing` are just as they're defined above.
- SYNC's number is the highest that was accepted, and it has none only if nothing was.

Saving:
- SYNC isn't answered until a save has succeeded since the last message or UNUSED on its connection.
  That the saves hold every line before the SYNC is only tested.
- Once a save has failed, that connection saves and confirms nothing more.
- From time to time the server saves the whole day as a snapshot. What it puts in one is enough to
  rebuild the messages, the statistics, SYNC's number, the gaps and the waiting messages as they
  were when it began, even if more messages come meanwhile. No message in it is refused on the way
  back.

Codes:
- No line is read as a message with `in` or `out` among its codes, and no matrix that's loaded has a
  row for either. That they get `ERR malformed` and exit code 2 is only tested.

Each connection to the tape port, however its bytes arrive:
- For as long as its lines are being read, it's sent no reply unless it has sent SYNC.
- Each line is read from its start, so the rest of one that's skipped is never read as a new line.

## What's only tested
- Reading the matrix, and parsing and writing lines.
- That each line of a connection is applied and saved once and in order, and that each reply is
  sent.
- That lines which come together share one wait for the disk, unless a SYNC is between them, and
  that SYNC's answer doesn't wait for the lines after it.
- STATUS's count of the waiting messages, and which of them are logged as having had no effect.
- That GAPS and STATUS answer at once with a million gaps, or with 200,000 messages waiting.
- That a folder from before GAPS opens with the same figures, and its messages accounted for.
- That a folder from before `first` opens with the same figures, and none of its prints stands in
  just because the matrix now says `first`.
- That a message that was saved with `in` or `out` among its codes keeps its effect.
- That half a line is never applied, when it gets `ERR unfinished`, and that a tape can go on after
  a disconnect.
- That a tape that never sends SYNC or reads has every good line counted, and what happens to one
  that stops reading after a SYNC.
- Which refusals are kept or counted before SYNC, that they're sent at SYNC or at the end, and
  what's logged.
- That a known tape goes on after an unknown or long line, and that any other connection is closed.
- That a restart restores whatever was confirmed by SYNC or shown to an analyst, through kills,
  power failures and disk faults.
- That another build can open the folder after SIGTERM and exit code 0, through disk faults and on a
  slow disk, and that a full disk gives exit code 1.
- That the whole server agrees with a plain model on random tapes, with repeated, late and unused
  numbers, restarts and edits to the matrix.
- That a folder that's in use or damaged, or a port that's taken, gives its exit code.
- That STATUS says `saving=failed` just while the latest attempt to save has failed.
- That too many analysts get `ERR busy` and don't shut the tape out, and that full memory gives the
  tape `ERR down` and loses nothing that was confirmed.

## What's checked as it runs
Symbols, codes, sizes and numbers are checked against their limits as they're read, from a line or
from the disk. A restart never passes over a message in a snapshot. It stops if one is refused,
which can happen only if a build with other rules wrote it.
