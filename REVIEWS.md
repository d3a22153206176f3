# Reviews

## 2027-01-07, of b17f5c3
Two bugs, both with memory full. They take an extreme trip, though the limits allow it, and a small memory limit. Neither showed at 256 MB, and neither lost any data. No wrong answer was found on a healthy server.

### Bugs
Both begin the same way:
1. Start the built server with `STET_MEMORY=32M`.
2. aurora sends the mismatched trip of test/memory.stet. That's `FRAGMENT x n 1/1` for n from 1 to 878, each with 20 new species at 99999999 kg, and then `DECLARE x 878`.
3. borealis sends complete trips of 30 hauls until it gets `ERR later`, which takes about 2,500. bo takes one by `NEXT`.

**1. A burst of `HELD` stops the server from answering anyone until it's restarted.**
- Input: 100 validators' connections each send `HELD` at once, and are then closed.
- Right answer: the server goes on, whatever becomes of those requests. README.md says that with memory full "ready trips are still released, and their logs can still be read", and rule 9 of NOTES.md says so too.
- What it did: all 100 failed. After that no validator or vessel got a reply to its sign-in, even 75 seconds later with no load, and `NEXT` on an older connection was reset. The process stays up, so nothing would restart it. It logs `task stopped: Memory: there isn't enough memory left to copy its data` for as long as it's left. SIGTERM and a start brought it back.
- At 32 MB, 100 at once did it every time. Repeated bursts of 10, 20 and 50 did it too, though not in every run. So did repeated bursts of 100 at 40 MB, 200 at 48 MB and 400 at 64 MB. Bursts of 300 didn't at 128 MB.

**2. `HELD` and `SHOW` reset the connection, so a held trip can't be seen.**
- Input: one validator sends `HELD`, with nobody else asking.
- Right answer: `OK 1` and the trip's line, as it gets before memory is full. Rule 8 says that a held trip always shows why, and README.md only has new records and withdrawals refused.
- What it did: it reset the connection with no reply, in 100 tries of 100. The vessel can't withdraw the trip, since that gets `ERR later`. A validator only gets past it in the list by guessing a later name.
- At 64 MB one desk is answered, but of three at once at least one is reset. `SHOW aurora x` from 20 desks is reset at times too. At 128 MB it took 20 desks.
- It isn't only mismatches. At 32 MB, a trip of 1,000 hauls that each lack 19 parts reset 3 of 10 desks, and a page with two such trips once reset a lone desk.

### For the owner to decide
Each was seen on the built server. NOTES.md or README.md allows all but the last two.
- **The same catch can be released twice.** t1 goes to ann, and `WITHDRAW t1` gets `ERR conflict`. The vessel sends the same records as t2, and they go to bo, with nothing to link the two. ann only learns of the withdrawal if she asks again.
- **A vessel can't mend a trip that adds up.** If a validator is waiting, the trip is released at once, and a correction or a withdrawal that follows is a conflict.
- **A late original shows a haul to every validator.** After `CORRECT t3 1/1 HAUL 1 COD=5`, the declaration and a release to ann, a late `FRAGMENT t3 1 1/1 COD=5` is a conflict. bo's `SHOW` then gives its catches.
- **After 100 conflicts, validators see no more,** and the count stays at 100. So a withdrawal after the release is then only in the server's log. So is any line that disagrees with a withdrawn trip.
- **A trip can go to a desk that never reads it.** A desk that sent `NEXT` and hung up was given the trip. Only that validator can ever read it.
- **One vessel can fill the memory for everyone,** even by `WITHDRAW` alone, which never uses up its quota. About 47,000 new names filled 32 MB. Another vessel still got `ERR later` after a restart.
- **Damage to the data folder from outside can undo what was confirmed.** After a kill, cutting the last tenth off the log's records undid 26 of ann's 50 releases. The server started, logged only that it had dropped 24 bytes, and gave bo one of her trips. And when the folder was swapped for a copy while in use, the next `WITHDRAW` got `OK stored` but wasn't in the copy. Three seconds later the server had noticed, and refused lines.
- **A start slows down sharply with a long queue of corrected trips.** With two corrections each, it took 1 s for 20,000 ready trips and 12 s for 70,000.

### What else was tried, and was right
- 100,000 random requests against a new model, with about 300 kills and restarts, comparing every reply, page, `RESEND` and `CHECK`.
- Six vessels and three desks at once, through kills, stops and a disk that refuses writes. Of 190,000 trips that desks were given, none was given twice. Nothing confirmed was lost, and nothing that got `ERR later` was kept.
- 200 desks in line, of which a third left; 20 desks asking at once; the longest waits; and `NEXT` during a shutdown.
- Strangers, the other role's token, numbers and lines at their limits, odd bytes and spaces, a half-sent line, the quota, and 40,000 lines for the server's log.
- A snapshot that's cut short, changed or missing, which is refused; a folder reached by a link; and a second server on one folder, which is refused.
- Four shapes of trip filling limits from 32 to 128 MB, and then a kill, a restart and the release of every ready trip.
