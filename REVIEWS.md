# Reviews

## 2027-01-07, of b17f5c3
Two bugs, both with memory full. They take an extreme trip, though the limits allow it, and a small memory limit. Neither showed at 256 MB, and neither lost any data. No wrong answer was found on a healthy server.

### Bugs
Both begin the same way:
1. Start the built server with `STET_MEMORY=32M`.
2. aurora sends the mismatched trip of test/memory.stet. That's `FRAGMENT x n 1/1` for n from 1 to 878, each with 20 new species at 99999999 kg, and then `DECLARE x 878`.
3. borealis sends complete trips of 30 hauls until it gets `ERR later`, which takes about 2,500. bo takes one by `NEXT`.

**1. A burst of `HELD` stops the server from answering anyone until it's restarted.**
- Input: 100 validators' connections each send `HELD` at once, and are then closed.
- Right answer: the server goes on, whatever becomes of those requests. README.md says that with memory full "ready trips are still released, and their logs can still be read", and rule 9 of NOTES.md says so too.
- What it did: all 100 failed. After that no validator or vessel got a reply to its sign-in, even 75 seconds later with no load, and `NEXT` on an older connection was reset. The process stays up, so nothing would restart it. It logs `task stopped: Memory: there isn't enough memory left to copy its data` for as long as it's left. SIGTERM and a start brought it back.
- At 32 MB, 100 at once did it every time. Repeated bursts of 10, 20 and 50 did it too, though not in every run. So did repeated bursts of 100 at 40 MB, 200 at 48 MB and 400 at 64 MB. Bursts of 300 didn't at 128 MB.

**2. `HELD` and `SHOW` reset the connection, so a held trip can't be seen.**
- Input: one validator sends `HELD`, with nobody else asking.
- Right answer: `OK 1` and the trip's line, as it gets before memory is full. Rule 8 says that a held trip always shows why, and README.md only has new records and withdrawals refused.
- What it did: it reset the connection with no reply, in 100 tries of 100. The vessel can't withdraw the trip, since that gets `ERR later`. A validator only gets past it in the list by guessing a later name.
- At 64 MB one desk is answered, but of three at once at least one is reset. `SHOW aurora x` from 20 desks is reset at times too. At 128 MB it took 20 desks.
- It isn't only mismatches. At 32 MB, a trip of 1,000 hauls that each lack 19 parts reset 3 of 10 desks, and a page with two such trips once reset a lone desk.

### For the owner to decide
Each was seen on the built server. NOTES.md or README.md allows all but the last two.
- **The same catch can be released twice.** t1 goes to ann, and `WITHDRAW t1` gets `ERR conflict`. The vessel sends the same records as t2, and they go to bo, with nothing to link the two. ann only learns of the withdrawal if she asks again.
- **A vessel can't mend a trip that adds up.** If a validator is waiting, the trip is released at once, and a correction or a withdrawal that follows is a conflict.
- **A late original shows a haul to every validator.** After `CORRECT t3 1/1 HAUL 1 COD=5`, the declaration and a release to ann, a late `FRAGMENT t3 1 1/1 COD=5` is a conflict. bo's `SHOW` then gives its catches.
- **After 100 conflicts, validators see no more,** and the count stays at 100. So a withdrawal after the release is then only in the server's log. So is any line that disagrees with a withdrawn trip.
- **A trip can go to a desk that never reads it.** A desk that sent `NEXT` and hung up was given the trip. Only that validator can ever read it.
- **One vessel can fill the memory for everyone,** even by `WITHDRAW` alone, which never uses up its quota. About 47,000 new names filled 32 MB. Another vessel still got `ERR later` after a restart.
- **Damage to the data folder from outside can undo what was confirmed.** After a kill, cutting the last tenth off the log's records undid 26 of ann's 50 releases. The server started, logged only that it had dropped 24 bytes, and gave bo one of her trips. And when the folder was swapped for a copy while in use, the next `WITHDRAW` got `OK stored` but wasn't in the copy. Three seconds later the server had noticed, and refused lines.
- **A start slows down sharply with a long queue of corrected trips.** With two corrections each, it took 1 s for 20,000 ready trips and 12 s for 70,000.

### What else was tried, and was right
- 100,000 random requests against a new model, with about 300 kills and restarts, comparing every reply, page, `RESEND` and `CHECK`.
- Six vessels and three desks at once, through kills, stops and a disk that refuses writes. Of 190,000 trips that desks were given, none was given twice. Nothing confirmed was lost, and nothing that got `ERR later` was kept.
- 200 desks in line, of which a third left; 20 desks asking at once; the longest waits; and `NEXT` during a shutdown.
- Strangers, the other role's token, numbers and lines at their limits, odd bytes and spaces, a half-sent line, the quota, and 40,000 lines for the server's log.
- A snapshot that's cut short, changed or missing, which is refused; a folder reached by a link; and a second server on one folder, which is refused.
- Four shapes of trip filling limits from 32 to 128 MB, and then a kill, a restart and the release of every ready trip.

## 2027-01-07, of ce6e014
A second review of the same code, which looked where the first didn't. It found one new bug, which lost no data. The two above weren't tried again.

### Bug
**A restart can need over twice the memory that the server was running in, and it then answers nobody.**
- Input:
  1. Start the built server with `STET_MEMORY=256M`.
  2. aurora sends these three lines, in this order, for each of 10,000 trips. The last lists 200 species.

         CORRECT tN 1/1 DECLARATION 1 COD=5
         FRAGMENT tN 1 1/1 COD=5
         DECLARE tN 1 AAA=5 AAB=5 … AHR=5

  3. Every line gets `OK stored`. The server uses 116 MB, under half of its limit, and goes on storing and releasing trips.
  4. Stop it with SIGTERM, and start it with the same settings.
- Right answer: it comes back as it was. SPEC.md wants trips to be recoverable after a restart, and by rule 9 of NOTES.md a validator can always read theirs. README.md allows an original that comes after its correction.
- What it did: it printed `listening on`, with 284 MB in use. No vessel or validator got a reply to its sign-in, even 75 seconds later. The process stays up, and logs `task stopped: Memory`. Unlike the first bug above, it takes no full memory and no burst, and **another restart doesn't help**. With the limit raised to 512 MB, every trip was there.
- It isn't only small limits. At 1 GB, 40,000 such trips took 452 MB before the restart and 1,128 MB after it, with the same result. At 64 MB, 2,500 were enough.
- Short of that, a server that had room comes back full. At 64 MB, 2,000 such trips took 25 MB, and after a restart another vessel's new line got `ERR later`. A kill in place of step 4 ended that way too.
- Other lines do it as well, at 256 MB:
  - The same trips with 20 species in place of 200, sent until `ERR later`.
  - 18,000 trips of `FRAGMENT tN 1000 1/1`, `FRAGMENT tN 999 1/1` and `WITHDRAW tN`, none of them refused.
- It takes thousands of odd trips, as from a faulty or hostile vessel, but one vessel can send them in seconds and never meet its quota. Ordinary trips of 30 hauls, shuffled and with one correction each, filled 64 MB and came back well. So did the trips of step 2 with `DECLARE` first.

### For the owner to decide
Each was seen on the built server, and none is in the list above.
- **A large server stalls, and can't be stopped cleanly.** No trip is forgotten, so this only grows. On the way to 300,000 trips of 30 hauls, `MINE` waited up to 3.6 s, and on the way to 900,000 (6.7 GB) up to 10 s. At 900,000 a start took over 20 s, and SIGTERM failed to save its last snapshot in two tries of two. The exit code was still 0, and the log said that another build will refuse to start. So README.md's way to upgrade stops working.
- **A trip is released with hauls that its vessel disputes.** Hauls of 9 and 1 kg came first, and copies that said 5 and 5 were conflicts. The declaration was 10, so the trip went out with 9 and 1, and its conflicts listed.
- **A slip in `end` can't be taken back.** After `CORRECT e 1/11 …`, the intended `1/1` is a conflict, and the trip waits for ten more corrections.
- **Changing a name in the settings cuts it off from its trips.** With ann renamed and her token kept, `MINE` was empty and she couldn't read her logs. With aurora renamed, a resent trip was released a second time, and its `WITHDRAW` got `OK stored` but left the old trip held.
- **One vessel can lock everyone out by its connections.** With 1,024 file descriptors, 448 idle sign-ins did it. A validator got `ERR later` until they closed.
- **A token with a space in it is accepted at the start, but can never sign in.** So `VESSELS` with spaces in place of its commas starts with no warning, and lets no vessel in.

### What else was tried, and was right
- Random data from two older builds, carried up through each to this one, comparing every `SHOW`, the queue, `MINE` and the first page of `HELD`. Going back to an older build is refused and harms nothing, and so is a new build after a crash.
- Syncs and writes that fail in six ways, during a declaration, a withdrawal and a release, with a desk waiting or a kill afterward. `ERR later` always meant that nothing was done, and no desk got `OK 0` while a trip was ready. Also syncs that take 12 s, and a refusing disk with memory full.
- 3,000 withdrawals racing five waiting desks, and 3,000 `NEXT` straight after the completing line, both under load.
- Real waits: three minutes of silence, `NEXT 150`, half a line, a byte every 10 s, and reminders at each interval.
- A desk that stops reading the largest log, one that hangs up with 100 KB of requests behind its `NEXT`, and 700 strangers who each send one byte. A vessel that closes its sending side gets every reply, and 600 withdrawals were logged though their vessel hung up at once.
- Each data file removed, emptied or with a bit changed, after a kill. That's refused or harmless, except in the log's last record, which is dropped as if the log were cut short (see above).
- Odd tokens and settings, SIGINT and SIGHUP, 20,000 held trips of one vessel, the largest trip with its 100 corrections first, and releasing everything from a full memory with the longest names.
