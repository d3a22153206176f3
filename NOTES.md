# Notes

## Open questions
None.

## Rules that must always hold
1. A released trip, as corrected, has every haul from one to its last, each whole and each once. It lacks none of a set of corrections, and never changes.
2. For every species, a released trip's hauls add up to its declared landing, to the kilogram, with both as corrected.
3. A repeated fragment never changes a haul, and a conflicting one is reported. If its trip is withdrawn, it's only written to the server's log.
4. A trip is released at most once, to one validator.
5. A complete trip isn't kept waiting, unless it's withdrawn: trips go out in the order they became ready, to validators in the order they asked. Nobody is told that there's none while one is ready.
6. Nothing that the server has confirmed is lost in a crash or a power failure.
7. A vessel can only add to its own trips, and withdraws only the one of them that it names. Only the validator who got a trip can read its haul log.
8. A held trip always shows why, and the gaps that are shown and asked for are exactly what hasn't arrived, less the originals that a correction has replaced or struck.
9. A validator can always find and read the trips that were released to them, even if a reply was lost or memory is full.
10. A late or repeated copy never undoes a correction. Until the release or a withdrawal, lines that don't conflict give the same trip in whatever order they arrive.
11. A released trip's validator sees every correction, and all that was replaced.
12. A withdrawal that's been confirmed lasts through late lines and restarts, and the trip is never released. It's on no list and in no queue, and other trips keep their places.
13. A restart with the same settings brings back every trip, in about the same memory and in time in proportion to what's saved. A server that says it's listening answers.
14. With memory full, a request gets its whole reply or an error, and no request stops the server from answering others.
15. Every token that the server accepts at its start can sign in.

## Other rules
- A fragment holds whole catches. A haul may have none, and a species that's in several of its parts is added up, but listed once for each part in the log.
- The order of the catches in a line doesn't matter when two copies are compared. `COD=0` and no COD are different copies, but the same total.
- A fragment conflicts if it gives its haul another number of parts, even for a part that hasn't arrived.
- A trip has at least one haul, so a declaration of none is refused.
- The declaration gives a trip's last haul. A haul above it holds back even a trip that was ready, until it's struck or the declaration is corrected. It counts toward the totals until it's struck.
- A vessel isn't told when its trip is released. It can find out by sending a new line, such as a withdrawal or a correction that changes nothing, and so learn a little about the queue.
- A trip's mismatches are only shown, to validators or to its vessel, once it has no gaps. A missing correction is a gap, and a struck haul isn't.
- A correction takes effect as soon as it's stored, even if others of its set are missing. Corrections needn't agree on their `end`, and that of one that conflicts counts for nothing.
- Only a later correction can bring back a struck haul. A haul that never arrived can be corrected or struck too.
- An `end` that's typed too high uses numbers up, since the vessel has to send a correction under each of them. A trip that's still wrong after correction 100 has to be withdrawn, and sent again under another name.
- A conflict holds nothing back. Any validator may see it, though a conflicting copy or correction can give away a haul of someone else's trip.
- A trip keeps and counts its first 100 conflicts. All are written to the server's log, which cuts each at 1,000 bytes.
- A withdrawal after the release is a conflict, and the release stands. The same records under another name are another trip, so they can be released too.
- A withdrawal is written to the server's log each time that it's confirmed, so a repeat makes up for a line that a crash lost.
- A withdrawn trip's records stay in memory and on disk, though only its conflicts are shown. So a withdrawal frees no memory.
- The server can't tell a lost declaration from a trip that's still at sea, so it asks for it in both cases.
- The quota doesn't count the trips that are ready, released or withdrawn. A vessel that's at its quota can't withdraw a trip of which nothing has arrived. A surplus haul or a correction can hold a ready trip back even if that takes its vessel over the quota.
- A vessel has no limit but the quota. So one that has signed in can fill the memory, which stops every vessel's records, corrections and withdrawals, or take every connection.
- While the disk or memory is full, even a repeat or a line for a withdrawn trip can get `ERR later`.
- A request waits for up to 5 s for memory to answer it in, and then gets `ERR later`. If a vessel's reminders wait that long, they're left until the next round.
- A release is final once it's saved, with no confirmation. Nobody else can read or take over a validator's trips.
- No trip is forgotten, which is also what stops a very late copy from being released again.
- A validator who closes the sending side of the connection during a wait has left the line, and gets no reply, even if a trip is ready.
- Once half of the memory is in use, a wait only reads 4 KB of the requests behind it. So a validator who sends much more and hangs up may keep their place in line.
- A wait that ends in an error, as when the disk is full, loses its place in line.
- A failed sign-in, or a line that's too long, closes the connection. Any other bad line doesn't.
- A client may be silent for a minute before it signs in, or in the middle of a line. Otherwise it may be silent for as long as it likes.
