# Notes

## Rules that must always hold
1. A released trip, as corrected, has every haul from one to its last, each whole and each once, and lacks none of a set of corrections. For every species, its hauls add up to its declared landing, to the kilogram.
2. A trip is released at most once, to one validator, and then never changes. Only that validator can read its haul log, which has every correction and all that was replaced.
3. A complete trip isn't kept waiting: trips go out in the order they became ready, to validators in the order they asked, and nobody is told that there's none while one is ready. Only a withdrawal takes a complete trip out. Once that's confirmed, the trip is never released and is on no list and in no queue, whatever comes later, and other trips keep their places.
4. A late or repeated copy never changes a haul or undoes a correction, and a conflicting one is reported, though only in the server's log if its trip is withdrawn. Until the release or a withdrawal, lines that don't conflict give the same trip in whatever order they arrive.
5. A held trip always shows why, and the gaps that are shown and asked for are exactly what hasn't arrived, less the originals that a correction has replaced or struck.
6. A vessel can only add to its own trips, and withdraws only the one of them that it names.
7. Nothing that the server has confirmed is lost in a crash or a power failure. A restart with the same settings brings back every trip, in about the same memory and in time in proportion to what's saved.
8. A server that says it's listening answers. Even with memory full, a request gets its whole reply or an error, and none stops the server from answering others. A validator can always find and read the trips that were released to them, then too, and even if a reply was lost.
9. Every token that the server accepts at its start can sign in.

## Other rules
**Records**
- A fragment holds whole catches. A haul may have none, and a species that's in several of its parts is added up, but listed once for each part in the log.
- The order of the catches in a line doesn't matter when two copies are compared. `COD=0` and no COD are different copies, but the same total.
- A fragment conflicts if it gives its haul another number of parts, even for a part that hasn't arrived.
- A trip has at least one haul, so a declaration of none is refused.
- A haul above the declared last one holds back even a trip that was ready, until it's struck or the declaration is corrected. It counts toward the totals until it's struck.
- The server can't tell a lost declaration from a trip that's still at sea, so it asks for it in both cases.
- A vessel isn't told when its trip is released. It can find out by sending a new line, such as a withdrawal or a correction that changes nothing, and so learn a little about the queue.
- No trip is forgotten, which is what stops a very late copy from being released again. A withdrawn trip keeps its records too, so a withdrawal frees no memory. The same records under another name are another trip, and can be released too.

**Corrections and conflicts**
- A correction takes effect as soon as it's stored, even if others of its set are missing. It may correct or strike a haul that never arrived.
- Corrections needn't agree on their `end`, and that of one that conflicts counts for nothing. An `end` that's typed too high uses numbers up, since the vessel has to send a correction under each of them. A trip that's still wrong after correction 100 has to be withdrawn, and sent again under another name.
- A conflict holds nothing back. A trip's count of them stops at the 100 that it keeps.
- The server's log has every conflict, cut at 1,000 bytes. It has a withdrawal each time that it's confirmed, so a repeat makes up for a line that a crash lost.

**The quota and memory**
- A vessel that's at its quota can't withdraw a trip of which nothing has arrived. A surplus haul or a correction can hold a ready trip back even if that takes its vessel over the quota.
- A vessel has no limit but the quota. So one that has signed in can fill the memory, which stops every vessel's records, corrections and withdrawals, or take every connection.
- While the disk or memory is full, even a repeat or a line for a withdrawn trip can get `ERR later`. A request waits for up to 5 s for memory to answer it in, and then gets that too. If a vessel's reminders wait that long, they're left until the next round.

**Connections**
- A validator who closes the sending side of the connection during a wait has left the line, and gets no reply, even if a trip is ready. Once half of the memory is in use, a wait only reads 4 KB of the requests behind it, so one who sends much more and hangs up may keep their place.
- A wait that ends in an error, as when the disk is full, loses its place in line.
- Any run of spaces or tabs separates words, a line may end in a carriage return and a line feed, and a number may have leading zeros. A command has to be in capitals.
- A failed sign-in, or a line that's too long, closes the connection. Any other bad line doesn't.
- A client may be silent for a minute before it signs in, or in the middle of a line. Otherwise it may be silent for as long as it likes.
