# Notes

## Open questions
- **Should a validator have to confirm a release?** The spec doesn't say, so it's final once it's saved. A desk whose connection died unnoticed can be given a trip, which then only shows in `MINE`. If a validator leaves, nobody else can read or take over their trips.
- **How much may one vessel use?** The spec doesn't say, so only its new held trips are limited. One that has signed in can fill the memory, which stops every vessel's records until the limit is raised, or take every connection, which shuts out the validators.
- **Can a vessel correct a mistake?** The spec has no corrections, so the first copy of a fragment or a declaration stands. A trip whose totals disagree stays held back for good, and the vessel has to send it again under a new name. Such trips count toward its quota, so after 1,000 of them it can never start another.
- **Should a conflict hold a trip back?** The spec only says that it's reported. So a trip that's otherwise complete is released, and its conflicts go to the validator with it.
- **How does the server know a trip's last haul?** The spec doesn't say, so the declaration gives its number. A haul with a higher number holds the trip back.
- **Who may see a conflict?** The spec doesn't say, so any validator may, as with a held trip's mismatched totals. A conflicting copy can give away most of a haul, though only one validator can read the trip's log.
- **When may a released trip be forgotten?** The spec doesn't say, so never. That's also what stops a very late copy of a trip from being released again.

## Rules that must always hold
1. A released trip has every haul from one to its last, each whole and each once.
2. For every species, a released trip's hauls add up to its declared landing, to the kilogram.
3. A repeated fragment never changes a haul, and a conflicting one is reported.
4. A trip is released at most once, to one validator.
5. A complete trip isn't kept waiting: trips go out in the order they became ready, to validators in the order they asked. Nobody is told that there's none while one is ready.
6. Nothing that the server has confirmed is lost in a crash or a power failure.
7. A vessel can only add to its own trips, and only the validator who got a trip can read its haul log.
8. A held trip always shows why, and the gaps that are shown and asked for are exactly what hasn't arrived.
9. A validator can always find and read the trips that were released to them, even if a reply was lost or memory is full.

## Other rules
- A fragment holds whole catches. A haul may have none, and a species that's in several of its parts is added up, but listed once for each part in the log.
- The order of the catches in a line doesn't matter when two copies are compared. `COD=0` and no COD are different copies, but the same total.
- A fragment conflicts if it gives its haul another number of parts, even for a part that hasn't arrived.
- A trip has at least one haul, so a declaration of none is refused.
- A haul above the declared last one holds back even a trip that was ready. After the release, it's a conflict.
- A vessel isn't told when its trip is released. It can find out by sending such a haul, and so learn a little about the queue, though that holds the trip back if it wasn't.
- A trip's mismatches are only shown once it has no gaps, and its vessel isn't told about them.
- A trip keeps and counts its first 100 conflicts. All are written to the server's log, which cuts each at 1,000 bytes.
- The server can't tell a lost declaration from a trip that's still at sea, so it asks for it in both cases.
- The quota doesn't count the trips that are ready or released. A surplus haul holds a ready trip back even if that takes its vessel over the quota.
- A validator who closes the sending side of the connection during a wait has left the line, and gets no reply, even if a trip is ready.
- A wait that ends in an error, as when the disk is full, loses its place in line.
- A failed sign-in, or a line that's too long, closes the connection. Any other bad line doesn't.
- A client may be silent for a minute before it signs in, or in the middle of a line. Otherwise it may be silent for as long as it likes.
