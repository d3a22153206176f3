# Notes

## Open questions
- **Can a vessel correct a mistake?** The spec has no corrections, so the first copy of a fragment or a declaration stands. A trip whose totals disagree stays held back for good, and the vessel has to send it again under a new name.
- **Should a conflict hold a trip back?** The spec only says that it's reported. So a trip that's otherwise complete is released, and its conflicts go to the validator with it.
- **How does the server know a trip's last haul?** The spec doesn't say, so the declaration gives its number. A haul with a higher number holds the trip back.
- **When may a released trip be forgotten?** The spec doesn't say, so never. That's also what stops a very late copy of a trip from being released again.

## Rules that must always hold
1. A released trip has every haul from one to its last, each whole and each once.
2. For every species, a released trip's hauls add up to its declared landing, to the kilogram.
3. A repeated fragment never changes a haul, and a conflicting one is reported.
4. A trip is released at most once, to one validator.
5. A complete trip isn't kept waiting: trips go out in the order they became ready, to validators in the order they asked.
6. Nothing that the server has confirmed is lost in a crash or a power failure.
7. A vessel can only add to its own trips, and only the validator who got a trip can read its haul log.
