# Haul Sequence Release Gate
Fishing vessels send their haul records over a lossy satellite link, in numbered fragments that may arrive late, twice or out of order. A validator can only check a trip once all of it is there. This TCP server puts each trip back together, and asks its vessel to resend the gaps and correct its mistakes. Once a trip has every haul, and they add up to its declared landing, the server releases it to the validator who has waited longest.

It's proved that a released trip is whole and adds up, and that no trip is released twice. Reading and writing lines, the disk, memory and timing are only tested. [What's proved](#whats-proved) and [What's only tested](#whats-only-tested) give the details.

## An example
Build the server, and start it with one vessel, aurora, and one validator, ann. Each has a token to sign in with. The server keeps its trips in the folder `data`, and the example expects that there isn't one yet.

    stet build
    export VESSELS=aurora:aurora-0123456789abcdef VALIDATORS=ann:ann-0123456789abcdef
    tmp/main --listen 127.0.0.1:7000

It prints `listening on 127.0.0.1:7000`. Clients send it lines of text, so any TCP client will do, such as `nc 127.0.0.1 7000`. This example only needs bash. In a second terminal, define these commands, which connect, sign in, send some lines and print the replies:

    send() {
      exec 3<>/dev/tcp/127.0.0.1/7000
      printf '%s\n' "$@" >&3
      while read -r -t 1 reply <&3; do echo "$reply"; done
      exec 3<&-
    }
    aurora() { send 'VESSEL aurora-0123456789abcdef' "$@"; }
    ann() { send 'VALIDATOR ann-0123456789abcdef' "$@"; }

The vessel's trip t1 had two hauls. At first, only the second half of haul 1 and the declaration of what was landed get through:

    $ aurora 'FRAGMENT t1 1 2/2 HAD=30' 'DECLARE t1 2 COD=200 HAD=30'
    OK aurora
    OK stored
    OK stored

The validator sees that the trip is held back, since it lacks part 1 of haul 1, and all of haul 2:

    $ ann HELD
    OK ann
    OK 1
    aurora t1 held missing 1:1 2

When the vessel connects again, it's asked for those gaps, and sends them:

    $ aurora 'FRAGMENT t1 2 1/1 COD=80' 'FRAGMENT t1 1 1/2 COD=120'
    OK aurora
    RESEND t1 1:1 2
    OK stored
    OK stored

The hauls now add up to the landing, so the trip is released to the next validator who asks. A real desk would send `NEXT 600`, to wait up to ten minutes for one.

    $ ann NEXT
    OK ann
    OK 4
    aurora t1 released ann
    haul 1 COD=120 HAD=30
    haul 2 COD=80
    landed COD=200 HAD=30

### Correcting a mistake
The vessel sends the whole of trip t2, but declares 1 kg too much:

    $ aurora 'FRAGMENT t2 1 1/1 COD=200' 'DECLARE t2 1 COD=201'
    OK aurora
    OK stored
    OK stored

It's told of that when it next connects, and sends a correction:

    $ aurora 'CORRECT t2 1/1 DECLARATION 1 COD=200'
    OK aurora
    CHECK t2 mismatch COD=200/201
    OK stored

The validator gets the trip as corrected, and sees what was changed:

    $ ann NEXT
    OK ann
    OK 5
    aurora t2 released ann corrections 1
    haul 1 COD=200
    landed COD=200
    replaced declaration 1 COD=201
    correction 1/1 declaration 1 COD=200

### Withdrawing a trip
The vessel mistypes a trip's name, and withdraws it. That name then takes no more records:

    $ aurora 'FRAGMENT t80 1 1/1 COD=5' 'WITHDRAW t80' 'FRAGMENT t80 2 1/1 COD=5'
    OK aurora
    OK stored
    OK stored
    ERR withdrawn

Press Ctrl-C in the first terminal to stop the server.

## Operating it
| Setting | What it gives |
|-|-|
| `VESSELS`, `VALIDATORS` | Who may sign in, as `name:token` with commas between the entries |
| `--listen HOST:PORT` | The address that they connect to |
| `--data FOLDER` | Where the trips are kept, which is `data` by default |
| `--resend-every 5m` | How often a connected vessel is told of its gaps and mistakes. It's five minutes by default, and at least a second |
| `STET_MEMORY=2G` | The memory limit, which is the machine's memory by default |

**Tokens.** Give each vessel and each validator a random token of its own, of at least 16 bytes. The server won't start if a token has a space in it, or is too long for a request: over 4,089 bytes for a vessel, or 4,086 for a validator. Tokens and records aren't encrypted, so use a private network or a tunnel.

**Memory.** Every trip stays in memory, where one of 30 hauls takes about 12 KB. At 70% of the limit, new records and withdrawals are refused. Ready trips are still released, and every trip can still be read. The server takes four connections for each MB of the limit, and tells any more `ERR later`. A restart needs about the memory that the server was running in. If the saved trips take over 82% of the limit, or a little less under the lowest limits, the server says so and doesn't start. The data is unharmed, so raise the limit and start it again.

**Upgrades.** Stop the server with SIGTERM before you upgrade it, which has it save a last snapshot. A new build won't start on the log that a crash left, so after one, start the old build and stop it first. A build from before there were corrections, or withdrawals, can't read data that has one.

| Exit code | Meaning |
|-|-|
| 0 | The server was asked to stop, and did |
| 1 | It failed in some other way than those below, as when the port is taken or the saved trips don't fit in memory |
| 2 | A setting is bad, or the data has a log that another build left |
| 3 | Another server is using the data folder |
| 4 | The data is damaged |

### Known limits
- A name in the settings is the identity. A validator who's renamed can't read their earlier trips, even with the same token. If a vessel is renamed and resends a trip, that trip is released again.
- At around a million trips of 30 hauls, requests have waited 10 s. A stop has also failed to save its last snapshot, and yet exited with 0. A new build won't start on what that leaves.
- If the log that a crash left is cut short from outside, the server starts without what was cut, and may release those trips again.

## The protocol
A request is one line of words, and replies come in the order of the requests. The first line is `VESSEL token` or `VALIDATOR token`. A catch is a three-letter species code and whole kilograms, as in `COD=120`.

| A vessel sends | To give |
|-|-|
| `FRAGMENT trip haul part/parts catch…` | One part of a haul's record |
| `DECLARE trip last-haul catch…` | The landing, and the number of the trip's last haul |
| `CORRECT trip n/end HAUL haul catch…` | A whole haul, in place of the original |
| `CORRECT trip n/end DECLARATION last-haul catch…` | A whole declaration, in place of the original |
| `CORRECT trip n/end STRIKE haul` | Notice that a haul is struck out |
| `WITHDRAW trip` | Notice that the whole trip is to be set aside, for good |

The reply is `OK stored`, `OK repeated`, `ERR conflict` or `ERR withdrawn`, and comes once that's on disk. It's always safe to send a line again, and a vessel should until it gets one of those. When it signs in, and then at each interval, it's sent `RESEND trip gap…` for each trip that has gaps. A gap is a haul (`2`), a run of hauls (`4-6`), some parts of a haul (`3:1,2`), `declaration` or, last, some corrections (`correction:1,3`). It's also sent `CHECK trip …` for each trip that shows `surplus`, `struck` or `mismatch`, with those sections as in `HELD`. The trips are in name order, each with its `RESEND` first.

A trip's corrections are numbered from 1, and `end` is the last number of the set that's being sent. The trip is held back until it has every correction up to the highest `end`. Anything different under a number that's taken is a conflict, and after the release so is any line that isn't a repeat. For each haul, and for the declaration, the highest-numbered correction stands. The original is no longer asked for, but it's still stored if it comes, and is never compared with a correction. A struck haul counts as never heard of, but is no gap. It holds the trip back if it isn't above the last haul, which until the declaration is the highest one that's been heard of.

A trip can be withdrawn at any time before its release, even by its first line. It's then on no list and in no queue, gets no `RESEND` or `CHECK`, and doesn't count toward the quota. Any fragment, declaration or correction for it, even a repeat, gets `ERR withdrawn` and changes nothing. The name stays taken, so the vessel sends the records again under another. Each withdrawal is written to the server's log. One that comes after the release is a conflict, and the trip stays with its validator.

| A validator sends | To get |
|-|-|
| `NEXT [seconds]` | The next ready trip, waiting in line for up to that long. The reply is `OK 0` if there's none, or `ERR later` if the time is up while those ahead are still being served |
| `HELD [vessel trip]` | A page of the trips that are held back, after the one that's named |
| `MINE [count]` | A page of the trips that were released to this validator, oldest first, after that many |
| `SHOW vessel trip` | One trip and its conflicts, with its haul log if it was released to this validator |

The reply is `OK n` and then n lines. Ask for pages until one is empty. A trip's line has its vessel, its name, and `held`, `ready`, `released validator` or `withdrawn`. Then come any of `missing gap…`, `surplus haul…`, `struck haul…`, `mismatch COD=caught/declared…`, `corrections count` and `conflicts count`. A withdrawn trip only shows its conflicts and their count.

A log gives the hauls and the landing as corrected. After `landed` come these lines, in this order:
1. `replaced fragment haul part/parts catch…` for each stored fragment of a corrected or struck haul, by haul and then part.
2. `replaced declaration last-haul catch…`, if a stored original was corrected.
3. Every correction, by number, as in `correction 1/3 haul 2 COD=40`, `correction 2/3 strike 9` and `correction 3/3 declaration 2 COD=90`.
4. Each conflict, as a fragment, a declaration, a correction or `withdrawal` after the word `conflict`.

A release is never made again, even if its reply is lost. So after a lost connection or `ERR unconfirmed`, a validator should check `MINE`. A connection that was lost during a wait may keep its place in line for a few minutes, and be given a trip. So check again once that wait would have ended.

| Error | Meaning |
|-|-|
| `ERR bad` | The line is garbled, is over a limit, or isn't for this role |
| `ERR denied` | The token is wrong |
| `ERR unknown` | Nothing of that trip has arrived |
| `ERR withdrawn` | The trip is withdrawn, so the line needn't be sent again |
| `ERR quota` | The vessel has 1,000 trips held back, so it can't start another |
| `ERR later` | Nothing was done, as when the disk or memory is full, or there are too many connections |
| `ERR unconfirmed` | The request may or may not have been carried out |

A trip can have 1,000 hauls of 20 parts, and 100 corrections. A fragment can list 20 species, and a declaration or a correction 200, each once and with up to 99,999,999 kg. A name has up to 64 letters, digits, dots, dashes and underscores, and a request has up to 4,096 bytes.

## What's proved
The compiler proves the rules below for any messages in any order. The proofs stop in three places:
- They're about how the server decides each request (src/engine.stet). Reading the request and writing the reply are only tested.
- They don't promise that a reply comes. A panic or a lack of memory can cut a request off, and a full disk or memory can refuse one.
- They only hold across a restart if the disk gives back what was saved, which is only tested.

**Releases**
- A released trip, as corrected, has every haul from one to its declared last, each whole, and no other. For every species, they add up to the declared landing. It lacks none of a set of corrections.
- Its validator's log has each haul's own catches under that haul's number, as corrected. It also has every correction, and exactly the stored originals that they replaced.
- A trip is released at most once. After that its hauls, its declaration, its corrections and its validator never change.
- Every complete trip that hasn't been released or withdrawn is in the queue, once, and trips leave it in the order they became ready. One that stays ready keeps its place, and one that's held back again loses it. A release is only refused if no trip is ready.

**Messages**
- No message overwrites a fragment, a declaration or a correction that's stored, and a trip has nothing that wasn't sent for it.
- Until a trip is withdrawn, a message is a repeat if the trip already has it. Otherwise it's a conflict if it disagrees with the trip's records or comes after the release, and else it's stored. The one exception is a message that would start a trip for a vessel at its quota, which is refused.
- A trip keeps its first 100 different conflicts for good, and `NEXT` and `SHOW` give them all. Once it's withdrawn, it keeps no new ones.

**Corrections** (src/proofs/corrections.stet)
- For each haul, and for the declaration, the highest-numbered stored correction stands. Nothing undoes it but a higher-numbered one for the same haul, or for the declaration.
- Messages that don't conflict give the same trip in any order, as long as it isn't released or withdrawn between them. Its place in the queue may differ.

**Withdrawals** (src/engine.stet and src/proofs/withdrawals.stet)
- A withdrawal is only confirmed once the trip is withdrawn. From then on the trip never changes and is never released. Another withdrawal is a repeat, and any other message is refused as withdrawn.
- Nothing withdraws a trip but a withdrawal that names it, from its own vessel. A released trip is never withdrawn.
- A withdrawn trip is on no list and in no queue. It doesn't count toward the quota, and its vessel isn't reminded of it. Other trips keep their places.
- `SHOW` gives only its name, that it's withdrawn, and its conflicts. That's the same whether a message that doesn't conflict came just before the withdrawal or just after.

**Lists and gaps**
- A held trip's gaps are exactly what hasn't arrived of its hauls, its declaration and its corrections. Hauls count up to the declared last one, or until then the highest that's been heard of. Corrections count up to the highest stored `end`. An original that's corrected or struck is no gap.
- Its surplus hauls are listed exactly, as are the struck ones that aren't above its last, and its mismatches once it has no gaps.
- A held trip always has a gap, a surplus haul, a struck haul or a mismatch to show, and no other trip does.
- The pages of `HELD` have exactly the held trips, in order, and a vessel's reminders are made from exactly its own. The pages of `MINE` have exactly that validator's releases, in the order they were made. A page is only empty if there are no more.

**Snapshots** (src/snapshot.stet and src/proofs/reload.stet)
- A snapshot loads back as the same trips, with the same corrections, conflicts, withdrawals and validators. The queue and each validator's list keep their order.
- Freeing unused memory after a start changes no trip, list or place in the queue.

**Privacy** (src/proofs/privacy.stet)
- A connection only acts in the role and the name that it signed in with. A vessel's message changes no other vessel's trips.
- What a vessel is told depends only on its own trips. Other vessels can still slow its replies, fill the disk or memory, or be ahead of it in the queue.
- Only the validator who got a trip is given its log. Of a released trip, `SHOW` tells any other only who got it, how many corrections it has, and its conflicts. But a conflict is shown whole, so it can give away a haul or the landing. And while a trip is held, every validator sees its mismatched totals.

## What's only tested
Tests check each of these on many inputs, but no proof covers them.
- Requests are parsed, replies are written and tokens are checked as this page says. That takes in passing on which trip or page a validator asked for, turning a log into its `replaced` and `correction` lines, and spelling out each of a trip's gaps and mismatches.
- A `RESEND` is sent for each trip that has gaps, and a `CHECK` for each that has mistakes, at sign-in and at each interval. Gaps, surplus hauls and struck ones are in order, with runs of missing hauls joined.
- Withdrawals are written to the server's log, and so are conflicts, even with a withdrawn trip.
- Validators are served in the order they asked, are woken when a trip is ready, and aren't told `OK 0` while one is.
- What's confirmed is on disk, nothing is shown before it is, and the disk gives back what was saved. The tests simulate crashes, power failures and a failing disk, during a snapshot too.
- Snapshots from before there were corrections, and before there were withdrawals, still open.
- The limits have the numbers that are given here, and a full memory refuses new records but not releases. The longest log, corrections, conflicts, gaps and `CHECK` can be read once a memory limit of 64 MB is full.
- With 32 MB full, each of 300 clients at once gets its whole reply or `ERR later`, however it reads, and the server then serves as before.
- A restart takes about the same memory, for trips of drawn shapes, and a server that says it's listening answers.
- Loading a snapshot takes work in proportion to its trips.
- A token is either refused at the start or can sign in.
- A server that can't start exits with 1, 2 or 3, as the table says.

The tests also compare every reply with a plain model of two vessels and two validators, script vessels on a lossy link, and run the largest trip through the built program, plain, withdrawn and with the most corrections.

## What's checked as it runs
A name, a species, a weight or a number that's out of range is refused when its line is parsed. Indexes and sums that aren't proved safe are checked too. If such a check failed inside a command, the server would stop, and wouldn't give a wrong answer.

To check all of this, run `stet prove --thorough` and `stet test --thorough --scripts`. NOTES.md has the rules that must always hold, and the finer ones that this page leaves out.
