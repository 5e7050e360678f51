# Reviews

## 2027-01-08, at 91a188a
No bug was found. The gaps below are for the owner to decide, and the first comes closest to one.

### What was tried
All of it was over HTTP, on the running program.
- Strangers, wrong roles, another caseworker, a closed account, odd names, bad bodies and queries, and repeats with and without an idempotency key.
- 4,000 random actions in turn, and 18,000 from 12 callers at once: donations, corrections, removals, requests, packing, delivery, returns and rounds. A separate checker found every outfit fitted and warm, no donation used twice or given back to its returner, and the lists in agreement. Nothing got a 5xx.
- In the first of those runs, 323 corrections kept their outfit exactly when it could still be worn, no round broke the rule on the queue, and 101 appeals finished the outfits that they said once their items came.
- Drives of 1,000 and 10,000 people: standard sizes, one school year, all alike, scarce stock, just enough stock, and two layers needed everywhere. Also 40,000 people (148 s), and 10,000 who each own 50 garments, with 300,000 in stock. Every round that finished was within 1% of `most_possible`.
- A kill during a round for 10,000. Nothing was saved or lost, and after a restart the same call dressed everyone once.

Upgrading an older database and running several copies weren't tried.

### Gaps for the owner
Each was seen, and follows from something that README.md or NOTES.md says.
1. **A round for 10,000 can reach the five-minute limit.** README.md gives about half a minute, or two with the most room. The drive had 10,000 people and 60,000 single donations, with sizes and garments drawn as in test/drive.py. With the defaults, its round took 73 s. With everyone's `warmth` at head 6, torso 8, legs 6, hands 6 and feet 7, it took 132 s. With the most `extra_room` as well, it took 286 s on an otherwise idle machine of four cores. While two other drives ran on that machine, it got 503 "it can't be done now" at 300 s. There's no way to run a round for part of a drive.
2. **Someone who loses their outfit during a round is missing from its appeal.** A person lacked only boots of 54, and the one pair was corrected to 53 in mid-round. The round said that 607 still waited. Its appeal said 606, and asked for no boots of 54. Only another round mends that.
3. **A delivery that's recorded by mistake can't be undone.** Unpacking gets 409, and a return keeps those garments from the request for good. After boots were returned that way, the person waited and the appeal asked for boots, while theirs were in stock.
4. **A return is remembered for the request, and not the person.** After that request was withdrawn and submitted again, the next round gave it the returned boots.
5. **What a withdrawn request had kept can't come back under its tag.** Mittens and boots were delivered, the mittens returned and the request withdrawn. Returning the boots then got 404, and removing them 409.
6. **The appeal can ask for more than is needed.** Two people lack a hat. One needs hands of size 5 and warmth 4, and the other size 4 and warmth 7. The stock has liners of size 5 and warmth 5, and mittens of size 5 and warmth 3. The appeal asked for two hats, mittens and liners. With the stock set aside for the second person, two hats and mittens would do.
7. **An earlier round's outfit can leave someone waiting.** A person with feet of 34 got boots of 36. A person of 36 and boots of 34 then came, and the next round assembled 0, though nothing was packed.
8. **A closed coordinator can keep access.** One added a second coordinator and issued its token. After the first was closed, that token could still list every request.

The owner has already accepted that a delivered outfit with nothing to pack stays as it is. Withdrawing its request does get 409.

README.md says that a round runs out of memory with a million garments. A million alike, with one request, took 3 s. A mixed million wasn't tried.

## 2027-01-08, at 6db9566
No bug was found. This review looked where the one above didn't, and its gaps are numbered on from there.

### What was tried
Every round and every check went over HTTP. The large generated drives were loaded by SQL.
- Upgrades from six older builds (54397ec, 0d86593, 09cf294, 2766b71, c62fc11 and a31d2ea), each with waiting, assembled and packed requests, and with the old copy still serving. The lists and the appeal were kept, and renaming, correcting, delivering and returning then worked. Only a31d2ea, which has deliveries, would start again.
- Three copies on one database: starting together, one idempotency key sent to all three, an account closed through another copy, and 35,000 random changes from 12 callers. A separate checker read the lists after every few hundred. It found every outfit fitted and warm, and no donation used twice or given back to its returner. None of those changes got a 5xx.
- A round for 20,000 while 60 callers used three copies. It was saved, and the longest wait was 4 s. Also six rounds at once, a coordinator who hangs up, and the database's connection cut in mid-save, which saved nothing.
- 470 drives of 200 to 10,000 people that were built from a known full answer, 440 scarce drives copied up to 5,000 people for their ties, and 500 of 4,000 people with lopsided stock, many in order of size. The worst round dressed 197 of a possible 200. Those of 1,000 or more were within 1%, and the slowest took 32 s.
- 400 drives of 100 to 2,000 people in which only the hats were missing. The first group had at least 99% of the people, and the next round always kept the appeal's word.
- Packing, correcting, delivering and returning 10,000 outfits with volunteers' and caseworkers' own tokens, also in a drive that had started small. No call took a second.
- Misspelled and null fields inside a request, the largest pages and appeal, and names in the log.

### Gaps for the owner
Each was seen, and follows from something that README.md or NOTES.md says.

9. **An old copy that's still running gives away what someone has kept.** README.md warns of this, but nothing stops it. With c62fc11 still serving, Bat returned his boots. That copy's round then put the four garments that he'd kept into Dorj's outfit. The new build listed it and let it be packed. Only delivering it failed, with 409 "it already exists".
10. **A toddler's outfit from the first build can still go out.** After the upgrade, a child of 86 cm kept a coat and trousers of 182, though the request showed an extra room of 18 and 12. It was packed and delivered with no warning, and no list picks out such outfits.
11. **A round's choice of size can cost the next outfit.** One person has feet of 35, and another has feet of 33 and no hat. The stock has boots of 35 and 36. The round gave the first person the 35s, so the appeal asked for a hat and boots while the 36s lay unused. Had they been given the 36s, a hat would have done. Once a hat came, the next round assembled 0.
12. **The neediest person can be passed over in every round.** Request 1 owned nothing, and the stock had all but a hat and boots. Five times, those two came, along with two new requests that each lacked one of them. The new ones were dressed each time, and request 1 still waited. A coordinator has no way to put someone first.
13. **Swapped tags can't be put right without losing the outfit.** An outfit's coat was corrected to trousers, and then its trousers to a coat. The first correction took it apart, though the same five garments would still do. This bears on the open question in NOTES.md.
14. **One volunteer can stop every round.** After 1,100 calls that each recorded 1,000 mixed garments, a round for 1,000 people got 500 for its memory limit. Donations can only be removed one at a time. A mixed million took 1 s, so the limit for a drive of that many people is a little higher than README.md says.
