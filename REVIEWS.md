# Reviews

## 2027-01-08, at 91a188a
No bug was found. The gaps below are for the owner to decide, and the first comes closest to one.

### What was tried
All of it was over HTTP, on the running program.
- Strangers, wrong roles, another caseworker, a closed account, odd names, bad bodies and queries, and repeats with and without an idempotency key.
- 4,000 random actions in turn, and 18,000 from 12 callers at once: donations, corrections, removals, requests, packing, delivery, returns and rounds. A separate checker found every outfit fitted and warm, no donation used twice or given back to its returner, and the lists in agreement. Nothing got a 5xx.
- In the first of those runs, 323 corrections kept their outfit exactly when it could still be worn, no round broke the rule on the queue, and 101 appeals finished the outfits that they said once their items came.
- Drives of 1,000 and 10,000 people: standard sizes, one school year, all alike, scarce stock, just enough stock, and two layers needed everywhere. Also 40,000 people (148 s), and 10,000 who each own 50 garments, with 300,000 in stock. Every round that finished was within 1% of `most_possible`.
- A kill during a round for 10,000. Nothing was saved or lost, and after a restart the same call dressed everyone once.

Upgrading an older database and running several copies weren't tried.

### Gaps for the owner
Each was seen, and follows from something that README.md or NOTES.md says.
1. **A round for 10,000 can reach the five-minute limit.** README.md gives about half a minute, or two with the most room. The drive had 10,000 people and 60,000 single donations, with sizes and garments drawn as in test/drive.py. With the defaults, its round took 73 s. With everyone's `warmth` at head 6, torso 8, legs 6, hands 6 and feet 7, it took 132 s. With the most `extra_room` as well, it took 286 s on an otherwise idle machine of four cores. While two other drives ran on that machine, it got 503 "it can't be done now" at 300 s. There's no way to run a round for part of a drive.
2. **Someone who loses their outfit during a round is missing from its appeal.** A person lacked only boots of 54, and the one pair was corrected to 53 in mid-round. The round said that 607 still waited. Its appeal said 606, and asked for no boots of 54. Only another round mends that.
3. **A delivery that's recorded by mistake can't be undone.** Unpacking gets 409, and a return keeps those garments from the request for good. After boots were returned that way, the person waited and the appeal asked for boots, while theirs were in stock.
4. **A return is remembered for the request, and not the person.** After that request was withdrawn and submitted again, the next round gave it the returned boots.
5. **What a withdrawn request had kept can't come back under its tag.** Mittens and boots were delivered, the mittens returned and the request withdrawn. Returning the boots then got 404, and removing them 409.
6. **The appeal can ask for more than is needed.** Two people lack a hat. One needs hands of size 5 and warmth 4, and the other size 4 and warmth 7. The stock has liners of size 5 and warmth 5, and mittens of size 5 and warmth 3. The appeal asked for two hats, mittens and liners. With the stock set aside for the second person, two hats and mittens would do.
7. **An earlier round's outfit can leave someone waiting.** A person with feet of 34 got boots of 36. A person of 36 and boots of 34 then came, and the next round assembled 0, though nothing was packed.
8. **A closed coordinator can keep access.** One added a second coordinator and issued its token. After the first was closed, that token could still list every request.

The owner has already accepted that a delivered outfit with nothing to pack stays as it is. Withdrawing its request does get 409.

README.md says that a round runs out of memory with a million garments. A million alike, with one request, took 3 s. A mixed million wasn't tried.
