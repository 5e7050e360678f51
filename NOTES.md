# Notes

## Open questions about the spec
None.

## Rules that must always hold
1. Nobody is assigned an item smaller than their size.
2. No round gives anyone, or counts as theirs, a garment of any kind that exceeds their extra room for that part.
3. Each donation goes into at most one outfit.
4. Every part of the body is warm enough by itself. Extra warmth in a coat never makes up for missing boots or mittens.
5. Two layers count together only if one fits over the other.
6. What the appeal asks for really would finish the outfits that it says, for the drive as it was when its round began.
7. A person's name is seen only by their caseworker and the coordinators.
8. Any garment that matches a line of a round's appeal fits the people whom that line is for.
9. A packed outfit changes in two ways only: it's delivered, or it's unpacked, which ends it. The one exception is that its delivery can be undone, which leaves it packed. It has the same items and the same request for as long as it lasts.
10. A change during a round costs only the outfit that it touches.
11. Every saved outfit keeps rules 1 to 5 for the request and the donations as they are when it's saved, and again whenever one of its donations is corrected.
12. A closed account can see and do no more than the public, also after a restart. It's never opened again.
13. Account 1 signs in by `ADMIN_TOKEN` alone, and is never closed.
14. A delivered garment goes to nobody else, unless it has come back or its delivery was undone, whichever copy runs the round.
15. Nobody is given a garment that they returned, whichever copy runs the round, and whatever is undone or restocked later.
16. An outfit made after a return is whole, fitted and warm, counting only garments that it packs or the person still has.
17. A corrected donation keeps the id on its tag, and shows the same values wherever it's listed.
18. A refused correction changes nothing.
19. Undoing a delivery leaves the request, its outfit and its donations as they were before that delivery, apart from any renaming.

## Other rules
- An outfit includes a hat and trousers, donated or owned.
- The required warmths and the extra room, including the boots', have the defaults in README.md. A caseworker may change them for one person.
- A person has one size for each part.
- A request that was saved without a limit for a part has the default, and keeps its place. An outfit that it already has stays as it is, even if that's over the limit and the request is renamed. Correcting a donation may leave that part as far over the limit as it was, and no further.
- Nobody gets part of an outfit. Someone who can't be dressed all over waits, and holds nothing.
- The most outfits come first, before earlier or needier requests, so someone who lacks everything can be passed over for two people who each lack one thing. But within a round, nobody waits who could be dressed from what's left, together with one later request's outfit.
- A round needn't find the best possible plan. What README.md gives is close enough.
- Among garments that would do, a person gets fewer, closer and lighter ones.
- A garment that a person owns, or has received and kept, counts only if it fits by the same rules as a donation. What they've received doesn't count toward the 50 that `owns` allows.
- A person who already owns enough gets an outfit with nothing to pack. Once that's delivered it stays as it is unless the delivery is undone, since there's nothing to return. If they need more, their caseworker submits a new request.
- A round never changes an earlier round's outfits, even those that aren't packed, so that a printed list stays good. That can leave waiting someone who could have been dressed.
- Removing a donation, withdrawing a request, or changing more of it than the name takes its outfit apart, and the other items go back into stock. If the outfit is packed or delivered, that's refused with 409.
- An assembled outfit outlasts a donation's correction if all of its items can still be worn, with any of the person's own garments, as a whole, fitted and warm outfit. Its `is_worn_under` and `worn_with` change only for a part that can't be worn as it was. Nothing is added from stock, and no item is dropped, even one that's no longer needed. If they can't be worn so, the correction is still saved and the outfit is taken apart, as the owner has decided.
- Unpacking, or a return, ends the outfit. Its items that weren't delivered go back into stock, and its request waits in its place.
- A delivered garment stays out of stock and can't be removed, even after its outfit has ended or its request is withdrawn. Only a return, undoing its delivery, or restocking it after a withdrawal changes that.
- A delivery can be undone only while its outfit lasts, so not after a return. That never touches an earlier delivery or return, and its items don't count as returned.
- Only a garment whose request was withdrawn can be restocked by its id. Whoever returned it earlier still never gets it.
- A correction that sends `received` gets 400, like any other field that can't be set.
- A returned donation is kept from that one request for good, even after either is corrected, and the appeal doesn't count on it for them. Anyone else may have it, and they may have another just like it. The rules here on the most outfits, the queue and the appeal hold within that limit.
- A corrected request keeps its place in the queue, and an outfit that's made again has a new id.
- A change made while a round runs counts as if it were made just after, except that a corrected donation costs its planned outfit even if that would still do. The round leaves out an outfit if one of its donations was removed or now has other values, or its request was withdrawn or now differs in more than the name. A return counts as such a correction. It saves the rest, and gets 201 even if none is left. What's added, unpacked or restocked meanwhile waits for the next round.
- A round publishes the appeal that it worked out. After any correction, during the round or later, that may be out of date until the next round.
- An upgrade leaves the published appeal as it is until the next round.
- An upgrade leaves an outfit that an old copy has already saved with a kept or returned garment. Delivering it gets 409, and unpacking it lets its request wait again.
- A round saves nothing and gets 409 `stale_round` if another round ends first.
- A round whose coordinator is closed while it runs gets 401 and saves nothing, so rule 12 comes before rule 10.
- While a round is being saved, which takes a few seconds for a large one, other changes to donations, requests and outfits wait for it. If they keep getting in its way, every other write waits too.
- The appeal counts on each garment in stock for at most one outfit, starting with whoever lacks the fewest. Among those who lack the same number, the most outfits come first, and the owner accepts that the queue needn't be followed. It shows sizes and counts, and no names.
- Once the items of the appeal's first groups have all come, the next round assembles at least as many outfits as those groups say, unless a waiting request or a donation was changed or removed since the appeal's round began. They may be for other people, since nothing is held for anyone.
- A new token ends the last one that was issued for its account. `ADMIN_TOKEN` works until the setting is changed. A token that an older build issued for account 1 gets 401.
- A call that's still arriving when its account is closed gets 401. One whose transaction has already begun may finish.
- A closed account's requests keep their places and outfits, and coordinators can still see and change them. Accounts that it added stay open, and tokens that it issued for them still work.
- There's no quota on what an account records.
- A request's or an account's name gets 400 if it's only Unicode white space, even in a correction that leaves it as it was. Any other is kept just as it's sent. A blank one that's already saved goes on working, and its request can be renamed.
- Two requests with the same name are taken to be for two people.
