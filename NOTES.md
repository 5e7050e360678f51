# Notes

## Rules that must always hold
1. Nobody is assigned an item smaller than their size, and no round gives anyone, or counts as theirs, a garment that exceeds their extra room for that part.
2. Each donation goes into at most one outfit.
3. Every part of the body is warm enough by itself, and two layers count together only if one fits over the other. Extra warmth in a coat never makes up for missing boots or mittens.
4. Every outfit is whole and keeps rules 1 to 3, counting only garments that it packs or that the person still has. That holds for the request and the donations as they are when it's saved, and again whenever one of its donations is corrected.
5. What the appeal asks for really would finish the outfits that it says, for the drive as it was when its round began. Any garment that matches a line fits the people whom that line is for.
6. A change during a round costs only the outfit that it touches.
7. A corrected donation keeps the id on its tag, and shows the same values wherever it's listed. A refused correction changes nothing.
8. A packed outfit has the same items and the same request for as long as it lasts. It can only be delivered, or unpacked, which ends it. Undoing its delivery leaves it packed, and leaves its request and its donations as they were before that delivery, apart from any renaming.
9. A delivered garment goes to nobody else, unless it has come back or its delivery was undone, and no request is given a garment that it returned. Both hold whichever copy runs the round, and a return stands whatever is corrected, undone or restocked later.
10. A person's name is seen only by their caseworker and the coordinators.
11. A closed account can see and do no more than the public, also after a restart, and is never opened again. This comes before rule 6, so a round whose coordinator is closed while it runs gets 401 and saves nothing.
12. Account 1 signs in by `ADMIN_TOKEN` alone, and is never closed.

## Other rules

### Who gets what
- Nobody gets part of an outfit. Someone who can't be dressed all over waits, and holds nothing.
- The most outfits come first, before earlier or needier requests, so someone who lacks everything can be passed over for two people who each lack one thing. But within a round, nobody waits who could be dressed from what's left, together with one later request's outfit.
- Among garments that would do, a person gets fewer, closer and lighter ones.
- A round never changes an earlier round's outfits, even those that aren't packed, so that a printed list stays good. That can leave waiting someone who could have been dressed. An outfit that's made again has a new id.
- A garment that a person owns or has received counts only if it fits by the same rules as a donation.
- A person who already owns enough gets an outfit with nothing to pack. Once that's delivered there's nothing to return, so if they need more, their caseworker undoes the delivery or submits a new request.
- Someone who returned a donation may have another just like it. The rules on the most outfits, the queue and the appeal count only on the donations that each person may have.

### The appeal
- It shows sizes and counts, and no names. Among people who lack the same number of items, it counts on the stock for the most outfits, even if that doesn't follow the queue.
- Once the items of its first groups have all come, the next round assembles at least as many outfits as those groups say, unless a waiting request or a donation was changed or removed since the appeal's round began. They may be for other people, since nothing is held for anyone.

### Requests
- Each request is a different person, even if two have the same name. So someone who's submitted again has received and returned nothing.
- A corrected request keeps its place in the queue. A correction that sends `received`, or any other field that can't be set, gets 400.
- A null for a part's extra room means the default, except for the feet, where it gets 400. A request always shows all five parts.
- What a person has received doesn't count toward the 50 garments in `owns`.
- White space in a request's or an account's name is as Unicode defines it. A name that's accepted is kept just as it's sent.

### Correcting a donation
- An assembled outfit outlasts a correction if all of its items can still be worn, with any of the person's own garments. Its `is_worn_under` and `worn_with` change only for a part that can't be worn as it was. Nothing is added from stock, and no item is dropped, even one that's no longer needed.
- A correction to the values that a donation already has gets 200, even if it's packed or delivered.

### Deliveries and returns
- A delivered garment has `is_delivered`, and its `outfit_id` is null once that outfit has ended. It stays out of stock and can't be corrected or removed, even after its request is withdrawn, until it's returned or restocked or its delivery is undone.
- A return gets 409 while the request's outfit is packed and not yet delivered. It ends any other, whose undelivered items go back into stock.
- The items of a delivery that's undone leave `received`, and don't count as returned. Earlier deliveries and returns stand.

### During a round
- A change counts as if it were made just after the round, except that a corrected donation costs its planned outfit even if that would still do. A return costs its request's planned outfit, and a new name doesn't. What's added, unpacked or restocked waits for the next round.
- A round gets 201 even if changes leave it no outfit. If another round ends first, it saves nothing and gets 409 `stale_round`.
- While a round is being saved, which takes a few seconds for a large one, other changes to donations, requests and outfits wait for it. If they keep getting in its way, every other write waits too.

### Accounts
- A new token ends the last one that was issued for its account. `ADMIN_TOKEN` works until the setting is changed.
- A call that's still arriving when its account is closed gets 401. One whose transaction has already begun may finish.
- A closed account's requests keep their places and outfits, and coordinators can still see and change them. Accounts that it added stay open.
