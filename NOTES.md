# Notes

## Open questions about the spec
- **Which parts are "every part of the body"?** The spec names coats, boots, mittens and layers. An outfit here also covers the head and the legs, so it needs a hat and trousers, donated or owned.
- **How much too large may anything but boots be?** The spec sets no limit, so there's none unless the caseworker gives one. A small child can get an adult's coat if nothing closer is free.
- **Who sets the required warmth and the boots' extra room?** Each has a default, which a caseworker can change for one person. The defaults are guesses that the drive should confirm.
- **Should the neediest come first?** The spec asks for the most outfits, which favors people who lack little. While stock is short, someone who owns nothing can wait through many rounds.
- **Is height enough to size a coat or trousers?** Each part has one number, so a caseworker has to give a larger one for a broad adult.

## Rules that must always hold
1. Nobody is assigned an item smaller than their size.
2. Boots never exceed the allowed extra room.
3. Each donation goes into at most one outfit.
4. Every part of the body is warm enough by itself. Extra warmth in a coat never makes up for missing boots or mittens.
5. Two layers count together only if one fits over the other.
6. What the appeal asks for really would finish the outfits that it says.
7. A person's name is seen only by their caseworker and the coordinators.

## Other rules
- Nobody gets part of an outfit. Someone who can't be dressed all over waits, and holds nothing.
- More outfits come before earlier requests, so someone who lacks everything can be passed over for two people who each lack one thing. But within a round, nobody waits who could be dressed from what's left, together with one later request's outfit.
- Among garments that would do, a person gets fewer, closer and lighter ones.
- A garment that a person owns counts only if it fits by the same rules as a donation.
- A person who already owns enough gets an outfit with nothing to pack.
- A round never changes an earlier round's outfits, even those that aren't packed.
- Removing a donation, withdrawing a request, or changing more of it than the name takes its outfit apart, and the other items go back into stock. If the outfit is packed, that's refused with 409.
- A corrected request keeps its place in the queue, and an outfit that's made again has a new id.
- A round saves nothing and gets 409 `stale_round` if another round ends first, or if a waiting request or a donation in stock is changed or removed while it runs. What's added meanwhile waits for the next round.
- The appeal counts on each garment in stock for at most one outfit, starting with whoever lacks the fewest. It shows sizes and counts, and no names.
- Two requests with the same name are taken to be for two people.
