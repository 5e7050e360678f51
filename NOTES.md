# Notes

## Open questions about the spec
- **Which parts are "every part of the body"?** The spec names coats, boots, mittens and layers. An outfit here also covers the head and the legs, so it needs a hat and trousers, donated or owned.
- **How much too large may anything but boots be?** The spec sets no limit, so there's none unless the caseworker gives one. A small child can get an adult's coat if nothing closer is free.
- **Who sets the required warmth and the boots' extra room?** Each has a default, which a caseworker can change for one person. The defaults are guesses that the drive should confirm.

## Rules that must always hold
1. Nobody is assigned an item smaller than their size.
2. Boots never exceed the allowed extra room.
3. Each donation goes into at most one outfit.
4. Every part of the body is warm enough by itself. Extra warmth in a coat never makes up for missing boots or mittens.
5. Two layers count together only if one fits over the other.
6. What the appeal asks for really would finish the outfits that it says.
7. A person's name is seen only by their caseworker and the coordinators.
