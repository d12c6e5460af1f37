# Notes

## Open questions
- **Does a bare tree cast shade?** The spec only gives the months when trees have leaves. Out of
  leaf, the trunk casts shade and the branches don't. Real branches dim the light, so a winter bed
  under a tree gets less than the map says.
- **Is the trellis part of a bed?** It is here: it stands along one side of a bed and slides with it.
- **Does low sun count?** Every step with the sun above the horizon counts in full, however weak.

## Rules that must always hold
1. A bed is called sunny only if its dimmest cell meets its target on every sampled day of its season.
2. Where shadows overlap, I lose each time step only once.
3. Making something taller never adds sun anywhere.
4. Shadows fall where the real sun would put them, for my latitude and my north.
5. A suggested place is free to build on, and has the sun that it promises, with my trellis counted.
6. If I measure from the fence as the sheet says, the bed ends up where it is on the map.
7. My drawing is never lost or overwritten without a word.
