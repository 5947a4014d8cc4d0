# Notes

## Open questions
- **How exact is "an hour's ride"?** The brief doesn't say. A plain amount may be off by a quarter either way, so that's 45 to 75 minutes. "Within" and "at least" are exact.
- **Does a ferry take longer than a bridge?** Here it doesn't. Only the distance by road and the speed count.
- **Which places does a published book fix?** Here, those that its claims name. She can lock any other place by hand.
- **What does "any one map" ask for?** Here it's more than checking the map that she has drawn: the program also looks for claims that contradict each other, and for a layout that fits them all.

## Rules that must always hold
1. Nobody crosses a river except by a bridge or a ferry that exists in that book.
2. Every broken claim is listed with its chapter, and no claim that holds is called broken.
3. A place that a published book has fixed stays where it is until I unlock it.
4. If I put a place down on a shaded spot, its claims hold. If a spot isn't shaded, they don't.
5. If I'm told that a map fits, it does, and if I'm told that no map can, none can.
6. The travel table that I export agrees with the checks.
7. I never lose my work, and a file that can't be read is never overwritten.
