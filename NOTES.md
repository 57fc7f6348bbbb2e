# Notes

## Open questions
- **How close is too close?** The spec doesn't say. A mistake's result has to be more than 5% of the right answer away from it, unless she sets another gap.
- **May two mistakes give the same wrong result?** The spec only separates the right answer from each mistake, so such a version is kept, and the key says which results can't be told apart.
- **What if a mistake has no result,** as when it divides by zero? The key would have nothing to identify, so the version is rejected.
- **Is a short set exported?** Yes, with the shortage stated on the screen and at the top of the key. An empty set isn't.

## Rules that must always hold
1. A student who works from the numbers printed in the question gets the answer in the key.
2. Every exported version meets all of my limits.
3. No mistake that I listed gives the right answer, or one close to it, in any exported version.
4. No two versions share all their values.
5. If I get fewer versions than I asked for, I'm told.
6. The key always matches the questions beside it, and names the mistake behind each wrong result.
7. I never lose what I typed, or the key to questions that I've already handed out.
