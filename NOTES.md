# Notes

## Open questions about the spec
- **What if a pattern isn't as long as the list of needs,** as with four on and four off against a week? Both repeat, and the cycle that's covered runs until they line up again, here 56 days.
- **May patterns be mixed?** Yes. Each officer keeps to one permitted pattern for good, and counts as one head however many days it works.

## Rules that must always hold
1. No day is ever short of officers, counting the duties that wrap around the end of the cycle.
2. Officers are whole people, and the headcount is the number who start.
3. The counting argument is true: nobody can cover the needs with fewer officers than it says.
4. A headcount is called the minimum only when no smaller one covers the needs.
5. Otherwise the gap is stated, and the true minimum lies within it.
