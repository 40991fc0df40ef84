# Notes

## Open questions
- **When may a broken assumption come back?** The spec asks for a more general version "next time", and also has a failure limit, which only matters if an assumption can be tried again. Here the item first has to get a more general version at the tier that broke, or a higher one. After that the assumption can be proposed again, until it reaches the limit.
- **How far is an item demoted?** To its plain form, tier 0. An item has one installed version, so no lower tier is kept in reserve against the budget.
- **Is "never proposed again" really for ever?** Here it is, for as long as the policy lives, so every item that has had a failure keeps a little memory.

## Rules that must always hold
1. An assumption that has reached its failure limit is never proposed for that item again.
2. A preparation that finishes after its assumptions broke is never installed.
3. Each item has at most one preparation pending.
4. Installed versions fit the size budget.
5. I'm never told to run a version on input that breaks its assumptions.
6. I'm only asked for a preparation when its expected savings repay its cost.
7. After an assumption breaks, the version that I'm asked for in its place is more general.
