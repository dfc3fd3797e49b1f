# Notes

## Open questions
- **Are the shares cumulative?** SPEC.md speaks of "cumulative spending thresholds", so they are: the usual three classes are `[80, 95]`. A list that falls, such as `[80, 15, 5]`, is refused, since it was probably meant as each class's own share.
- **May an item number appear twice?** SPEC.md doesn't say. It may, as one part is often stocked in several warehouses. Each entry counts as an item of its own, and if two have the same value and number, the lower warehouse ranks first.
- **Is there a limit on memory, or on the time for each item?** SPEC.md asks only for linear work, so there's none. Hundreds of tiny warehouses make the four-core tables large, and some spacings of warehouse numbers are slow to look up (README.md, Speed). Giving such lists to one core would cap both, but make most of them slower.

## Rules that must always hold
1. The top class is the fewest of my most valuable items that reach its share, and each later boundary follows the same rule.
2. Of two items with the same value, the lower item number ranks first, so the order of my list never changes an item's class.
3. No item is lost, repeated or altered, and the class totals add exactly to the whole.
4. A list with a negative value is refused, and good input never is.
5. A class's cutoff is the lowest value in it.
6. When I classify by warehouse, each warehouse gets the classes that it would get alone.
7. No order of the items makes the work for a boundary more than linear.

## Other rules
- Items that are worth nothing are always in the last class, even with a share of 100. If the total is 0, all the other classes are empty.
- A share of 0, or one that repeats the share before it, gives an empty class.
- A negative value refuses the whole list, in every warehouse, and the refusal names the first such item. If the shares also fall, that's what is reported.
- Item and warehouse numbers may be any Int. A warehouse with no items isn't listed.
- Whether an item is in a class never depends on the order of the list, but its place within the class may.
