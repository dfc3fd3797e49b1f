# Notes

## Rules that must always hold
An item is one row of the list. A part is all the rows with one item number, whatever their warehouses. Items are ranked overall and by warehouse, and parts are ranked by part.

However I classify:
1. No row is lost, repeated or altered, and the class totals add exactly to the whole.
2. The top class is the fewest of my most valuable items or parts that reach its share, unless a limit cuts it short. Each later boundary follows the same rule, whatever the limit.
3. Of two with the same value, the lower item number ranks first, and the order of my list never changes a row's class.
4. A class's cutoff is the value of its cheapest item or part.
5. Three things are refused, and the first that applies is reported: shares that fall, a negative row, and a negative limit. A negative row refuses the whole list, even if its part adds up to more than nothing, and the refusal names the first in the list. A negative limit is refused even with no shares or no rows. Everything else gets an answer and never a crash, however large a part's value or the limit is.
6. No order of the rows, no spacing of their item numbers and no limit makes the work for a boundary more than linear.

By warehouse:

7. Each warehouse gets the classes that it would get alone.

By part:

8. A part's value is the exact sum of its rows, however they're spread over warehouses. A class's total is the same whether I add up its parts, its rows or the warehouses' figures.
9. A part is never split: all its rows are in one class, and looking it up gives that class.
10. A lookup never goes through all the parts.

By part, with a limit on the top class's rows:

11. If I give at least one share, the top class never has more rows than the limit. Every row counts, even one that's repeated or worth nothing.
12. Nothing that moves down outranks anything that stays. The top class keeps its parts in rank order, up to the first that doesn't fit, so if it's already within the limit, nothing changes. A part that the limit falls inside moves down whole, with all that it outranks, even if that empties the top class.
13. A limit changes only the first two classes, and together they hold what they would without it.

## Other rules
- Rows may repeat. Overall and by warehouse each copy counts alone, so identical rows may be in different classes. By part, each counts toward its part.
- An item or a part that's worth nothing is always in the last class, even with a share of 100. So if the total is 0, all the other classes are empty. By part, a row that's worth nothing goes with its part.
- A share of 0, or one that repeats the share before it, gives an empty class, except that the second class takes whatever a limit moves down.
- Item and warehouse numbers may be any Int.
- A warehouse whose items are all worth nothing is still listed.
- A row's place within its class may depend on the order of the list.
- There's no limit on memory, or on the time for each item, beyond linear work.
