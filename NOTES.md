# Notes

## Rules that must always hold
An item is one row of the list. A part is all the rows with one item number, whatever their warehouses.

However I classify:
1. No row is lost, repeated or altered, and the class totals add exactly to the whole.
2. A list with a negative row is refused, even if that row's part adds up to more than nothing. Shares are cumulative, and a list of them that falls is refused. So is a negative limit, even with no shares or no rows. Nothing else ever is, however much a part is worth.
3. No order of the rows, no spacing of their item numbers and no limit makes the work for a boundary more than linear.

Overall and by warehouse:

4. The top class is the fewest of my most valuable items that reach its share, and each later boundary follows the same rule.
5. Of two items with the same value, the lower item number ranks first, so the order of my list never changes an item's class.
6. A class's cutoff is the lowest value in it.
7. When I classify by warehouse, each warehouse gets the classes that it would get alone.

By part:

8. A part is never split: all its rows are in one class, and looking it up gives that class.
9. The top class is the fewest of my most valuable parts that reach its share, unless a limit cuts it short, and later boundaries follow the same rule whatever the limit, however a part's value is spread over rows and warehouses. A part's value is the exact sum of its rows, and ties go to the lower item number.
10. A class's total is the same whether I add up its parts, its rows or the warehouses' figures. Its cutoff is the value of its cheapest part.
11. A lookup never goes through all the parts.

By part, with a limit on the top class's rows:

12. Whatever whole number I give as a limit, I get a refusal or an answer, and never a crash. If I give at least one share, an answer's top class never has more rows than the limit. Every row counts, even one that's repeated or worth nothing.
13. Nothing that moves down outranks anything that stays. The top class keeps its parts in rank order, up to the first that doesn't fit, so if it's already within the limit, nothing changes. A part that the limit falls inside moves down whole, with all that it outranks, even if that empties the top class.
14. A limit changes only the first two classes, and together they hold what they would without it.

## Other rules
- Overall and by warehouse, an item number may repeat, and each row counts alone. If two have the same value and number, the lower warehouse ranks first. By part, repeated rows each count toward their part.
- Items that are worth nothing are always in the last class, even with a share of 100. By part, that goes for parts, and a row that's worth nothing goes with its part. If the total is 0, all the other classes are empty.
- A share of 0, or one that repeats the share before it, gives an empty class, except that the second class takes whatever a limit moves down.
- A negative value refuses the whole list, in every warehouse, and the refusal names the first such item. If the shares also fall, that's what is reported.
- Item and warehouse numbers may be any Int. A warehouse with no items isn't listed, and one whose items are all worth nothing is.
- Whether an item is in a class never depends on the order of the list, but its place within the class may.
- There's no limit on memory, or on the time for each item, beyond linear work. The large tables, large answers and slow warehouse numbers that README.md describes are accepted, and so is the 12% that the proofs seem to cost on lists with many ties.
