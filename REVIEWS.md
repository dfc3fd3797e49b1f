# Reviews

The owner has since decided all three questions below. A limit never splits a part, a negative limit is refused, and README.md warns of the memory.

## 2027-01-08, at 023a49a: no bug found

### For the owner to decide
1. **A limit that falls inside a part leaves the top class short of the limit, or empty.** The ticket says that the class "keeps that many" rows. With its rows, the shares 90 and 99 and a limit of 2, the top class has no rows, so nothing would be counted. That follows the older rule that a part is never split, and both can't hold. It's the open question in NOTES.md, and README.md warns of it. It matters little when the limit is large: among two million parts of about ten rows each, a limit of 20,000 kept 19,998.
2. **A negative limit can silently become no limit.** README.md says to check a number from outside with `RowLimit.of`, which gives none for a negative one, and `max_top_rows` takes none to mean no limit. So `max_top_rows: RowLimit.of(-1)` compiles, and with the ticket's rows and the share 90 it leaves all five rows in the top class. Passing the -1 itself panics. Both are documented, but a caller who works out "counts left" and goes below 0 would get the most counts, or a crash. Should a negative limit be a refusal?

### What was tried
All of it ran in separate projects that added the package.
- **Answers.** All three ways were compared with a new model that sorts, on 68,000 short lists and 890 of 100,000 to 3 million rows, 150 of them on one core. They had ties, identical rows, zeros, the largest and smallest Ints, about 256 warehouses and far more, up to 30 shares that included 0, 100 and repeats, and limits of 0, at the top class's size, one under it and the largest Int. Every class, total, cutoff, lookup, warehouse figure and refusal agreed. The rows of the ticket's seven cases got its classes.
- **Time, stack and memory,** which aren't proved. Five shapes of 20 million rows took at most 3.1 s with a limit. A million shares on two million rows took 1.1 s. The peak for 20 million parts was 2.25 GB, with a limit or without. The worst spacing of 256 warehouses cost about 14 times, as README.md says, and seven spacings of 50,000 were all within a factor of two.
- **Reading a share.** Of 35 odd spellings, such as "80%", "-0", "1e999" and numbers that would wrap an Int, each was read exactly or gave none.
- **As a user.** README.md's examples print what it shows, and a project that holds them passes `stet release`. Eight jobs at once gave the same answers as one at a time, and classifying a result's rows again gave the same totals.

## 2027-01-08, at 1f09aa3: no bug found

This second review looked where the first didn't. The first one's two questions are still open.

### For the owner to decide
1. **Many warehouses with many shares take gigabytes.** `classify_by_warehouse` and one call of `warehouses()`, on two million items (48 MB) in about 490,000 warehouses, peaked at 9.1 GB and took 11 s with 99 shares. With two shares it was 258 MB and 0.3 s. Every warehouse gets every class, even an empty one, at about 185 bytes each. NOTES.md sets no limit on memory, so this isn't a bug, but the most that README.md mentions for this call is "over a hundred" megabytes. Should it warn of this?

### What was tried
All of it ran in a separate project that added the package.
- **JavaScript and WebAssembly.** In each, all three ways agreed with a sorting model on 332 lists of 500 to 1.5 million rows, with values around 2^32, 2^53 and the largest Int, and item and warehouse numbers beyond 2^53. In node, a JavaScript build takes 0.4 to 0.9 s for a million rows, which is 12 to 40 times the native time.
- **Where it's called.** The model also agreed on 2, 3 and 16 threads, inside `tasks.isolated`, in a task that was past its deadline, and straight after a memory limit had stopped a task, once in the middle of `classify_by_part`.
- **Shapes that meet.** Nine kinds of value, five of item number and six of warehouse were crossed, on two million rows, with 2 shares and with 99. They included powers of two, values that differ only in their last digits, nearly all zeros, clustered numbers, 256 and 257 warehouses, and warehouses too small to be sampled. No call took over 0.4 s, and the totals were exact. At 300,000 rows they all ran on a main stack of 128 KB.
- **Copies and leaks.** Classifying 20 million items with a `catch`, taking the list back and classifying it by warehouse peaked at the list's own size, even with 1,000 calls each of `classes()` and `warehouses()`. A million lookups by part, each with a call of `classes()`, took under 0.4 s. Memory rose only from 32 to 36 MB between 5 and 500 rounds of all three ways.
- **Refusals in a large list.** With a negative row at either end of a million, or where two cores' portions meet, all three ways named the first such row.
- **Colliding warehouses.** 256 numbers below 524,000, chosen to share one hash slot, took 18 times as long as consecutive ones (0.7 s for 10 million items). That's a little over README.md's 14 times for the worst spacing.
- **Long shares.** Seven texts of 1,000 to 50 million digits were each read exactly or gave none, in 0.6 s together.
