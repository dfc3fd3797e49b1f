# Reviews

## 2027-01-08, at 023a49a: no bug found

### For the owner to decide
1. **A limit that falls inside a part leaves the top class short of the limit, or empty.** The ticket says that the class "keeps that many" rows. With its rows, the shares 90 and 99 and a limit of 2, the top class has no rows, so nothing would be counted. That follows the older rule that a part is never split, and both can't hold. It's the open question in NOTES.md, and README.md warns of it. It matters little when the limit is large: among two million parts of about ten rows each, a limit of 20,000 kept 19,998.
2. **A negative limit can silently become no limit.** README.md says to check a number from outside with `RowLimit.of`, which gives none for a negative one, and `max_top_rows` takes none to mean no limit. So `max_top_rows: RowLimit.of(-1)` compiles, and with the ticket's rows and the share 90 it leaves all five rows in the top class. Passing the -1 itself panics. Both are documented, but a caller who works out "counts left" and goes below 0 would get the most counts, or a crash. Should a negative limit be a refusal?

### What was tried
All of it ran in separate projects that added the package.
- **Answers.** All three ways were compared with a new model that sorts, on 68,000 short lists and 890 of 100,000 to 3 million rows, 150 of them on one core. They had ties, identical rows, zeros, the largest and smallest Ints, about 256 warehouses and far more, up to 30 shares that included 0, 100 and repeats, and limits of 0, at the top class's size, one under it and the largest Int. Every class, total, cutoff, lookup, warehouse figure and refusal agreed. The rows of the ticket's seven cases got its classes.
- **Time, stack and memory,** which aren't proved. Five shapes of 20 million rows took at most 3.1 s with a limit. A million shares on two million rows took 1.1 s. The peak for 20 million parts was 2.25 GB, with a limit or without. The worst spacing of 256 warehouses cost about 14 times, as README.md says, and seven spacings of 50,000 were all within a factor of two.
- **Reading a share.** Of 35 odd spellings, such as "80%", "-0", "1e999" and numbers that would wrap an Int, each was read exactly or gave none.
- **As a user.** README.md's examples print what it shows, and a project that holds them passes `stet release`. Eight jobs at once gave the same answers as one at a time, and classifying a result's rows again gave the same totals.
