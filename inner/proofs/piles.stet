// Lemmas about dealing the parts out.

part of piles

proof fn nothing_is_dealt(piles: [Pile], ladder: Ladder) {
  require piles.size == ladder.lasts.size + 1, every pile in piles { pile == Pile {} }

  claim are_dealt(piles, [], ladder) and rows_of(piles) == []
}

proof fn one_more_is_dealt(
  before: [Pile],
  piles: [Pile],
  parts: [Part],
  next: Part,
  ladder: Ladder,
) {
  spec class = ladder.place(next)

  require are_dealt(before, parts, ladder), piles.size == before.size
  require piles == before.with_item_at(class, piles[class])
  require piles[class].parts == before[class].parts + [next], piles[class].adds_up()

  claim are_dealt(piles, parts + [next], ladder)
}

proof fn rows_are_added(before: [Pile], piles: [Pile], class: Int, added: [Item]) {
  require 0 <= class < piles.size, piles.size == before.size
  require piles == before.with_item_at(class, piles[class])
  require piles[class].rows == before[class].rows + added

  claim is_permutation(rows_of(piles), rows_of(before) + added)

  pile_is_within(piles, class)
  pile_is_within(before, class)
  prove piles[..class] == before[..class] and piles[class + 1..] == before[class + 1..]
}

pub proof fn pile_is_within(piles: [Pile], class: Int) {
  require 0 <= class < piles.size

  claim rows_of(piles) == rows_of(piles[..class]) + piles[class].rows + rows_of(piles[class + 1..])
}

// The leading piles are worth what the parts of their classes are.
pub proof fn leading_total(piles: [Pile], parts: [Part], ladder: Ladder, count: Int) {
  require are_dealt(piles, parts, ladder), 0 <= count <= piles.size
  decreases count

  claim piles[..count].sum(pile => pile.total) == worth_before(parts, ladder, count)
  claim if 0 < count < piles.size {
    worth_before(parts, ladder, count) == worth_down_to(parts, ladder.lasts[count - 1])
  }

  if count > 0 { leading_total(piles, parts, ladder, count - 1) }
}

spec fn worth_before(parts: [Part], ladder: Ladder, class: Int) -> Int {
  parts.sum(part => if ladder.place(part) < class { part.value } else { 0 })
}
