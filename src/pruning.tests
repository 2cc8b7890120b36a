import ./bands { Span }
import ./grid { Block }

fn by_weight(first: Int, last: Int, outlet: Outlet) -> Rule {
  block = Block { weight: Span { first, last }, color: Span.only(0), blemish: Span.only(0) }
  Rule { block, outlet }
}

test "a rule that earlier ones hide is removed" {
  needed = [by_weight(0, 1, 1), by_weight(2, 3, 2)]
  expect without_spares(needed + [by_weight(1, 2, 3)]) == needed
}

test "a rule that later ones repeat is removed, but only one of two copies" {
  expect without_spares([by_weight(1, 1, 4), by_weight(0, 2, 4)]) == [by_weight(0, 2, 4)]
  expect without_spares([by_weight(0, 2, 4), by_weight(0, 2, 4)]) == [by_weight(0, 2, 4)]
}

test "a rule for the end of the belt stays only as an exception to a later rule" {
  needed = [by_weight(1, 1, 0), by_weight(0, 2, 4)]
  expect without_spares(needed + [by_weight(0, 5, 0)]) == needed
  expect without_spares([by_weight(0, 5, 0)]) == []
}
