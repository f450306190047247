// Tests the checks that the Python book has to pass as the program runs.
import ./helpers { big_and_small, distributor_after }

test "an account that has drifted from the events is noticed" {
  distributor = distributor_after("{big_and_small}; order Big 12; deliver A 2", each(Method.all))
  big = distributor.demands[0]
  expect big.agrees_with(book.Account { usual: 9, on_order: 10, rounding_debt: 0 })
  expect not big.agrees_with(book.Account { usual: 9, on_order: each(9, 11), rounding_debt: 0 })
  expect not big.agrees_with(book.Account { usual: 8, on_order: 10, rounding_debt: 0 })
}

test "the old division may not invent cartons, oversupply, hoard or leave a pharmacy out" {
  distributor = distributor_after("{big_and_small}; order Big 9; order Small 1", :legacy)
  demands = distributor.demands
  expect is_valid_ration([5, 0], 5, demands)
  expect is_valid_ration([9, 1], 12, demands)
  expect not is_valid_ration([5, 1], 5, demands)
  expect not is_valid_ration([3, 2], 5, demands)
  expect not is_valid_ration([9, 0], 12, demands)
  expect not is_valid_ration([5], 5, demands)
}
