import test_tabs
import ./playing { open_bay }

with test_tabs

test "the address chooses the bay, and a bad one gives the first" {
  (address, title) = each(
    ("/?bay=2", "Chart 2 · Medusa Firth"),
    ("/?bay=-4", "Chart 1 · Moonwater Sound"),
    ("/?bay=kelp", "Chart 1 · Moonwater Sound"),
  )
  tab = open_bay(address)
  expect tab.is_visible(title)
}
