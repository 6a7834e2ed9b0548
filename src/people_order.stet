// The order in which people are listed, in the history and under "Filed by".
import extra/text_order

// Each sort settles the ties of the next. `text_order` ties two addresses such as t1@ and t01@.
pub fn sort_by_name_and_address<T: Copy + Owned>(
  edit rows: List<T>,
  name_of: fn(T) -> Str,
  address_of: fn(T) -> Str,
) {
  rows.sort_by(row => address_of(row))
  text_order.sort_by(edit rows, row => address_of(row))
  text_order.sort_by(edit rows, row => name_of(row))
}
