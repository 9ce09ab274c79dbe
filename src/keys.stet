// The keys that a half's orders and its credit are kept under. They're saved as tuples, so a record
// in their place would have to upgrade the store. Make them and take them apart with these.
import ../share/pipe { Half }

// A home's id, and whether the half is the street's.
pub type HalfKey = (Text, Bool)

// Those, and then the id of an order that's done or cancelled.
pub type ClosedKey = (Text, Bool, Text)

pub fn of_half(home_id: Str, half: Half) -> HalfKey { (home_id, half is :street) }

pub fn of_closed(half_key: HalfKey, order_id: Str) -> ClosedKey {
  (home_id, is_street) = half_key
  (home_id, is_street, order_id)
}

pub fn home_and_half(key: HalfKey) -> (Text, Half) {
  (home_id, is_street) = key
  (home_id, if is_street { :street } else { :private })
}

pub fn half_and_order(key: ClosedKey) -> (HalfKey, Text) {
  (home_id, is_street, order_id) = key
  ((home_id, is_street), order_id)
}
