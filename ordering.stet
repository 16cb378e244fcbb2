// Two records are always compared and named with the lower id first, so that no answer depends on
// which of them was loaded or given first. The code takes that order from here.

// Orders two ids, or two numbers that were given out in the order of the ids.
pub fn lower_first<Id: Ordered + Copy>(a: Id, b: Id) -> (Id, Id) { lower_id_first(a, a, b, b) }

// Orders two things by the ids of the records that they stand for.
pub fn lower_id_first<Id: Ordered, T: Copy>(a_id: Id, a: T, b_id: Id, b: T) -> (T, T) {
  if a_id < b_id { (a, b) } else { (b, a) }
}
