test "nobody is in a shop twice" {
  fitting = Fitting.all[each(0..8)]
  crowd = List.filled_by(fitting.shoppers, index => person_at(fitting, index))
  expect Set.of(crowd).size == fitting.shoppers
}
