test "positions match a list that slots are removed from" (slot_count: u8, choices: List<u8>) {
  var positions = Positions.new(slot_count), model = List.filled_by(slot_count, slot => Size(slot))
  for choice in choices {
    if model.is_empty() { break }
    positions.remove(model.remove(Int(choice) % model.size))
  }

  expect model.map(slot => positions.of_slot(slot)) == List.filled_by(model.size, at => Int(at))
}
