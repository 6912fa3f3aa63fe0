test "a slot is reused, but an id isn't" {
  var names = Slots<Text>.new()
  [ann, bo] = [names.add("Ann"), names.add("Bo")]
  expect names.remove(ann) == "Ann" and names.ids() == [bo] and names.id_at(ann.slot) is none
  cy = names.add("Cy")
  expect cy.slot == ann.slot and not names.has(ann)
  expect names.at(cy) == "Cy" and names.ids() == [cy, bo]
}
