test "each selection that has the essentials is listed once, smallest first" {
  extras: List<Extra> = [:receipt("A"), :piece("soap"), :gift("tote"), :spare("soap")]
  essentials: Things =
    Map.of_pairs([(Thing.receipt("A"), 1), (Thing.product("soap"), 0), (Thing.product("tote"), 0)])
  var choices = Selections.new(extras, essentials), budget = work.max_work
  var listed = List<List<Extra>>()
  while choices.next(edit budget) is some(selection) { listed.push(selection) }
  expect listed == [
    [:receipt("A")],
    [:receipt("A"), :piece("soap")],
    [:receipt("A"), :gift("tote")],
    [:receipt("A"), :piece("soap"), :spare("soap")],
    [:receipt("A"), :piece("soap"), :gift("tote")],
    extras,
  ]
}
