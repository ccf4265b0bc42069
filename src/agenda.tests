test "lanes take turns, and each goes by priority" {
  var agenda = Agenda.new()
  for (lane, priority, item) in [(7, 2, 10), (7, 1, 11), (7, 2, 12), (3, 9, 13)] {
    agenda.push(lane, priority, item)
  }

  expect [agenda.pop(), agenda.pop()] == [11, 13]
  agenda.push(3, 9, 14)
  expect [agenda.pop(), agenda.pop(), agenda.pop()] == [10, 14, 12]
  expect agenda.is_empty() and agenda.pop() is none
}
