// What a search has yet to try. Items wait in numbered lanes, which take turns, so that a crowd in
// one lane can't hold up the others.

pub type Agenda {
  // For each lane, the priorities and the items.
  queues: Map<Int, Heap<(Int, Int)>>,
  // The lanes that aren't empty, from the one whose turn is next.
  rota: Deque<Int>,
}

pub fn Agenda.new() -> Agenda { Agenda { queues: Map(), rota: Deque() } }

pub fn Agenda.is_empty(self) -> Bool { @rota.is_empty() }

// Within a lane, the lowest priority goes first, and then the lowest item.
pub fn Agenda.push(edit self, lane: Int, priority: Int, item: Int) {
  edit queue = @queues.get_or_insert(lane, Heap())
  if queue.is_empty() { @rota.push_back(lane) }
  queue.push((priority, item), (a, b) => a < b)
}

pub fn Agenda.pop(edit self) -> Int? {
  lane = try @rota.pop_front()
  edit queue = @queues[lane]
  (_, item) = queue.pop((a, b) => a < b) else panic("no lane on the rota is empty")
  if not queue.is_empty() { @rota.push_back(lane) }
  item
}
