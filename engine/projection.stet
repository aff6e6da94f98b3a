// Times for some of the moves. A Map would do, but weighing changes of order is most of a
// disrupted day's work, and this is far quicker, since the moves come in runs.

import ./network { MoveId }

const page_size = 64

pub type Projection {
  // In the order that they were given their times.
  pub readonly moves: List<MoveId> = [],
  // For each run of `page_size` moves, where its part of `times` begins, if it has one.
  pages: List<Size?> = [],
  times: List<Int?> = [],
}

pub fn Projection.new() -> Projection { Projection {} }

pub fn Projection.get(self, id: MoveId) -> Int? {
  page = try (try @pages.get(id / page_size))
  @times[page + id % page_size]
}

pub fn Projection.has(self, id: MoveId) -> Bool { @get(id) is not none }

// Gives a time to a move that has none.
pub fn Projection.add(edit self, id: MoveId, time: Int) {
  @pages.grow_to(id / page_size + 1, none)
  page = @pages[id / page_size] else @times.size
  @pages[id / page_size] = page
  @times.grow_to(page + page_size, none)
  @times[page + id % page_size] = time
  @moves.push(id)
}
