// Chooses textures as one would color a map.
import ./texture { Texture }
import ./texturing { Border }

// Some maps have no answer, and finding that out could take longer than anyone would wait.
const max_retreats = 500

type Search { neighbors: List<List<Int>>, chosen: List<Texture?>, retreats: Int = 0 }

pub fn propose(
  labels: [Text],
  borders: [Border],
  wishes: Map<Text, Texture>,
) -> Map<Text, Texture> {
  var positions = Map<Text, Int>()
  for label in labels {
    if not positions.has(label) { positions[label] = positions.size }
  }

  var search = Search {
    neighbors: List.filled(positions.size, List<Int>()),
    chosen: positions.keys().map(label => wishes.get(label)),
  }

  for border in borders {
    (some(a), some(b)) = (positions.get(border.a), positions.get(border.b)) else continue
    search.neighbors[a].push(b)
    search.neighbors[b].push(a)
  }

  if not search.solve() { search.settle() }
  Map.of(
    labels,
    label => (label, search.chosen[positions[label]] else panic("a label was skipped")),
  )
}

// Fills in the rest with no new clash, or else returns false and leaves them empty.
fn Search.solve(edit self) -> Bool {
  label = @next_label() else return true
  for option in @best_first(label) {
    if @clash_count(label, option) > 0 or @retreats > max_retreats { break }
    @chosen[label] = option
    if @solve() { return true }
    @chosen[label] = none
    @retreats += 1
  }

  false
}

// Fills in the rest with whatever clashes least.
fn Search.settle(edit self) {
  while @next_label() is some(label) { @chosen[label] = @best_first(label)[0] }
}

// Labels go in order, so that adding one seldom changes the others. But one that's running out of
// textures goes first.
fn Search.next_label(self) -> Int? {
  waiting = List.filled_by(@chosen.size, label => label).filter(label => @chosen[label] is none)
  waiting.min_by(label => min(texture.raised.count(it => @clash_count(label, it) == 0), 3))
}

// The best texture doesn't clash, is the least used, and feels unlike its neighbors.
fn Search.best_first(self, label: Int) -> List<Texture> {
  texture.raised.sorted_by(option => {
    uses = @chosen.count(other => other == option)
    relatives = @neighbors[label].count(other => @chosen[other]?.family == option.family)
    (@clash_count(label, option), uses, relatives)
  })
}

fn Search.clash_count(self, label: Int, option: Texture) -> Int {
  @neighbors[label].count(other => @chosen[other] == option)
}
