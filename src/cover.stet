// Searches for a small set of tapes that holds every file. This is the set cover problem, so the
// answer isn't always the smallest.
import random
import ./restore { TapeId }

// The search counts its work, and has a fixed seed, so that the same input gives the same plan. It
// stops at whichever limit comes first.
const steps_per_tape = 200
const visits_per_need = 1000
const seed = 1

// How many of the chosen tapes to consider when one has to be dropped.
const sample_size = 50

// `options` has the tapes that hold each file, with no repeats.
pub fn few_tapes(options: [List<TapeId>]) -> Set<TapeId> {
  require options.all(tapes => not tapes.is_empty())

  var chosen = Set.of(options.filter(tapes => tapes.size == 1).map(tapes => tapes[0]))
  undecided = options.filter(tapes => not tapes.any(tape => chosen.has(tape)))
  var search = Search.new(Set.of(undecided.map(tapes => tapes.sorted())).keys())
  chosen.extend(search.run())
  chosen
}

// A local search, which swaps one tape for another at each step. A need gains weight while it's
// unmet, which draws the search out of a dead end.
type Search {
  tapes: List<Tape> = [],
  needs: List<Need> = [],
  chosen: List<Size> = [],   // indexes of `tapes`
  unmet: Set<Size> = Set(),  // indexes of `needs`
  step: Int = 0,
  visits: Int = 0,
}

type Tape {
  id: TapeId,
  needs: List<Size> = [],
  is_chosen: Bool = false,
  changed_at: Int = 0,
  worth: Int = 0,  // the weight of its needs that no other chosen tape meets
}

// One of these tapes has to be chosen.
type Need { tapes: List<Size>, chosen_count: Int = 0, weight: Int = 0 }

fn Search.new(options: [List<TapeId>]) -> Search {
  var search = Search {}, indexes = Map<TapeId, Size>()
  for need, ids in options {
    var tapes = List<Size>()
    for id in ids {
      index = indexes.get_or_insert(id, search.tapes.size)
      if index == search.tapes.size { search.tapes.push(Tape { id }) }
      search.tapes[index].needs.push(need)
      tapes.push(index)
    }

    search.needs.push(Need { tapes })
    search.unmet.add(need)
    search.add_weight(need)
  }

  search
}

fn Search.run(edit self) -> List<TapeId> {
  while not @unmet.is_empty() {
    @choose(
      @tapes.find_max_by(tape => (not tape.is_chosen, tape.worth)) else panic("a need has a tape")
    )
  }

  var best = @chosen_ids(), rng = random.new(seed)
  for step in 1..=steps_per_tape * @tapes.size {
    if @visits > visits_per_need * @needs.size { break }
    @step = step
    if @unmet.is_empty() {
      best = @chosen_ids()
      if best.size == 1 { break }
    } else {
      unmet = @unmet.keys()
      for need in unmet { @add_weight(need) }
      @meet(unmet[rng.below(unmet.size)])
    }

    @drop_least_useful(edit rng)
  }

  best
}

fn Search.chosen_ids(self) -> List<TapeId> { @chosen.map(index => @tapes[index].id) }

// Prefers not to bring back the tape that the last step dropped.
fn Search.meet(edit self, need: Size) {
  best = @needs[need].tapes.max_by(index => {
    tape = @tapes[index]
    (tape.changed_at < @step - 1, tape.worth, -tape.changed_at)
  })

  @choose(best else panic("a need has a tape"))
}

fn Search.choose(edit self, index: Size) {
  @chosen.push(index)
  @flip(index)
}

// Prefers not to drop the tape that this step chose.
fn Search.drop_least_useful(edit self, edit rng: random.Rng) {
  count = @chosen.size
  places = List.filled_by(min(count, sample_size), i => if count <= sample_size {
    i
  } else {
    rng.below(count)
  })

  worst = places.min_by(place => {
    tape = @tapes[@chosen[place]]
    (tape.changed_at == @step, tape.worth, tape.changed_at)
  })

  @flip(@chosen.swap_remove(worst else panic("a tape is chosen")))
}

fn Search.flip(edit self, index: Size) {
  needs = @tapes[index].needs
  @visits += needs.size
  for need in needs { @add_worth(need, -@needs[need].weight) }

  is_chosen = not @tapes[index].is_chosen
  @tapes[index].is_chosen = is_chosen
  @tapes[index].changed_at = @step
  for need in needs {
    @needs[need].chosen_count += if is_chosen { 1 } else { -1 }
    if @needs[need].chosen_count == 0 { @unmet.add(need) } else { @unmet.swap_remove(need) }
    @add_worth(need, @needs[need].weight)
  }
}

fn Search.add_weight(edit self, need: Size) {
  @visits += 1
  @needs[need].weight += 1
  @add_worth(need, 1)
}

// Adds to the worth of each tape that is, or would be, the only one to meet this need.
fn Search.add_worth(edit self, need: Size, amount: Int) {
  for index in @needs[need].tapes {
    edit tape = @tapes[index]
    if @needs[need].chosen_count == Int(tape.is_chosen) { tape.worth += amount }
  }
}
