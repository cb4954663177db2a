// Looks for tonight's plan, in rounds of a fixed amount of work. So what it finds depends only on
// the shelf and the day, and the page can stop it at any time and have the best so far.
import ./annealing { Manner, Try }
import ./fridge { Fridge }
import ./item { Day }
import ./plan { Plan }
import ./score

const rounds = 12

pub type Search { asked: Fridge, today: Day, round: u16 = 0, pub readonly best: Plan? = none }
  claim if @best is some(plan) { plan.asked == @asked and plan.today == @today }

pub fn Search.new(asked: Fridge, today: Day) -> Search { Search { asked, today } }

pub fn Search.is_done(self) -> Bool {
  @round == rounds or @best?.cost == 0 or @asked.items.size == 0
}

pub fn Search.after_round(take self) -> Search {
  to_beat = @best?.cost else score.at_stake(@asked, @today)
  manner = manner_of(@round, to_beat)
  homes = @asked.in_shop_order()
  start = if manner == :careful and @best is some(plan) {
    plan.packed.in_shop_order()
  } else {
    copy homes
  }

  found = annealing.anneal(homes, start, @today, Try {
    manner,
    moves: moves_for(manner, homes.size),
    seed: @round,
  })

  if found.cost < to_beat
      and Plan.of(@asked, @today, found.items) is some(better)
      and better.cost < to_beat {
    @best = better
  }

  @round += 1
  self
}

// It first tries to leave most things alone. A careful round polishes the best plan so far, and
// there are more of those if a free one looks out of reach.
table manner_of(round: u16, cost_so_far: Int) -> Manner {
  0 or 1            | _    => :gentle
  3 or 11           | _    => :careful
  5 or 7 or 8 or 10 | 10.. => :careful
  _                 | _    => :bold
}

// More food needs more moves. But each takes longer, so a round is cut short on a crammed shelf.
fn moves_for(manner: Manner, items: Int) -> Int {
  moves = min(700 * items, 2_000_000 / (items * items))
  if manner == :bold { 2 * moves } else { moves }
}
