// One gamble, from the smell that gets an animal up until it lies down again or starves.
import ./kinds { Kind, Reserve }

pub type Verdict = paid | lost | starved

// A trip's account. `number` is 1 for an animal's first, and `beats` counts those that it was
// charged for. `reserve` is what the animal has now, or had at the end. There's no `verdict` while
// it's under way.
pub type Trip {
  pub readonly kind: Kind,
  pub readonly number: Int,
  pub readonly set_out_with: Reserve,
  pub readonly eaten: Int = 0,
  pub readonly burned: Int = 0,
  pub readonly given: Int = 0,
  pub readonly reserve: Reserve,
  pub readonly beats: Int = 0,
  pub readonly verdict: Verdict? = none,
}
  claim @set_out_with + @eaten - @burned - @given == @reserve
  claim @eaten >= 0 and @burned >= 0 and @given >= 0 and @beats >= 0
  // Death outweighs any gain, and breaking even isn't enough.
  claim (@verdict == :starved) == (@reserve == 0)
  claim if @verdict == :paid { @eaten - @burned + @beats * @kind.resting_cost > 0 }
  claim if @verdict == :lost { @eaten - @burned + @beats * @kind.resting_cost <= 0 }
  // Waiting is never the dearer choice, so a trip that finds no food never pays.
  claim @verdict == :starved or @burned >= @beats * @kind.resting_cost
  claim if @verdict == :paid { @eaten > 0 }

pub fn Trip.new(kind: Kind, number: Int, reserve: Reserve) -> Trip {
  require reserve > 0

  Trip { kind, number, set_out_with: reserve, reserve }
}

pub fn Trip.is_under_way(self) -> Bool { @verdict is none }

// What it would have cost to lie still for as many beats.
pub fn Trip.cost_of_resting(self) -> Int { @beats * @kind.resting_cost }

// What goes to the young doesn't count against it.
pub fn Trip.gain(self) -> Int {
  claim result == @reserve + @given - (@set_out_with - @beats * @kind.resting_cost)

  @eaten - @burned + @cost_of_resting()
}

pub fn Trip.eat(edit self, food: Reserve) {
  require @is_under_way()

  @eaten += food
  @reserve += food
}

// Pays for one beat.
pub fn Trip.burn(edit self, cost: Reserve) {
  require @is_under_way() and (cost == @reserve or @kind.resting_cost <= cost < @reserve)

  @burned += cost
  @reserve -= cost
  @beats += 1
  if @reserve == 0 { @verdict = :starved }
}

pub fn Trip.give(edit self, dowry: Reserve) {
  require @is_under_way() and dowry < @reserve

  @given += dowry
  @reserve -= dowry
}

pub fn Trip.lie_down(edit self) {
  require @is_under_way()

  @verdict = if @gain() > 0 { :paid } else { :lost }
}
