// Random worlds for tests, one for each villager.

import random
import /src/world { Action, Status, World }
import ./sketch { bucket_is_free, clean_air, conditions }

pub type Verb = start | step | cancel

// `facts` says how the conditions stood when the call was made.
pub data Call { verb: Verb, action: Size, status: Status, facts: List<Bool> }

// Which calls may flip a condition at random.
pub type Cause = nothing | endings | endings_and_cancels | any_call

// What one villager's world is like. When it's calm, no action ends or flips a condition.
type Surroundings {
  rng: random.Rng,
  facts: List<Bool> = [false, true, false],
  facts_changed_by: Cause,
  is_calm: Bool = false,
  // Whether each failure makes smoke, which any cancel clears. So a group's own cancels can mend
  // its `while` on `clean_air`, which random flips would seldom do.
  is_smoky: Bool = false,
  calls: List<Call> = [],
  // The actions that hold the bucket while they run, and those of them that are running.
  bucket_users: List<Size> = [],
  bucket_holders: List<Size> = [],
  // An action that always succeeds as it starts.
  sure_action: Size? = none,
}

fn Surroundings.flip_a_fact(edit self) {
  at = @rng.below(3)
  @facts[at] = not @facts[at]
}

fn Surroundings.answer(edit self, verb: Verb, action: Action) -> Status {
  status: Status = match if @is_calm { 9 } else { @rng.below(10) } {
    _ if @sure_action == action.id => :succeeded
    0..=1 => :succeeded
    2 => :failed
    else => :running
  }

  @take_call(verb, action, status)
  status
}

fn Surroundings.take_call(edit self, verb: Verb, action: Action, status: Status) {
  @calls.push(Call { verb, action: action.id, status, facts: @facts })
  @bucket_holders.retain(other => other != action.id)
  if status is :running and @bucket_users.has(action.id) { @bucket_holders.push(action.id) }

  if @is_smoky and status is :failed { @facts[clean_air] = verb is :cancel }

  may_change_facts = match @facts_changed_by {
    :nothing => false
    :endings => status is not :running and verb is not :cancel
    :endings_and_cancels => status is not :running
    :any_call => true
  }

  if may_change_facts and not @is_calm and @rng.below(2) == 0 { @flip_a_fact() }
}

pub shared type Worlds { of_villager: List<Surroundings> = [] }

pub fn Worlds.new() -> Worlds { Worlds {} }

pub Worlds is World {
  fn check(self, villager: Int, condition: Str) -> Bool {
    if condition == bucket_is_free { return @of_villager[villager].bucket_holders.is_empty() }
    @of_villager[villager].facts[conditions.find(condition) else panic("an unknown condition")]
  }

  fn start(edit self, villager: Int, action: Action) -> Status {
    @of_villager[villager].answer(:start, action)
  }

  fn step(edit self, villager: Int, action: Action) -> Status {
    @of_villager[villager].answer(:step, action)
  }

  fn cancel(edit self, villager: Int, action: Action) {
    @of_villager[villager].take_call(:cancel, action, :failed)
  }
}

pub fn Worlds.add(edit self, seed: Int, facts_changed_by: Cause) -> Int {
  @of_villager.push(Surroundings { rng: random.new(seed), facts_changed_by })
  @of_villager.size - 1
}

pub fn Worlds.facts(self, villager: Int) -> List<Bool> { @of_villager[villager].facts }

pub fn Worlds.set_facts(edit self, villager: Int, take facts: List<Bool>) {
  @of_villager[villager].facts = facts
}

pub fn Worlds.flip_a_fact(edit self, villager: Int) { @of_villager[villager].flip_a_fact() }

pub fn Worlds.set_calm(edit self, villager: Int, is_calm: Bool) {
  @of_villager[villager].is_calm = is_calm
}

pub fn Worlds.set_smoky(edit self, villager: Int, is_smoky: Bool) {
  @of_villager[villager].is_smoky = is_smoky
}

pub fn Worlds.set_bucket_users(edit self, villager: Int, take actions: List<Size>) {
  @of_villager[villager].bucket_users = actions
}

pub fn Worlds.set_sure_action(edit self, villager: Int, action: Size) {
  @of_villager[villager].sure_action = action
}

pub fn Worlds.take_calls(edit self, villager: Int) -> List<Call> {
  replace(edit @of_villager[villager].calls, [])
}
