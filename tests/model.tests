// A slow, plain bag that's written from the spec. It keeps every draw, and uses no random numbers:
// it lists the draws that may come next, and is told which one did.

import shufflebag { Forecast, Refusal }

pub data Entry { copies: Int, cooldown: Int }

pub data Model {
  entries: Map<Char, Entry> = Map(),
  next_entries: Map<Char, Entry> = Map(),
  left: List<Char> = [],
  history: List<Char?> = [],  // The draws of an item that was forgotten become none.
  round: Int = 0,
  plans: Bool = false,
  will_plan: Bool = false,
}

pub fn planning_model_of(entries: [(Char, Int, Int)]) -> Model {
  var model = Model { will_plan: true }
  for (item, copies, cooldown) in entries { model.set(item, copies, cooldown) }
  model
}

pub fn Model.set(edit self, item: Char, copies: Int, cooldown: Int) {
  known = [cooldown, @entries.get(item)?.cooldown else 0, @next_entries.get(item)?.cooldown else 0]
  longest = known.max() else 0
  @next_entries[item] = Entry { copies, cooldown: if copies > 0 { cooldown } else { longest } }
}

pub fn Model.remove(edit self, item: Char) { @set(item, 0, 0) }

pub fn Model.refill_if_empty(edit self) {
  if not @left.is_empty() or @next_entries.all((_, entry) => entry.copies == 0) { return }
  @entries = @next_entries
  @plans = @will_plan
  for item, entry in @entries {
    @left.grow_by(entry.copies, item)
    if entry.copies == 0 and @early_by(item) == 0 {
      @history = @history.map(each => if each == item { none } else { each })
    }
  }

  @round += 1
}

pub fn Model.early_by(self, item: Char) -> Int {
  between = @history.reversed().find(item) else return 0
  max(@entries[item].cooldown - between, 0)
}

// Tries every order of the copies that are left, but goes on only once from each state.
pub fn Model.has_clean_finish(self) -> Bool {
  var pending: List<Model> = [self], seen = Set<(List<Char>, List<Int>)>()
  while pending.pop() is some(model) {
    if model.left.is_empty() { return true }
    if not seen.add((model.left, model.entries.map((item, _) => model.early_by(item)))) { continue }

    for item, _ in model.entries {
      if model.after_clean_draw(item) is some(after) { pending.push(after) }
    }
  }

  false
}

fn Model.after_clean_draw(self, item: Char) -> Model? {
  if not @left.has(item) or @early_by(item) > 0 { return none }
  var after = self
  after.deal(item)
  after
}

fn Model.begins_clean_finish(self, item: Char) -> Bool {
  @after_clean_draw(item) is some(after) and after.has_clean_finish()
}

pub fn Model.is_small(self) -> Bool {
  @left.size <= 12 or (@left.size <= 24 and Set.of(@left).size <= 4)
}

// This is the forecast of a bag that never gives up.
pub fn Model.forecast(self) -> Forecast? {
  var model = self
  model.refill_if_empty()
  if model.left.is_empty() or not model.plans { return none }
  if model.has_clean_finish() { :clear } else { :blocked }
}

pub fn Model.may_deal(self, item: Char) -> Bool {
  if @plans and @begins_clean_finish(item) { return true }
  if @plans and @has_clean_finish() { return false }
  @is_closest_to_ready(item)
}

pub fn Model.is_closest_to_ready(self, item: Char) -> Bool {
  @left.has(item) and @left.all(other => @early_by(other) >= @early_by(item))
}

// Why a request for the item is refused, or none if it's granted.
pub fn Model.refusal(self, item: Char) -> Refusal? {
  var model = self
  model.refill_if_empty()
  if model.may_deal(item) { return none }
  if model.left.is_empty() or (model.entries.get(item)?.copies else 0) == 0 { return :not_in_round }
  if not model.left.has(item) { return :used_up }
  if model.is_closest_to_ready(item) { :spoils_plan } else { :cooling(model.early_by(item)) }
}

pub fn Model.deal(edit self, item: Char) {
  _ = @left.remove(@left.find(item) else panic("the item is left"))
  @history.push(item)
}

pub fn Model.put_back(edit self) -> Char? {
  if @left.size == @entries.values().sum(entry => entry.copies) { return none }
  item = (try @history.pop()) else panic("a draw of this round is remembered")
  @left.push(item)
  item
}

// Finds an item's longest wait by following every future, until each repeats an earlier one.
pub fn Model.longest_wait(self, item: Char) -> Int {
  var pending: List<(Model, Int)> = [(self, 0)], longest = 0
  var seen = Set<(List<Char>, List<Int>, Bool, Int)>()
  while pending.pop() is some((before, waited)) {
    longest = max(longest, waited)
    var model = before
    model.refill_if_empty()
    if not seen.add((model.left.sorted(), model.ages(), model.round > @round, waited)) { continue }

    for next, _ in model.entries {
      if not model.may_deal(next) { continue }
      var after = model
      after.deal(next)
      pending.push((after, if next == item { 0 } else { waited + 1 }))
    }
  }

  longest
}

// How long ago each item was dealt, as far back as any cooldown reaches.
fn Model.ages(self) -> List<Int> {
  reach = (@entries.values() + @next_entries.values()).map(entry => entry.cooldown).max() else 0
  recent = @history.last_items(reach).reversed()
  @next_entries.map((item, _) => recent.find(item) else reach)
}
