// A world for tests, which does as it's told and writes down what it's asked.

import /src/parser { Vocabulary, parse_tree }
import /src/tree { Tree }
import /src/world { Action, Status, World }

pub shared type Stage {
  facts: Set<Text> = Set(),
  // Each of these actions succeeds as it starts, unless `endings` says otherwise.
  quick_actions: List<Text>,
  // Each of these actions ends in these ways at its next turns. Any other keeps running.
  endings: Map<Text, List<Status>> = Map(),
  // When one of these actions next has a turn or is canceled, it leaves just these facts true.
  effects: Map<Text, List<Text>> = Map(),
  calls: List<Text> = [],
  running: List<Action> = [],
}

pub fn Stage.new(take quick_actions: List<Text> = []) -> Stage { Stage { quick_actions } }

pub Stage is World {
  fn check(self, _villager: Int, condition: Str) -> Bool {
    if condition != "bucket is free" { return @facts.has(condition) }
    not @facts.has("lent") and not @running.any(action => action.name is "water" | "carry")
  }

  fn start(edit self, _villager: Int, action: Action) -> Status { @take_turn("start", action) }

  fn step(edit self, _villager: Int, action: Action) -> Status { @take_turn("step", action) }

  fn cancel(edit self, _villager: Int, action: Action) {
    @take_effect(action)
    @running.retain(other => other != action)
    @calls.push("cancel {action.name}")
  }
}

fn Stage.take_effect(edit self, action: Action) {
  if @effects.swap_remove(action.name) is some(facts) { @facts = Set.of(facts) }
}

fn Stage.take_ending(edit self, action: Action) -> Status? {
  edit endings = try @endings.get(action.name)
  if endings.is_empty() { none } else { endings.remove(0) }
}

fn Stage.take_turn(edit self, verb: Str, action: Action) -> Status {
  @take_effect(action)
  usual: Status? = if @quick_actions.has(action.name) { :succeeded } else { none }
  ending = @take_ending(action) else usual
  @running.retain(other => other != action)
  if ending is none { @running.push(action) }
  @calls.push("{verb} {action.name}" + if ending is some(status) { " ({status.name})" } else { "" })
  ending else :running
}

// Makes these conditions true, and all others false. That leaves out `bucket is free`, which is
// false just while it's `lent`, or `water` or `carry` is running.
pub fn Stage.set_facts(edit self, take facts: List<Text>) { @facts = Set.of(facts) }

pub fn Stage.set_facts_after(edit self, action: Str, take facts: List<Text>) {
  @effects[action] = facts
}

pub fn Stage.finish(edit self, action: Str) { @end_tries(action, [:succeeded]) }

pub fn Stage.spoil(edit self, action: Str) { @end_tries(action, [:failed]) }

pub fn Stage.end_tries(edit self, action: Str, take endings: List<Status>) {
  @endings[action] = endings
}

// Returns what was started, continued and canceled since it was last asked.
pub fn Stage.take_calls(edit self) -> Text { replace(edit @calls, []).join(", ") }

// Reads a tree that's written as in a game. Tests use this only where the layout matters.
pub fn outlined(source: Str) -> Tree {
  parse_tree(source, Vocabulary {
    conditions: [
      "fire", "wolf", "hungry", "bucket", "daytime", "wet", "dry", "has bucket", "bucket is free",
      "order", "day", "spoiled", "hot", "has flour", "fresh", "smoky",
    ],
    actions: [
      "walk", "mix", "knead", "bake", "carry", "shout", "flee", "eat", "wait", "water", "rest",
      "fetch", "buy", "sift", "light", "beat", "hunt", "sing", "stoke",
    ],
  })
}

// Reads a tree that's written as in NOTES.md, with a group's children in brackets.
pub fn bracketed(source: Str) -> Tree {
  var lines = List<Text>(), depth = 0
  for piece in source.replace("[", "[,").split(',') {
    lines.push(" ".repeat(depth) + piece.trim().trim_suffix("[").replace("]", ""))
    depth += piece.count("[") - piece.count("]")
  }

  outlined(lines.join("\n"))
}
