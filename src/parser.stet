// Reads a tree from a designer's outline, which has a node on each line.

import ./tree { Group, Kind, Node, Test, Tree, is_branch, is_watched_rightly }

// The conditions and actions that the engine knows. A tree may name no others.
pub data Vocabulary { conditions: List<Text>, actions: List<Text> }

// What's wrong with a line of a tree.
pub type Mistake =
  | no_tree
  | second_root
  | bad_indent
  | empty_group
  | child_of_leaf
  | too_deep
  | unknown_node(Text)
  | unknown_condition(Text)
  | unknown_action(Text)

// Why a tree was refused. Lines count from 1.
pub data BadTree { line: Int, mistake: Mistake }

BadTree is Shown {
  fn text(self) -> Text {
    message = match @mistake {
      :no_tree => "there's no tree here"
      :second_root => "a tree has one top line, so put its branches in a group"
      :bad_indent => "this isn't indented like the other lines of its group"
      :empty_group => "this group has nothing indented below it"
      :child_of_leaf => "only a group can have lines indented below it"
      :too_deep => "a tree can be at most {max_levels} levels deep"
      :unknown_node(text) => "\"{text}\" isn't one of {node_names}"
      :unknown_condition(name) => "the game has no condition \"{name}\""
      :unknown_action(name) => "the game has no action \"{name}\""
    }

    "line {@line}: {message}"
  }
}

const node_names =
  "sequence, job, fallback, parallel all, parallel race, if, while, do or keep trying"

// A tick recurses on the game's stack. A tree that could overflow it is refused when it's loaded,
// and not in the middle of a game.
const max_levels = 100

// A line that isn't blank, without its comment.
type Line { number: Int, indent: Str, text: Str }

type Parser {
  lines: [Line],
  vocabulary: read Vocabulary,
  // Each line becomes one node, so the size of this list is also the position of the next line.
  nodes: List<Node> = [],
}

// Reads a tree, and checks its names against what the engine knows.
export fn parse_tree(source: Str, vocabulary: Vocabulary) -> Tree fails BadTree {
  lines = significant_lines(source)
  if lines.is_empty() { fail BadTree { line: 1, mistake: :no_tree } }

  var parser = Parser { lines, vocabulary }
  parser.read_branch(none, 1)
  if lines.get(parser.nodes.size) is some(extra) { fail extra.has(:second_root) }

  Tree.new(take parser.nodes, vocabulary.conditions.size)
}

fn significant_lines(source: Str) -> List<Line> {
  var lines = List<Line>()
  for index, line in source.trim_prefix("\u{feff}").lines() {
    code = line.cut('#').0.trim_end()
    text = code.trim_start()
    if text.is_empty() { continue }

    lines.push(Line { number: index + 1, indent: code.trim_suffix(text), text })
  }

  lines
}

fn Line.has(self, take mistake: Mistake) -> BadTree { BadTree { line: @number, mistake } }

spec fn is_numbered(node: Node, vocabulary: Vocabulary) -> Bool {
  if node.kind is :test(test) { vocabulary.conditions.get(test.condition) == node.name }
}

// Reads the next line, and all that's indented below it.
// allow(deep-input): it refuses to go below max_levels.
fn Parser.read_branch(edit self, parent: Size?, level: Int) fails BadTree {
  decreases max_levels + 1 - level

  spec first = old @nodes.size

  claim if succeeds {
    first < @nodes.size
      and @nodes[first].parent == parent
      and @nodes[first].end == @nodes.size
      and every earlier in 0..first { @nodes[earlier] == (old @nodes)[earlier] }
  }

  claim if succeeds {
    every each in first..@nodes.size {
      is_branch(@nodes, each)
        and is_watched_rightly(@nodes, each)
        and is_numbered(@nodes[each], @vocabulary)
    }
  }

  claim @lines.size == old @lines.size and @vocabulary == old @vocabulary

  id = @nodes.size
  line = @lines[id]
  if level > max_levels { fail line.has(:too_deep) }

  (kind, name) = read_node(line, @vocabulary)
  keyword = split_keyword(line.text).0
  is_watched = kind is :test(_) and keyword == "while"
  @nodes.push(Node {
    kind,
    name,
    line: line.number,
    parent,
    children: [],
    end: id + 1,
    is_watched,
    keeps_trying: keyword == "keep trying",
  })

  while @lines.get(@nodes.size) is some(child) and child.indent.size > line.indent.size {
    invariant @nodes[id].kind == kind
      and @nodes[id].parent == parent
      and @nodes[id].is_watched == is_watched
    invariant kind is :group(_) or @nodes[id].children.is_empty()
    invariant (@nodes[id].children.get(0) else @nodes.size) == id + 1
    invariant every at, each in @nodes[id].children {
      id < each < @nodes.size
        and @nodes[each].parent == id
        and @nodes[each].end == (@nodes[id].children.get(at + 1) else @nodes.size)
    }

    invariant every each in id + 1..@nodes.size { is_branch(@nodes, each) }
    invariant every each in id + 1..@nodes.size { is_watched_rightly(@nodes, each) }
    invariant @vocabulary == old @vocabulary
      and every each in id..@nodes.size { is_numbered(@nodes[each], @vocabulary) }

    if kind is not :group(_) { fail child.has(:child_of_leaf) }

    // Indents are compared as text, since a tab has no agreed width.
    if not child.indent.starts_with(line.indent) or child.indent != @lines[id + 1].indent {
      fail child.has(:bad_indent)
    }

    @nodes[id].children.push(@nodes.size)
    @read_branch(id, level + 1)
  }

  if kind is :group(_) and @nodes[id].children.is_empty() { fail line.has(:empty_group) }
  @nodes[id].end = @nodes.size
  @nodes[id].is_watched =
    @nodes[id..].any(node => node.is_watched) and @nodes[id..].all(node => node.kind is not :action)
}

fn read_node(line: Line, vocabulary: Vocabulary) -> (Kind, Text) fails BadTree {
  (heading, label) = line.text.cut(':')
  if group_named(heading.words().list().join(" ")) is some(group) {
    return (:group(group), (label else "").trim())
  }

  (keyword, rest) = split_keyword(line.text)
  match keyword {
    "do" | "keep trying" => {
      if not vocabulary.actions.has(rest) { fail line.has(:unknown_action(rest)) }
      (:action, rest)
    }
    "if" | "while" => {
      (word, after) = first_word(rest)
      expected = word != "not"
      name = if expected { rest } else { after }
      condition = vocabulary.conditions.find(name) else fail line.has(:unknown_condition(name))
      (:test(Test { condition, expected }), name)
    }
    else => fail line.has(:unknown_node(line.text))
  }
}

table group_named(heading: Str) -> Group? {
  "sequence"      => :sequence
  "job"           => :job
  "fallback"      => :fallback
  "parallel all"  => :parallel_all
  "parallel race" => :parallel_race
  else            => none
}

// Returns the keyword that an action or a condition begins with, and what follows it.
fn split_keyword(text: Str) -> (Str, Str) {
  (first, rest) = first_word(text)
  (second, name) = first_word(rest)
  if first == "keep" and second == "trying" { ("keep trying", name) } else { (first, rest) }
}

// Returns the first word, and what follows it.
fn first_word(text: Str) -> (Str, Str) {
  word = text.words().first() else ""
  (word, text.trim_prefix(word).trim_start())
}
