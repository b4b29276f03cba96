fn parse(source: Str) -> Tree {
  parse_tree(source, Vocabulary { conditions: ["hungry", "on fire"], actions: ["eat", "go: home"] })
}

test "an outline becomes nodes, in the order that they were written" {
  tree = parse("""
    # A short day.
    fallback: get by

      sequence
        while not on fire  # Safety first.
        if hungry
        do eat
      do go: home
    """)

  expect tree.nodes.map(node => node.kind) == [
    :group(:fallback),
    :group(:sequence),
    :test(Test { condition: 1, expected: false }),
    :test(Test { condition: 0, expected: true }),
    :action,
    :action,
  ]

  expect tree.nodes.map(node => node.name) == ["get by", "", "on fire", "hungry", "eat", "go: home"]
  expect tree.nodes.map(node => node.line) == [2, 4, 5, 6, 7, 8]
  expect tree.nodes.map(node => node.end) == [6, 5, 3, 4, 5, 6]
  expect tree.nodes.map(node => node.is_watched) == [false, false, true, false, false, false]
  expect tree.nodes.map(node => node.parent) == [none, 0, 1, 1, 1, 0]
  expect tree.nodes[0].children == [1, 5] and tree.nodes[1].children == [2, 3, 4]
}

test "a job is a group, and may have a label" {
  tree = parse("job: have lunch\n job\n  do eat")
  expect tree.nodes.map(node => node.kind) == [:group(:job), :group(:job), :action]
  expect tree.nodes.map(node => node.name) == ["have lunch", "", "eat"]
}

test "`keep trying` is an action's line, however its words are spaced" {
  tree = parse("sequence: keep trying\n keep trying eat\n keep \t trying  go: home\n do eat")
  expect tree.nodes.map(node => node.kind) == [:group(:sequence), :action, :action, :action]
  expect tree.nodes.map(node => node.name) == ["keep trying", "eat", "go: home", "eat"]
  expect tree.nodes.map(node => node.keeps_trying) == [false, true, true, false]
}

fn is_root_watched(source: Str) -> Bool { parse(source).nodes[0].is_watched }

test is_root_watched {
  "while hungry"                              => true
  "if hungry"                                 => false
  "do eat"                                    => false
  "sequence\n if hungry\n while on fire"      => true
  "fallback\n while on fire\n if hungry"      => true
  "parallel all\n while not hungry"           => true
  "parallel race\n sequence\n  while hungry"  => true
  "sequence\n if hungry\n if on fire"         => false
  "fallback: while away the day\n if hungry"  => false
  "fallback\n while hungry\n do eat"          => false
  "fallback\n while hungry\n keep trying eat" => false
  "fallback\n while hungry\n parallel all\n  do eat" => false
}

test "tabs, Windows line ends, a byte order mark and an indented root are accepted" {
  source = each(
    "sequence\n\tif hungry\n\tdo\teat",
    "\u{feff}sequence\r\n  if hungry\r\n  do eat\r\n",
    "    sequence :\n     if  hungry \n     do eat",
  )

  expect parse(source).nodes.map(node => node.name) == ["", "hungry", "eat"]
}

fn complaint(source: Str) -> Text {
  _ = parse(source) catch problem { return "{problem}" }
  "accepted"
}

test complaint {
  " \n# nothing"                   => "line 1: there's no tree here"
  "do eat\ndo eat"                 => "line 2: a tree has one top line, so put its branches in a group"
  "sequence\n    do eat\n  do eat" => "line 3: this isn't indented like the other lines of its group"
  "sequence\n\tdo eat\n do eat"    => "line 3: this isn't indented like the other lines of its group"
  "\tsequence\n  do eat"           => "line 2: this isn't indented like the other lines of its group"
  "fallback\n  sequence\n  do eat" => "line 2: this group has nothing indented below it"
  "if hungry\n  do eat"            => "line 2: only a group can have lines indented below it"
  "parallel"                       => "line 1: \"parallel\" isn't one of {node_names}"
  "\n\nif not hungy"               => `line 3: the game has no condition "hungy"`
  "while eat"                      => `line 1: the game has no condition "eat"`
  "do hungry"                      => `line 1: the game has no action "hungry"`
  "do"                             => `line 1: the game has no action ""`
  "keep trying cary"               => `line 1: the game has no action "cary"`
  "keep trying"                    => `line 1: the game has no action ""`
  "keep trying eat\n  do eat"      => "line 2: only a group can have lines indented below it"
  "keep tryingeat"                 => "line 1: \"keep tryingeat\" isn't one of {node_names}"
}

test "the refusal of an unknown line lists every kind" {
  expect complaint("keep eat")
    == `line 1: "keep eat" isn't one of sequence, job, fallback, parallel all, parallel race, `
      + "if, while, do or keep trying"
}

fn nested(levels: Size) -> Text {
  var source = ""
  for level in 1..levels { source.add(" ".repeat(level) + "sequence\n") }
  source + " ".repeat(levels) + "do eat"
}

test "a tree can be 100 levels deep, and no deeper" {
  expect complaint(nested(100)) == "accepted"
  expect complaint(nested(101)) == "line 101: a tree can be at most 100 levels deep"
}
