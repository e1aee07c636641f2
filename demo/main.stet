// Styles a settings dialog, makes some edits to it, and prints what each one changed.

import cascade { Node, NodeId, Rule, Source, Tree, root }

fn main() {
  var tree = Tree<Text>.new(Node { kind: "dialog" }, ["base", "theme"], inherited: ["color"])
  tree.add_rules([
    Rule("base", "dialog", [("color", "black"), ("fill", "white")]),
    Rule("base", "button", [("fill", "silver")]),
    Rule("base", "button + button", [("margin", "8")]),
    Rule("base", "#save", [("fill", "blue"), ("color", "white")]),
    Rule("theme", "dialog.dark", [("color", "ivory"), ("fill", "charcoal")]),
    Rule("theme", "button[disabled]", [("fill", "gray")]),
  ])

  tree.add(:last_in(root), Node { kind: "title" })
  cancel = tree.add(:last_in(root), Node { kind: "button", id: "cancel" })
  save = tree.add(:last_in(root), Node { kind: "button", id: "save" })
  tree.add(:last_in(save), Node { kind: "icon" })
  print_changes(edit tree, "At first")

  tree.set_tag(root, "dark", true)
  print_changes(edit tree, "In the dark theme")

  tree.move(save, :before(cancel))
  tree.set_attribute(save, "disabled", "")
  print_changes(edit tree, "With Save first and disabled")

  print_reasons(tree, save)
}

fn print_changes(edit tree: Tree<Text>, heading: Str) {
  Console.print("{heading}:")
  for change in tree.take_changes() {
    values = "{change.before else "none"} -> {change.after else "none"}"
    Console.print("  {name_of(tree, change.node)} {change.property}: {values}")
  }
}

fn print_reasons(tree: Tree<Text>, id: NodeId) {
  Console.print("Why {name_of(tree, id)} looks as it does:")
  for each in tree.explain(id) {
    Console.print(
      "  {each.property} is {each.winner.value else "none"}, from {origin_of(each.winner)}"
    )
    for loser in each.losers {
      Console.print(
        "    not {loser.source.value else "none"}, from {origin_of(loser.source)} ({loser.reason})"
      )
    }
  }
}

fn origin_of(source: Source<Text>) -> Text {
  match source.origin {
    :own => "its own declaration"
    :rule(_, selector, _) => selector
  }
}

fn name_of(tree: Tree<Text>, id: NodeId) -> Text {
  node = tree.node(id)
  node.id else node.kind
}
