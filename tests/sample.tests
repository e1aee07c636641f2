// A small tree for the tests to share. Each node's identifier is its name.
//
//     window#top
//       list#menu.dark
//         item#a   item#b.done[due=monday]   gap#c   item#d
//                    label#text
//       item#stray

import cascade { Node, Tree, root }
import ./helpers { new_tree }

pub fn sample() -> Tree<Text> {
  var tree = new_tree(Node { kind: "window", id: "top" })
  menu = tree.add(:last_in(root), Node { kind: "list", id: "menu", tags: ["dark"] })
  tree.add(:last_in(menu), Node { kind: "item", id: "a" })
  attributes = Map<Text, Text>.of_pairs([("due", "monday")])
  b = tree.add(:last_in(menu), Node { kind: "item", id: "b", tags: ["done"], attributes })
  tree.add(:last_in(b), Node { kind: "label", id: "text" })
  tree.add(:last_in(menu), Node { kind: "gap", id: "c" })
  tree.add(:last_in(menu), Node { kind: "item", id: "d" })
  tree.add(:last_in(root), Node { kind: "item", id: "stray" })
  tree
}
