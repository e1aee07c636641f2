import cascade { NodeError, NodeId, RuleError, RuleId }

test "each refusal says what was wrong" {
  expect "{NodeError.unknown_node(NodeId(7))}" == "node 7 isn't in the tree"
  expect "{NodeError.beside_root}" == "the root can't have siblings"
  expect "{NodeError.inside_itself}" == "a node can't be moved inside itself"
  expect "{NodeError.removing_root}" == "the root can't be removed"
  expect "{RuleError.repeated_layer("base")}" == `the layer "base" is listed twice`
  expect "{RuleError.unknown_layer("user")}" == `there's no layer "user"`
  expect "{RuleError.unknown_rule(RuleId(7))}" == "rule 7 isn't in the tree"
}
