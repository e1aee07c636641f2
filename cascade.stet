// Assigns properties to the nodes of a tree through selectors, specificity, layers and inheritance.

pub module
