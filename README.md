# cascade

A Stet package that assigns properties to the nodes of any tree through selectors, specificity, layers and inheritance.
