# calltree

Summarises nested events or weighted paths as a tree of self and total weights.
