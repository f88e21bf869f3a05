# stacktrees

Recovers readable expression trees from a straight run of stack operations, and turns such trees
back into stack operations.
