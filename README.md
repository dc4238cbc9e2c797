# treecut

Cuts a weighted tree into the fewest connected pieces under a size limit, or into a given number of
balanced ones, and joins them again.
