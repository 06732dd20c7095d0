# Nine panels hang upright, and the middle one is the anchor.
row A^ B^ C^
row D^ E^ F^
row G^ H^ I^
anchor E

# The mistake: E's left and right plugs are in each other's connectors.
replug E.left E.right
