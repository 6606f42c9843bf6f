# The author says that chain B was seen from its second repeat on.
B GLY 10 3
