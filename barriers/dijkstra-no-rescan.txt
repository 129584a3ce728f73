# Wrong: Dijkstra's barrier doesn't see the roots, so it needs them to be rescanned.
new objects: black
rescan roots: no

holder | old | new   | marks
black  | any | white | new
