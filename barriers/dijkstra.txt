# Dijkstra's insertion barrier: a white object that's stored in a black one is marked.
new objects: white
rescan roots: yes

holder | old | new   | marks
black  | any | white | new
