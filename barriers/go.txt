# Go's barrier: the old target is marked, and so is the new one until the writer's stack is scanned.
new objects: black
rescan roots: no
stacks: one at a time

holder | old | new | marks | stack
object | any | any | old
object | any | any | new   | unscanned
