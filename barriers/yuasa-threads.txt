# Wrong: an unscanned stack can hide what it holds in a black object, which marks nothing.
new objects: black
rescan roots: no
stacks: one at a time

holder | old | new | marks
object | any | any | old
