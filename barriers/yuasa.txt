# Yuasa's deletion barrier: all that was reachable at the start is kept.
new objects: black
rescan roots: no

holder | old   | new | marks
object | white | any | old
