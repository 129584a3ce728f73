# A hybrid barrier, like Go's: both the old and the new target are marked.
new objects: black
rescan roots: no

holder | old | new | marks
object | any | any | old, new
