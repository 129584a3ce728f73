# Wrong: a deletion barrier doesn't protect new objects, even with a rescan.
new objects: white
rescan roots: yes

holder | old   | new | marks
object | white | any | old
