# Steele's barrier: a black object that's given a white one is scanned again.
new objects: white
rescan roots: yes

holder | old | new   | marks
black  | any | white | holder
