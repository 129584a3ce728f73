# Wrong: an object is still gray while it's partly scanned, so the barrier misses writes into it.
new objects: black
rescan roots: yes
scan: black last

holder | old | new   | marks
black  | any | white | new
