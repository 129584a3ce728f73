// Confirms README.md's largest count with the breadth-first search, which the command would never
// choose here. It takes 13 GB and about half an hour: stet build slow/billion.stet -o tmp/billion
import cores
import ../src/flood/flood
import ../src/layout { Layout }
import ../src/machine { Machine }
import ../src/search
import ../src/table_file

const dijkstra: [u8] = embed "../barriers/dijkstra.txt"
const memory_bytes = 13 << 30

fn main() -> u8 {
  barrier = table_file.parse(dijkstra.utf8_lossy()) catch _ { panic("bad table") }
  layout = Layout { objects: 5, fields: 2, roots: 2 }
  flooded = flood.run(Machine.new(barrier, layout), memory_bytes, cores.count())
  searched = search.run(barrier, layout, memory_bytes)
  Console.print("flood: {flooded}, search: {searched.states} states")
  if searched.verdict is :exhausted and flooded == :safe(searched.states) { 0 } else { 1 }
}
