// What README.md says that the program and the collector do, for claims to refer to. None of it is
// built. Other code is proved to follow it, so it mustn't call that code.
import ./barrier { Barrier, Color, Holder, Mark, Target }
import ./layout { black, gray, white }

// Some row has this mark, and matches a write like this.
pub spec fn has_row(
  barrier: Barrier,
  mark: Mark,
  holder: Holder,
  old: Target,
  new: Target,
) -> Bool {
  any row in barrier.rows {
    row.holders.has(holder)
      and row.old_targets.has(old)
      and row.new_targets.has(new)
      and row.marks.has(mark)
  }
}

// The same, by the codes of the colors.
pub spec fn calls_for(barrier: Barrier, mark: Mark, holder: Int, old: Int, new: Int) -> Bool {
  has_row(barrier, mark, holder_word(holder), target_word(old), target_word(new))
}

pub spec fn holder_word(color: Int) -> Holder {
  match color {
    layout.white => :white
    layout.gray => :gray
    layout.black => :black
    else => :root
  }
}

pub spec fn target_word(color: Int) -> Target {
  match color {
    layout.white => :white
    layout.gray => :gray
    layout.black => :black
    else => :nil
  }
}

pub spec fn code_of(color: Color) -> Int {
  match color {
    :white => white
    :gray => gray
    :black => black
  }
}
