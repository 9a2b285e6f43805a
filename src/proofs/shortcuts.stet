part of shortcuts

pub proof fn Shortcuts.has_cell_for(self, gap: Int) {
  require 0 <= gap < @meanings.size

  claim any cell in @cells { cell.from <= gap < cell.to }
}
