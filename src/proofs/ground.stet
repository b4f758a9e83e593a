// What `follows` means for one cell.

part of ground

// A cell's times never change once they're set, and aren't set in the past.
pub proof fn keeps_its_times(before: Ground, after: Ground, cell: Cell) {
  require follows(before, after)
  claim if lit_at(before, cell) is some(lit) {
    lit_at(after, cell) == lit and lit <= before.now
  } else {
    lit_at(after, cell) is not some(lit)
      or lit > before.now
      or (lit == before.now and not is_all_later(before, after))
  }

  claim if out_at(before, cell) is some(out) {
    out_at(after, cell) == out
  } else {
    (out_at(after, cell) else before.now) >= before.now
  }
}
