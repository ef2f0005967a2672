type Cell = Int where 0 <= it <= 60
type Change = record(Cell, List<u8>) | read_run(Cell, Cell) | forget(Cell) | reach(Cell, u8)

test "each cell has the best score that ends by it" (changes: List<Change>) {
  var endings = Endings(1, -9), plans: List<(Int, Int)> = [(-9, 0)], kept = -9
  for change in changes {
    match change {
      :record(ahead, totals) => {
        endings.record(kept + ahead, totals.map(total => i32(total)))
        for k, total in totals { plans.push((kept + ahead + k, total)) }
      }
      :read_run(ahead, count) => endings.with_run(kept + ahead, count, scores => {
        for k, score in scores {
          expect plans.filter(plan => plan.0 <= kept + ahead + k).map(plan => plan.1).max() == score
        }
      })
      :reach(ahead, score) => {
        first = plans.filter(plan => plan.1 >= score).map(plan => max(plan.0, kept + ahead)).min()
        expect endings.first_reaching(kept + ahead, score) == first
      }
      :forget(ahead) => {
        kept += ahead
        endings.forget_before(kept)
      }
    }

    expect plans.map(plan => plan.1).max() == endings.best
  }
}

test "the vector running maximum equals a plain one" (original: List<i32>, passed: i32) {
  var scores = copy original
  keep_running_max(edit scores, passed)
  for index, score in scores { expect (original[..index + 1] + [passed]).max() == score }
}
