// The best score and the practice list, which the browser keeps and every tab shares.
import storage
import ./rules/mode { Mode }
import ./rules/practice_list { Missed, PracticeList }

live best = storage.slot<Int?>("best-score", none)
live list = storage.slot("practice-list", PracticeList())

pub live best_score = @best.value
pub live to_practice = @list.value.shops

pub fn front_shop() -> Missed? {
  // A tab that was frozen hasn't heard what the others saved.
  @list.read_again()
  @to_practice.first()
}

// This is called once for each round, when it's over.
pub fn record(mode: Mode) {
  match mode {
    :shift(shift) => if shift.missed() is some(missed) { @list.change(it => it.add(missed)) }
    :practice_try(tried) => @list.change(it => tried.count_on(edit it))
    :extra_round(_) => {}
  }

  if mode.final_score() is some(score) { @best.change(it => it = max(score, it else score)) }
}
