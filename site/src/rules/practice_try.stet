// One try at a shop from the practice list. It has the shift's own puzzle, and how it goes decides
// whether the shop stays on the list.
import ./layout { suits }
import ./practice { Practice }
import ./practice_list { Missed, PracticeList }

pub type PracticeTry { pub readonly practice: Practice }
  claim identical(
    @practice.round.puzzle,
    layout.design(@practice.missed.fitting, @practice.missed.seed),
  )
  claim suits(@practice.round.puzzle, @practice.missed.fitting)

pub fn PracticeTry.new(missed: Missed) -> PracticeTry {
  claim result.practice.missed == missed and result.practice.is_fresh()

  PracticeTry { practice: Practice(missed, layout.design(missed.fitting, missed.seed)) }
}

pub fn PracticeTry.toggle(edit self, index: Int) { @practice.toggle(index) }
pub fn PracticeTry.tap_mirror(edit self, mirror: Int) -> Bool { @practice.tap_mirror(mirror) }
pub fn PracticeTry.finish_round(edit self) { @practice.finish_round() }

// Whether the try takes its shop off the list.
pub fn PracticeTry.is_cleared(self) -> Bool {
  spec round = @practice.round
  claim result
    == (not @practice.was_traced and every i, shopper in round.puzzle.shoppers {
      round.blindfolded[i] == shopper.is_exposed()
    })

  @practice.round.is_flawless() and not @practice.was_traced
}

pub fn PracticeTry.count_on(self, edit list: PracticeList) {
  list.count_try(@practice.missed, @is_cleared())
}
