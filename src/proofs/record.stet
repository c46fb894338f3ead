// What a `STOP` does to the way back, over several requests.
part of record

// **A stopped `MOVE` or `SETUP` is taken back whole,** whatever hands did before the `STOP`.
// `during` is the record after the order, and then after each placing.
pub proof fn stopped_order_is_taken_back_whole(before: Record, during: [Record], stopped: Record) {
  require during.size > 0, during[0].notes(:order, before)
  require every index in 1..during.size { during[index].notes(:hand, during[index - 1]) }
  require stopped.notes_stop(during[during.size - 1])
  require during[0].has_news_since(before), stopped.has_news_since(during[during.size - 1])

  spec number = before.entries.latest + 1
  claim stopped.takebacks.last() == Takeback { number, before: before.position }
  claim every takeback in stopped.takebacks.value { takeback.number <= number }

  // What stood before the order still stands, unless the hands have made the record forget it.
  claim stopped.keeps_steps_of(before)

  entry_keeps_steps(before, during[0], :order)
  hands_keep_track(during)
  spec last = during[during.size - 1]
  only_forgotten_is_dropped(last.takebacks.filter(it => it.number < number), last.entries.latest)
}

// **Calling off an `UNDO` loses no step of the way back.**
pub proof fn stopped_undo_loses_no_step(before: Record, undone: Record, stopped: Record) {
  require undone.undoes(before), stopped.notes_stop(undone), stopped.has_news_since(undone)

  claim stopped.takebacks.value == before.takebacks.value
}

proof fn hands_keep_track(during: [Record]) {
  require during.size > 0
  require every index in 1..during.size { during[index].notes(:hand, during[index - 1]) }
  decreases during.size

  claim during[during.size - 1].after_stop == during[0].after_stop
  claim during[during.size - 1].keeps_steps_of(during[0])

  if during.size > 1 {
    hands_keep_track(during[..during.size - 1])
    entry_keeps_steps(during[during.size - 2], during[during.size - 1], :hand)
  }
}

proof fn entry_keeps_steps(before: Record, after: Record, who: Who) {
  require after.notes(who, before)

  claim after.keeps_steps_of(before)

  only_forgotten_is_dropped(before.takebacks.value, before.entries.latest)
}

proof fn only_forgotten_is_dropped(takebacks: [Takeback], latest: Int) {
  require are_in_order(takebacks, latest)
  decreases takebacks.size

  claim every index, it in takebacks { it.number <= latest - (takebacks.size - 1 - index) }

  if takebacks.last() is some(last) {
    only_forgotten_is_dropped(takebacks[..takebacks.size - 1], last.number - 1)
  }
}

spec fn Record.keeps_steps_of(self, before: Record) -> Bool {
  @entries.latest >= before.entries.latest and every it in before.takebacks.value {
    @takebacks.has(it) or it.number <= @entries.latest - 1_000
  }
}

spec fn Record.has_news_since(self, before: Record) -> Bool {
  @entries.latest > before.entries.latest
}
