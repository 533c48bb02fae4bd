// A level for every day there is. It only keeps the days on which the level may change, so a range
// of centuries costs no more than a single day.

// From this day until the next step, the level is this.
data Step { day: Int, level: Size }

// Every day starts at level 0.
pub type Timeline { steps: List<Step> = [] }

pub fn Timeline.new() -> Timeline { Timeline {} }

// Returns how many steps have been taken by this day.
fn Timeline.steps_by(self, day: Int) -> Size { @steps.partition_point(step => step.day <= day) }

pub fn Timeline.level_on(self, day: Int) -> Size {
  taken = @steps_by(day)
  if taken == 0 { 0 } else { @steps[taken - 1].level }
}

// Makes sure that a step begins on this day, and returns its position.
fn Timeline.split_at(edit self, day: Int) -> Size {
  taken = @steps_by(day)
  if taken > 0 and @steps[taken - 1].day == day { return taken - 1 }
  @steps.insert(taken, Step { day, level: @level_on(day) })
  taken
}

// Removes this step if it doesn't change the level, so that overlapping ranges don't pile up steps.
fn Timeline.join_at(edit self, index: Size) {
  if index > 0 and @steps[index - 1].level == @steps[index].level { _ = @steps.remove(index) }
}

// Brings the days in `from..until` up to this level, if they're below it.
pub fn Timeline.raise(edit self, from: Int, until: Int, level: Size) {
  proved require from < until

  first = @split_at(from)
  end = @split_at(until)
  for index in first..end { @steps[index].level = max(@steps[index].level, level) }
  for index in reverse first..end + 1 { @join_at(index) }
}
