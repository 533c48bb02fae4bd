// A level for every day there is. It only keeps the days on which the level may change, so a range
// of centuries costs no more than a single day.

// From this day until the next step, the level is this.
data Step { day: Int, level: Size }

// Every day starts at level 0.
pub type Timeline { steps: List<Step> = [] }
  claim every later in 0..@steps.size {
    every earlier in 0..later { @steps[earlier].day < @steps[later].day }
  }

pub fn Timeline.new() -> Timeline {
  claim every day: Int { result.level_on(day) == 0 }

  Timeline {}
}

// Returns how many steps have been taken by this day.
fn Timeline.steps_by(self, day: Int) -> Size {
  claim result <= @steps.size
  claim every index, step in @steps { (step.day <= day) == (index < result) }

  @steps.partition_point(step => step.day <= day)
}

pub fn Timeline.level_on(self, day: Int) -> Size {
  taken = @steps_by(day)
  if taken == 0 { 0 } else { @steps[taken - 1].level }
}

// Makes sure that a step begins on this day, and returns its position.
fn Timeline.split_at(edit self, day: Int) -> Size {
  claim result < @steps.size and @steps[result].day == day
  claim every index, step in old @steps {
    if step.day < day { index < result and @steps[index] == step }
  }

  claim every each: Int { @level_on(each) == (old self).level_on(each) }

  taken = @steps_by(day)
  if taken > 0 and @steps[taken - 1].day == day { return taken - 1 }
  @steps.insert(taken, Step { day, level: @level_on(day) })
  taken
}

// Removes this step if it doesn't change the level, so that overlapping ranges don't pile up steps.
fn Timeline.join_at(edit self, index: Size) {
  claim every day: Int { @level_on(day) == (old self).level_on(day) }

  if index > 0 and @steps[index - 1].level == @steps[index].level { _ = @steps.remove(index) }
}

// Brings the days in `from..until` up to this level, if they're below it.
pub fn Timeline.raise(edit self, from: Int, until: Int, level: Size) {
  proved require from < until

  claim every day: Int {
    spec was = (old self).level_on(day)
    @level_on(day) == if from <= day < until { max(was, level) } else { was }
  }

  first = @split_at(from)
  end = @split_at(until)
  spec split = self
  for index in first..end { @steps[index].level = max(@steps[index].level, level) }
  prove every day: Int { @steps_by(day) == split.steps_by(day) }
  for index in reverse first..end + 1 { @join_at(index) }
}
