// The pipe is a row of slots, and each always holds one whole measure. Water moves only when some
// is drawn off: everything behind the gap moves up a slot, and a new measure enters at slot 0.
import ./water { Heat, Measure }

pub const length = 40

pub type Slot = Int where 0 <= it < length

// A measure that has left the pipe, and where it left.
pub data Draw { measure: Measure, slot: Slot }

pub type Pipe {
  pub readonly measures: List<Measure>,
  pub readonly draws: List<Draw>,
  pub readonly entered: Int,
}
  claim @measures.size == length
  // No measure overtakes another: the further along it is, the earlier it entered.
  claim every far in 0..length {
    every near in 0..far { @measures[near].serial > @measures[far].serial }
  }
  // Every measure that has entered is in exactly one place, and there are no others.
  claim @entered == length + @draws.size
  claim every slot in 0..length { @measures[slot].serial < @entered }
  claim every serial: Int {
    @measures.count(measure => measure.serial == serial)
        + @draws.count(draw => draw.measure.serial == serial)
      == (if 0 <= serial < @entered { 1 } else { 0 })
  }
  // As much has come out as has been poured.
  claim @poured(:hot) + @poured(:cold) == @draws.size

// How many measures of this kind have been let in since the morning, wherever they are now.
pub spec fn Pipe.poured(self, heat: Heat) -> Int {
  @measures.count(measure => was_poured(measure, heat))
    + @draws.count(draw => was_poured(draw.measure, heat))
}

pub spec fn was_poured(measure: Measure, heat: Heat) -> Bool {
  measure.serial >= length and measure.heat == heat
}

// The pipe has stood all night, so it starts full of cold water.
pub fn Pipe.new() -> Pipe {
  claim result.draws.is_empty() and result.measures.all(measure => measure.heat == :cold)

  var measures = List<Measure>()
  for serial in 0..length {
    invariant every slot in 0..serial {
      measures[slot] == Measure { serial: serial - 1 - slot, heat: :cold }
    }

    measures.insert(0, Measure { serial, heat: :cold })
  }

  Pipe { measures, draws: [], entered: length }
}

// Draws off the measure that's in `slot`, and lets in a new one of the kind `feed`.
pub fn Pipe.draw(edit self, slot: Slot, feed: Heat) -> Measure {
  claim result == old @measures[slot]
  claim @draws == old @draws + [Draw { measure: result, slot }]
  claim @measures[0] == Measure { serial: old @entered, heat: feed }
  claim every behind in 0..slot { @measures[behind + 1] == old @measures[behind] }
  claim every beyond in slot + 1..length { @measures[beyond] == old @measures[beyond] }
  claim @poured(:hot) == old @poured(:hot) + Int(feed == :hot)
  claim @poured(:cold) == old @poured(:cold) + Int(feed == :cold)

  measure = @measures.remove(slot)
  @measures.insert(0, Measure { serial: @entered, heat: feed })
  @entered += 1
  @draws.push(Draw { measure, slot })
  measure
}
