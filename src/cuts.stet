// Where a leader cut each field's log for each profile, so that later updates can't get into its
// answer. It's kept for one view.
import ./advice { Key, Operation, asks_for }

// Names a profile, by its position among the farmer's profiles.
pub data Slot { farmer: Text, position: Size }

// The size of each field's log, by the field's name.
pub type Cut = Map<Text, Size>

pub type Cuts {
  // Each farmer's fields, as they stood when the view began. One that came later has a size of 0.
  // This is the cut for a profile that the leader recovered, since the old leader's is lost.
  opening: Map<Text, Cut> = Map(),
  taken: Map<Slot, Cut> = Map(),
}

pub spec fn Cuts.knows(self, farmer: Text, name: Text) -> Bool {
  @opening.get(farmer) is some(cut) and cut.has(name)
}

pub spec fn Cuts.has_the_sizes_of(self, other: Cuts) -> Bool {
  every slot: Slot {
    every name: Text { @size(slot, name) == other.size(slot, name) }
  }
}

// For a view that begins with these logs.
pub fn Cuts.new(logs: Map<Key, List<Operation>> = Map()) -> Cuts {
  claim every farmer: Text {
    every name: Text { result.knows(farmer, name) == logs.has(:field(farmer, name)) }
  }

  claim every slot: Slot {
    every name: Text {
      result.size(slot, name) == (logs.get(:field(slot.farmer, name))?.size else 0)
    }
  }

  var opening = Map<Text, Cut>()
  for key, log in logs {
    invariant every farmer: Text {
      every name: Text {
        opening.get(farmer)?.get(name)
          == if _rest.has(:field(farmer, name)) {
            none
          } else {
            logs.get(:field(farmer, name))?.size
          }
      }
    }

    if key is :field(farmer, name) { opening.get_or_insert(farmer, Map())[name] = log.size }
  }

  Cuts { opening }
}

// Notes a field that may be new in this view. Any other record is ignored.
pub fn Cuts.add_record(edit self, key: Key) {
  claim every farmer: Text {
    every name: Text {
      @knows(farmer, name) == ((old self).knows(farmer, name) or key == :field(farmer, name))
    }
  }

  claim (old self).has_the_sizes_of(self)

  :field(farmer, name) = key else return
  _ = @opening.get_or_insert(farmer, Map()).get_or_insert(name, 0)
}

// The known fields among those named, or all the farmer's if none is named, sorted by name.
pub fn Cuts.covered(self, farmer: Text, named: [Text]) -> List<Text> {
  claim every name: Text {
    result.has(name) == (@knows(farmer, name) and asks_for(named, name))
  }

  known = @opening.get(farmer) else return []
  names = if named.is_empty() { known.keys() } else { named.filter(name => known.has(name)) }
  names.sorted()
}

pub fn Cuts.keep(edit self, slot: Slot, take cut: Cut) { @taken[slot] = cut }

// How many entries of the field's log the profile shows.
pub fn Cuts.size(self, slot: Slot, name: Text) -> Size {
  if @taken.get(slot) is some(cut) { return cut.get(name) else 0 }
  @opening.get(slot.farmer)?.get(name) else 0
}
