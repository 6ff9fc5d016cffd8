// Which fields each farmer has, and where a leader cut each field's log for each profile, so that
// later updates can't get into its answer. It's kept for one view.
import ./advice { Key, Operation, asks_for }

// Names a profile, by its position among the farmer's profiles.
pub data Slot { farmer: Text, position: Size }

// The size of each field's log, by the field's name.
pub type Cut = Map<Text, Size>

// How long its log was when the view began, which is 0 if it came later. That's the cut for a
// profile that the leader recovered, since the old leader's is lost.
data Field { opening_size: Size }

pub type Cuts {
  // The index of every field that the leader has a record for, by farmer and then by name.
  fields: Map<Text, Map<Text, Field>> = Map(),
  taken: Map<Slot, Cut> = Map(),
}

pub spec fn Cuts.knows(self, farmer: Text, name: Text) -> Bool {
  @fields.get(farmer) is some(known) and known.has(name)
}

pub spec fn Cuts.has_the_sizes_of(self, other: Cuts) -> Bool {
  every slot: Slot {
    every name: Text { @size(slot, name) == other.size(slot, name) }
  }
}

// It knows just the fields in these logs, and cuts every profile where they end.
pub spec fn Cuts.open_with(self, logs: Map<Key, List<Operation>>) -> Bool {
  every farmer: Text {
    every name: Text { @knows(farmer, name) == logs.has(:field(farmer, name)) }
  }
    and every slot: Slot {
      every name: Text {
        @size(slot, name) == (logs.get(:field(slot.farmer, name))?.size else 0)
      }
    }
}

// For a view that begins with these logs.
pub fn Cuts.new(logs: Map<Key, List<Operation>> = Map()) -> Cuts {
  claim result.open_with(logs)

  var fields = Map<Text, Map<Text, Field>>()
  for key, log in logs {
    invariant every farmer: Text {
      every name: Text {
        fields.get(farmer)?.get(name)?.opening_size
          == if _rest.has(:field(farmer, name)) {
            none
          } else {
            logs.get(:field(farmer, name))?.size
          }
      }
    }

    if key is :field(farmer, name) {
      fields.get_or_insert(farmer, Map())[name] = Field { opening_size: log.size }
    }
  }

  Cuts { fields }
}

// Adds a field to the index, if it's new in this view. Any other record is ignored.
pub fn Cuts.index_field(edit self, key: Key) {
  claim every farmer: Text {
    every name: Text {
      @knows(farmer, name) == ((old self).knows(farmer, name) or key == :field(farmer, name))
    }
  }

  claim (old self).has_the_sizes_of(self)

  :field(farmer, name) = key else return
  _ = @fields.get_or_insert(farmer, Map()).get_or_insert(name, Field { opening_size: 0 })
}

// The known fields among those named, or all the farmer's if none is named, sorted by name.
pub fn Cuts.covered(self, farmer: Text, named: [Text]) -> List<Text> {
  claim every name: Text {
    result.has(name) == (@knows(farmer, name) and asks_for(named, name))
  }

  known = @fields.get(farmer) else return []
  names = if named.is_empty() { known.keys() } else { named.filter(name => known.has(name)) }
  names.sorted()
}

pub fn Cuts.keep(edit self, slot: Slot, take cut: Cut) { @taken[slot] = cut }

// How many entries of the field's log the profile shows.
pub fn Cuts.size(self, slot: Slot, name: Text) -> Size {
  if @taken.get(slot) is some(cut) { return cut.get(name) else 0 }
  @fields.get(slot.farmer)?.get(name)?.opening_size else 0
}
