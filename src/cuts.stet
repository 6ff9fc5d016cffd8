// Where a leader cut each field's log for each profile, so that later updates can't get into its
// answer. It's kept for one view.
import ./advice { Key }

// Names a profile, by its position among the farmer's profiles.
pub data Slot { farmer: Text, position: Size }

// The size of each field's log, by the field's name.
pub type Cut = Map<Text, Size>

pub type Cuts {
  // Each farmer's fields, as they stood when the view began. One that came later has a size of 0.
  // This is the cut for a profile that the leader recovered, since the old leader's is lost.
  opening: Map<Text, Cut> = Map(),
  taken: Map<Slot, Cut> = Map(),
}

pub spec fn Cuts.knows(self, farmer: Text, name: Text) -> Bool {
  @opening.get(farmer) is some(cut) and cut.has(name)
}

pub fn Cuts.new() -> Cuts { Cuts {} }

// Notes a field, and the size that its log had when the view began. Any other record is ignored,
// and so is a field that's already known.
pub fn Cuts.add_record(edit self, key: Key, opening_size: Size = 0) {
  :field(farmer, name) = key else return
  _ = @opening.get_or_insert(farmer, Map()).get_or_insert(name, opening_size)
}

// The known fields among those named, or all the farmer's if none is named, sorted by name.
pub fn Cuts.covered(self, farmer: Text, named: [Text]) -> List<Text> {
  known = @opening.get(farmer) else return []
  names = if named.is_empty() { known.keys() } else { named.filter(name => known.has(name)) }
  names.sorted()
}

pub fn Cuts.keep(edit self, slot: Slot, take cut: Cut) { @taken[slot] = cut }

// How many entries of the field's log the profile shows.
pub fn Cuts.size(self, slot: Slot, name: Text) -> Size {
  if @taken.get(slot) is some(cut) { return cut.get(name) else 0 }
  @opening.get(slot.farmer)?.get(name) else 0
}
