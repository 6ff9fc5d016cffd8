// Answering a profile. In one step, the leader orders the covered fields' arrivals, notes where
// their logs then end, and logs the profile among the farmer's profiles. That a majority stores
// that entry shows that it was still the leader after that step, so it had missed no acknowledged
// update.
part of replica

// A profile that's sent again keeps its first cut. If it didn't, then on a network that's slower
// than its sender's retries, no cut would last long enough to be confirmed.
fn Replica.order_profile(
  edit self,
  operation: Operation,
  farmer: Text,
  named: [Text],
  edit out: Outbox,
) {
  if @role is not :leading(_) { return }

  position = @records.get(:profiles(farmer))?.position(operation.id)
    else @take_profile(operation, farmer, named, edit out)
  slot = Slot { farmer, position }
  if not @waits.has(slot) { @answer_profile(slot, edit out) }
}

// Returns the profile's position among the farmer's.
fn Replica.take_profile(
  edit self,
  operation: Operation,
  farmer: Text,
  named: [Text],
  edit out: Outbox,
) -> Size {
  var cut = Cut(), grown = List<(Key, Size)>()
  for name in @cuts.covered(farmer, named) {
    key = Key.field(farmer, name)
    old_size = @records[key].log.size
    if not @records[key].arrivals.is_empty() {
      @order_arrivals(key)
      grown.push((key, old_size))
    }

    cut[name] = @records[key].log.size
  }

  position = @log_profile(operation, farmer, cut)
  for (key, old_size) in grown {
    added = copy @records[key].log[old_size..]
    out.decisions.push(:ordered(key, operation.id, added.map(each => each.id)))
    @broadcast(:append(key, old_size, added), edit out)
  }

  @broadcast(:append(:profiles(farmer), position, [operation]), edit out)
  position
}

fn Replica.order_arrivals(edit self, key: Key) {
  :leading(progress) = edit @role else panic("only a leader orders")
  progress.grew(key, @records[key].log.size)
  @records[key].order_arrivals()
}

fn Replica.log_profile(edit self, operation: Operation, farmer: Text, take cut: Cut) -> Size {
  :leading(progress) = edit @role else panic("only a leader orders")
  key = Key.profiles(farmer)
  position = @records.get_or_insert(key, Record()).order(operation)
  progress.grew(key, position)
  @cuts.keep(Slot { farmer, position }, cut)
  position
}

// Answers if a majority has stored the profile and all that it shows, and otherwise waits for that.
fn Replica.answer_profile(edit self, slot: Slot, edit out: Outbox) {
  :leading(progress) = @role else return
  key = Key.profiles(slot.farmer)
  operation = @records[key].log[slot.position]
  :profile(_, named) = operation.request else panic("only profiles are logged there")
  names = @cuts.covered(slot.farmer, named)

  var needs =
    names.map(name => Need { key: :field(slot.farmer, name), size: @cuts.size(slot, name) })
  needs.push(Need { key, size: slot.position + 1 })
  unmet =
    needs.filter(need => progress.committed(need.key, @records[need.key].log.size) < need.size)
  if unmet.is_empty() {
    answer = Answer.profile(@fields_at(slot, names))
    out.packets.push(:to_sender(operation.id, :answered(@view, answer)))
  } else {
    @waits.add(slot, unmet)
  }
}

fn Replica.fields_at(self, slot: Slot, names: [Text]) -> Fields {
  var fields = Fields()
  for name in names {
    log = @records[:field(slot.farmer, name)].log
    if value_of(log[..@cuts.size(slot, name)]) is some(value) { fields[name] = value }
  }

  fields
}
