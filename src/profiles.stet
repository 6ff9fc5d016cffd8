// Answering a profile. In one step, the leader orders the covered fields' arrivals, notes where
// their logs then end, and logs the profile among the farmer's profiles. That a majority stores
// that entry shows that it was still the leader after that step, so it had missed no acknowledged
// update.
part of replica

// A profile that's sent again keeps its first cut. If it didn't, then on a network that's slower
// than its sender's retries, no cut would last long enough to be confirmed.
fn Replica.order_profile(
  edit self,
  operation: Operation,
  farmer: Text,
  named: [Text],
  edit out: Outbox,
) {
  proved require is_profile(operation, farmer, named)
  claim (old self).learned_only(:order(operation), self)
  claim @sent_truly(old out, out)

  if @role is not :leading(_) { return }

  position = @records.get(:profiles(farmer))?.position(operation.id)
    else @take_profile(operation, farmer, named, edit out)
  slot = Slot { farmer, position }
  if not @tenure().waits.has(slot) { @answer_profile(slot, edit out) }
}

// Returns the profile's position among the farmer's.
fn Replica.take_profile(
  edit self,
  operation: Operation,
  farmer: Text,
  named: [Text],
  edit out: Outbox,
) -> Size {
  proved require is_profile(operation, farmer, named) and @role is :leading(_)
  proved require not includes(@record(:profiles(farmer)).log, operation.id)
  claim (old self).learned_only(:order(operation), self) and @view == old @view
  claim @sent_truly(old out, out)

  (cut, grown) = @order_fields(farmer, named)
  position = @log_profile(operation, farmer, cut)
  for key, old_size in grown {
    invariant @sent_truly(old out, out)

    @announce(key, old_size, operation.id, edit out)
  }

  @broadcast(:append(:profiles(farmer), position, [operation]), edit out)
  position
}

// Returns where the covered fields' logs now end, and the old size of each that grew, in name
// order.
fn Replica.order_fields(edit self, farmer: Text, named: [Text]) -> (Cut, Map<Key, Size>) {
  proved require @role is :leading(_)
  claim (old self).only_orders_fields_in(self, farmer, named)
  claim every name: Text {
    if asks_for(named, name) { @ends_at(farmer, name, result.0.get(name) else 0) }
  }

  var cut = Cut(), grown = Map<Key, Size>()
  names = @tenure().cuts.covered(farmer, named)
  for done, name in names {
    invariant (old self).only_orders_fields_in(self, farmer, named)
    invariant (old self).moves_on_to(self)
    invariant every earlier in names[..done] { cut.has(earlier) }
    invariant every earlier, size in cut { @ends_at(farmer, earlier, size) }

    key = Key.field(farmer, name)
    if not @records[key].arrivals.is_empty() {
      grown[key] = @records[key].log.size
      @order_arrivals(key)
    }

    cut[name] = @records[key].log.size
  }

  (cut, grown)
}

fn Replica.order_arrivals(edit self, key: Key) {
  claim (old self).only_orders_in(self) and (old self).keeps_cuts_in(self)
  claim @record(key).arrivals.is_empty() and @record(key).holds_only((old self).record(key))
  claim every other: Key {
    other == key or identical(@record(other), (old self).record(other))
  }

  :leading(tenure) = edit @role else panic("only a leader orders")
  tenure.progress.grew(key, @records[key].log.size)
  @records[key].order_arrivals()
}

// Returns the profile's position among the farmer's.
fn Replica.log_profile(edit self, operation: Operation, farmer: Text, take cut: Cut) -> Size {
  spec own = Key.profiles(farmer)

  proved require not includes(@record(own).log, operation.id)
  claim (old self).only_orders_in(self)
  claim result == (old self).record(own).log.size
  claim @record(own).log == (old self).record(own).log + [operation]
  claim every other: Key {
    other == own or identical(@record(other), (old self).record(other))
  }

  claim every slot: Slot {
    every name: Text {
      @cut(slot, name)
        == if slot == Slot { farmer, position: result } {
          (old cut).get(name) else 0
        } else {
          (old self).cut(slot, name)
        }
    }
  }

  :leading(tenure) = edit @role else panic("only a leader orders")
  key = Key.profiles(farmer)
  position = @records.get_or_insert(key, Record()).order(operation)
  tenure.progress.grew(key, position)
  tenure.cuts.keep(Slot { farmer, position }, cut)
  position
}

fn Replica.answer_profiles(edit self, slots: [Slot], edit out: Outbox) {
  claim (old self).only_answers_in(self)
  claim @sent_truly(old out, out)

  for slot in slots { @answer_profile(slot, edit out) }
}

// Answers if a majority has stored the profile and all that it shows, and otherwise waits for that.
fn Replica.answer_profile(edit self, slot: Slot, edit out: Outbox) {
  claim (old self).only_answers_in(self)
  claim @sent_truly(old out, out)

  operation = @records[:profiles(slot.farmer)].log[slot.position]
  :profile(_, named) = operation.request else panic("only profiles are logged there")
  names = @tenure().cuts.covered(slot.farmer, named)
  unmet = @unmet_needs(slot, names)
  if unmet.is_empty() {
    answer = Answer.profile(@fields_at(slot, names))
    prove @can_answer(:profiles(slot.farmer), slot.position, operation.id, answer)
    out.packets.push(:to_sender(operation.id, :answered(@view, answer)))
  } else {
    :leading(tenure) = edit @role else panic("only a leader answers")
    tenure.waits.add(slot, unmet)
  }
}

// What a majority has yet to store, of the profile itself and of these fields up to its cut.
fn Replica.unmet_needs(self, slot: Slot, names: [Text]) -> List<Need> {
  claim if result.is_empty() {
    @has_committed(:profiles(slot.farmer), slot.position + 1)
      and every name in names { @has_committed(:field(slot.farmer, name), @cut(slot, name)) }
  }

  var unmet = List<Need>()
  for name in names {
    field = Need { key: :field(slot.farmer, name), size: @tenure().cuts.size(slot, name) }
    if not @is_met(field) { unmet.push(field) }
  }

  own = Need { key: :profiles(slot.farmer), size: slot.position + 1 }
  if not @is_met(own) { unmet.push(own) }
  unmet
}

fn Replica.is_met(self, need: Need) -> Bool {
  claim result == @has_committed(need.key, need.size)

  need.size <= @tenure().progress.committed(need.key, @records[need.key].log.size)
}

fn Replica.fields_at(edit self, slot: Slot, names: [Text]) -> Fields {
  claim (old self).only_remembers_in(self)
  claim every name in names {
    @cut(slot, name) <= @record(:field(slot.farmer, name)).log.size
  }

  claim every name: Text {
    result.get(name) == if names.has(name) { value_after(@shown(slot, name)) } else { none }
  }

  var fields = Fields()
  for done, name in names {
    invariant (old self).only_remembers_in(self)
    invariant every earlier in names[..done] {
      @cut(slot, earlier) <= @record(:field(slot.farmer, earlier)).log.size
    }

    invariant every other: Text {
      fields.get(other)
        == if names[..done].has(other) { value_after(@shown(slot, other)) } else { none }
    }

    key = Key.field(slot.farmer, name)
    :leading(tenure) = edit @role else panic("only a leader answers")
    size = tenure.cuts.size(slot, name)
    edit answers = tenure.answers.get_or_insert_by(key, () => Answers())
    read = answers.at(@records[key].log, size, :read_field(slot.farmer, name), edit @scratch)
    if read is :value(some(value)) { fields[name] = value }
  }

  fields
}
