import bitset { BitSet }

// These are spread over three blocks, and include both ends of one.
const slots: List<Slot> = [0, 1, 63, 64, 65, 127, 200, 201]

type Few = Int where 0 <= it < 8
type Edit = put(Few, Int) | remove(Few) | remove_all(List<Few>)

test "it agrees with a Map" (edits: List<Edit>) {
  var map = SlotMap<Int>.new(), model = Map<Slot, Int>()
  for change in edits {
    match change {
      :put(at, value) => {
        if edit map.get(slots[at]) is some(found) {
          found = value
        } else {
          map.add(slots[at], value)
        }

        model[slots[at]] = value
      }
      :remove(at) => if model.swap_remove(slots[at]) is some(value) {
        expect map.remove(slots[at]) == value
      }
      :remove_all(positions) => {
        removed = SparseSlots.new(BitSet.of(positions.map(at => Size(slots[at]))))
        visited = Map.of(map.keys_among(removed), slot => (slot, map.at(slot)))
        expect visited == model.filter((slot, _) => removed.has(slot))
        map.remove_all(removed)
        model.retain((slot, _) => not removed.has(slot))
      }
    }

    for slot in slots { expect map.get(slot) == model.get(slot) }
  }
}
