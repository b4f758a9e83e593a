// Why a fate that's final stays so as more roads close.

part of fleet

pub proof fn closures_free_nobody(before: Evacuation, after: Evacuation) {
  require continues(before, after)
  claim every neighborhood: Int {
    every place: Place {
      was = fate_at(before, neighborhood, place)
      if is_final(was) { fate_at(after, neighborhood, place) == was }
    }
  }

  closing_opens_nothing(before.network, after.network)
}
