// Hanging the next spare pan. It's placement.stet that chooses where.
part of kitchen

pub fn Kitchen.is_hanging(self, model: Model) -> Bool {
  @pans.any(pan => pan.vessel.model == model)
}

// The first pan that isn't hanging.
pub fn Kitchen.spare_pan(self) -> Model? {
  claim if result is some(spare) { not @is_hanging(spare) }
  claim every model: Model {
    @is_hanging(model) or (result is some(spare) and Int(spare) <= Int(model))
  }

  Model.all.first_where(model => not @is_hanging(model))
}

// Returns false if there's no pan to spare, or no room for it.
pub fn Kitchen.hang_pan(edit self) -> Bool {
  // The spare pan comes sound and empty, and nothing else changes.
  claim if not result { identical(self, old self) }
  claim if result {
    (old self).spare_pan() is some(spare)
      and @pans[Int(spare)].vessel.model == spare
      and @pans[Int(spare)].is_as_new()
      and identical(@pans[..Int(spare)] + @pans[Int(spare) + 1..], old @pans[..])
  }

  claim identical(@room, old @room) and identical(@fire, old @fire)

  model = @spare_pan() else return false
  vessel = placement.place_for(model, @pans, @fire.at) else return false

  // Every earlier model is hanging, so this is its place in the order.
  proof goes_at_its_number(model, @pans, Int(model))
  @pans.insert(Int(model), Pan(vessel, Tally()))
  proof stay_clear(old @pans, Int(model), @pans[Int(model)], @pans)
  true
}
