// Taking a pan down.
part of kitchen

// Puts a pan back on the shelf. Whatever was in it or on it falls from where it hung.
pub fn Kitchen.take_down(edit self, model: Model) {
  require model != :saucepan and @is_hanging(model)
  spec index = position_of(model, old @pans)

  // Drops, tools and other pans only meet the pans in the list, and this one is no longer there.
  claim not @is_hanging(model)

  // The other pans hang where they did, with their soups, holes and patches.
  claim identical(@pans[..], old @pans[..index] + old @pans[index + 1..])
  claim identical(@fire, old @fire)

  // Its soup leaves over the rim.
  claim every stuff: Stuff {
    pan = old @pans[index]
    count_at_height(@room.falling, pan.vessel.at.y, stuff)
      >= count_at_height(old @room.falling, pan.vessel.at.y, stuff) + pan.soup.of(stuff)
  }

  var pan = @pans.remove(position_of(model, @pans))
  pan.empty_out(edit @room)
}
