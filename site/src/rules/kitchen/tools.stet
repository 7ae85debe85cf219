// What the punch, the rag, the blowlamp and the bellows do.
part of kitchen

pub fn Kitchen.punch(edit self, at: Point) {
  // It knocks out no patch but the one that it hits.
  spec hit = aim.struck(old @pans, at)
  claim every index, pan in old @pans {
    @pans[index].keeps_patches_of(pan, if hit?.pan == some(index) { hit?.spot } else { none })
  }

  place = aim.struck(@pans, at) else return
  @pans[place.pan].punch(place.spot)
  @room.report(:punched, @pans[place.pan].spots[place.spot].face())
}

pub fn Kitchen.wipe(edit self, at: Point) {
  place = aim.touched(@pans, at) else return
  @pans[place.pan].wipe(place.spot)
}

pub fn Kitchen.torch(edit self, at: Point, degrees: F64) {
  place = aim.touched(@pans, at) else return
  @pans[place.pan].torch(place.spot, degrees)
}

pub fn Kitchen.fan(edit self, amount: F64) { @fire.fan(amount) }
