// Everything that a drop can be made of. A drop is always all of one stuff.

// A liquid wets tin, leaks and boils. A solid does none of those, and sinks.
pub type Body = liquid | solid

pub table Stuff | noun: Str      | body: Body | is_food: Bool {
  water         | "water"        | :liquid    | true
  leek          | "leek"         | :liquid    | true
  beet          | "beet"         | :liquid    | true
  saffron       | "saffron"      | :liquid    | true
  spinach       | "spinach"      | :liquid    | true
  tomato        | "tomato"       | :liquid    | true
  cabbage       | "blue cabbage" | :liquid    | true
  barley        | "barley"       | :solid     | true
  dough         | "dough"        | :solid     | true
  egg           | "egg"          | :solid     | true
  cheese        | "cheese"       | :solid     | true
  sugar         | "sugar"        | :solid     | true
  cinder        | "burnt sugar"  | :solid     | false
  solder        | "solder"       | :solid     | false
  rivet         | "rivet"        | :solid     | false
  pitch         | "pitch"        | :solid     | false
}

pub fn Stuff.is_liquid(self) -> Bool { @body == :liquid }

pub const liquids: List<Stuff> = Stuff.all.filter(stuff => stuff.is_liquid())

// Which drops a claim counts. Sugar that has burnt is still counted with the sugar that it came
// from.
pub type Sort = everything | poured_as(Stuff)

pub spec fn Sort.includes(self, stuff: Stuff) -> Bool {
  match self {
    :everything => true
    :poured_as(source) => source == (if stuff == :cinder { Stuff.sugar } else { stuff })
  }
}

// How many of some drops of one stuff are of this sort, which is all of them or none.
pub spec fn Sort.among(self, stuff: Stuff, drops: Int) -> Int {
  if @includes(stuff) { drops } else { 0 }
}
