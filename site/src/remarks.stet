// The caption under the picture, which says why things happen.
import ./rules/material { Material }
import ./rules/patch { Cause, Refusal }
import ./rules/room { Happening }
import ./rules/words { capitalized }

pub fn remark_on(what: Happening) -> Text? {
  match what {
    :stained(_) | :boiled | :hissed => none
    :punched => "The tinker makes matters worse."
    :stuck(material) => sticking(material)
    :refused(material, reason) => refusing(material, reason)
    :has_set(:barley) => "The barley has swollen tight."
    :has_set(:egg) => "The egg has set."
    :has_set(:dough) => "The dough has baked. It is now a bun."
    :has_set(_) => none
    :ran_off => "The egg ran off before the heat could set it."
    :ignited => "The sugar has caught fire."
    :failed(material, cause) => "The {material.name} {failing(material, cause)}."
  }
}

table sticking(material: Material) -> Str {
  :solder => "The solder takes."
  :rivet  => "The rivet is in. It weeps a little."
  :pitch  => "The pitch sticks, for now."
  :dough  => "The dough is pressed on with a thumb."
  :barley => "Barley lodges in the hole."
  :egg    => "The egg begins to run."
  :cheese => "The cheese takes hold."
  :sugar  => "The sugar seals beautifully."
}

fn refusing(material: Material, reason: Refusal) -> Text {
  match reason {
    :too_wet => "{capitalized(material.name)} skitters off the wet tin."
    :too_cold => "The tin is too cool for {material.name}. Try the bellows or the blowlamp."
    :no_hole => "There is no hole there for the {material.name}."
    :crowded => "The {material.name} slides off a stronger patch."
  }
}

table failing(material: Material, cause: Cause) -> Str {
  :solder or :pitch | :heat    => "melts off the hot tin"
  :rivet            | :heat    => "rattles loose, and joins the soup"
  :barley           | :heat    => "is cooked through, and joins the soup"
  _                 | :heat    => "has burnt through"
  :sugar            | :wetness => "dissolves"
  _                 | :wetness => "goes soggy and drops off"
  :cheese           | :weight  => "hammock gives way"
  _                 | :weight  => "bursts under the weight of the soup"
}
