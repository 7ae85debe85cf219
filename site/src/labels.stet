// What's on each shelf, what it's called, and what the tinker knows about it.
import ./rules/hand { Item }
import ./rules/words { capitalized }

pub const metalwork: List<Item> = [
  :supply(:solder), :supply(:rivet), :supply(:pitch), :rag, :blowlamp, :bellows, :punch, :tongs,
]

pub const groceries: List<Item> = [
  :supply(:dough), :supply(:barley), :supply(:egg), :supply(:cheese), :supply(:sugar),
  :supply(:water), :supply(:leek), :supply(:beet), :supply(:saffron), :supply(:spinach),
  :supply(:tomato), :supply(:cabbage),
]

pub fn name_of(item: Item) -> Text {
  match item {
    :supply(stuff) => capitalized(stuff.name)
    :punch => "Punch"
    :rag => "Rag"
    :blowlamp => "Blowlamp"
    :bellows => "Bellows"
    :tongs => "Tongs"
  }
}

pub table advice(item: Item) -> Str {
  :supply(:solder) => "A proper mend, but only on hot, dry tin. Stop the drip some other way first."
  :supply(:rivet)  => "Goes in any hole, wet or dry. Always weeps a little, and rattles loose over a high flame."
  :supply(:pitch)  => "Sticks to anything, and melts off anything warm. Best on a pan below the fire."
  :supply(:dough)  => "Sticks to anything. Bakes hard on hot tin, and goes soggy on cold."
  :supply(:barley) => "Pour it into the soup. It finds a hole, lodges there and swells."
  :supply(:egg)    => "Runs, and then sets, if the tin is warm enough to catch it in time."
  :supply(:cheese) => "Seals at once on warm tin, and then slowly begins its descent."
  :supply(:sugar)  => "Seals beautifully on hot tin, until it catches fire. Keep some water handy."
  :supply(:water)  => "Thins the soup, wets the tin, dampens the fire and loosens dry paint."
  :supply(_)       => "Pour it in a pan to change the soup, or on the paper to paint."
  :punch           => "Makes a hole, widens one, or knocks a patch through into the soup."
  :rag             => "Wipes a hole dry, and holds the drip back for five seconds. Be quick."
  :blowlamp        => "Heats one spot of tin. A touch sets things, and a long blast ruins them."
  :bellows         => "Press anywhere to rouse the fire. Hotter tin changes what sticks."
  :tongs           => "Drag a pan, or the fire. Soup slops if you hurry."
}
