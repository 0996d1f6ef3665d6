// The numbered walls, room by room. Each is written as one of its answers, and its frame follows.
import ./notation { block_of }
import ./puzzle { Demand }
import ./wall { Wall }

pub table Room | title: Str          | summary: Str {
  foyer        | "The Foyer"         | "Beside, above, and both at once"
  gallery      | "The Long Gallery"  | "More pictures, and odder shapes"
  patron       | "The Patron's Room" | "One picture has to be the largest"
  salon        | "The Salon"         | "Two pictures have to touch"
}

pub data Exhibit { room: Room, title: Text, wall: Wall }

fn exhibit(room: Room, title: Str, answer: Str, demands: List<Demand> = []) -> Exhibit {
  wall = Wall.around(block_of(answer), demands) else panic("this answer breaks its own demands")
  Exhibit { room, title, wall }
}

// Progress is saved by a wall's number, so add new walls at the end.
pub const exhibits: List<Exhibit> = [
  exhibit(:foyer, "Side by Side", "fox | cat"),
  exhibit(:foyer, "Over and Under", "train / whale"),
  exhibit(:foyer, "Three Squares", "fox | (moon / lemons)"),
  exhibit(:foyer, "The Doorway", "(boat | peaks) / fox"),
  exhibit(:foyer, "Fair and Square", "(balloon / dunes) | lighthouse"),
  exhibit(:foyer, "Night Pond", "moon | (fish / (heron | lemons))"),

  exhibit(:gallery, "Two by Two", "(balloon / tulips) | (boat / train)"),
  exhibit(:gallery, "Teatime", "heron | (whale / (cat | teapot))"),
  exhibit(:gallery, "The Mantelpiece", "(owl | pear | peaks) / dunes"),
  exhibit(:gallery, "Low Tide", "(tulips / whale) | ((boat | heron) / dunes)"),
  exhibit(:gallery, "After Dark", "balloon | ((fox | owl) / (village | moon))"),
  exhibit(:gallery, "The Grand Tour", "((train / boat) | moon) / (whale | peaks | lighthouse)"),

  exhibit(:patron, "Pride of Place", "whale / (teapot | fox | cat)", [:largest(:whale)]),
  exhibit(:patron, "Big Fish", "(train / fish) | (lemons / balloon)", [:largest(:fish)]),
  exhibit(:patron, "Tulip Fever", "(dunes / tulips) | (lighthouse / heron)", [:largest(:tulips)]),
  exhibit(:patron, "Full Moon", "(tulips | dunes) / ((fish / lemons) | moon)", [:largest(:moon)]),
  exhibit(:patron, "The Summit", "(fox | peaks) / (boat | train | village)", [:largest(:peaks)]),
  exhibit(:patron, "The Beacon", "(fish / owl / moon) | lighthouse | (dunes / lemons)", [
    :largest(:lighthouse),
  ]),

  exhibit(:salon, "Soft Landing", "balloon | (peaks / (dunes | moon))", [
    :touching(:balloon, :dunes),
  ]),
  exhibit(:salon, "Fellow Travelers", "(boat | (fish / train)) / (whale | heron)", [
    :touching(:heron, :train),
  ]),
  exhibit(:salon, "The Harbor Garden", "(lighthouse | boat) / (tulips | village | lemons)", [
    :largest(:boat), :touching(:lighthouse, :tulips),
  ]),
  exhibit(:salon, "The Great Race", "((fox / balloon) | fish | lighthouse) / (train | moon)", [
    :largest(:fish), :touching(:balloon, :train),
  ]),
  exhibit(:salon, "Mirage", "(whale / (peaks | teapot | heron)) | (cat / dunes)", [
    :largest(:whale), :touching(:dunes, :heron),
  ]),
  exhibit(
    :salon,
    "The Cat's Own Wall",
    "cat | (((whale / peaks) | lemons | fox) / (lighthouse | dunes))",
    [:largest(:cat), :touching(:lighthouse, :peaks)],
  ),
]
