// The products and images that several modules' tests share.
import ./images { Image, Tags }
import ./product { Condition, Exclusion, Option, Product, View }

// Excludes the combinations that have all of these (option, value) pairs.
pub fn exclusion(choices: [(Size, Size)]) -> Exclusion {
  Exclusion {
    conditions: choices.map(((option, value)) => Condition { option, values: Set.of([value]) }),
  }
}

// An option whose values are "0", "1" and so on.
pub fn numbered(name: Str, count: Size) -> Option {
  Option { name, values: List.filled_by(count, at => "{at}") }
}

// Velvet isn't sold with steel legs, which leaves six combinations. No view shows the filling.
pub fn sofa() -> Product {
  Product {
    id: "sofa",
    revision: "B",
    options: [
      Option { name: "fabric", values: ["velvet", "linen"] },
      Option { name: "legs", values: ["oak", "steel"] },
      Option { name: "filling", values: ["foam", "down"] },
    ],
    exclusions: [exclusion([(0, 0), (1, 1)])],
    views: [
      View { name: "front", shows: [0, 1], is_required: true },
      View { name: "close-up", shows: [0], is_required: true },
      View { name: "room", shows: [0, 1], is_required: false },
    ],
  }
}

// A picture of the sofa's current revision.
pub fn picture(id: Str, view: Str, options: [(Text, Text)]) -> Image {
  tags = Tags { product: "sofa", revision: "B", view, options: Map.of_pairs(options) }
  Image { id, url: "https://media.example/{id}.jpg", tags }
}

pub fn close_up(id: Str, fabric: Str) -> Image { picture(id, "close-up", [("fabric", fabric)]) }

pub fn front(id: Str, fabric: Str, legs: Str) -> Image {
  picture(id, "front", [("fabric", fabric), ("legs", legs)])
}
