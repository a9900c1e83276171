// Sample data that several modules' tests share.
import ./product { Condition, Exclusion, Option, Product, View }

// Excludes the combinations that have all of these (option, value) pairs.
pub fn exclusion(choices: [(Size, Size)]) -> Exclusion {
  Exclusion {
    conditions: choices.map(((option, value)) => Condition { option, values: Set.of([value]) }),
  }
}

// Velvet isn't sold with steel legs, which leaves six combinations. No view shows the filling.
pub fn sofa() -> Product {
  Product {
    id: "sofa",
    revision: "B",
    options: [
      Option { name: "fabric", values: ["velvet", "linen"] },
      Option { name: "legs", values: ["oak", "steel"] },
      Option { name: "filling", values: ["foam", "down"] },
    ],
    exclusions: [exclusion([(0, 0), (1, 1)])],
    views: [
      View { name: "front", shows: [0, 1], is_required: true },
      View { name: "close-up", shows: [0], is_required: true },
      View { name: "room", shows: [0, 1], is_required: false },
    ],
  }
}
