// Libraries whose missing tags matter to the time that they take. Each has to finish within stet's
// limits on a test.
import random
import ./fixtures { exclusion, numbered, picture, sofa }
import ./gallery { assign }
import ./images { Image }
import ./product { Exclusion, Product, View }

const cloths = 70
const extras = 13

// The piping matches the fabric, and the first two extras don't go together.
fn sofa_with_extras() -> Product {
  var options = List.filled_by(extras, at => numbered("extra {at}", 2))
  options += [numbered("fabric", cloths), numbered("piping", cloths)]
  if each(false, true) { options.reverse() }
  [first, second, fabric, piping] = ["extra 0", "extra 1", "fabric", "piping"].map(name => {
    options.find_where(option => option.name == name) else panic("{name} is an option")
  }) else panic("there are four")

  var exclusions: List<Exclusion> = [exclusion([(first, 1), (second, 1)])]
  for cloth in 0..cloths {
    var others = exclusion([(fabric, cloth), (piping, cloth)])
    others.conditions[1].values = Set.of(List.filled_by(cloths, at => Size(at)))
    _ = others.conditions[1].values.swap_remove(cloth)
    exclusions.push(others)
  }

  room = View {
    name: "room",
    shows: List.filled_by(options.size, at => Size(at)),
    is_required: false,
  }

  Product { ..sofa(), options, exclusions, views: [room] }
}

fn breaks_a_rule(image: Image) -> Bool {
  tags = image.tags.options
  tags.get("extra 0") == "1" and tags.get("extra 1") == "1"
    or tags.has("fabric") and tags.has("piping") and tags["fabric"] != tags["piping"]
}

test "thousands of pictures may each lack different tags, whether they're sold or not" {
  product = sofa_with_extras()
  var rng = random.new(1)
  library = List.filled_by(3000, at => {
    var tags = List<(Text, Text)>()
    (cloth, percent_missing) = (rng.below(cloths), [10, 50, 90][at % 3])
    for option in product.options {
      // Half of the time the fabric and the piping match. The rest are often a near miss.
      size = option.values.size
      value = if size == 2 {
        rng.below(2)
      } else {
        (cloth + [0, 0, 0, 0, 0, 1, 64][rng.below(7)]) % size
      }

      if rng.below(100) >= percent_missing { tags.push((option.name, "{value}")) }
    }

    picture("{at}", "room", tags)
  })

  unsold = assign([product], library).rejections.filter(each => each.flaw is :unsold_combination)
  expect unsold.map(each => each.image.id) == library.filter(breaks_a_rule).map(image => image.id)
  expect not unsold.is_empty()
}

test "a whole library that lacks one tag isn't compared with each look in turn" {
  var product = sofa()
  product.options[0] = numbered("fabric", 200)
  product.options[1] = numbered("legs", 200)
  library = List.filled(40_000, picture("a", "front", [("fabric", "199")]))
  rejections = assign([product], library).rejections
  expect rejections.count(each => each.flaw is :missing_tag("legs")) == library.size
}
