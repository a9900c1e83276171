import ./fixtures { exclusion, sofa }
import ./product { View }

fn counts_in(product: Product, view: Size) -> List<(List<Size>, Int)> {
  looks_of(product).groups.filter_map((look, group) => {
    if look.view == view { (look.values, group.count) } else { none }
  })
}

test "a front view tells the legs apart, and a close-up doesn't" {
  expect counts_in(sofa(), 0) == [([0, 0], 2), ([1, 0], 2), ([1, 1], 2)]
  expect counts_in(sofa(), 1) == [([0], 2), ([1], 4)]
}

test "the hidden options of a group's first combination follow the rules too" {
  no_velvet_on_oak = Product { ..sofa(), exclusions: [exclusion([(0, 0), (1, 0)])] }
  expect looks_of(no_velvet_on_oak).groups.get(Look { view: 1, values: [0] })
    == Group { count: 2, first: [0, 1, 0] }
}

test "a fabric that goes with no legs has no close-up" {
  exclusions: List<product.Exclusion> = [exclusion([(0, 0), (1, 0)]), exclusion([(0, 0), (1, 1)])]
  expect counts_in(Product { ..sofa(), exclusions }, 1) == [([1], 4)]
}

test "a view that shows no option has one look" {
  underside = View { name: "underside", shows: [], is_required: true }
  expect counts_in(Product { ..sofa(), views: [underside] }, 0) == [([], 6)]
}
