// Checks the report on small random shops against a plain model. The model works with names, tries
// each image on each combination, and shares no logic with the program.
import json { Json }
import ./catalog { Entry, ViewEntry }
import ./gallery { assign }
import ./images { Image, Tags }
import ./json_report
import ./random_shops { Shop, random_shop }
import ./shooting { shooting_list }

type Choices = Map<Text, Text>

// ## The model

fn fits(choices: Choices, selection: catalog.Selection) -> Bool {
  selection.all((name, values) => values.has(choices[name]))
}

fn sold(entry: Entry) -> List<Choices> {
  var all: List<Choices> = [Map()]
  for option in entry.options {
    all = all.flat_map(start => option.values.map(value => {
      var choices = copy start
      choices[option.name] = value
      choices
    }))
  }

  all.filter(choices => entry.rules.all(rule => {
    if rule.has("never") { return not fits(choices, rule["never"]) }
    not fits(choices, rule["if"]) or fits(choices, rule["then"])
  }))
}

fn agree(view: ViewEntry, one: Choices, other: Choices) -> Bool {
  view.shows.all(name => one.get(name) == other.get(name))
}

fn stands_for(tags: Tags, entry: Entry, view: ViewEntry, choices: Choices) -> Bool {
  tags.product == entry.id
    and tags.revision == entry.revision
    and tags.view == view.name
    and agree(view, tags.options, choices)
    and tags.options.all((name, _) => choices.has(name))
}

// Whether an image would mislead, and why, by the first of its flaws in the order of NOTES.md.
fn first_flaw(tags: Tags, entries: [Entry]) -> (Bool, Text)? {
  id = tags.product else return (false, "has no product tag")
  entry = entries.first_where(each => each.id == id)
    else return (true, "shows {id}, which isn't in the catalog")

  revision = tags.revision else return (false, "has no revision tag")
  if revision != entry.revision {
    return (true, "shows revision {revision}, but {entry.revision} is on sale")
  }

  view_name = tags.view else return (false, "has no view tag")
  view = entry.views.first_where(each => each.name == view_name)
    else return (false, "is tagged with the view {view_name}, which its product doesn't have")

  for name in view.shows {
    value = tags.options.get(name) else return (false, "has no {name} tag")
    if not entry.options.any(option => option.name == name and option.values.has(value)) {
      return (true, "shows {name}={value}, which isn't offered")
    }
  }

  for name, _ in tags.options {
    if entry.options.all(option => option.name != name) {
      return (false, "is tagged with the option {name}, which its product doesn't have")
    }
  }

  if sold(entry).any(choices => agree(view, tags.options, choices)) { return none }
  (true, "shows a combination that isn't sold")
}

fn rejected(shop: Shop) -> List<Rejected> {
  shop.library.filter_map(image => {
    (misleading, reason) = try first_flaw(image.tags, shop.entries)
    Rejected { id: image.id, url: image.url, misleading, reason }
  })
}

// ## The report, as a storefront reads it

data Report is Json {
  galleries: List<Gallery>,
  rejected: List<Rejected>,
  shooting_list: List<Shot>,
}

data Gallery { product: Text, combinations: Int, gaps: Int, pictures: List<Picture> }
data Picture { id: Text, view: Text, shows: Choices, combinations: Int }
data Rejected { id: Text, url: Text, misleading: Bool, reason: Text }

data Shot {
  product: Text,
  revision: Text,
  view: Text,
  shows: Choices,
  shoot_with: Choices,
  gaps: Int,
}

fn report_on(entries: [Entry], library: [Image]) -> Report {
  assignment = assign(entries.map(entry => entry.to_product()), library)
  var written = List<u8>()
  json_report.write(assignment, shooting_list(assignment.galleries), piece => written.extend(piece))
  json.decode<Report>(written)
}

fn Shot.tags(self) -> Tags {
  var options = @shows
  for name, value in @shoot_with { options[name] = value }

  Tags { product: @product, revision: @revision, view: @view, options }
}

// ## The comparison

// Returns the ids of the images that stand for something.
fn check_gallery(gallery: Gallery, entry: Entry, library: [Image], shots: [Shot]) -> List<Text> {
  var used = List<Text>(), gaps = 0
  for choices in sold(entry) {
    for view in entry.views {
      fitting =
        library.filter(image => stands_for(image.tags, entry, view, choices)).map(image => image.id)
      shown = gallery.pictures.filter(picture => {
        picture.view == view.name and picture.shows.all((name, value) => choices[name] == value)
      })

      expect shown.map(picture => picture.id) == fitting

      missing = if view.required and fitting.is_empty() { 1 } else { 0 }
      expect shots.count(shot => stands_for(shot.tags(), entry, view, choices)) == missing
      gaps += missing
      used += fitting
    }
  }

  expect gallery.product == entry.id and gallery.combinations == sold(entry).size
  expect gallery.gaps == gaps
  for picture in gallery.pictures {
    expect picture.combinations == used.count(id => id == picture.id)
  }

  used
}

fn check_shot(shot: Shot, entries: [Entry]) {
  entry = entries.first_where(each => each.id == shot.product) else panic("no such product")
  view = entry.views.first_where(each => each.name == shot.view) else panic("no such view")
  expect sold(entry).has(shot.tags().options)
  expect shot.gaps == sold(entry).count(choices => agree(view, shot.shows, choices))
}

test "the report matches the model, and shooting its list leaves no gap" (seed: u64) {
  Shop { entries, library } = random_shop(seed)
  report = report_on(entries, library)
  shots = report.shooting_list
  expect report.galleries.size == entries.size

  var used = List<Text>()
  for at, entry in entries {
    used += check_gallery(report.galleries[at], entry, library, shots)
  }

  expect report.rejected.map(each => each.id)
    == library.map(image => image.id).filter(id => not used.has(id))
  for shot in shots { check_shot(shot, entries) }

  expect shots.map(shot => -shot.gaps).is_sorted()

  taken =
    List.filled_by(shots.size, at => Image { id: "new-{at}", url: "", tags: shots[at].tags() })
  later = report_on(entries, library + taken)
  expect later.shooting_list.is_empty() and later.rejected == report.rejected
}

test "each rejected image has the model's verdict and reason" (seed: u64) {
  shop = random_shop(seed)
  expect report_on(shop.entries, shop.library).rejected == rejected(shop)
}

test "the random shops have every flaw, and plenty of usable images" {
  shops = List.filled_by(50, seed => random_shop(u64(seed)))
  found = shops.flat_map(rejected)
  flaws: [Str] = [
    "no product tag",
    "isn't in the catalog",
    "no revision tag",
    "shows revision",
    "no view tag",
    "with the view",
    "no legs tag",
    "isn't offered",
    "with the option",
    "isn't sold",
  ]
  for flaw in flaws { expect found.any(each => each.reason.contains(flaw)) }

  expect shops.sum(shop => shop.library.size) - found.size > 200
}
