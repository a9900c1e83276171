// Checks the report on small random shops against a plain model. The model works with names, tries
// each image on each combination, and shares no logic with the program.
import json { Json }
import ./catalog { Entry, ViewEntry }
import ./gallery { assign }
import ./images { Image, Tags }
import ./json_report
import ./random_shops { Shop, random_shop }
import ./shooting { shooting_list }
import ./text_report

pub type Choices = Map<Text, Text>

// ## The model

fn fits(choices: Choices, selection: catalog.Selection) -> Bool {
  selection.all((name, values) => values.has(choices[name]))
}

pub fn sold(entry: Entry) -> List<Choices> {
  var all: List<Choices> = [Map()]
  for option in entry.options {
    all = all.flat_map(start => option.values.map(value => {
      var choices = copy start
      choices[option.name] = value
      choices
    }))
  }

  all.filter(choices => entry.rules.all(rule => {
    if rule.has("never") { return not fits(choices, rule["never"]) }
    not fits(choices, rule["if"]) or fits(choices, rule["then"])
  }))
}

fn agree(view: ViewEntry, one: Choices, other: Choices) -> Bool {
  view.shows.all(name => one.get(name) == other.get(name))
}

fn stands_for(tags: Tags, entry: Entry, view: ViewEntry, choices: Choices) -> Bool {
  tags.product == entry.id
    and tags.revision == entry.revision
    and tags.view == view.name
    and agree(view, tags.options, choices)
    and tags.options.all((name, _) => choices.has(name))
}

fn pictures_of(library: [Image], entry: Entry, view: ViewEntry, choices: Choices) -> List<Image> {
  library.filter(image => image.url != "" and stands_for(image.tags, entry, view, choices))
}

// Each of an image's flaws in the order of NOTES.md, as whether it would mislead, and why.
fn flaws(image: Image, entries: [Entry]) -> List<(Bool, Text)> {
  tags = image.tags
  id = tags.product else return [(false, "has no product tag")]
  entry = entries.first_where(each => each.id == id)
    else return [(true, "shows {id}, which isn't in the catalog")]

  var found = List<(Bool, Text)>()
  if tags.revision is none { found.push((false, "has no revision tag")) }
  if tags.revision is some(revision) and revision != entry.revision {
    found.push((true, "shows revision {revision}, but {entry.revision} is on sale"))
  }

  view_name = tags.view else return found + [(false, "has no view tag")]
  view = entry.views.first_where(each => each.name == view_name)
    else return found
      + [(false, "is tagged with the view {view_name}, which its product doesn't have")]

  for name in view.shows {
    if not tags.options.has(name) { found.push((false, "has no {name} tag")) }
    value = tags.options.get(name) else continue
    if not entry.options.any(option => option.name == name and option.values.has(value)) {
      found.push((true, "shows {name}={value}, which isn't offered"))
    }
  }

  for name, _ in tags.options {
    if entry.options.all(option => option.name != name) {
      found.push((false, "is tagged with the option {name}, which its product doesn't have"))
    }
  }

  tagged = view.shows.filter(name => tags.options.has(name))
  if not sold(entry).any(choices => tagged.all(name => choices[name] == tags.options[name])) {
    found.push((true, "shows a combination that isn't sold"))
  }

  if image.url == "" { found.push((false, "has no url")) }
  found
}

fn rejected(shop: Shop) -> List<Rejected> {
  shop.library.filter_map(image => {
    found = flaws(image, shop.entries)
    (misleading, reason) = try (found.first_where(flaw => flaw.0) else found.first())
    Rejected { id: image.id, url: image.url, misleading, reason }
  })
}

// ## The report, as a storefront reads it

pub data Report is Json {
  galleries: List<Gallery>,
  rejected: List<Rejected>,
  shooting_list: List<Shot>,
}

pub data Gallery {
  product: Text,
  revision: Text,
  combinations: Int,
  gaps: Int,
  pictures: List<Picture>,
}

pub data Picture { id: Text, url: Text, view: Text, shows: Choices, combinations: Int }
pub data Rejected { id: Text, url: Text, misleading: Bool, reason: Text }

pub data Shot {
  product: Text,
  revision: Text,
  view: Text,
  shows: Choices,
  shoot_with: Choices,
  gaps: Int,
}

fn report_on(entries: [Entry], library: [Image]) -> Report {
  assignment = assign(entries.map(entry => entry.to_product()), library)
  var written = List<u8>()
  json_report.write(assignment, shooting_list(assignment.galleries), piece => written.extend(piece))
  json.decode<Report>(written)
}

fn Shot.tags(self) -> Tags {
  var options = @shows
  for name, value in @shoot_with { options[name] = value }

  Tags { product: @product, revision: @revision, view: @view, options }
}

// ## The whole report that the model expects

// The sold combinations that one picture of the view would stand for, in the catalog's order.
fn look_alikes(entry: Entry, view: ViewEntry) -> List<List<Choices>> {
  var groups = List<List<Choices>>()
  for choices in sold(entry) {
    if groups.find_where(group => agree(view, group[0], choices)) is some(at) {
      groups[at].push(choices)
    } else {
      groups.push([choices])
    }
  }

  groups
}

pub fn expected_report(shop: Shop) -> Report {
  var galleries = List<Gallery>(), shots = List<Shot>()
  for entry in shop.entries {
    (product, revision) = (entry.id, entry.revision)
    var gallery = Gallery {
      product,
      revision,
      combinations: sold(entry).size,
      gaps: 0,
      pictures: [],
    }

    for view in entry.views {
      for group in look_alikes(entry, view) {
        shows = Map.of(view.shows, name => (name, group[0][name]))
        fitting = pictures_of(shop.library, entry, view, group[0])
        gallery.pictures += fitting.map(image => {
          Picture { id: image.id, url: image.url, view: view.name, shows, combinations: group.size }
        })

        if view.required and fitting.is_empty() {
          shoot_with = Map.of_pairs(pairs(group[0]).filter(((name, _)) => not shows.has(name)))
          shots.push(Shot {
            product,
            revision,
            view: view.name,
            shows,
            shoot_with,
            gaps: group.size,
          })

          gallery.gaps += group.size
        }
      }
    }

    galleries.push(gallery)
  }

  Report { galleries, rejected: rejected(shop), shooting_list: shots.sorted_by(shot => -shot.gaps) }
}

fn pairs(choices: Choices) -> List<(Text, Text)> { choices.map((name, value) => (name, value)) }

pub fn counted(count: Int, noun: Str) -> Text {
  "{count.with_commas()} {noun}{if count == 1 { "" } else { "s" }}"
}

fn listed(choices: Choices) -> Text { choices.map((name, value) => "{name}={value}").join(", ") }

pub fn caption(view: Str, shows: Choices) -> Text {
  if shows.is_empty() { view } else { "{view} ({listed(shows)})" }
}

fn Gallery.as_text(self) -> Text {
  var text = "Gallery of {@product} revision {@revision}: "
  text.add("{counted(@combinations, "combination")} sold, {counted(@gaps, "gap")}\n")
  for alike in @pictures.chunks_by(picture => caption(picture.view, picture.shows)) {
    first = alike[0]
    text.add(
      "  {caption(first.view, first.shows)}, for {counted(first.combinations, "combination")}\n"
    )
    for picture in alike { text.add("    {picture.id} {picture.url}\n") }
  }

  text + "\n"
}

fn rejected_as_text(heading: Str, images: [Rejected]) -> Text {
  if images.is_empty() { return "" }
  lines = images.map(each => "  {each.id} {each.reason}\n")
  "{heading}: {counted(images.size, "image")}\n{lines.join("")}\n"
}

fn shots_as_text(shots: [Shot]) -> Text {
  if shots.is_empty() { return "Shooting list: nothing to shoot\n" }

  total = shots.sum(shot => shot.gaps)
  var text = "Shooting list: {counted(shots.size, "picture")} to fill {counted(total, "gap")}\n"
  for at, shot in shots {
    text.add("  {at + 1}. {shot.product} revision {shot.revision}, ")
    text.add("{caption(shot.view, shot.shows)}: {counted(shot.gaps, "gap")}\n")
    if not shot.shoot_with.is_empty() {
      text.add("       shoot it with {listed(shot.shoot_with)}\n")
    }
  }

  text
}

pub fn expected_text(shop: Shop) -> Text {
  report = expected_report(shop)
  misleading = report.rejected.filter(each => each.misleading)
  unclear = report.rejected.filter(each => not each.misleading)
  report.galleries.map(gallery => gallery.as_text()).join("")
    + rejected_as_text("Would mislead shoppers", misleading)
    + rejected_as_text("Left out until the tags are corrected", unclear)
    + shots_as_text(report.shooting_list)
}

// ## The comparison

// Returns the ids of the images that stand for something.
fn check_gallery(gallery: Gallery, entry: Entry, library: [Image], shots: [Shot]) -> List<Text> {
  var used = List<Text>(), gaps = 0
  for choices in sold(entry) {
    for view in entry.views {
      fitting = pictures_of(library, entry, view, choices).map(image => image.id)
      shown = gallery.pictures.filter(picture => {
        picture.view == view.name and picture.shows.all((name, value) => choices[name] == value)
      })

      expect shown.map(picture => picture.id) == fitting

      missing = if view.required and fitting.is_empty() { 1 } else { 0 }
      expect shots.count(shot => stands_for(shot.tags(), entry, view, choices)) == missing
      gaps += missing
      used += fitting
    }
  }

  expect gallery.product == entry.id and gallery.combinations == sold(entry).size
  expect gallery.gaps == gaps
  for picture in gallery.pictures {
    expect picture.combinations == used.count(id => id == picture.id)
  }

  used
}

fn check_shot(shot: Shot, entries: [Entry]) {
  entry = entries.first_where(each => each.id == shot.product) else panic("no such product")
  view = entry.views.first_where(each => each.name == shot.view) else panic("no such view")
  expect sold(entry).has(shot.tags().options)
  expect shot.gaps == sold(entry).count(choices => agree(view, shot.shows, choices))
}

test "the report matches the model, and shooting its list leaves no gap" (seed: u64) {
  Shop { entries, library } = random_shop(seed)
  report = report_on(entries, library)
  shots = report.shooting_list
  expect report.galleries.size == entries.size

  var used = List<Text>()
  for at, entry in entries {
    used += check_gallery(report.galleries[at], entry, library, shots)
  }

  expect report.rejected.map(each => each.id)
    == library.map(image => image.id).filter(id => not used.has(id))
  for shot in shots { check_shot(shot, entries) }

  expect shots.map(shot => -shot.gaps).is_sorted()

  taken = List.filled_by(shots.size, at => Image {
    id: "new-{at}",
    url: "new.jpg",
    tags: shots[at].tags(),
  })

  later = report_on(entries, library + taken)
  expect later.shooting_list.is_empty() and later.rejected == report.rejected
}

test "the JSON report is the model's in every field, and in the same order" (seed: u64) {
  shop = random_shop(seed)
  expect report_on(shop.entries, shop.library) == expected_report(shop)
}

test "the text report is the model's in every line" (seed: u64) {
  shop = random_shop(seed)
  assignment = assign(shop.entries.map(entry => entry.to_product()), shop.library)
  var written = ""
  text_report.write(
    assignment,
    shooting_list(assignment.galleries),
    line => written.add("{line}\n"),
  )
  expect written == expected_text(shop)
}

test "the random shops have every flaw, and plenty of usable images" {
  shops = List.filled_by(50, seed => random_shop(u64(seed)))
  found = shops.flat_map(rejected)
  reasons: [Str] = [
    "no product tag",
    "isn't in the catalog",
    "no revision tag",
    "shows revision",
    "no view tag",
    "with the view",
    "no legs tag",
    "isn't offered",
    "with the option",
    "isn't sold",
    "no url",
  ]
  for reason in reasons { expect found.any(each => each.reason.contains(reason)) }

  expect shops.sum(shop => shop.library.size) - found.size > 200
}
