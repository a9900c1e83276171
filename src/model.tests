// Checks the report on small random shops against a plain model. The model works with names, tries
// each image on each combination, and shares no logic with the program.
import json { Json }
import random { Rng }
import ./catalog { Entry, ViewEntry }
import ./gallery { assign }
import ./images { Image, Tags }
import ./json_report
import ./product { Option }
import ./shooting { shooting_list }

type Choices = Map<Text, Text>

// ## Random shops

fn some_of<T: Copy + Owned>(items: [T], edit rng: Rng, at_least: Size = 0) -> List<T> {
  var chosen = copy items
  rng.shuffle(edit chosen)
  chosen.truncate(at_least + rng.below(items.size + 1 - at_least))
  chosen
}

fn random_selection(options: [Option], edit rng: Rng) -> catalog.Selection {
  Map.of(
    some_of(options, edit rng, 1),
    option => (option.name, some_of(option.values, edit rng, 1)),
  )
}

fn random_entry(id: Str, edit rng: Rng) -> Entry {
  options = ["fabric", "legs", "layout"].map(name => {
    Option { name, values: some_of<Text>(["a", "b", "c"], edit rng, 2) }
  })

  rules = List.filled_by(rng.below(3), _ => {
    parts: List<Text> = if rng.below(2) == 0 { ["never"] } else { ["if", "then"] }
    Map.of(parts, part => (part, random_selection(options, edit rng)))
  })

  views = ["front", "side", "detail"].map(name => {
    shows = some_of(options, edit rng).map(option => option.name)
    ViewEntry { name, shows, required: rng.below(4) > 0 }
  })

  Entry { id, revision: "new", options, rules, views }
}

// Now and then a tag is missing or out of date.
fn random_tag(usual: [Str], edit rng: Rng) -> Text? {
  match rng.below(16) {
    0 => none
    1 => "old"
    else => usual[rng.below(usual.size)]
  }
}

fn random_image(id: Str, edit rng: Rng) -> Image {
  var tags = Tags {
    product: random_tag(["sofa", "chair"], edit rng),
    revision: random_tag(["new"], edit rng),
    view: random_tag(["front", "side", "detail"], edit rng),
  }

  for name in ["layout", "fabric", "legs"] {
    if random_tag(["a", "b", "c"], edit rng) is some(value) { tags.options[name] = value }
  }

  if rng.below(16) == 0 { tags.options["piping"] = "a" }
  Image { id, url: "{id}.jpg", tags }
}

// ## The model

fn fits(choices: Choices, selection: catalog.Selection) -> Bool {
  selection.all((name, values) => values.has(choices[name]))
}

fn sold(entry: Entry) -> List<Choices> {
  var all = List<Choices>()
  for fabric in entry.options[0].values {
    for legs in entry.options[1].values {
      for layout in entry.options[2].values {
        all.push(Map.of_pairs([("fabric", fabric), ("legs", legs), ("layout", layout)]))
      }
    }
  }

  all.filter(choices => entry.rules.all(rule => {
    if rule.has("never") { return not fits(choices, rule["never"]) }
    not fits(choices, rule["if"]) or fits(choices, rule["then"])
  }))
}

fn agree(view: ViewEntry, one: Choices, other: Choices) -> Bool {
  view.shows.all(name => one.get(name) == other.get(name))
}

fn stands_for(tags: Tags, entry: Entry, view: ViewEntry, choices: Choices) -> Bool {
  tags.product == entry.id
    and tags.revision == entry.revision
    and tags.view == view.name
    and agree(view, tags.options, choices)
    and tags.options.all((name, _) => choices.has(name))
}

// ## The report, as a storefront reads it

data Report is Json {
  galleries: List<Gallery>,
  rejected: List<Rejected>,
  shooting_list: List<Shot>,
}

data Gallery { product: Text, combinations: Int, gaps: Int, pictures: List<Picture> }
data Picture { id: Text, view: Text, shows: Choices, combinations: Int }
data Rejected { id: Text }

data Shot {
  product: Text,
  revision: Text,
  view: Text,
  shows: Choices,
  shoot_with: Choices,
  gaps: Int,
}

fn report_on(entries: [Entry], library: [Image]) -> Report {
  assignment = assign(entries.map(entry => entry.to_product()), library)
  var written = List<u8>()
  json_report.write(assignment, shooting_list(assignment.galleries), piece => written.extend(piece))
  json.decode<Report>(written)
}

fn Shot.tags(self) -> Tags {
  var options = @shows
  for name, value in @shoot_with { options[name] = value }

  Tags { product: @product, revision: @revision, view: @view, options }
}

// ## The comparison

// Returns the ids of the images that stand for something.
fn check_gallery(gallery: Gallery, entry: Entry, library: [Image], shots: [Shot]) -> List<Text> {
  var used = List<Text>(), gaps = 0
  for choices in sold(entry) {
    for view in entry.views {
      fitting =
        library.filter(image => stands_for(image.tags, entry, view, choices)).map(image => image.id)
      shown = gallery.pictures.filter(picture => {
        picture.view == view.name and picture.shows.all((name, value) => choices[name] == value)
      })

      expect shown.map(picture => picture.id) == fitting

      missing = if view.required and fitting.is_empty() { 1 } else { 0 }
      expect shots.count(shot => stands_for(shot.tags(), entry, view, choices)) == missing
      gaps += missing
      used += fitting
    }
  }

  expect gallery.product == entry.id and gallery.combinations == sold(entry).size
  expect gallery.gaps == gaps
  for picture in gallery.pictures {
    expect picture.combinations == used.count(id => id == picture.id)
  }

  used
}

fn check_shot(shot: Shot, entries: [Entry]) {
  entry = entries.first_where(each => each.id == shot.product) else panic("no such product")
  view = entry.views.first_where(each => each.name == shot.view) else panic("no such view")
  expect sold(entry).has(shot.tags().options)
  expect shot.gaps == sold(entry).count(choices => agree(view, shot.shows, choices))
}

test "the report matches the model, and shooting its list leaves no gap" (seed: u64) {
  var rng = random.new(seed)
  entries = ["sofa", "chair"].map(id => random_entry(id, edit rng))
  library = List.filled_by(rng.below(30), at => random_image("old-{at}", edit rng))
  report = report_on(entries, library)
  shots = report.shooting_list

  var used = List<Text>()
  for at, entry in entries {
    used += check_gallery(report.galleries[at], entry, library, shots)
  }

  expect report.rejected.map(each => each.id)
    == library.map(image => image.id).filter(id => not used.has(id))
  for shot in shots { check_shot(shot, entries) }

  expect shots.map(shot => -shot.gaps).is_sorted()

  taken =
    List.filled_by(shots.size, at => Image { id: "new-{at}", url: "", tags: shots[at].tags() })
  later = report_on(entries, library + taken)
  expect later.shooting_list.is_empty() and later.rejected == report.rejected
}
