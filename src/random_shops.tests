// Small random shops of every shape, to compare the program with the model.
import json
import random { Rng }
import ./catalog { Entry, Rule, Selection, ViewEntry }
import ./images { Image, Tags }
import ./product { Option }

pub data Shop { entries: List<Entry>, library: List<Image> }

const product_ids: List<Text> = ["sofa", "chair", "stool"]
const option_names: List<Text> = ["fabric", "legs", "layout", "arms"]
const value_names: List<Text> = ["a", "b", "c"]
const view_names: List<Text> = ["front", "side", "detail", "room"]

fn some_of<T: Copy + Owned>(items: [T], edit rng: Rng, at_least: Size = 0) -> List<T> {
  var chosen = copy items
  rng.shuffle(edit chosen)
  chosen.truncate(at_least + rng.below(items.size + 1 - at_least))
  chosen
}

// It's usually most of the items, since a shop that's nearly empty tests little.
fn most_of<T: Copy + Owned>(items: [T], edit rng: Rng) -> List<T> {
  at_least = if rng.below(4) == 0 { 0 } else { max(items.size - 1, 0) }
  some_of(items, edit rng, at_least)
}

fn random_selection(options: [Option], edit rng: Rng) -> Selection {
  Map.of(some_of(options, edit rng, 1), option => {
    at_least = if rng.below(8) == 0 { 0 } else { min(option.values.size, 1) }
    (option.name, some_of(option.values, edit rng, at_least))
  })
}

fn random_rule(options: [Option], edit rng: Rng) -> Rule {
  var parts: List<Text> = if rng.below(2) == 0 { ["never"] } else { ["if", "then"] }
  rng.shuffle(edit parts)
  Map.of(parts, part => (part, random_selection(options, edit rng)))
}

fn random_entry(id: Str, edit rng: Rng) -> Entry {
  options = most_of(option_names, edit rng)
    .map(name => { Option { name, values: most_of(value_names, edit rng) } })

  rule_count = if options.is_empty() { 0 } else { rng.below(4) }
  rules = List.filled_by(rule_count, _ => random_rule(options, edit rng))
  views = most_of(view_names, edit rng).map(name => {
    shows = some_of(options, edit rng).map(option => option.name)
    ViewEntry { name, shows, required: rng.below(4) > 0 }
  })

  Entry { id, revision: if rng.below(2) == 0 { "A" } else { "B" }, options, rules, views }
}

// Now and then a tag is missing, out of date or a space, or differs from a right one in its case.
fn random_tag(right: [Text], edit rng: Rng) -> Text? {
  usual = rng.choice(right) else "old"
  match rng.below(32) {
    0 => none
    1 => "old"
    2 => if usual == usual.lower_ascii() { usual.upper_ascii() } else { usual.lower_ascii() }
    3 => " "
    else => usual
  }
}

fn random_image(id: Str, subject: Entry, edit rng: Rng) -> Image {
  var tags = Tags {
    product: random_tag([subject.id], edit rng),
    revision: random_tag([subject.revision], edit rng),
    view: random_tag(subject.views.map(view => view.name), edit rng),
  }

  for option in some_of(subject.options, edit rng, subject.options.size) {
    if random_tag(option.values, edit rng) is some(value) { tags.options[option.name] = value }
  }

  // The product may not have this option, or may not offer this value.
  if rng.below(6) == 0 {
    tags.options[option_names[rng.below(option_names.size)]] = "a"
  }

  if rng.below(24) == 0 { tags.options["piping"] = "a" }
  if rng.below(48) == 0 { tags.options = Map() }
  if rng.below(48) == 0 { tags = Tags {} }
  url: Text = match rng.below(24) {
    0 | 1 => ""
    2 => " "
    else => "{id}.jpg"
  }

  Image { id, url, tags }
}

pub fn random_shop(seed: u64) -> Shop {
  var rng = random.new(seed)
  made = product_ids.map(id => random_entry(id, edit rng))
  entries = most_of(made, edit rng)
  library = List.filled_by(rng.below(60), at => {
    random_image("old-{at}", made[rng.below(made.size)], edit rng)
  })

  Shop { entries, library }
}

// An object's member as JSON. With no value it's left out, or is written as one of `unset`.
fn member(name: Str, value: Text?, unset: [Text], edit rng: Rng) -> List<Text> {
  if value is none and rng.below(unset.size + 1) == 0 { return [] }
  ["{json.quote(name)}: {value else unset[rng.below(unset.size)]}"]
}

fn tag_member(name: Str, value: Text?, edit rng: Rng) -> List<Text> {
  member(name, value.map(text => json.quote(text)), [`null`, `""`], edit rng)
}

fn object_member(name: Str, members: [Text], is_unset: Bool, edit rng: Rng) -> List<Text> {
  object = "\{{members.join(", ")}\}"
  member(name, if is_unset { none } else { object }, [`null`, object], edit rng)
}

// The image as JSON, in which each tag or url that it lacks is absent, null or empty, at random.
pub fn with_unset_tags(image: Image, edit rng: Rng) -> Text {
  tags = image.tags
  var names = tags.options.keys()
  for name in option_names + ["piping"] {
    if not names.has(name) { names.insert(rng.below(names.size + 1), name) }
  }

  options = names.flat_map(name => tag_member(name, tags.options.get(name), edit rng))
  members = tag_member("product", tags.product, edit rng)
    + tag_member("revision", tags.revision, edit rng)
    + tag_member("view", tags.view, edit rng)
    + object_member("options", options, tags.options.is_empty(), edit rng)
  fields = tag_member("id", image.id, edit rng)
    + tag_member("url", if image.url == "" { none } else { image.url }, edit rng)
    + object_member("tags", members, tags == Tags {}, edit rng)
  "\{{fields.join(", ")}\}"
}

test "the shops come in the odd shapes too" {
  shops = List.filled_by(200, seed => random_shop(u64(seed)))
  expect shops.any(shop => shop.entries.is_empty()) and shops.any(shop => shop.library.is_empty())

  entries = shops.flat_map(shop => shop.entries)
  for count in 0..=4 {
    expect entries.any(entry => entry.options.size == count)
    expect entries.any(entry => entry.views.size == count)
    expect entries.any(entry => entry.views.any(view => view.shows.size == count))
  }

  for count in 0..=3 {
    expect entries.any(entry => entry.options.any(option => option.values.size == count))
    expect entries.any(entry => entry.rules.size == count)
  }
}
