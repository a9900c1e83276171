// A plain model of the plan. It starts from the model's shooting list, and lets each sample take
// what it can. Then for each build it tries every combination of every product on every picture
// that's left.
import json { Json }
import random
import ./catalog { Entry }
import ./model { Choices, Shot, caption, counted, expected_report, sold }
import ./random_shops { Shop, random_shop }

pub data ModelPlan is Json {
  samples: List<Build>?,
  builds: List<Build>,
  left: Left,
  complete: Complete,
}

pub data Build {
  product: Text,
  revision: Text,
  options: Choices,
  gaps: Int,
  pictures: List<Picture>,
}

pub data Picture { view: Text, shows: Choices, gaps: Int }
pub data Left { pictures: Int, gaps: Int }
pub data Complete { now: Int, after: Int, of: Int }

pub data Piece { product: Text, revision: Text, options: Choices }

pub fn Piece.as_option(self) -> Text {
  "--sample {@product}:{@options.map((name, value) => "{name}={value}").sorted().join(",")}"
}

fn pieces_of(entry: Entry) -> List<Piece> {
  sold(entry).map(options => Piece { product: entry.id, revision: entry.revision, options })
}

// Up to six pieces of any of the products. They may be repeated, and needn't be sold.
pub fn random_showroom(shop: Shop, seed: u64) -> List<Piece> {
  var rng = random.new(seed), showroom = List<Piece>()
  for _ in 0..=rng.below(6) {
    entry = rng.choice(shop.entries) else continue
    offered = pieces_of(Entry { ..entry, rules: [] })
    if rng.choice(offered) is some(piece) { showroom.push(piece) }
  }

  showroom
}

fn Piece.gives(self, shot: Shot) -> Bool {
  shot.product == @product and shot.shows.all((name, value) => @options[name] == value)
}

fn Piece.build(self, left: [Shot]) -> Build {
  // The shooting list already has the most gaps first, and ties in the order of views.
  pictures = left
    .filter(shot => @gives(shot))
    .map(shot => Picture { view: shot.view, shows: shot.shows, gaps: shot.gaps })
  gaps = pictures.sum(picture => picture.gaps)
  Build { product: @product, revision: @revision, options: @options, gaps, pictures }
}

fn complete_count(pieces: [Piece], left: [Shot]) -> Int {
  pieces.count(piece => not left.any(shot => piece.gives(shot)))
}

pub fn expected_plan(shop: Shop, budget: Int?, showroom: [Piece] = []) -> ModelPlan {
  pieces = shop.entries.flat_map(pieces_of)
  var left = expected_report(shop).shooting_list, samples = List<Build>(), builds = List<Build>()
  now = complete_count(pieces, left)
  for piece in showroom {
    if pieces.has(piece) and left.any(shot => piece.gives(shot)) {
      samples.push(piece.build(left))
      left.retain(shot => not piece.gives(shot))
    }
  }

  while not left.is_empty() and builds.size != budget {
    var best = pieces[0]
    for piece in pieces {
      if piece.build(left).gaps > best.build(left).gaps { best = piece }
    }

    builds.push(best.build(left))
    left.retain(shot => not best.gives(shot))
  }

  ModelPlan {
    samples: if showroom.is_empty() { none } else { samples },
    builds,
    left: Left { pictures: left.size, gaps: left.sum(shot => shot.gaps) },
    complete: Complete { now, after: complete_count(pieces, left), of: pieces.size },
  }
}

pub fn ModelPlan.as_text(self) -> Text {
  samples = @samples else []
  pieces = samples + @builds
  pictures = pieces.flat_map(build => build.pictures)
  var text = "Plan: "
  if @samples is not none { text.add("{counted(samples.size, "sample")} and ") }
  text.add("{counted(@builds.size, "build")} for {counted(pictures.size, "picture")} ")
  text.add("to fill {counted(pictures.sum(picture => picture.gaps), "gap")}\n")
  for at, build in pieces {
    label = if at < samples.size { "Sample:" } else { "{at - samples.size + 1}." }
    piece = caption("{build.product} revision {build.revision}", build.options)
    text.add("  {label} {piece}: {counted(build.gaps, "gap")}\n")
    for picture in build.pictures {
      text.add("       {caption(picture.view, picture.shows)}: {counted(picture.gaps, "gap")}\n")
    }
  }

  text.add("Left: {counted(@left.pictures, "picture")} to fill {counted(@left.gaps, "gap")}\n")
  text.add("Complete combinations: {@complete.now.with_commas()} now, ")
  text + "{@complete.after.with_commas()} after this plan, of {@complete.of.with_commas()}\n"
}

test "the random shops have long plans, ties between products, and partly complete ranges" {
  plans = List.filled_by(100, seed => expected_plan(random_shop(u64(seed)), none))
  expect plans.count(plan => plan.builds.size >= 10) >= 10
  expect plans.count(plan => 0 < plan.complete.now < plan.complete.of) >= 10
  expect plans.count(plan => plan.builds.any(one => {
    plan.builds.any(other => one.gaps == other.gaps and one.product != other.product)
  })) >= 10
}

test "the random showrooms mix products, and have samples that aren't sold or aren't needed" {
  var mixed = 0, unsold = 0, unneeded = 0
  for seed in 0..100 {
    shop = random_shop(u64(seed))
    showroom = random_showroom(shop, u64(seed))
    used = expected_plan(shop, 0, showroom).samples else continue
    sold_count = showroom.count(piece => shop.entries.flat_map(pieces_of).has(piece))
    if used.any(sample => sample.product != used[0].product) { mixed += 1 }
    if sold_count < showroom.size { unsold += 1 }
    if used.size < sold_count { unneeded += 1 }
  }

  expect mixed >= 10 and unsold >= 10 and unneeded >= 10
}
