// A plain model of the plan. It starts from the model's shooting list, and lets each sample take
// what it can. Then for each build it tries every combination of every product on every picture
// that's left.
import json { Json }
import random
import ./catalog { Entry }
import ./model { Choices, Shot, caption, counted, expected_report, sold }
import ./random_shops { Shop, random_shop }

pub data ModelPlan is Json {
  samples: List<Piece>?,
  builds: List<Piece>,
  left: Left,
  complete: Complete,
}

pub data Piece {
  product: Text,
  revision: Text,
  options: Choices,
  gaps: Int,
  pictures: List<Picture>,
}

pub data Picture { view: Text, shows: Choices, gaps: Int }
pub data Left { pictures: Int, gaps: Int }
pub data Complete { now: Int, after: Int, of: Int }

// A combination of a product, which may be built or stand in the showroom.
pub data Candidate { product: Text, revision: Text, options: Choices }

pub fn Candidate.as_option(self) -> Text {
  "--sample {@product}:{@options.map((name, value) => "{name}={value}").sorted().join(",")}"
}

fn candidates_of(entry: Entry) -> List<Candidate> {
  sold(entry).map(options => Candidate { product: entry.id, revision: entry.revision, options })
}

// Up to six samples of any of the products. They may be repeated, and needn't be sold.
pub fn random_showroom(shop: Shop, seed: u64) -> List<Candidate> {
  var rng = random.new(seed), showroom = List<Candidate>()
  for _ in 0..=rng.below(6) {
    entry = rng.choice(shop.entries) else continue
    offered = candidates_of(Entry { ..entry, rules: [] })
    if rng.choice(offered) is some(candidate) { showroom.push(candidate) }
  }

  showroom
}

fn Candidate.gives(self, shot: Shot) -> Bool {
  shot.product == @product and shot.shows.all((name, value) => @options[name] == value)
}

fn Candidate.photographed(self, left: [Shot]) -> Piece {
  // The shooting list already has the most gaps first, and ties in the order of views.
  pictures = left
    .filter(shot => @gives(shot))
    .map(shot => Picture { view: shot.view, shows: shot.shows, gaps: shot.gaps })
  gaps = pictures.sum(picture => picture.gaps)
  Piece { product: @product, revision: @revision, options: @options, gaps, pictures }
}

fn complete_count(candidates: [Candidate], left: [Shot]) -> Int {
  candidates.count(candidate => not left.any(shot => candidate.gives(shot)))
}

pub fn expected_plan(shop: Shop, budget: Int?, showroom: [Candidate] = []) -> ModelPlan {
  candidates = shop.entries.flat_map(candidates_of)
  var left = expected_report(shop).shooting_list, samples = List<Piece>(), builds = List<Piece>()
  now = complete_count(candidates, left)
  for candidate in showroom {
    if candidates.has(candidate) and left.any(shot => candidate.gives(shot)) {
      samples.push(candidate.photographed(left))
      left.retain(shot => not candidate.gives(shot))
    }
  }

  while not left.is_empty() and builds.size != budget {
    var best = candidates[0]
    for candidate in candidates {
      if candidate.photographed(left).gaps > best.photographed(left).gaps { best = candidate }
    }

    builds.push(best.photographed(left))
    left.retain(shot => not best.gives(shot))
  }

  ModelPlan {
    samples: if showroom.is_empty() { none } else { samples },
    builds,
    left: Left { pictures: left.size, gaps: left.sum(shot => shot.gaps) },
    complete: Complete { now, after: complete_count(candidates, left), of: candidates.size },
  }
}

pub fn ModelPlan.as_text(self) -> Text {
  samples = @samples else []
  pieces = samples + @builds
  pictures = pieces.flat_map(piece => piece.pictures)
  var text = "Plan: "
  if @samples is not none { text.add("{counted(samples.size, "sample")} and ") }
  text.add("{counted(@builds.size, "build")} for {counted(pictures.size, "picture")} ")
  text.add("to fill {counted(pictures.sum(picture => picture.gaps), "gap")}\n")
  for at, piece in pieces {
    label = if at < samples.size { "Sample:" } else { "{at - samples.size + 1}." }
    name = caption("{piece.product} revision {piece.revision}", piece.options)
    text.add("  {label} {name}: {counted(piece.gaps, "gap")}\n")
    for picture in piece.pictures {
      text.add("       {caption(picture.view, picture.shows)}: {counted(picture.gaps, "gap")}\n")
    }
  }

  text.add("Left: {counted(@left.pictures, "picture")} to fill {counted(@left.gaps, "gap")}\n")
  text.add("Complete combinations: {@complete.now.with_commas()} now, ")
  text + "{@complete.after.with_commas()} after this plan, of {@complete.of.with_commas()}\n"
}

test "the random shops have long plans, ties between products, and partly complete ranges" {
  plans = List.filled_by(100, seed => expected_plan(random_shop(u64(seed)), none))
  expect plans.count(plan => plan.builds.size >= 10) >= 10
  expect plans.count(plan => 0 < plan.complete.now < plan.complete.of) >= 10
  expect plans.count(plan => plan.builds.any(one => {
    plan.builds.any(other => one.gaps == other.gaps and one.product != other.product)
  })) >= 10
}

test "the random showrooms mix products, and have samples that aren't sold or aren't needed" {
  var mixed = 0, unsold = 0, unneeded = 0
  for seed in 0..100 {
    shop = random_shop(u64(seed))
    showroom = random_showroom(shop, u64(seed))
    used = expected_plan(shop, 0, showroom).samples else continue
    sold_count = showroom.count(candidate => shop.entries.flat_map(candidates_of).has(candidate))
    if used.any(sample => sample.product != used[0].product) { mixed += 1 }
    if sold_count < showroom.size { unsold += 1 }
    if used.size < sold_count { unneeded += 1 }
  }

  expect mixed >= 10 and unsold >= 10 and unneeded >= 10
}
