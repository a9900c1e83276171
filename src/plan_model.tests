// A plain model of the plan. It starts from the model's shooting list, and for each build it tries
// every combination of every product on every picture that's left.
import json { Json }
import ./model { Choices, Shot, caption, counted, expected_report, sold }
import ./random_shops { Shop, random_shop }

pub data ModelPlan is Json { builds: List<Build>, left: Left, complete: Complete }

pub data Build {
  product: Text,
  revision: Text,
  options: Choices,
  gaps: Int,
  pictures: List<Picture>,
}

pub data Picture { view: Text, shows: Choices, gaps: Int }
pub data Left { pictures: Int, gaps: Int }
pub data Complete { now: Int, after: Int, of: Int }

data Piece { product: Text, revision: Text, options: Choices }

fn Piece.gives(self, shot: Shot) -> Bool {
  shot.product == @product and shot.shows.all((name, value) => @options[name] == value)
}

fn Piece.build(self, left: [Shot]) -> Build {
  // The shooting list already has the most gaps first, and ties in the order of views.
  pictures = left
    .filter(shot => @gives(shot))
    .map(shot => Picture { view: shot.view, shows: shot.shows, gaps: shot.gaps })
  gaps = pictures.sum(picture => picture.gaps)
  Build { product: @product, revision: @revision, options: @options, gaps, pictures }
}

fn complete_count(pieces: [Piece], left: [Shot]) -> Int {
  pieces.count(piece => not left.any(shot => piece.gives(shot)))
}

pub fn expected_plan(shop: Shop, budget: Int?) -> ModelPlan {
  pieces = shop.entries.flat_map(entry => sold(entry).map(options => {
    Piece { product: entry.id, revision: entry.revision, options }
  }))

  var left = expected_report(shop).shooting_list, builds = List<Build>()
  now = complete_count(pieces, left)
  while not left.is_empty() and builds.size != budget {
    var best = pieces[0]
    for piece in pieces {
      if piece.build(left).gaps > best.build(left).gaps { best = piece }
    }

    builds.push(best.build(left))
    left.retain(shot => not best.gives(shot))
  }

  ModelPlan {
    builds,
    left: Left { pictures: left.size, gaps: left.sum(shot => shot.gaps) },
    complete: Complete { now, after: complete_count(pieces, left), of: pieces.size },
  }
}

pub fn ModelPlan.as_text(self) -> Text {
  pictures = @builds.flat_map(build => build.pictures)
  var text = "Plan: {counted(@builds.size, "build")} for {counted(pictures.size, "picture")} "
  text.add("to fill {counted(pictures.sum(picture => picture.gaps), "gap")}\n")
  for at, build in @builds {
    piece = caption("{build.product} revision {build.revision}", build.options)
    text.add("  {at + 1}. {piece}: {counted(build.gaps, "gap")}\n")
    for picture in build.pictures {
      text.add("       {caption(picture.view, picture.shows)}: {counted(picture.gaps, "gap")}\n")
    }
  }

  text.add("Left: {counted(@left.pictures, "picture")} to fill {counted(@left.gaps, "gap")}\n")
  text.add("Complete combinations: {@complete.now.with_commas()} now, ")
  text + "{@complete.after.with_commas()} after this plan, of {@complete.of.with_commas()}\n"
}

test "the random shops have long plans, ties between products, and partly complete ranges" {
  plans = List.filled_by(100, seed => expected_plan(random_shop(u64(seed)), none))
  expect plans.count(plan => plan.builds.size >= 10) >= 10
  expect plans.count(plan => 0 < plan.complete.now < plan.complete.of) >= 10
  expect plans.count(plan => plan.builds.any(one => {
    plan.builds.any(other => one.gaps == other.gaps and one.product != other.product)
  })) >= 10
}
