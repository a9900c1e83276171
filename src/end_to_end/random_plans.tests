// Plans for random shops, against the model's and against what shooting them leaves.
import json
import server/scenarios { CommandResult, Peers, run_command }
import ../images { Image, Tags }
import ../plan_model { ModelPlan, Piece, expected_plan, random_showroom }
import ../random_shops { Shop, random_shop }
import ./fake_services { demo_services, with_services }

with scenarios
with Peers = demo_services()

fn printed_plan(options: Str) -> ModelPlan {
  json.decode_strict<ModelPlan>(run_command("--plan --json {options}").stdout) catch e {
    panic("{e}")
  }
}

test "a random shop gets the model's plan" (seed: u64) {
  shop = random_shop(seed)
  Peers.stock_shop(shop)
  expected = expected_plan(shop, none)
  with_services(() => {
    expect run_command("--plan") == CommandResult { stdout: expected.as_text() }
    expect printed_plan("") == expected
  })
}

test "a budget gets the model's plan, which is the start of the full one" (seed: u64, pick: u8) {
  shop = random_shop(seed)
  Peers.stock_shop(shop)
  with_services(() => {
    full = printed_plan("").builds
    budget = pick % (full.size + 2)
    limited = printed_plan("--builds {budget}")
    expect limited == expected_plan(shop, budget) and limited.builds == full.first_items(budget)
  })
}

test "named products get the plan of a shop that only has those" (seed: u64, picks: [u8; 2]) {
  shop = random_shop(seed)
  if shop.entries.is_empty() { return }

  ids = picks.map(pick => shop.entries[pick % shop.entries.size].id)
  launch = Shop { ..shop, entries: shop.entries.filter(entry => ids.has(entry.id)) }
  Peers.stock_shop(shop)
  with_services(() => {
    expect printed_plan("--product {ids[0]} --builds 3 --product {ids[1]}")
      == expected_plan(launch, 3)
  })
}

// Adds the pieces' pictures to the library.
fn shoot(pieces: [Piece], edit shop: Shop) {
  for piece in pieces {
    for picture in piece.pictures {
      tags = Tags {
        product: piece.product,
        revision: piece.revision,
        view: picture.view,
        options: piece.options,
      }

      shop.library.push(Image { id: "new-{shop.library.size}", url: "new.jpg", tags })
    }
  }
}

test "shooting a plan gives what it promised, and leaves the rest of the full one" (
  seed: u64,
  pick: u8,
) {
  var shop = random_shop(seed)
  Peers.stock_shop(shop)
  with_services(() => {
    full = printed_plan("").builds
    shot = printed_plan("--builds {pick % (full.size + 1)}")
    shoot(shot.builds, edit shop)
    Peers.stock_shop(shop)
    rest = printed_plan("")
    expect shot.builds + rest.builds == full
    expect rest.complete.now == shot.complete.after and rest.complete.after == rest.complete.of
    expect printed_plan("--builds 0").left == shot.left
  })
}

test "a random showroom gets the model's plan" (seed: u64, pick: u8) {
  shop = random_shop(seed)
  pieces = random_showroom(shop, seed)
  samples = pieces.map(piece => piece.as_option()).join(" ")
  Peers.stock_shop(shop)
  with_services(() => {
    outcome = run_command("--plan {samples}")
    expect outcome.exit_code == 0 and outcome.stdout == expected_plan(shop, none, pieces).as_text()
    expect printed_plan("--builds {pick % 4} {samples}") == expected_plan(shop, pick % 4, pieces)
    if shop.entries.get(pick % 3) is some(entry) {
      expect printed_plan("--product {entry.id} {samples}")
        == expected_plan(Shop { ..shop, entries: [entry] }, none, pieces)
    }
  })
}

test "shooting the samples gives what was promised, and leaves the same builds" (seed: u64) {
  var shop = random_shop(seed)
  samples = random_showroom(shop, seed).map(piece => piece.as_option()).join(" ")
  Peers.stock_shop(shop)
  with_services(() => {
    (full, shot) = (printed_plan(samples), printed_plan("--builds 0 {samples}"))
    expect shot.samples == full.samples and shot.complete.now == printed_plan("").complete.now

    shoot(shot.samples else [], edit shop)
    Peers.stock_shop(shop)
    rest = printed_plan("")
    expect rest.builds == full.builds and rest.complete.now == shot.complete.after
    expect printed_plan("--builds 0").left == shot.left
  })
}
