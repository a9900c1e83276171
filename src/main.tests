// These tests run the real main against fakes of the two services.
import json
import server/scenarios { CommandResult, FakeResponse, Peers, peer_address, run_command }
import ./images { Image, Tags }
import ./plan_model { ModelPlan, Piece, expected_plan, random_showroom }
import ./random_shops { Shop, random_shop }
import ./end_to_end/fake_services {
  demo_plan, demo_report, demo_services, expect_failed, expect_refused, with_services,
}

with scenarios
with Peers = demo_services()

test "a missing address for the catalog is named" {
  scenarios.run(main, autostart: false, () => {
    expect run_command("")
      == CommandResult { exit_code: 2, stderr: "missing-photos: CATALOG_URL isn't set\n" }
  })
}

test "a missing address for the media library is named" {
  scenarios.run(main, autostart: false, () => {
    expect run_command("CATALOG_URL={peer_address("catalog")}")
      == CommandResult { exit_code: 2, stderr: "missing-photos: MEDIA_URL isn't set\n" }
  })
}

test "an unknown option is refused before any call" {
  with_services(() => { expect_refused(run_command("--jsno")) })
}

// ## Tokens

test "a token is kept from a plain http address on another machine" {
  service = each("CATALOG", "MEDIA")
  address =
    each("shop.example", "10.0.0.5:8080", "localhost.shop.example", "127.0.0.1.shop.example")
  with_services(() => {
    outcome = run_command("{service}_URL=http://{address}")
    reason = "\"{service}_TOKEN\": a secret can only be sent to an https address"
    expect_refused(outcome, saying: reason)
  })
}

test "a service that needs no token is sent none" {
  Peers.drop_tokens()
  scenarios.run(main, autostart: false, () => {
    addresses = "CATALOG_URL={peer_address("catalog")} MEDIA_URL={peer_address("media")}"
    expect run_command(addresses) == CommandResult { stdout: demo_report }
  })
}

// ## Showroom samples

// Each sofa is written fabric/legs/layout.
fn with_sofas(options: Str, sofas: [Str]) -> CommandResult {
  samples = sofas.map(sofa => {
    [fabric, legs, layout] = sofa.split('/').list() else panic("{sofa} isn't a sofa")
    "--sample harbor-sofa:fabric={fabric},legs={legs},layout={layout}"
  })

  run_command("{options} {samples.join(" ")}")
}

// The lines of a plan that succeeded, but for its pictures.
fn outline(outcome: CommandResult) -> List<Text> {
  expect outcome.exit_code == 0 and outcome.stderr == ""
  outcome.stdout.lines().filter(line => not line.starts_with("   ")).map(line => "{line}")
}

fn demo_plan_with_no_samples() -> Text { demo_plan.replace("Plan: ", "Plan: 0 samples and ") }

test "a sample comes before the builds, whatever the order of its options" {
  choices =
    each("fabric=leather,legs=oak,layout=straight", "layout=straight,fabric=leather,legs=oak")
  stdout = """
    Plan: 1 sample and 1 build for 5 pictures to fill 11 gaps
      Sample: harbor-sofa revision B (fabric=leather, legs=oak, layout=straight): 8 gaps
           leg-detail (legs=oak): 5 gaps
           close-up (fabric=leather): 2 gaps
           front (fabric=leather, legs=oak, layout=straight): 1 gap
      1. harbor-sofa revision B (fabric=velvet, legs=oak, layout=corner): 3 gaps
           close-up (fabric=velvet): 2 gaps
           front (fabric=velvet, legs=oak, layout=corner): 1 gap
    Left: 3 pictures to fill 3 gaps
    Complete combinations: 0 now, 5 after this plan, of 8

    """
  with_services(() => {
    expect run_command("--plan --builds 1 --sample harbor-sofa:{choices}")
      == CommandResult { stdout }
  })
}

test "builds take what a sample leaves, and a sample that takes nothing isn't listed" {
  with_services(() => {
    outcome = with_sofas("--plan", ["leather/oak/straight"])
    expect outline(outcome) == [
      "Plan: 1 sample and 4 builds for 8 pictures to fill 14 gaps",
      "  Sample: harbor-sofa revision B (fabric=leather, legs=oak, layout=straight): 8 gaps",
      "  1. harbor-sofa revision B (fabric=velvet, legs=oak, layout=corner): 3 gaps",
      "  2. harbor-sofa revision B (fabric=linen, legs=steel, layout=straight): 1 gap",
      "  3. harbor-sofa revision B (fabric=linen, legs=steel, layout=corner): 1 gap",
      "  4. harbor-sofa revision B (fabric=leather, legs=steel, layout=straight): 1 gap",
      "Left: 0 pictures to fill 0 gaps",
      "Complete combinations: 0 now, 8 after this plan, of 8",
    ]
    expect with_sofas("--plan", [
      "leather/oak/straight", "leather/oak/straight", "linen/oak/straight",
    ]) == outcome
  })
}

test "the JSON plan lists the samples in the form of builds" {
  expected: List<Text> = [
    `{"samples":[`,
    `{"product":"harbor-sofa","revision":"B",`
      + `"options":{"fabric":"velvet","legs":"oak","layout":"straight"},"gaps":7,"pictures":[`
      + `{"view":"leg-detail","shows":{"legs":"oak"},"gaps":5},`
      + `{"view":"close-up","shows":{"fabric":"velvet"},"gaps":2}]}`,
    `],"builds":[`,
    `],"left":{"pictures":6,"gaps":7},"complete":{"now":0,"after":3,"of":8}}`,
  ]
  with_services(() => {
    expect with_sofas("--plan --builds 0 --json", ["velvet/oak/straight"])
      == CommandResult { stdout: expected.join("\n") + "\n" }
  })
}

test "a picture that two samples could give goes to the first" {
  first: List<Text> = ["Plan: 2 samples and 0 builds for 4 pictures to fill 9 gaps"]
  steel = "  Sample: harbor-sofa revision B (fabric=leather, legs=steel, layout=straight)"
  oak = "  Sample: harbor-sofa revision B (fabric=leather, legs=oak, layout=straight)"
  last: List<Text> = [
    "Left: 4 pictures to fill 5 gaps",
    "Complete combinations: 0 now, 4 after this plan, of 8",
  ]
  with_services(() => {
    steel_first =
      with_sofas("--plan --builds 0", ["leather/steel/straight", "leather/oak/straight"])
    oak_first = with_sofas("--plan --builds 0", ["leather/oak/straight", "leather/steel/straight"])
    expect outline(steel_first) == first + ["{steel}: 3 gaps", "{oak}: 6 gaps"] + last
    expect outline(oak_first) == first + ["{oak}: 8 gaps", "{steel}: 1 gap"] + last
  })
}

test "a sample that isn't sold is never photographed, and a warning says so" {
  // Each has all that a missing close-up shows.
  piece = each(
    "harbor-sofa:fabric=velvet,legs=steel,layout=straight",
    "harbor-sofa:layout=corner,fabric=leather,legs=oak",
  )
  stderr = "missing-photos: --sample: \"{piece}\" isn't sold, so it won't be photographed\n"
  with_services(() => {
    expect run_command("--plan --sample {piece}")
      == CommandResult { stdout: demo_plan_with_no_samples(), stderr }
    expect with_sofas("--plan --sample {piece}", ["velvet/oak/straight"])
      == CommandResult { ..with_sofas("--plan", ["velvet/oak/straight"]), stderr }
  })
}

const cork_stool = "--sample cove-stool:seat=cork,legs=black,glides=nylon"

test "one product's sample leaves the whole budget for all of them" {
  Peers.add_stool()
  with_services(() => {
    expect outline(run_command("--plan --builds 2 {cork_stool}")) == [
      "Plan: 1 sample and 2 builds for 7 pictures to fill 24 gaps",
      "  Sample: cove-stool revision A (seat=cork, legs=black, glides=nylon): 8 gaps",
      "  1. harbor-sofa revision B (fabric=velvet, legs=oak, layout=corner): 8 gaps",
      "  2. cove-stool revision A (seat=ash, legs=white, glides=felt): 8 gaps",
      "Left: 5 pictures to fill 6 gaps",
      "Complete combinations: 0 now, 12 after this plan, of 16",
    ]
  })
}

test "the sample of a product that isn't planned is checked, but takes nothing" {
  Peers.add_stool()
  launch = "--plan --product harbor-sofa {cork_stool}"
  stderr = "missing-photos: --sample: cove-stool has no option \"arms\"\n"
  with_services(() => {
    expect run_command(launch) == CommandResult { stdout: demo_plan_with_no_samples() }
    expect run_command("{launch} --json").stdout.starts_with("\{\"samples\":[\n],\"builds\":[")
    expect run_command("{launch},arms=low") == CommandResult { exit_code: 2, stderr }
  })
}

test "a malformed sample, or one without --plan, is refused before any call" {
  options = each(
    "--plan --sample harbor-sofa",
    "--plan --sample harbor-sofa:fabric",
    "--plan --sample harbor-sofa:fabric=linen,fabric=linen,legs=oak,layout=straight",
    "--plan --sample=",
    "--plan --sample",
    "--sample harbor-sofa:fabric=leather,legs=oak,layout=straight",
  )
  with_services(() => { expect_refused(run_command(options), saying: "--sample") })
}

test "what a sample gets wrong is named, and there's no plan" {
  (sample, name) = each(
    ("dune-futon:fabric=linen", "dune-futon"),
    ("harbor-sofa:fabric=linen,legs=oak", "layout"),
    ("harbor-sofa:fabric=linnen,legs=oak,layout=straight", "linnen"),
    ("harbor-sofa:fabric=linen,legs=oak,layout=straight,piping=red", "piping"),
  )
  with_services(() => {
    outcome = run_command("--plan --sample {sample}")
    expect outcome.exit_code == 2 and outcome.stdout == ""
    expect outcome.stderr.contains(json.quote(name))
  })
}

test "a service's failure comes before a sample that isn't in the catalog" {
  Peers.spoil("media", 2, FakeResponse { status: 404 }, times: 1)
  with_services(() => { expect_failed(run_command("--plan --sample dune-futon:")) })
}

test "a sample may have no options, and its control characters aren't printed" {
  bench = `{"id": "bench\n", "revision": "A", "options": [], "rules": [], `
    + `"views": [{"name": "top", "shows": []}]}`
  Peers.stock([bench], [])
  stdout = """
    Plan: 1 sample and 0 builds for 1 picture to fill 1 gap
      Sample: bench� revision A: 1 gap
           top: 1 gap
    Left: 0 pictures to fill 0 gaps
    Complete combinations: 0 now, 1 after this plan, of 1

    """
  with_services(() => {
    expect run_command("--plan --sample 'bench\n:'") == CommandResult { stdout }
  })
}

// ## Plans for random shops

fn printed_plan(options: Str) -> ModelPlan {
  json.decode_strict<ModelPlan>(run_command("--plan --json {options}").stdout) catch e {
    panic("{e}")
  }
}

test "a random shop gets the model's plan" (seed: u64) {
  shop = random_shop(seed)
  Peers.stock_shop(shop)
  expected = expected_plan(shop, none)
  with_services(() => {
    expect run_command("--plan") == CommandResult { stdout: expected.as_text() }
    expect printed_plan("") == expected
  })
}

test "a budget gets the model's plan, which is the start of the full one" (seed: u64, pick: u8) {
  shop = random_shop(seed)
  Peers.stock_shop(shop)
  with_services(() => {
    full = printed_plan("").builds
    budget = pick % (full.size + 2)
    limited = printed_plan("--builds {budget}")
    expect limited == expected_plan(shop, budget) and limited.builds == full.first_items(budget)
  })
}

test "named products get the plan of a shop that only has those" (seed: u64, picks: [u8; 2]) {
  shop = random_shop(seed)
  if shop.entries.is_empty() { return }

  ids = picks.map(pick => shop.entries[pick % shop.entries.size].id)
  launch = Shop { ..shop, entries: shop.entries.filter(entry => ids.has(entry.id)) }
  Peers.stock_shop(shop)
  with_services(() => {
    expect printed_plan("--product {ids[0]} --builds 3 --product {ids[1]}")
      == expected_plan(launch, 3)
  })
}

// Adds the pieces' pictures to the library.
fn shoot(pieces: [Piece], edit shop: Shop) {
  for piece in pieces {
    for picture in piece.pictures {
      tags = Tags {
        product: piece.product,
        revision: piece.revision,
        view: picture.view,
        options: piece.options,
      }

      shop.library.push(Image { id: "new-{shop.library.size}", url: "new.jpg", tags })
    }
  }
}

test "shooting a plan gives what it promised, and leaves the rest of the full one" (
  seed: u64,
  pick: u8,
) {
  var shop = random_shop(seed)
  Peers.stock_shop(shop)
  with_services(() => {
    full = printed_plan("").builds
    shot = printed_plan("--builds {pick % (full.size + 1)}")
    shoot(shot.builds, edit shop)
    Peers.stock_shop(shop)
    rest = printed_plan("")
    expect shot.builds + rest.builds == full
    expect rest.complete.now == shot.complete.after and rest.complete.after == rest.complete.of
    expect printed_plan("--builds 0").left == shot.left
  })
}

test "a random showroom gets the model's plan" (seed: u64, pick: u8) {
  shop = random_shop(seed)
  pieces = random_showroom(shop, seed)
  samples = pieces.map(piece => piece.as_option()).join(" ")
  Peers.stock_shop(shop)
  with_services(() => {
    outcome = run_command("--plan {samples}")
    expect outcome.exit_code == 0 and outcome.stdout == expected_plan(shop, none, pieces).as_text()
    expect printed_plan("--builds {pick % 4} {samples}") == expected_plan(shop, pick % 4, pieces)
    if shop.entries.get(pick % 3) is some(entry) {
      expect printed_plan("--product {entry.id} {samples}")
        == expected_plan(Shop { ..shop, entries: [entry] }, none, pieces)
    }
  })
}

test "shooting the samples gives what was promised, and leaves the same builds" (seed: u64) {
  var shop = random_shop(seed)
  samples = random_showroom(shop, seed).map(piece => piece.as_option()).join(" ")
  Peers.stock_shop(shop)
  with_services(() => {
    (full, shot) = (printed_plan(samples), printed_plan("--builds 0 {samples}"))
    expect shot.samples == full.samples and shot.complete.now == printed_plan("").complete.now

    shoot(shot.samples else [], edit shop)
    Peers.stock_shop(shop)
    rest = printed_plan("")
    expect rest.builds == full.builds and rest.complete.now == shot.complete.after
    expect printed_plan("--builds 0").left == shot.left
  })
}
