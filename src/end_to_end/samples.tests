// Plans that use the showroom's samples.
import json
import server/scenarios { CommandResult, FakeResponse, Peers, run_command }
import ./fake_services { demo_plan, demo_services, expect_failed, expect_refused, with_services }

with scenarios
with Peers = demo_services()

// Each sofa is written fabric/legs/layout.
fn with_sofas(options: Str, sofas: [Str]) -> CommandResult {
  samples = sofas.map(sofa => {
    [fabric, legs, layout] = sofa.split('/').list() else panic("{sofa} isn't a sofa")
    "--sample harbor-sofa:fabric={fabric},legs={legs},layout={layout}"
  })

  run_command("{options} {samples.join(" ")}")
}

// The lines of a plan that succeeded, but for its pictures.
fn outline(outcome: CommandResult) -> List<Text> {
  expect outcome.exit_code == 0 and outcome.stderr == ""
  outcome.stdout.lines().filter(line => not line.starts_with("   ")).map(line => "{line}")
}

fn demo_plan_with_no_samples() -> Text { demo_plan.replace("Plan: ", "Plan: 0 samples and ") }

test "a sample comes before the builds, whatever the order of its options" {
  choices =
    each("fabric=leather,legs=oak,layout=straight", "layout=straight,fabric=leather,legs=oak")
  stdout = """
    Plan: 1 sample and 1 build for 5 pictures to fill 11 gaps
      Sample: harbor-sofa revision B (fabric=leather, legs=oak, layout=straight): 8 gaps
           leg-detail (legs=oak): 5 gaps
           close-up (fabric=leather): 2 gaps
           front (fabric=leather, legs=oak, layout=straight): 1 gap
      1. harbor-sofa revision B (fabric=velvet, legs=oak, layout=corner): 3 gaps
           close-up (fabric=velvet): 2 gaps
           front (fabric=velvet, legs=oak, layout=corner): 1 gap
    Left: 3 pictures to fill 3 gaps
    Complete combinations: 0 now, 5 after this plan, of 8

    """
  with_services(() => {
    expect run_command("--plan --builds 1 --sample harbor-sofa:{choices}")
      == CommandResult { stdout }
  })
}

test "builds take what a sample leaves, and a sample that takes nothing isn't listed" {
  with_services(() => {
    outcome = with_sofas("--plan", ["leather/oak/straight"])
    expect outline(outcome) == [
      "Plan: 1 sample and 4 builds for 8 pictures to fill 14 gaps",
      "  Sample: harbor-sofa revision B (fabric=leather, legs=oak, layout=straight): 8 gaps",
      "  1. harbor-sofa revision B (fabric=velvet, legs=oak, layout=corner): 3 gaps",
      "  2. harbor-sofa revision B (fabric=linen, legs=steel, layout=straight): 1 gap",
      "  3. harbor-sofa revision B (fabric=linen, legs=steel, layout=corner): 1 gap",
      "  4. harbor-sofa revision B (fabric=leather, legs=steel, layout=straight): 1 gap",
      "Left: 0 pictures to fill 0 gaps",
      "Complete combinations: 0 now, 8 after this plan, of 8",
    ]
    expect with_sofas("--plan", [
      "leather/oak/straight", "leather/oak/straight", "linen/oak/straight",
    ]) == outcome
  })
}

test "the JSON plan lists the samples in the form of builds" {
  expected: List<Text> = [
    `{"samples":[`,
    `{"product":"harbor-sofa","revision":"B",`
      + `"options":{"fabric":"velvet","legs":"oak","layout":"straight"},"gaps":7,"pictures":[`
      + `{"view":"leg-detail","shows":{"legs":"oak"},"gaps":5},`
      + `{"view":"close-up","shows":{"fabric":"velvet"},"gaps":2}]}`,
    `],"builds":[`,
    `],"left":{"pictures":6,"gaps":7},"complete":{"now":0,"after":3,"of":8}}`,
  ]
  with_services(() => {
    expect with_sofas("--plan --builds 0 --json", ["velvet/oak/straight"])
      == CommandResult { stdout: expected.join("\n") + "\n" }
  })
}

test "a picture that two samples could give goes to the first" {
  first: List<Text> = ["Plan: 2 samples and 0 builds for 4 pictures to fill 9 gaps"]
  steel = "  Sample: harbor-sofa revision B (fabric=leather, legs=steel, layout=straight)"
  oak = "  Sample: harbor-sofa revision B (fabric=leather, legs=oak, layout=straight)"
  last: List<Text> = [
    "Left: 4 pictures to fill 5 gaps",
    "Complete combinations: 0 now, 4 after this plan, of 8",
  ]
  with_services(() => {
    steel_first =
      with_sofas("--plan --builds 0", ["leather/steel/straight", "leather/oak/straight"])
    oak_first = with_sofas("--plan --builds 0", ["leather/oak/straight", "leather/steel/straight"])
    expect outline(steel_first) == first + ["{steel}: 3 gaps", "{oak}: 6 gaps"] + last
    expect outline(oak_first) == first + ["{oak}: 8 gaps", "{steel}: 1 gap"] + last
  })
}

test "a sample that isn't sold is never photographed, and a warning says so" {
  // Each has all that a missing close-up shows.
  piece = each(
    "harbor-sofa:fabric=velvet,legs=steel,layout=straight",
    "harbor-sofa:layout=corner,fabric=leather,legs=oak",
  )
  stderr = "missing-photos: --sample: \"{piece}\" isn't sold, so it won't be photographed\n"
  with_services(() => {
    expect run_command("--plan --sample {piece}")
      == CommandResult { stdout: demo_plan_with_no_samples(), stderr }
    expect with_sofas("--plan --sample {piece}", ["velvet/oak/straight"])
      == CommandResult { ..with_sofas("--plan", ["velvet/oak/straight"]), stderr }
  })
}

const cork_stool = "--sample cove-stool:seat=cork,legs=black,glides=nylon"

test "one product's sample leaves the whole budget for all of them" {
  Peers.add_stool()
  with_services(() => {
    expect outline(run_command("--plan --builds 2 {cork_stool}")) == [
      "Plan: 1 sample and 2 builds for 7 pictures to fill 24 gaps",
      "  Sample: cove-stool revision A (seat=cork, legs=black, glides=nylon): 8 gaps",
      "  1. harbor-sofa revision B (fabric=velvet, legs=oak, layout=corner): 8 gaps",
      "  2. cove-stool revision A (seat=ash, legs=white, glides=felt): 8 gaps",
      "Left: 5 pictures to fill 6 gaps",
      "Complete combinations: 0 now, 12 after this plan, of 16",
    ]
  })
}

test "the sample of a product that isn't planned is checked, but takes nothing" {
  Peers.add_stool()
  launch = "--plan --product harbor-sofa {cork_stool}"
  stderr = "missing-photos: --sample: cove-stool has no option \"arms\"\n"
  with_services(() => {
    expect run_command(launch) == CommandResult { stdout: demo_plan_with_no_samples() }
    expect run_command("{launch} --json").stdout.starts_with("\{\"samples\":[\n],\"builds\":[")
    expect run_command("{launch},arms=low") == CommandResult { exit_code: 2, stderr }
  })
}

test "a malformed sample, or one without --plan, is refused before any call" {
  options = each(
    "--plan --sample harbor-sofa",
    "--plan --sample harbor-sofa:fabric",
    "--plan --sample harbor-sofa:fabric=linen,fabric=linen,legs=oak,layout=straight",
    "--plan --sample=",
    "--plan --sample",
    "--sample harbor-sofa:fabric=leather,legs=oak,layout=straight",
  )
  with_services(() => { expect_refused(run_command(options), saying: "--sample") })
}

test "what a sample gets wrong is named, and there's no plan" {
  (sample, name) = each(
    ("dune-futon:fabric=linen", "dune-futon"),
    ("harbor-sofa:fabric=linen,legs=oak", "layout"),
    ("harbor-sofa:fabric=linnen,legs=oak,layout=straight", "linnen"),
    ("harbor-sofa:fabric=linen,legs=oak,layout=straight,piping=red", "piping"),
  )
  with_services(() => {
    outcome = run_command("--plan --sample {sample}")
    expect outcome.exit_code == 2 and outcome.stdout == ""
    expect outcome.stderr.contains(json.quote(name))
  })
}

test "a service's failure comes before a sample that isn't in the catalog" {
  Peers.spoil("media", 2, FakeResponse { status: 404 }, times: 1)
  with_services(() => { expect_failed(run_command("--plan --sample dune-futon:")) })
}

test "an unknown --product comes before a sample that doesn't fit the catalog" {
  stderr = "missing-photos: --product: the catalog doesn't have \"dune-futon\"\n"
  with_services(() => {
    expect run_command("--plan --sample harbor-sofa:fabric=linen --product dune-futon")
      == CommandResult { exit_code: 2, stderr }
  })
}

test "a sample may have no options, and its control characters aren't printed" {
  bench = `{"id": "bench\n", "revision": "A", "options": [], "rules": [], `
    + `"views": [{"name": "top", "shows": []}]}`
  Peers.stock([bench], [])
  stdout = """
    Plan: 1 sample and 0 builds for 1 picture to fill 1 gap
      Sample: bench� revision A: 1 gap
           top: 1 gap
    Left: 0 pictures to fill 0 gaps
    Complete combinations: 0 now, 1 after this plan, of 1

    """
  with_services(() => {
    expect run_command("--plan --sample 'bench\n:'") == CommandResult { stdout }
  })
}
