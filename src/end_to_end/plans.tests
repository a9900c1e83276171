// The plan for the demo, with a budget and for named products.
import server/scenarios { CommandResult, Peers, run_command }
import ./fake_services {
  demo_images, demo_plan, demo_products, demo_services, expect_failed, expect_refused, items_of,
  with_services,
}

with scenarios
with Peers = demo_services()

test "the demo's plan is demo/plan.txt" {
  with_services(() => {
    expect run_command("--plan") == CommandResult { stdout: demo_plan }
  })
}

test "a plan has singulars, no empty lists of options, and no control characters" {
  bench = `{"id": "bench\n", "revision": "A", "options": [], "rules": [], `
    + `"views": [{"name": "top\u001b", "shows": []}]}`
  Peers.stock([bench], [])
  stdout = """
    Plan: 1 build for 1 picture to fill 1 gap
      1. bench� revision A: 1 gap
           top�: 1 gap
    Left: 0 pictures to fill 0 gaps
    Complete combinations: 0 now, 1 after this plan, of 1

    """
  with_services(() => { expect run_command("--plan") == CommandResult { stdout } })
}

test "an empty library gets a plan for every required view" {
  Peers.stock(items_of(demo_products), [])
  stdout = """
    Plan: 3 builds for 8 pictures to fill 19 gaps
      1. harbor-sofa revision B (fabric=linen, legs=oak, layout=straight): 10 gaps
           leg-detail (legs=oak): 5 gaps
           close-up (fabric=linen): 4 gaps
           front (fabric=linen, legs=oak, layout=straight): 1 gap
      2. harbor-sofa revision B (fabric=leather, legs=steel, layout=straight): 6 gaps
           leg-detail (legs=steel): 3 gaps
           close-up (fabric=leather): 2 gaps
           front (fabric=leather, legs=steel, layout=straight): 1 gap
      3. harbor-sofa revision B (fabric=velvet, legs=oak, layout=straight): 3 gaps
           close-up (fabric=velvet): 2 gaps
           front (fabric=velvet, legs=oak, layout=straight): 1 gap
    Left: 5 pictures to fill 5 gaps
    Complete combinations: 0 now, 3 after this plan, of 8

    """
  with_services(() => {
    expect run_command("--plan --builds 3") == CommandResult { stdout }
  })
}

test "the JSON plan has the builds, what's left and what's complete" {
  expected: List<Text> = [
    `{"builds":[`,
    `{"product":"harbor-sofa","revision":"B",`
      + `"options":{"fabric":"velvet","legs":"oak","layout":"corner"},"gaps":8,"pictures":[`
      + `{"view":"leg-detail","shows":{"legs":"oak"},"gaps":5},`
      + `{"view":"close-up","shows":{"fabric":"velvet"},"gaps":2},`
      + `{"view":"front","shows":{"fabric":"velvet","legs":"oak","layout":"corner"},"gaps":1}]}`,
    `],"left":{"pictures":5,"gaps":6},"complete":{"now":0,"after":4,"of":8}}`,
  ]
  with_services(() => {
    expect run_command("--plan --builds 1 --json")
      == CommandResult { stdout: expected.join("\n") + "\n" }
  })
}

// ## A budget

test "a budget stops the plan" {
  stdout = """
    Plan: 2 builds for 5 pictures to fill 11 gaps
      1. harbor-sofa revision B (fabric=velvet, legs=oak, layout=corner): 8 gaps
           leg-detail (legs=oak): 5 gaps
           close-up (fabric=velvet): 2 gaps
           front (fabric=velvet, legs=oak, layout=corner): 1 gap
      2. harbor-sofa revision B (fabric=leather, legs=oak, layout=straight): 3 gaps
           close-up (fabric=leather): 2 gaps
           front (fabric=leather, legs=oak, layout=straight): 1 gap
    Left: 3 pictures to fill 3 gaps
    Complete combinations: 0 now, 5 after this plan, of 8

    """
  with_services(() => {
    expect run_command("--plan --builds 2") == CommandResult { stdout }
  })
}

test "if --builds is given twice, the last one counts" {
  (first, last, heading) = each(
    (1, 2, "Plan: 2 builds for 5 pictures to fill 11 gaps\n"),
    (2, 1, "Plan: 1 build for 3 pictures to fill 8 gaps\n"),
  )
  with_services(() => {
    outcome = run_command("--plan --builds {first} --builds {last}")
    expect outcome == run_command("--plan --builds {last}") and outcome.stdout.starts_with(heading)
  })
}

test "a budget that's enough changes nothing" {
  budget = each("5", "99", "99999999999999999999999")
  with_services(() => {
    expect run_command("--plan --builds {budget}") == CommandResult { stdout: demo_plan }
  })
}

test "combinations that are complete already are counted, even with no builds" {
  oak_legs = `{"product": "harbor-sofa", "revision": "B", "view": "leg-detail", `
    + `"options": {"legs": "oak"}}`
  Peers.add_image("img-11", oak_legs)
  with_none = """
    Plan: 0 builds for 0 pictures to fill 0 gaps
    Left: 7 pictures to fill 9 gaps
    Complete combinations: 2 now, 2 after this plan, of 8

    """
  with_one = """
    Plan: 1 build for 2 pictures to fill 3 gaps
      1. harbor-sofa revision B (fabric=velvet, legs=oak, layout=corner): 3 gaps
           close-up (fabric=velvet): 2 gaps
           front (fabric=velvet, legs=oak, layout=corner): 1 gap
    Left: 5 pictures to fill 6 gaps
    Complete combinations: 2 now, 4 after this plan, of 8

    """
  with_services(() => {
    expect run_command("--plan --builds 0") == CommandResult { stdout: with_none }
    expect run_command("--plan --builds 1") == CommandResult { stdout: with_one }
  })
}

test "a bad budget, or one without --plan, is refused before any call" {
  options = each(
    "--builds 2",
    "--builds 0 --json",
    "--plan --builds -1",
    "--plan --builds two",
    "--plan --builds 1.5",
    "--plan --builds=",
    "--plan --builds",
  )
  with_services(() => { expect_refused(run_command(options), saying: "--builds") })
}

// ## Named products

test "products share the budget, and naming them all changes nothing" {
  Peers.add_stool()
  named = each("", "--product cove-stool --product harbor-sofa --product cove-stool")
  stdout = """
    Plan: 3 builds for 7 pictures to fill 24 gaps
      1. harbor-sofa revision B (fabric=velvet, legs=oak, layout=corner): 8 gaps
           leg-detail (legs=oak): 5 gaps
           close-up (fabric=velvet): 2 gaps
           front (fabric=velvet, legs=oak, layout=corner): 1 gap
      2. cove-stool revision A (seat=ash, legs=black, glides=felt): 8 gaps
           top (seat=ash): 4 gaps
           base (legs=black): 4 gaps
      3. cove-stool revision A (seat=cork, legs=white, glides=felt): 8 gaps
           top (seat=cork): 4 gaps
           base (legs=white): 4 gaps
    Left: 5 pictures to fill 6 gaps
    Complete combinations: 0 now, 12 after this plan, of 16

    """
  with_services(() => {
    expect run_command("--plan --builds 3 {named}") == CommandResult { stdout }
  })
}

test "a product limits the plan and all of its counts" {
  Peers.add_stool()
  stdout = """
    Plan: 2 builds for 4 pictures to fill 16 gaps
      1. cove-stool revision A (seat=ash, legs=black, glides=felt): 8 gaps
           top (seat=ash): 4 gaps
           base (legs=black): 4 gaps
      2. cove-stool revision A (seat=cork, legs=white, glides=felt): 8 gaps
           top (seat=cork): 4 gaps
           base (legs=white): 4 gaps
    Left: 0 pictures to fill 0 gaps
    Complete combinations: 0 now, 8 after this plan, of 8

    """
  with_services(() => {
    expect run_command("--plan --product cove-stool") == CommandResult { stdout }
  })
}

test "a product that isn't planned is still checked" {
  products = items_of(demo_products).map(sofa => sofa.replace(`"oak","steel"`, `"oak","steel",""`))
  Peers.stock(products, items_of(demo_images))
  Peers.add_stool()
  id = each("cove-stool", "dune-futon")
  with_services(() => {
    expect_failed(run_command("--plan --product {id}"), saying: "harbor-sofa")
  })
}

test "each id that isn't in the catalog is named, and there's no plan" {
  (more, ids) = each(
    ("", `"dune-futon"`),
    ("--product harbor-sofa --product dune-futon", `"dune-futon"`),
    ("--product Harbor-Sofa --builds 0", `"Harbor-Sofa", "dune-futon"`),
  )
  stderr = "missing-photos: --product: the catalog doesn't have {ids}\n"
  with_services(() => {
    expect run_command("--plan --product dune-futon {more}")
      == CommandResult { exit_code: 2, stderr }
  })
}

test "--product without --plan is refused before any call" {
  with_services(() => {
    expect_refused(run_command("--product harbor-sofa"), saying: "--product needs --plan")
  })
}
