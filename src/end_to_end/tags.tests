// What the report makes of an image whose tags or address aren't as they should be.
import server/scenarios { CommandResult, Peers, run_command }
import ./fake_services {
  demo_images, demo_plan, demo_products, demo_report, demo_services, expect_failed, items_of,
  velvet_close_up, with_services,
}

with scenarios
with Peers = demo_services()

// ## Tags that aren't set

test "a hidden or unknown option that's null or empty doesn't keep an image out" {
  tags = velvet_close_up.replace(`"velvet"`, `"velvet", "legs": null, "piping": ""`)
  Peers.add_image("img-11", tags)
  with_services(() => {
    outcome = run_command("")
    expect outcome.exit_code == 0
    expect outcome.stdout.contains("close-up (fabric=velvet), for 2 combinations\n    img-11 ")
    expect outcome.stdout.contains("Shooting list: 7 pictures to fill 12 gaps\n")
  })
}

test "an image with a null or empty tag only needs to be tagged" {
  (from, to, missing) = each(
    (velvet_close_up, `null`, "product"),
    (`"harbor-sofa"`, `""`, "product"),
    (`"B"`, `""`, "revision"),
    (`"close-up"`, `""`, "view"),
    (`{"fabric": "velvet"}`, `null`, "fabric"),
    (`"velvet"`, `""`, "fabric"),
  )
  stdout = demo_report.replace(
    "1 image\n  img-9 has no legs tag\n",
    "2 images\n  img-9 has no legs tag\n  img-11 has no {missing} tag\n",
  )
  Peers.add_image("img-11", velvet_close_up.replace(from, to))
  with_services(() => { expect run_command("") == CommandResult { stdout } })
}

fn demo_report_misled_by(reason: Str) -> Text {
  demo_report
    .replace("shoppers: 4 images", "shoppers: 5 images")
    .replace("isn't in the catalog\n", "isn't in the catalog\n  img-11 {reason}\n")
}

test "null and empty tags don't hide that an image would mislead" {
  on_brass = `"front", "options": {"fabric": "", "legs": "brass", "layout": null}`
  tags = velvet_close_up.replace(`"close-up", "options": {"fabric": "velvet"}`, on_brass)
  Peers.add_image("img-11", tags)
  with_services(() => {
    expect run_command("")
      == CommandResult { stdout: demo_report_misled_by("shows legs=brass, which isn't offered") }
  })
}

test "the tags that an image has may be enough to tell that it isn't sold" {
  images = [
    ("img-11", "front", `"fabric": "leather", "layout": "corner"`),
    ("img-12", "front", `"fabric": "velvet", "layout": "corner"`),
    ("img-13", "room", `"fabric": "velvet", "legs": "steel"`),
  ]
  for (id, view, options) in images {
    tags = velvet_close_up.replace("close-up", view).replace(`"fabric": "velvet"`, options)
    Peers.add_image(id, tags)
  }

  unsold = "shows a combination that isn't sold"
  stdout = demo_report
    .replace("shoppers: 4 images", "shoppers: 6 images")
    .replace("the catalog\n", "the catalog\n  img-11 {unsold}\n  img-13 {unsold}\n")
    .replace("corrected: 1 image", "corrected: 2 images")
    .replace("img-9 has no legs tag\n", "img-9 has no legs tag\n  img-12 has no legs tag\n")
  with_services(() => { expect run_command("") == CommandResult { stdout } })
}

test "a tag that's a space is still a name" {
  (from, reason) = each(
    (`"harbor-sofa"`, "shows  , which isn't in the catalog"),
    (`"B"`, "shows revision  , but B is on sale"),
    (`"velvet"`, "shows fabric= , which isn't offered"),
  )
  Peers.add_image("img-11", velvet_close_up.replace(from, `" "`))
  with_services(() => {
    expect run_command("") == CommandResult { stdout: demo_report_misled_by(reason) }
  })
}

test "a tag of another type fails the run, and the error has the image's id" {
  (from, to) = each((`"B"`, `2`), (`"velvet"`, `["velvet", "linen"]`))
  Peers.add_image("img-11", velvet_close_up.replace(from, to))
  with_services(() => { expect_failed(run_command(""), saying: "img-11") })
}

// ## Slips that aren't noticed

test "two encodings of one accented name don't match" {
  (composed, decomposed) = ("boucl\u{e9}", "boucle\u{301}")
  Peers.stock(
    items_of(demo_products).map(sofa => sofa.replace("linen", composed)),
    items_of(demo_images).map(image => image.replace("linen", decomposed)),
  )
  misled = [1, 2, 4].map(n => "  img-{n} shows fabric={decomposed}, which isn't offered\n").join("")
  usual = demo_report.lines().filter(line => line.contains(" shows ")).join("\n")
  with_services(() => {
    outcome = run_command("")
    expect outcome.exit_code == 0
    expect outcome.stdout.contains("Would mislead shoppers: 7 images\n{misled}{usual}\n\n")
    expect outcome.stdout.contains("Shooting list: 11 pictures to fill 20 gaps\n")
  })
}

test "two images with one url are each judged by their own tags" {
  Peers.add_image("img-11", velvet_close_up, url: `"https://media.example/6.jpg"`)
  with_services(() => {
    report = run_command("").stdout
    expect report.contains(
      "close-up (fabric=velvet), for 2 combinations\n    img-11 https://media.example/6.jpg\n"
    )
    expect report.contains("  img-6 shows revision A, but B is on sale\n")
    expect report.contains("Shooting list: 7 pictures to fill 12 gaps\n")
  })
}

test "an option that no view shows is hidden, even in an image that's tagged with it" {
  piping = `{"name":"piping","values":["red","none"]}`
  var images = items_of(demo_images)
  images[0] = images[0].replace(`"straight"`, `"straight","piping":"red"`)
  Peers.stock(
    items_of(demo_products).map(sofa => sofa.replace(`],"rules"`, ",{piping}],\"rules\"")),
    images,
  )
  with_services(() => {
    report = run_command("").stdout
    expect report.starts_with("""
      Gallery of harbor-sofa revision B: 16 combinations sold, 28 gaps
        front (fabric=linen, legs=oak, layout=straight), for 2 combinations
          img-1 https://media.example/1.jpg

      """)
    expect report.contains("""
      Shooting list: 8 pictures to fill 28 gaps
        1. harbor-sofa revision B, leg-detail (legs=oak): 10 gaps
             shoot it with fabric=linen, layout=straight, piping=red

      """)
  })
}

// ## Images with no address

test "an image with no url is left out, and fills no gap" {
  url: Str? = each(`""`, `null`, none)
  Peers.add_image("img-11", velvet_close_up, url)
  stdout = demo_report.replace(
    "1 image\n  img-9 has no legs tag\n",
    "2 images\n  img-9 has no legs tag\n  img-11 has no url\n",
  )
  with_services(() => {
    expect run_command("") == CommandResult { stdout }
    expect run_command("--plan") == CommandResult { stdout: demo_plan }
    expect run_command("--json").stdout.contains(
      `{"id":"img-11","url":"","misleading":false,"reason":"has no url"}` + "\n],\"shooting_list\""
    )
  })
}

test "a url of another type fails the run, and the error has the image's id" {
  Peers.add_image("img-11", velvet_close_up, url: each(`7`, `false`, `["11.jpg"]`, `{}`))
  with_services(() => { expect_failed(run_command(""), saying: "img-11") })
}

test "a url that's a space is still an address" {
  Peers.add_image("img-11", velvet_close_up, url: `" "`)
  with_services(() => {
    report = run_command("").stdout
    expect report.contains("close-up (fabric=velvet), for 2 combinations\n    img-11  \n")
    expect report.contains("Shooting list: 7 pictures to fill 12 gaps\n")
  })
}

test "a flaw in an image's tags comes before its lack of a url" {
  var images = items_of(demo_images)
  for number in [5, 6, 9] {
    images[number - 1] = images[number - 1].replace("https://media.example/{number}.jpg", "")
  }

  Peers.stock(items_of(demo_products), images)
  with_services(() => {
    report = run_command("").stdout
    expect report.starts_with("Gallery of harbor-sofa revision B: 8 combinations sold, 17 gaps\n")
    expect report.contains("shoppers: 4 images\n  img-6 shows revision A, but B is on sale\n")
    expect report.contains("corrected: 2 images\n  img-5 has no url\n  img-9 has no legs tag\n")
    expect report.contains("Shooting list: 9 pictures to fill 17 gaps\n")
    expect report.contains("  2. harbor-sofa revision B, leg-detail (legs=steel): 3 gaps\n")
  })
}
