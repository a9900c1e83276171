// Reading both services in full, or else printing nothing.
import json
import server/scenarios { CommandResult, FakeResponse, PeerRequest, Peers, run_command, set_peer }
import ../model { expected_text }
import ./fake_services {
  Services, cursor_prefix, demo_images, demo_plan, demo_products, demo_report, demo_services,
  expect_failed, items_of, page_size, paged_shop, with_services,
}

with scenarios
with Peers = demo_services()

// ## Pages

test "every page of both services is read" {
  Peers.stock_shop(paged_shop())
  with_services(() => {
    expect run_command("") == CommandResult { stdout: expected_text(paged_shop()) }
  })
}

test "a page with no next isn't taken for the last" {
  (peer, name, items, rest) = each(
    (
      "media",
      "media library",
      items_of(demo_images).first_items(2).join(","),
      `, "next_cursor": "2"`,
    ),
    ("catalog", "catalog", items_of(demo_products).join(","), ""),
  )
  Peers.spoil(peer, 0, FakeResponse { body: "\{\"items\": [{items}]{rest}\}" }, times: 1)
  with_services(() => {
    outcome = run_command("")
    expect_failed(outcome, saying: "can't read the {name}")
    expect outcome.stderr.contains(`"next"`)
  })
}

fn empty_pages(count: Size) -> List<List<Text>> { List.filled(count, List<Text>()) }

// The library sends these in place of its usual pages, each but the last with a new cursor.
fn Services.send_image_pages(edit self, pages: [List<Text>]) {
  for at, items in pages {
    next = if at + 1 < pages.size { "{cursor_prefix}{(at + 1) * page_size}" } else { "" }
    body = "\{\"items\": [{items.join(",")}], \"next\": {json.quote(next)}\}"
    @spoil("media", at, FakeResponse { body }, times: 1)
  }
}

test "a library that keeps sending empty pages is given up on after 1,000" {
  Peers.send_image_pages(empty_pages(1500))
  with_services(() => {
    expect_failed(run_command(""), saying: "can't read the media library")
    expect Peers.calls.count(call => call.peer == "media") == 1000
  })
}

test "999 empty pages in a row are read through, each time" {
  var first = items_of(demo_images)
  rest = first.split_off(5)
  Peers.send_image_pages(empty_pages(999) + [first] + empty_pages(999) + [rest])
  with_services(() => {
    expect run_command("") == CommandResult { stdout: demo_report }
  })
}

test "there's no plan if a page has no next" {
  Peers.spoil(each("catalog", "media"), 0, FakeResponse { body: `{"items": []}` }, times: 1)
  with_services(() => { expect_failed(run_command("--plan"), saying: `"next"`) })
}

test "an error field on a valid page isn't noticed" {
  body = `{"items": [], "next": null, "error": "index unavailable"}`
  Peers.spoil("media", 0, FakeResponse { body }, times: 1)
  with_services(() => {
    outcome = run_command("")
    expect outcome.exit_code == 0 and outcome.stdout.contains("13 pictures to fill 24 gaps\n")

    Peers.stock(items_of(demo_products), [])
    expect run_command("") == outcome
  })
}

// It serves the demo, but the library keeps its own place, and gives the same cursor each time.
shared type ScrollingServices { image_calls: Int = 0 }

ScrollingServices is Peers {
  fn respond(edit self, request: PeerRequest) -> FakeResponse {
    if request.peer == "catalog" { return FakeResponse { binary_body: demo_products } }

    items = items_of(demo_images)[@image_calls * page_size..].first_items(page_size).join(",")
    @image_calls += 1
    next = if @image_calls < 3 { `"scroll"` } else { `null` }
    FakeResponse { body: "\{\"items\": [{items}], \"next\": {next}\}" }
  }
}

test "a cursor that comes twice fails the run, even if the pages differ"
    with Peers = ScrollingServices {} {
  with_services(() => {
    reason = "can't read the media library: its pages go round in a circle"
    expect_failed(run_command(""), saying: reason)
    expect Peers.image_calls == 2
  })
}

// ## Invalid data

test "a product that comes again on a later page is refused" {
  var shop = paged_shop()
  shop.entries.push(shop.entries[0])
  Peers.stock_shop(shop)
  with_services(() => {
    stderr = "missing-photos: can't read the catalog: the id \"stool-0\" is listed twice\n"
    expect run_command("") == CommandResult { exit_code: 1, stderr }
  })
}

test "a catalog with an empty value is refused, and the product is named" {
  products = items_of(demo_products).map(sofa => sofa.replace(`"oak","steel"`, `"oak","steel",""`))
  Peers.stock(products, items_of(demo_images))
  with_services(() => {
    reason = `product "harbor-sofa": legs has an empty value`
    stderr = "missing-photos: can't read the catalog: {reason}\n"
    expect run_command("") == CommandResult { exit_code: 1, stderr }
  })
}

test "a catalog without its rules isn't taken to sell everything" {
  Peers.stock([`{"id": "stool", "revision": "A", "options": [], "views": []}`], [])
  with_services(() => { expect_failed(run_command(""), saying: "rules") })
}

// ## Failures

test "a service that refuses or stays down is named, and there's no report" {
  (peer, name) = each(("catalog", "catalog"), ("media", "media library"))
  status = each(401, 404, 503)
  with_services(() => {
    set_peer(peer, :status(status))
    outcome = run_command("")
    expect_failed(outcome, saying: "can't read the {name}")
    expect outcome.stderr.contains("{status}")
  })
}

test "if any one page of either service can't be read, there's no report" {
  (peer, name) = each(("catalog", "catalog"), ("media", "media library"))
  response = each(
    FakeResponse { status: 404 },
    FakeResponse { status: 503 },
    FakeResponse { status: 0 },  // The connection is dropped.
    FakeResponse { status: 204 },
    FakeResponse { body: `{"items": [` },
    FakeResponse { body: `{"error": "try later"}` },
    FakeResponse { body: `{"items": [], "next": 2}` },
    FakeResponse { body: `{"items": [], "next": false}` },
    FakeResponse { body: `{"items": []}` },
    FakeResponse { body: `{"items": [], "Next": null, "paging": {"next": null}}` },
    FakeResponse { body: `{"items": [{"url": "half.jpg"}], "next": null}` },
    FakeResponse { body: `{"items": [{"id": "half", "url": 2}], "next": null}` },
  )
  Peers.stock_shop(paged_shop())
  Peers.spoil(peer, each(0..3), response, times: 10)
  with_services(() => {
    expect_failed(run_command(""), saying: "can't read the {name}")
  })
}

fn expect_all_or_nothing(report: Str, options: Str = "") {
  outcome = simulate(() => run_command(options))
  match outcome.exit_code {
    0 => { expect outcome.stdout == report }
    // The simulation also fails standard output, which may have taken some of the report by then.
    3 => {
      expect report.starts_with(outcome.stdout) and outcome.stderr.contains("incomplete")
    }
    137 | 143 => { expect report.starts_with(outcome.stdout) }  // Its SIGKILL or SIGTERM.
    else => expect_failed(outcome)
  }
}

test "whatever fails, there's never a report on part of the data" {
  with_services(() => {
    set_peer("media", :flaky(each(0, 50, 90)))
    expect_all_or_nothing(demo_report)
  })
}

test "there's never a report on part of the data when both services are flaky and have several pages" {
  (catalog_percent, media_percent) = each((0, 0), (50, 0), (90, 0), (50, 50))
  Peers.stock_shop(paged_shop())
  with_services(() => {
    set_peer("catalog", :flaky(catalog_percent))
    set_peer("media", :flaky(media_percent), optional: true)
    expect_all_or_nothing(expected_text(paged_shop()))
  })
}

test "whatever fails, there's never a plan on part of the data" {
  with_services(() => {
    set_peer("media", :flaky(each(0, 50, 90)))
    expect_all_or_nothing(demo_plan, "--plan")
  })
}
