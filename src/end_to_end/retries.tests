// Which calls are tried again, and the limits on a call: its time, its size and its address.
import gzip
import server/scenarios { CommandResult, FakeResponse, Peers, peer_address, run_command, set_peer }
import ../model { expected_text }
import ./fake_services {
  demo_images, demo_report, demo_services, expect_failed, page_size, paged_shop, with_services,
}

with scenarios
with Peers = demo_services()

// A service answers with `response` in place of one page, `times` times, and has to be asked for
// that page `tries` times. If that outlasts the failures, the report is whole, and otherwise the
// run fails. A wait that the service asks for is kept, and its token is never printed.
fn expect_tries(
  take response: FakeResponse,
  times: Int,
  tries: Int,
  peer: Str = "media",
  page: Int = 0,
  wait_s: Int = 0,
  report: Str = demo_report,
) {
  if wait_s > 0 { response.headers.push(("retry-after", "{wait_s}")) }
  Peers.spoil(peer, page, response, times)
  with_services(() => {
    outcome = run_command("")
    if tries > times {
      expect outcome.exit_code == 0 and outcome.stdout == report
    } else {
      expect_failed(outcome)
    }

    expect not outcome.stderr.contains("{peer}-token")

    calls = Peers.calls_for(peer, page)
    expect calls.size == tries
    for at in 1..tries {
      expect calls[at].at - calls[at - 1].at >= max(Duration.from_seconds(wait_s), 250ms)
    }
  })
}

// The last two are a dropped connection, and a page that comes too late to be used.
fn passing_failure() -> FakeResponse {
  each(
    FakeResponse { status: 429 },
    FakeResponse { status: 500 },
    FakeResponse { status: 502 },
    FakeResponse { status: 503 },
    FakeResponse { status: 504 },
    FakeResponse { status: 0 },
    FakeResponse { body: `{"items": [], "next": null}`, delay_ms: 31_000 },
  )
}

test "a page that fails up to three times is tried again, and the report is whole" {
  (peer, page, times) = (each("catalog", "media"), each(0, 2), each(1, 3))
  Peers.stock_shop(paged_shop())
  report = expected_text(paged_shop())
  expect_tries(passing_failure(), times, tries: times + 1, peer, page, report: report)
  expect Peers.calls_for(peer, 1).size == 1
}

test "a page still gets four tries after many others have needed them" {
  Peers.stock([], List.filled_by(60 * page_size, at => `{"url": "a", "id": ` + "\"{at}\"\}"))
  for page in 0..60 {
    Peers.spoil("media", page, FakeResponse { status: 503 }, times: 2)
  }

  with_services(() => { expect run_command("").exit_code == 0 })
}

test "a page is given up after four tries" {
  expect_tries(passing_failure(), times: 4, tries: 4, peer: each("catalog", "media"))
}

// As from a gateway that swaps in its own error page.
fn mislabelled(status: Int) -> FakeResponse {
  FakeResponse { status, headers: [("content-encoding", "gzip")], body: "<h1>busy</h1>" }
}

test "a busy service is tried again, even if its body is wrongly labelled gzip" {
  expect_tries(mislabelled(each(503, 429)), times: 1, tries: 2, peer: each("catalog", "media"))
}

test "a wrongly labelled 503 gets four tries, and a 404 just one" {
  (status, tries) = each((503, 4), (404, 1))
  expect_tries(mislabelled(status), times: 10, tries)
}

fn labelled_gzip(take body: List<u8>) -> FakeResponse {
  FakeResponse { headers: [("content-encoding", "gzip")], binary_body: body }
}

fn damaged_page() -> FakeResponse {
  packed = gzip.compress(demo_images)
  each(
    labelled_gzip(copy demo_images),
    labelled_gzip(copy packed[..packed.size - 6]),
    labelled_gzip(concat([packed, "junk"])),
    FakeResponse { headers: [("content-length", "99")], body: "cut off" },
  )
}

// It's the demo's images and then spaces, in parts that are compressed separately.
fn packed_page_of(size: Int) -> FakeResponse {
  spaces = gzip.compress(" ".repeat(1 << 16))
  var body = gzip.compress(concat([demo_images, " ".repeat((size - demo_images.size) % (1 << 16))]))
  for _ in 0..(size - demo_images.size) / (1 << 16) { body.extend(spaces) }

  labelled_gzip(body)
}

test "a passing failure gets the same tries and waits, whatever its body" {
  status = each(429, 500, 502, 503, 504)
  (wait_s, times, tries) = each((0, 1, 2), (0, 4, 4), (40, 3, 4), (50, 3, 3), (200, 1, 1))
  response = if each(true, false) {
    damaged_page()
  } else {
    each(
      FakeResponse { body: "" },
      FakeResponse { body: "<h1>busy</h1>" },
      FakeResponse { headers: [("content-encoding", "br")], body: "<h1>busy</h1>" },
      labelled_gzip(gzip.compress(demo_images)),
    )
  }

  expect_tries(FakeResponse { ..response, status }, times, tries, wait_s: wait_s)
}

test "a passing failure is tried again even if its body is too large, compressed or not" {
  size = (16 << 20) + 1
  response = if each(true, false) {
    packed_page_of(size)
  } else {
    FakeResponse { body: " ".repeat(size) }
  }

  expect_tries(FakeResponse { ..response, status: each(429, 502) }, times: 1, tries: 2, wait_s: 40)
}

test "a page that's damaged on its way gets four tries" {
  (times, tries) = each((3, 4), (4, 4))
  expect_tries(damaged_page(), times, tries)
}

test "a page is asked for in gzip, and may be 16 MiB once it's decompressed" {
  (size, exit_code, stdout) = each((16 << 20, 0, demo_report), ((16 << 20) + 1, 1, ""))
  Peers.spoil("media", 0, packed_page_of(size), times: 1)
  with_services(() => {
    outcome = run_command("")
    expect outcome.exit_code == exit_code and outcome.stdout == stdout
    expect Peers.calls_for("media", 0).size == 1
    expect Peers.calls.all(call => call.header("accept-encoding") == "gzip")
  })
}

test "a busy service isn't tried again if it says x-should-retry: false" {
  busy = FakeResponse { status: 503, headers: [("x-should-retry", "false")] }
  expect_tries(busy, times: 1, tries: 1)
}

test "a refusal isn't tried again, and the token isn't printed with it" {
  refusal = FakeResponse { status: each(400, 401, 403, 404, 501) }
  expect_tries(refusal, times: 1, tries: 1, peer: each("catalog", "media"))
}

test "a page may take nearly 30 s" {
  with_services(() => {
    set_peer(each("catalog", "media"), :slow(29s))
    expect run_command("") == CommandResult { stdout: demo_report }
  })
}

test "a redirect isn't followed, even to the same address" {
  (peer, path) = each(("catalog", "/products"), ("media", "/images"))
  status = each(301, 302, 303, 307, 308)
  with_services(() => {
    location = peer_address(each(peer, "elsewhere")) + path
    moved = FakeResponse {
      status,
      headers: [("location", location)],
      body: `{"items": [], "next": null}`,
    }

    Peers.spoil(peer, 0, moved, times: 1)

    expect_failed(run_command(""), saying: "{status}")
    expect Peers.calls_for(peer, 0).size == 1 and Peers.calls_for("elsewhere", 0).size == 0
  })
}
