// The settings that main reads. Its other tests are in end_to_end/, by subject.
import server/scenarios { CommandResult, Peers, peer_address, run_command }
import ./end_to_end/fake_services { demo_report, demo_services, expect_refused, with_services }

with scenarios
with Peers = demo_services()

test "a missing address for the catalog is named" {
  scenarios.run(main, autostart: false, () => {
    expect run_command("")
      == CommandResult { exit_code: 2, stderr: "missing-photos: CATALOG_URL isn't set\n" }
  })
}

test "a missing address for the media library is named" {
  scenarios.run(main, autostart: false, () => {
    expect run_command("CATALOG_URL={peer_address("catalog")}")
      == CommandResult { exit_code: 2, stderr: "missing-photos: MEDIA_URL isn't set\n" }
  })
}

test "an unknown option is refused before any call" {
  with_services(() => { expect_refused(run_command("--jsno")) })
}

test "a token is kept from a plain http address on another machine" {
  service = each("CATALOG", "MEDIA")
  address =
    each("shop.example", "10.0.0.5:8080", "localhost.shop.example", "127.0.0.1.shop.example")
  with_services(() => {
    outcome = run_command("{service}_URL=http://{address}")
    reason = "\"{service}_TOKEN\": a secret can only be sent to an https address"
    expect_refused(outcome, saying: reason)
  })
}

test "a service that needs no token is sent none" {
  Peers.drop_tokens()
  scenarios.run(main, autostart: false, () => {
    addresses = "CATALOG_URL={peer_address("catalog")} MEDIA_URL={peer_address("media")}"
    expect run_command(addresses) == CommandResult { stdout: demo_report }
  })
}
