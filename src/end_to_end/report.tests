// The report as a whole, in text and in JSON.
import server/scenarios { CommandResult, Peers, run_command }
import ../model { expected_text }
import ../random_shops { random_shop }
import ./fake_services { demo_report, demo_services, with_services }

with scenarios
with Peers = demo_services()

test "the demo's report is demo/report.txt" {
  with_services(() => {
    expect run_command("") == CommandResult { stdout: demo_report }
  })
}

test "a random shop gets the model's report, whether its unset tags are absent, null or empty" (
  seed: u64,
  spelling: u64,
) {
  shop = random_shop(seed)
  Peers.stock_shop(shop, spelling)
  with_services(() => {
    expect run_command("") == CommandResult { stdout: expected_text(shop) }
  })
}

test "the JSON report has the galleries, the rejected images and the shots" {
  stool = `{"id": "stool", "revision": "2", "rules": [], "options": [`
    + `{"name": "seat", "values": ["red", "tan"]}, {"name": "legs", "values": ["oak", "ash"]}], `
    + `"views": [{"name": "top", "shows": ["seat"]}]}`
  Peers.stock(
    [stool],
    [
      `{"id": "a", "url": "a.jpg", "tags": {"product": "stool", "revision": "2", "view": "top", `
        + `"options": {"seat": "red", "legs": "ash"}}}`,
      `{"id": "b", "url": "b.jpg", "tags": {"product": "stool", "revision": "1"}}`,
      `{"id": "c", "url": "c.jpg"}`,
    ],
  )

  expected: List<Text> = [
    `{"galleries":[`,
    `{"product":"stool","revision":"2","combinations":4,"gaps":2,"pictures":[`
      + `{"id":"a","url":"a.jpg","view":"top","shows":{"seat":"red"},"combinations":2}]}`,
    `],"rejected":[`,
    `{"id":"b","url":"b.jpg","misleading":true,"reason":"shows revision 1, but 2 is on sale"},`,
    `{"id":"c","url":"c.jpg","misleading":false,"reason":"has no product tag"}`,
    `],"shooting_list":[`,
    `{"product":"stool","revision":"2","view":"top","shows":{"seat":"tan"},`
      + `"shoot_with":{"legs":"oak"},"gaps":2}`,
    `]}`,
  ]
  with_services(() => {
    expect run_command("--json") == CommandResult { stdout: expected.join("\n") + "\n" }
  })
}

test "an empty catalog and library need no pictures" {
  Peers.stock([], [])
  with_services(() => {
    expect run_command("") == CommandResult { stdout: "Shooting list: nothing to shoot\n" }
  })
}

test "a tag can't add lines to the report or control the terminal" {
  Peers.stock([], [`{"id": "a", "url": "a.jpg", "tags": {"product": "x\n\u001b[2J"}}`])
  with_services(() => {
    expect run_command("").stdout.lines()[1] == "  a shows x��[2J, which isn't in the catalog"
  })
}
