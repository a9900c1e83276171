// Fakes of the catalog and the media library, and helpers for the tests that run the real main.
import json
import random
import server/scenarios { CommandResult, FakeResponse, PeerRequest, Peers, peer_address }
import ../catalog { Entry, ViewEntry }
import ../images { Image, Tags }
import ../main
import ../product { Option }
import ../random_shops { Shop, with_unset_tags }

// Each list has its items' JSON.
pub shared type Services {
  pub products: List<Text>,
  pub images: List<Text>,
  mishaps: List<Mishap> = [],
  pub calls: List<PeerRequest> = [],
  needs_tokens: Bool = true,
}

// A response that a service gives once, in place of a page. Pages count from 0.
data Mishap { peer: Text, page: Int, response: FakeResponse }

pub const page_size = 4

// This has characters that the program has to escape.
pub const cursor_prefix = "a+b/c&from="

fn start_of(request: PeerRequest) -> Int {
  cursor = request.query.get("cursor") else return 0
  cursor.strip_prefix(cursor_prefix)?.to_int() else panic("the cursor was changed to {cursor}")
}

fn page_of(items: [Text], start: Int) -> FakeResponse {
  end = min(start + page_size, items.size)
  next = if end < items.size { json.quote("{cursor_prefix}{end}") } else { "null" }
  FakeResponse { body: "\{\"items\": [{items[start..end].join(",")}], \"next\": {next}\}" }
}

pub Services is Peers {
  fn respond(edit self, request: PeerRequest) -> FakeResponse {
    @calls.push(request)

    // Each service gets its own token, and never the other's.
    token: Text? = if @needs_tokens { "Bearer {request.peer}-token" } else { none }
    expect request.header("authorization") == token
    start = start_of(request)
    page = start / page_size
    if @mishaps.find_where(each => each.peer == request.peer and each.page == page) is some(at) {
      return @mishaps.remove(at).response
    }

    match request.route {
      ["GET", "products"] if request.peer == "catalog" => page_of(@products, start)
      ["GET", "images"] if request.peer == "media" => page_of(@images, start)
      else => FakeResponse { status: 404 }
    }
  }
}

pub fn Services.stock(edit self, take products: List<Text>, take images: List<Text>) {
  @products = products
  @images = images
}

// `spelling` chooses how each missing tag is written.
pub fn Services.stock_shop(edit self, shop: Shop, spelling: u64 = 0) {
  var rng = random.new(spelling)
  @stock(
    shop.entries.map(entry => json.encode(entry)),
    shop.library.map(image => with_unset_tags(image, edit rng)),
  )
}

// `tags` and `url` are JSON. If `url` is none, it's left out.
pub fn Services.add_image(edit self, id: Str, tags: Str, url: Str? = `"new.jpg"`) {
  member: Text = if url is some(value) { "\"url\": {value}, " } else { "" }
  @images.push("\{\"id\": \"{id}\", {member}\"tags\": {tags}\}")
}

pub fn Services.spoil(edit self, peer: Str, page: Int, response: FakeResponse, times: Int) {
  for _ in 0..times { @mishaps.push(Mishap { peer, page, response }) }
}

pub fn Services.calls_for(self, peer: Str, page: Int) -> List<PeerRequest> {
  @calls.filter(call => call.peer == peer and start_of(call) == page * page_size)
}

pub fn Services.drop_tokens(edit self) { @needs_tokens = false }

// Each service has three pages of this, and the report would change if any item were left out.
pub fn paged_shop() -> Shop {
  ids = List.filled_by(2 * page_size + 1, at => "stool-{at}")
  entries = ids.map(id => Entry {
    id,
    revision: "A",
    options: [Option { name: "seat", values: ["red", "tan"] }],
    rules: [],
    views: [ViewEntry { name: "top", shows: ["seat"] }],
  })

  library = ids.map(id => {
    tags = Tags {
      product: id,
      revision: "A",
      view: "top",
      options: Map.of_pairs([("seat", "red")]),
    }

    Image { id: "red-{id}", url: "{id}.jpg", tags }
  })

  Shop { entries, library }
}

pub const demo_products: [u8] = embed "../../demo/products"
pub const demo_images: [u8] = embed "../../demo/images"
pub const demo_report: Str = embed "../../demo/report.txt"
pub const demo_plan: Str = embed "../../demo/plan.txt"

// The tags of a picture that the demo lacks.
pub const velvet_close_up = `{"product": "harbor-sofa", "revision": "B", "view": "close-up", `
  + `"options": {"fabric": "velvet"}}`

pub fn items_of(page: [u8]) -> List<Text> {
  {
    json.parse(page).at("items").items().map(item => item.json())
  } catch e {
    panic("{e}")
  }
}

pub fn demo_services() -> Services {
  Services { products: items_of(demo_products), images: items_of(demo_images) }
}

const cove_stool = `{"id": "cove-stool", "revision": "A", "rules": [], "options": [`
  + `{"name": "seat", "values": ["ash", "cork"]}, {"name": "legs", "values": ["black", "white"]}, `
  + `{"name": "glides", "values": ["felt", "nylon"]}], `
  + `"views": [{"name": "top", "shows": ["seat"]}, {"name": "base", "shows": ["legs"]}]}`

// Adds a second product to the demo.
pub fn Services.add_stool(edit self) { @products.push(cove_stool) }

with Peers = demo_services()

pub fn with_services(scene: fn()) {
  variables: [Str] = [
    "CATALOG_URL={peer_address("catalog")}",
    "CATALOG_TOKEN=catalog-token",
    "MEDIA_URL={peer_address("media")}",
    "MEDIA_TOKEN=media-token",
  ]
  scenarios.run(main.main, autostart: false, settings: variables, scene)
}

// A service couldn't be read, or its data was invalid. The error has the text `saying`.
pub fn expect_failed(outcome: CommandResult, saying: Str = "") {
  expect outcome.exit_code == 1 and outcome.stdout == "" and outcome.stderr.contains(saying)
}

// An option or a setting was wrong, and that was found before any call.
pub fn expect_refused(outcome: CommandResult, saying: Str = "") {
  expect outcome.exit_code == 2 and outcome.stdout == "" and outcome.stderr.contains(saying)
  expect Peers.calls.is_empty()
}
