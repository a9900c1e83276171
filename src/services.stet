// Calls the catalog and the media library. Both list their items a page at a time.
import error
import json { Json }
import settings
import web
import ./catalog
import ./downloads { download }
import ./gallery { is_unambiguous }
import ./images { Image }
import ./media
import ./product { Product }

// A service that sends this many empty pages in a row, each naming another, is given up on.
const max_empty_pages = 1000

// A service couldn't be read in full, or what it sent makes no sense.
pub data Unreadable { reason: Text }

fn client_for(url: Url, auth: web.Auth?) -> web.Client { web.Client { site: web.site(url), auth } }

// The names are Literals, so that the build can check each token's host against package.stet.
fn client_from_settings(url_name: Literal, token_name: Literal) -> web.Client {
  url = settings.url(url_name) else fail error.other("{url_name} isn't set")
  if not settings.has(token_name) { return client_for(url, none) }
  client_for(url, web.bearer_from_env(token_name, url))
}

pub fn catalog_client() -> web.Client { client_from_settings("CATALOG_URL", "CATALOG_TOKEN") }
pub fn media_client() -> web.Client { client_from_settings("MEDIA_URL", "MEDIA_TOKEN") }

// `next` is none if the page doesn't have it, and some(none) if it's null.
data Page<T> { items: List<T>, next: Text?? }
Page<T: Json> is Json

// The id, as JSON, of the item that a path such as items[10].tags leads into.
fn id_at(page: [u8], path: Str) -> Text? {
  (digits, _) = (try path.strip_prefix("items[")).cut(']')
  lenient = json.Options { allow_duplicates: true, keep_deeper_raw: true }
  doc = json.parse_with(page, lenient) catch _ { return none }
  id = doc.at("items").item(try digits.to_int()).at("id")
  if id.has_value() { id.json() } else { none }
}

fn fetch_page<T: Json + Owned>(api: web.Client, path: Url) -> Page<T> {
  body = download(api, path) catch e { fail Unreadable { reason: e.operator_message() } }

  // A strict reader refuses a repeated name, such as two fabrics in one image's tags.
  json.decode_strict<Page<T>>(body, ignores_unknown_names: true) catch e {
    id = id_at(body, e.path) else fail Unreadable { reason: "{e}" }
    fail Unreadable { reason: "{e}, in the item with the id {id}" }
  }
}

trait Identified { identity(self) -> Text }

catalog.Entry is Identified {
  fn identity(self) -> Text { @id }
}

media.Entry is Identified {
  fn identity(self) -> Text { @id }
}

// Two items with one id may disagree, or mean that the list shifted or the cursor was ignored.
fn append_new<T: Owned + Identified>(edit items: List<T>, edit ids: Set<Text>, take more: List<T>) {
  proved require items.all_distinct(item => item.identity())
  proved require every item in items { ids.has(item.identity()) }
  claim if succeeds {
    identical(items, old items + old more)
      and items.all_distinct(item => item.identity())
      and every item in items { ids.has(item.identity()) }
  }

  for item in take more {
    id = item.identity()
    if not ids.add(id) {
      fail Unreadable { reason: "the id {json.quote(id)} is listed twice" }
    }

    items.push(item)
  }
}

fn fetch_all<T: Json + Owned + Identified>(api: web.Client, collection: Str) -> List<T> {
  claim if succeeds { result.all_distinct(item => item.identity()) }

  // It reads on to a page that says outright that it's the last, and every item of every page is in
  // the result.
  claim if succeeds { fetch_page<T> never failed }
  claim if succeeds {
    any fetch_page<T>(_, _) returned read_page { read_page.next is some(none | some("")) }
  }

  claim if succeeds {
    every fetch_page<T>(_, _) returned read_page {
      every item in read_page.items { result.any(each => identical(each, item)) }
    }
  }

  var page = fetch_page<T>(api, "/{collection}")
  var items = List<T>(), ids = Set<Text>(), cursors = Set<Text>(), empty_pages = 0
  loop {
    next = take page.next else fail Unreadable {
      reason: `a page has no "next", which has to be null or empty on the last`,
    }

    empty_pages = if page.items.is_empty() { empty_pages + 1 } else { 0 }
    append_new(edit items, edit ids, take page.items)
    cursor = next else return items
    if cursor.is_empty() { return items }
    if not cursors.add(cursor) { fail Unreadable { reason: "its pages go round in a circle" } }
    if empty_pages == max_empty_pages {
      fail Unreadable { reason: "it sent {empty_pages.with_commas()} empty pages in a row" }
    }

    page = fetch_page<T>(api, "/{collection}?cursor={cursor}")
  }
}

pub fn fetch_products(api: web.Client) -> List<Product> {
  claim if succeeds { is_unambiguous(result) }
  claim if succeeds {
    any fetch_all<catalog.Entry>(_, _) returned entries {
      result.size == entries.size
        and every at, product in result { catalog.describes(entries[at], product) }
    }
  }

  entries = fetch_all<catalog.Entry>(api, "products")
  entries.map(entry => entry.to_product() catch e {
    fail Unreadable { reason: "product {json.quote(entry.id)}: {e.reason}" }
  })
}

pub fn fetch_images(api: web.Client) -> List<Image> {
  claim if succeeds {
    any fetch_all<media.Entry>(_, _) returned entries { media.describes_all(entries, result) }
  }

  fetch_all<media.Entry>(api, "images").map(entry => entry.to_image())
}
