import system { FakeEnv }

fn api() -> web.Client { client_for("https://shop.example/v1", none) }

fn images_from(pages: [Str]) -> List<Image> {
  var http = web.FakeHttp { replies: pages.map(page => web.reply(200, page)) }
  with Http = edit http { fetch_images(api()) }
}

test "every page is read, even after an empty one" {
  library = images_from([
    `{"items": [{"id": "a", "url": "a.jpg", "width": 800, "tags": {"view": "front"}}], "next": "2"}`,
    `{"items": [], "next": "3"}`,
    `{"items": [{"id": "b", "url": "b.jpg"}], "next": null}`,
  ])
  expect library.map(image => image.id) == ["a", "b"]
  expect library[0].tags.view == "front" and library[1].tags.view is none
}

test "a null or empty cursor ends the list" {
  expect images_from([each(`{"items": [], "next": null}`, `{"items": [], "next": ""}`)]).is_empty()
}

test "pages that never end are refused" {
  (to_a, to_b) = (`{"items": [], "next": "a"}`, `{"items": [], "next": "b"}`)
  expect images_from([to_a, to_b, to_a]) fails Unreadable {
    reason: "its pages go round in a circle",
  }
}

test "an id that comes twice is refused" {
  expect images_from([
    `{"items": [{"id": "a", "url": "a.jpg"}], "next": "2"}`,
    `{"items": [{"id": "a", "url": "b.jpg"}], "next": null}`,
  ]) fails Unreadable { reason: `the id "a" is listed twice` }
}

test "a damaged page isn't taken for an empty one" {
  page = each(
    "",
    "<html>",
    `{}`,
    `{"next": null}`,
    `{"items": null, "next": null}`,
    `{"next": null, "items": [{"id": "a", "url": "a.jpg"}`,
  )
  expect images_from([page]) fails Unreadable { .. }
}

test "an image with two values for one option is refused" {
  options = each(`{"legs": "oak", "legs": "ash"}`, `{"legs": "oak", "legs": null}`)
  page = `{"items": [{"id": "a", "url": "a", "tags": {"options": ` + options + `}}], "next": null}`
  expect images_from([page]) fails Unreadable { .. }
}

test "a mistake in the catalog names its product" {
  page = `{"items": [{"id": "stool", "revision": "A", "options": [], "views": [], "rules": [`
    + `{"never": {"legs": ["oak"]}}]}], "next": null}`
  var http = web.FakeHttp { replies: [web.reply(200, page)] }
  with Http = edit http {
    expect fetch_products(api()) fails Unreadable {
      reason: `product "stool": rule 1: there's no option "legs"`,
    }
  }
}

test "a page may be 16 MiB, and no more" {
  full = `{"items": [], "next": null}`.pad_end(16 << 20)
  expect images_from([full]).is_empty()
  expect images_from([full + " "]) fails Unreadable { .. }
}

test "another machine is called over https, or over plain http if there's no token" {
  (address, has_token) = each(("https://shop.example", true), ("http://shop.example", false))
  var env = FakeEnv { vars: Map.of_pairs([("CATALOG_URL", address), ("MEDIA_URL", address)]) }
  if has_token {
    env.vars["CATALOG_TOKEN"] = "one"
    env.vars["MEDIA_TOKEN"] = "two"
  }

  var http = web.FakeHttp { replies: List.filled(2, web.reply(200, `{"items": [], "next": null}`)) }
  with Env = edit env, Http = edit http {
    expect fetch_products(catalog_client()).is_empty() and fetch_images(media_client()).is_empty()
  }

  expect http.sent.map(call => call.url) == ["{address}/products", "{address}/images"]
  tokens = http.sent.flat_map(call => call.secrets.map(((_, value)) => value))
  expect tokens.join(", ") == if has_token { "Bearer one, Bearer two" } else { "" }
}

test "a null product, revision or view is a missing tag" {
  tags = `{"product": null, "revision": null, "view": null}`
  expect images_from([`{"items": [{"id": "a", "url": "a", "tags": ` + tags + `}], "next": null}`])
    == [Image { id: "a", url: "a" }]
}

test "null tags, null options and a null value are missing tags" {
  tags = each(`null`, `{"options": null}`, `{"options": {"legs": null}}`)
  page = `{"items": [{"id": "a", "url": "a", "tags": ` + tags + `}], "next": null}`
  expect images_from([page]) == [Image { id: "a", url: "a" }]
}

test "a service that ignores the cursor isn't read for ever" {
  // Its cursors are all different, as they are if they're signed or hold a time.
  replies = List.filled_by(1000, at => {
    web.reply(200, `{"items": [{"id": "a", "url": "a.jpg"}], "next": ` + "\"{at}\"\}")
  })

  var http = web.FakeHttp { replies }
  with Http = edit http {
    expect fetch_images(api()) fails Unreadable { reason: `the id "a" is listed twice` }
  }

  expect http.sent.size == 2
}

type SmallId = Int where 0 <= it < 12

// It can be read as a product or as an image.
fn item_with(id: Int) -> Text {
  `{"url": "", "revision": "A", "options": [], "rules": [], "views": [], "id": ` + "\"{id}\"\}"
}

test "pages are read up to the first that repeats an id, and no further" (
  pages: List<List<SmallId>>,
) {
  var http = web.FakeHttp {}
  for at, ids in pages {
    items = ids.map(id => item_with(id)).join(",")
    http.replies.push(web.reply(200, "\{\"items\": [{items}], \"next\": \"{at}\"\}"))
  }

  http.replies.push(web.reply(200, `{"items": [], "next": null}`))
  var ids_read: List<Text>? = none
  with Http = edit http { ids_read = ids_from(each("catalog", "media")) }

  var sent = List<Text>()
  for at, ids in pages {
    sent += ids.map(id => "{id}")
    if Set.of(sent).size < sent.size {
      expect ids_read is none and http.sent.size == at + 1
      return
    }
  }

  expect ids_read == sent
}

fn ids_from(service: Str) -> List<Text>? {
  {
    if service == "catalog" {
      fetch_products(api()).map(product => product.id)
    } else {
      fetch_images(api()).map(image => image.id)
    }
  } catch _ {
    none
  }
}

// ## Finding the item at fault

fn refusal_from(service: Str, page: Str) -> Text {
  var http = web.FakeHttp { replies: [web.reply(200, page)] }
  with Http = edit http {
    {
      if service == "catalog" { _ = fetch_products(api()) } else { _ = fetch_images(api()) }
    } catch Unreadable { reason } {
      return reason
    }
  }

  "accepted"
}

test "the item with a value of the wrong type is named, wherever it is, and no other" (
  before: SmallId,
  after: SmallId,
  is_id_first: Bool,
) {
  (service, member) = each(
    ("media", `"tags": WRONG`),
    ("media", `"tags": {"product": WRONG}`),
    ("media", `"tags": {"revision": WRONG}`),
    ("media", `"tags": {"view": WRONG}`),
    ("media", `"tags": {"options": WRONG}`),
    ("media", `"tags": {"options": {"items[0]": WRONG}}`),
    ("catalog", `"revision": WRONG`),
    ("catalog", `"options": [{"name": "legs", "values": [WRONG]}]`),
  )
  wrong = `"url": "", ` + member.replace("WRONG", each(`2`, `false`, `["oak"]`))
  var items = List.filled_by(before + after, at => item_with(at))
  items.insert(
    before,
    if is_id_first { `{"id": "bad", ` + wrong + `}` } else { `{` + wrong + `, "id": "bad"}` },
  )

  reason = refusal_from(service, `{"items": [` + items.join(",") + `], "next": null}`)
  expect reason.starts_with("\"items[{before}].")
    and reason.ends_with(`, in the item with the id "bad"`)
}

test "an item is named even if its page repeats a name" {
  page =
    `{"items": [{"id": "a", "url": "", "tags": {"view": "top", "view": "side"}}], "next": null}`
  expect refusal_from("media", page)
    == `"items[0].tags.view": appears twice, in the item with the id "a"`
}

test "an item with no id is only given by its place" {
  item = each(`{"tags": {"view": 2}}`, `{"tags": {"view": 2}, "id": null}`)
  expect refusal_from("media", `{"items": [` + item_with(1) + `, ` + item + `], "next": null}`)
    == `"items[1].tags.view": must be a string`
}

// ## Empty pages

// A run of empty pages in a row.
table Lull    | pages: Size {
  absent      | 0
  brief       | 1
  half        | 500
  below_limit | 999
  at_limit    | 1000
  above_limit | 1001
}

type Lulls = List<Lull> where it.size <= 3

// Each page has an item or none, and names a next one. An empty page then ends the list.
fn service_with(pages: [Bool]) -> web.FakeHttp {
  var http = web.FakeHttp {}
  for at, has_item in pages {
    items: Text = if has_item { item_with(at) } else { "" }
    http.replies.push(web.reply(200, "\{\"items\": [{items}], \"next\": \"{at}\"\}"))
  }

  http.replies.push(web.reply(200, `{"items": [], "next": ` + each(`null`, `""`) + `}`))
  http
}

test "pages are read up to the 1,000th empty one in a row, and no further" (lulls: Lulls) {
  // There's a page with an item before each lull.
  pages = lulls.flat_map(lull => [true] + List.filled(lull.pages, false))
  var http = service_with(pages), ids_read: List<Text>? = none
  with Http = edit http { ids_read = ids_from(each("catalog", "media")) }

  if lulls.find_where(lull => lull.pages >= 1000) is some(at) {
    expect ids_read is none
    expect http.sent.size == lulls[..at].sum(lull => 1 + lull.pages) + 1 + 1000
  } else {
    expect ids_read?.size == lulls.size and http.sent.size == pages.size + 1
  }
}

test "the 1,000th empty page in a row may be the last" {
  with Http = service_with(List.filled(999, false)) {
    expect ids_from(each("catalog", "media"))?.size == 0
  }
}

test "pages that have items are unlimited" {
  with Http = service_with(List.filled(2500, true)) {
    expect ids_from(each("catalog", "media"))?.size == 2500
  }
}
