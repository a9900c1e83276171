// Gets the bytes of one page, trying again after a failure that may pass.
import gzip
import web

const max_page_bytes = 16 << 20

// The client's own `decompress` would try a failure's body too, and if that's damaged, it drops the
// headers and with them the retry. So only a page is decompressed here, and a failure is passed on
// as it came.
fn decompressed(take sent: web.SendResult) -> web.SendResult {
  if edit sent is :response(response) and response.ok() {
    if response.truncated { return :too_large(response.status, :body) }

    coding = response.headers.all("content-encoding").join(",").lower_ascii()
    if coding is "gzip" | "x-gzip" and not response.body.is_empty() {
      response.body = gzip.decompress(response.body, max_output: max_page_bytes) catch e {
        if e is :too_big { return :too_large(response.status, :decompressed) }
        return :truncated(response.status, :bad_gzip)
      }
    }
  }

  sent
}

pub fn download(api: web.Client, path: Url) -> List<u8> {
  call = web.Request {
    headers: [("accept-encoding", "gzip")],
    timeout: 30s,
    max_body: max_page_bytes,
    truncate_body: true,  // A failure keeps its headers, even if its body is cut off or too large.
  }

  // A budget would refuse a late page its tries, and `with_retries` has none. Calls are made one at
  // a time, and the run ends at the first page that's given up on, so they can't swamp a service.
  retry = web.Retry {
    statuses: [429, 500, 502, 503, 504],
    first_delay: 500ms,
    retry_truncated: true,
  }

  response =
    web.with_retries(call, retry, () => decompressed(api.send(path, call))).require_success(call)
  take response.body
}
