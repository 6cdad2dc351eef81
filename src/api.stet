// How both services are called.
import json { Json }
import web

// Home hubs are small computers, so they get few calls at once, and time to answer.
pub const calls_at_once = 4

// Every call only reads, so any of them can be tried again.
pub fn patient(client: web.Client) -> web.Client {
  web.Client { ..client, timeout: 60s, retry: web.Retry { max_attempts: 3 } }
}

// A lamp that really flickers has a longer history than the client would accept by default. This
// is room for about two million changes.
const max_body = 128 << 20

fn fetch(client: web.Client, path: Url) -> web.Response {
  client.request(path, web.Request { max_body, decompress: true })
}

pub fn get<T: Json + Owned>(client: web.Client, path: Url) -> T {
  fetch(client, path).parse_json<T>()
}

// For JSON that may nest deeper than the 100 levels that `get` reads.
pub fn get_tree(client: web.Client, path: Url) -> json.Tree {
  response = fetch(client, path)
  deepest = json.Options { max_depth: Int.max_value() }
  json.parse_with(response.full_body(), deepest).tree() catch json.Error(e) {
    fail response.body_error("{e}", :invalid)
  }
}
