"""Serves a shop as both services, and runs the built program against them."""
import json
import os
import subprocess
import threading
from contextlib import contextmanager
from http.server import BaseHTTPRequestHandler, ThreadingHTTPServer
from urllib.parse import parse_qs, urlsplit

PAGE_SIZE = 1000


class Handler(BaseHTTPRequestHandler):
    def do_GET(self):
        url = urlsplit(self.path)
        items = self.server.collections[url.path]
        start = int(parse_qs(url.query).get("cursor", ["0"])[0])
        end = start + PAGE_SIZE
        page = {"items": items[start:end], "next": str(end) if end < len(items) else None}
        self.send_response(200)
        self.end_headers()
        self.wfile.write(json.dumps(page).encode())

    def log_message(self, *_):
        pass


@contextmanager
def serving(products, images):
    """Gives a function that runs the program on this shop, and returns what it printed."""
    with ThreadingHTTPServer(("127.0.0.1", 0), Handler) as server:
        server.collections = {"/products": products, "/images": images}
        threading.Thread(target=server.serve_forever, daemon=True).start()
        address = f"http://127.0.0.1:{server.server_port}"
        environment = {**os.environ, "CATALOG_URL": address, "MEDIA_URL": address}

        def run(*options, timeout=120):
            command = [os.environ["PROGRAM"], *options]
            return subprocess.check_output(command, env=environment, timeout=timeout, text=True)

        try:
            yield run
        finally:
            server.shutdown()
