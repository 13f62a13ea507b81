"""A stand-in issuer for README.md's example, on the port that it's given.

It answers every request with new tokens, and stops by itself after ten idle minutes.
"""
import http.server
import json
import secrets
import sys


class Handler(http.server.BaseHTTPRequestHandler):
    def do_POST(self):
        self.rfile.read(int(self.headers["content-length"]))
        tokens = {
            "access_token": f"access-{secrets.token_hex(4)}",
            "refresh_token": f"renewal-{secrets.token_hex(4)}",
            "expires_in": 3600,
        }
        reply = json.dumps(tokens).encode()
        self.send_response(200)
        self.send_header("content-length", len(reply))
        self.end_headers()
        self.wfile.write(reply)

    def log_message(self, *_):
        pass


class Issuer(http.server.HTTPServer):
    timeout = 600

    def handle_timeout(self):
        sys.exit()


issuer = Issuer(("127.0.0.1", int(sys.argv[1])), Handler)
while True:
    issuer.handle_request()
