// Lets the scripts start the built server, and call it as its page would.
import assert from "node:assert/strict";
import { spawn } from "node:child_process";
import { once } from "node:events";
import { setTimeout as sleep } from "node:timers/promises";

const { PATH, PORT, URL } = process.env;

export const admin = { email: "owner@example.com", password: "a-long-enough-password" };
export const adminSettings = { ADMIN_EMAIL: admin.email, ADMIN_PASSWORD: admin.password };

// Returns a function that calls an export, and keeps its cookies as one person's browser would.
export function newClient() {
  let cookie = "";
  return async (path, args = {}) => {
    const reply = await fetch(`${URL}/_calls/${path}`, {
      method: "POST",
      headers: { "content-type": "application/json", origin: URL, cookie },
      body: JSON.stringify(args),
    });
    const text = await reply.text();
    assert(reply.ok, `${path}: ${reply.status} ${text}`);
    cookie ||= reply.headers.getSetCookie().map((line) => line.split(";")[0]).join("; ");
    return text && JSON.parse(text);
  };
}

// Returns what `find` gives, as soon as it gives anything.
export async function waitFor(what, find) {
  for (let tries = 0; tries < 300; tries++) {
    const found = await find();
    if (found) return found;
    await sleep(100);
  }
  assert.fail(`gave up waiting for ${what}`);
}

// Runs `scene` while the command serves. It gets a free port and `settings`, and no setting of
// whoever runs the tests. The scene can read what it has printed so far, and all of it is returned.
export async function withServer([program, ...args], settings, scene) {
  const server = spawn(program, args, { env: { PATH, PORT, ...settings }, timeout: 300_000 });
  const closed = once(server, "close");
  const printed = { stdout: "", stderr: "" };
  server.stdout.on("data", (text) => (printed.stdout += text));
  server.stderr.on("data", (text) => (printed.stderr += text));
  try {
    await waitFor("the server to start", () => {
      assert.equal(server.exitCode, null, printed.stderr);
      return fetch(`${URL}/healthz`).then((reply) => reply.ok, () => false);
    });
    await scene(printed);
  } finally {
    server.kill();
    await closed;
  }
  return printed;
}
