#!/usr/bin/env node
// Has the built server mail an invitation through a relay, and checks that it prints no link.
import assert from "node:assert/strict";
import { once } from "node:events";
import { createServer } from "node:net";
import { createInterface } from "node:readline";
import { admin, adminSettings, newClient, waitFor, withServer } from "./built_server.mjs";

const mails = [];

// Like a spam filter, this refuses the first mail and quotes its link. It takes the others.
function receive(recipient, text) {
  const [link, code] = text.match(/https:\/\/app\.example\/reset#(\w+)/);
  mails.push({ recipient, code });
  return mails.length === 1 ? `550 5.7.1 blocked: ${link}` : "250 ok";
}

function serveSmtp(socket) {
  let recipient, text;
  const reply = (line) => socket.write(`${line}\r\n`);
  const lines = createInterface({ input: socket, crlfDelay: Infinity });
  lines.on("error", () => socket.destroy()); // The server may hang up without reading a reply.
  lines.on("line", (line) => {
    if (text === undefined) {
      if (line.startsWith("RCPT")) recipient = line.match(/<(.*)>/)[1];
      if (line === "DATA") text = "";
      reply({ DATA: "354 go on", QUIT: "221 bye" }[line] ?? "250 ok");
    } else if (line === ".") {
      reply(receive(recipient, text));
      text = undefined;
    } else {
      text += `${line}\n`;
    }
  });
  reply("220 relay");
}

const relay = createServer(serveSmtp).listen(0, "127.0.0.1").unref();
await once(relay, "listening");
const settings = {
  ...adminSettings,
  SMTP: `127.0.0.1:${relay.address().port}`,
  MAIL_FROM: "app@example.com",
  SITE_URL: "https://app.example",
};

const { stdout, stderr } = await withServer([process.env.PROGRAM], settings, async (printed) => {
  const [email, password] = ["animator@example.com", "first-password"];
  const office = newClient();
  await office("account/sign_in", admin);
  const invite = () => office("people/invite", { name: "Ann", email, role: "animator" });
  await invite();
  await waitFor("the refusal to be logged", () => printed.stderr.includes("550 5.7.1"));

  await invite();
  const { recipient, code } = await waitFor("the invitation", () => mails[1]);
  assert.equal(recipient, email);
  await newClient()("reset/set_password", { code, password });
  await newClient()("account/sign_in", { email, password });
});

for (const { code } of mails) assert(!(stdout + stderr).includes(code), "a link was printed");
